// The studio's people. Nobody joins by themselves: someone of a higher role makes each account.
import error
import json { Json }
import server/account { Password }
import server/http { Anyone, NoLimit, Request, Response, SignedIn, Staff }
import server/members
import server/verbs { Verbs }
import ./paging { Page, Wanted }
import ./state { database, Role }

pub fn add_routes(edit router: http.Router<Text>) {
  router.write("POST /logout", log_out)
  router.read("GET /members", list)
  router.write("DELETE /members/:id", remove)

  // These hash a password, so they get a longer time limit.
  router.with(members.slow, group => {
    group.write("POST /login", log_in)
    group.write("PUT /me/password", change_password)
    group.write("POST /members", add)
  })
}

data MemberReply is Json { id: Text, name: Text, role: Role }

fn describe(member: members.Member) -> MemberReply {
  role = Role.all.first_where(role => role.rank == member.role) else panic("a rank has no role")
  MemberReply { id: member.id, name: member.name, role }
}

data Login is Json { name: Text, password: Password }

// server/members limits this itself, and adds the token to the reply.
fn log_in(_: Anyone<NoLimit>, request: Request, login: Login) -> Response {
  members.log_in(request, members.Login(login.name, login.password), database, (_, member) => {
    http.json_of(200, describe(member))
  })
}

fn log_out(caller: SignedIn<Text>, request: Request) -> Response {
  members.log_out(request, caller, database)
}

data Passwords is Json { old_password: Password, new_password: Password }

fn change_password(caller: SignedIn<Text>, request: Request, sent: Passwords) -> Response {
  members.new_password(
    request,
    caller,
    sent.old_password,
    sent.new_password,
    database,
    (_, member) => { http.json_of(200, describe(member)) },
  )
}

data NewMember is Json { name: Text, password: Text, role: Role }

// If a designer could add a designer, they could keep a way in after they were removed.
fn add(caller: Staff<Text>, request: Request, new: NewMember) -> Response {
  if new.role.rank >= caller.role { fail error.forbidden(code: "outranked") }
  hash = members.hash_password(new.password, database)
  database.write(request, caller, (_, tx) => {
    member = members.add_account(edit tx, new.name, hash, database)
    members.set_role(edit tx, member.id, new.role.rank, members.as_staff(caller), database)
    http.json_of(201, MemberReply { id: member.id, name: member.name, role: new.role })
  })
}

fn list(_: Staff<Text>, wanted: Wanted) -> Page<MemberReply> {
  page = database.members().list(wanted.from, wanted.limit)
  Page { items: page.items.map(describe), next: page.next }
}

// The library refuses unless the caller outranks them.
fn remove(caller: Staff<Text>, request: Request, id: Str) -> Response {
  database.write(request, caller, (_, tx) => {
    members.remove_account(edit tx, id, members.as_staff(caller), database)
    http.empty(204)
  })
}
