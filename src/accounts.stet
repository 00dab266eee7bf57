// The studio's people. Nobody joins by themselves: someone of a higher role makes each account.
import error
import json { Json }
import settings
import server/account { Password }
import server/http { Anyone, NoLimit, Request, Response, SignedIn, Staff }
import server/members
import server/verbs { Verbs }
import ./paging { Page, Wanted }
import ./state { database, Role }

pub fn add_routes(edit router: http.Router<Text>) {
  router.write("POST /logout", log_out)
  router.read("GET /members", list)
  router.write("DELETE /members/:id", remove)

  // These hash a password, so they get a longer time limit.
  router.with(members.slow, group => {
    group.write("POST /login", log_in)
    group.write("PUT /me/password", change_password)
    group.write("POST /members", add)
  })
}

data MemberReply is Json { id: Text, name: Text, role: Role }

fn describe(member: members.Member) -> MemberReply {
  role = Role.all.first_where(role => role.rank == member.role) else panic("a rank has no role")
  MemberReply { id: member.id, name: member.name, role }
}

data Login is Json { name: Text, password: Password }

// server/members limits this itself, and adds the token to the reply.
fn log_in(_: Anyone<NoLimit>, request: Request, login: Login) -> Response {
  members.log_in(request, members.Login(login.name, login.password), database, (_, member) => {
    http.json_of(200, describe(member))
  })
}

fn log_out(caller: SignedIn<Text>, request: Request) -> Response {
  members.log_out(request, caller, database)
}

data Passwords is Json { old_password: Password, new_password: Password }

fn change_password(caller: SignedIn<Text>, request: Request, sent: Passwords) -> Response {
  members.new_password(
    request,
    caller,
    sent.old_password,
    sent.new_password,
    database,
    (_, member) => { http.json_of(200, describe(member)) },
  )
}

data NewMember is Json { name: Text, password: Text, role: Role }

// If a designer could add a designer, they could keep a way in after they were removed.
fn add(caller: Staff<Text>, request: Request, new: NewMember) -> Response {
  if new.role.rank >= caller.role { fail error.forbidden(code: "outranked") }
  hash = members.hash_password(new.password, database)
  database.write(request, caller, (_, tx) => {
    member = members.add_account(edit tx, new.name, hash, database)
    members.set_role(edit tx, member.id, new.role.rank, members.as_staff(caller), database)
    http.json_of(201, MemberReply { id: member.id, name: member.name, role: new.role })
  })
}

fn list(_: Staff<Text>, wanted: Wanted) -> Page<MemberReply> {
  page = database.members().list(wanted.from, wanted.limit)
  Page { items: page.items.map(describe), next: page.next }
}

// What ADMIN_NAME was when the server started.
pub data AdminName { text: Text? }

// The name alone won't do, since it may be that of a designer whom the setting didn't promote.
fn is_named_admin(id: Str, people: members.Members) -> Bool {
  name = settings.Given<AdminName>.get().text else return false
  people.by_name(name) is some(named) and named.id == id and named.role == Role.admin.rank
}

// The named admin may remove anyone else. Otherwise, the library refuses unless the caller outranks
// them.
fn remove(caller: Staff<Text>, request: Request, id: Str) -> Response {
  database.write(request, caller, (_, tx) => {
    is_allowed = id != caller.id and is_named_admin(caller.id, tx.members)
    permission = if is_allowed { members.allowed_by_app() } else { members.as_staff(caller) }
    members.remove_account(edit tx, id, permission, database)
    http.empty(204)
  })
}
