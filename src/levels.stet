// The routes by which designers declare the revisions of their levels.
import json { Json }
import server/http { Request, Response, Staff }
import server/verbs { Verbs }
import ./paging { Page, Wanted }
import ./play { StateId }
import ./state { database, IntendedMoves, Name, Revision, RevisionKey }

pub fn add_routes(edit router: http.Router<Text>) {
  router.read("GET /levels", list)
  router.write("PUT /levels/:level/revisions/:revision", declare)
}

data RevisionReply is Json { level: Text, revision: Text, start: Text, intended_moves: Int }

fn describe(key: RevisionKey, row: Revision) -> RevisionReply {
  RevisionReply {
    level: key.0,
    revision: key.1,
    start: row.start,
    intended_moves: row.intended_moves,
  }
}

data Design is Json { start: StateId, intended_moves: IntendedMoves }

fn declare(
  caller: Staff<Text>,
  request: Request,
  level: Name,
  revision: Name,
  design: Design,
) -> Response {
  database.write(request, caller, (state, _) => {
    key: RevisionKey = (level, revision)
    status: u16 = if state.revisions.has(key) { 200 } else { 201 }
    row = Revision { start: design.start, intended_moves: design.intended_moves }
    state.revisions.put(key, row)
    http.json_of(status, describe(key, row))
  })
}

fn list(_: Staff<Text>, request: Request, wanted: Wanted) -> Page<RevisionReply> {
  database.read(request, state => {
    page = state.revisions.all().page(wanted.from, wanted.limit, (key, row) => describe(key, row))
    Page { items: page.items, next: page.next }
  })
}
