// The routes that upload, list and delete a day's takes.
import error
import json { Json }
import time
import server/http { Created, Reply, Request, Response, SignedIn }
import server/verbs { Verbs }
import ./access { Crew }
import ./inputs { PageSize }
import ./new_take { NewTake }
import ./state { database, State }
import ./upload { Performer, Upload }
import ./views { Summary, summarize }
import ./whole_take

pub fn add_routes(edit router: http.Router<Text>) {
  router.read("GET /days/:day/takes", list)
  router.read("GET /takes/:id", show)
  router.with(whole_take.options, group => { group.write("DELETE /takes/:id", delete) })
  router.with(http.Options { ..whole_take.options, max_body: 100_000_000 }, group => {
    group.write("POST /days/:day/takes", stage)
  })
}

fn find_performer(name: Str) -> Performer? {
  member = try database.members().by_name(name)
  Performer { id: member.id, calibration: try database.state().calibrations.get(member.id) }
}

fn stage(crew: Crew, request: Request, day: time.Date, body: http.Later<Upload>) -> Response {
  // What's stored was made from this request's own body.
  claim before State.add_take(_, _, new) {
    any http.Later<Upload>.read(_) returned sent { NewTake.new(day, sent, _) returned new }
  }

  claim before NewTake.new(_, sent, cast) { upload.find_cast(sent.labels, _) returned cast }

  sent = request.compute(() => body.read())
  sent.check_frames()
  cast = upload.find_cast(sent.labels, find_performer)
  new = request.compute(() => NewTake.new(day, sent, cast))
  database.write(request, crew, (state, tx) => {
    id = tx.new_id()
    state.add_take(id, new)
    Created(summarize(state, id, new.staged)).respond()
  })
}

data Wanted is http.Query { from: Text = "", limit: PageSize = 50 }

data TakesPage { takes: List<Summary>, next: Text? }
TakesPage is Json { writes_null = true }

fn list(caller: SignedIn<Text>, request: Request, day: time.Date, wanted: Wanted) -> TakesPage {
  database.read(request, state => {
    rows = state.takes.all_with_key(it => it.day, day)
    page = rows.page(wanted.from, wanted.limit, (id, found) => {
      if access.may_see(caller, found.performer_ids) {
        some(summarize(state, id, found))
      } else {
        none
      }
    })

    TakesPage { takes: page.items, next: page.next }
  })
}

fn show(caller: SignedIn<Text>, id: Str) -> Summary {
  state = database.state()
  summarize(state, id, access.find_take(state, caller, id))
}

fn delete(crew: Crew, request: Request, id: Str) -> Response {
  database.write(request, crew, (state, tx) => {
    if not state.takes.has(id) { fail error.not_found() }
    if not access.may_delete(tx.role, state.acceptances.has(id)) {
      fail error.forbidden("only a supervisor can delete an accepted take", code: "accepted")
    }

    state.remove_take(id)
    http.empty(204)
  })
}
