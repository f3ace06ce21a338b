// The routes by which a supervisor accepts a take's remaining repairs, and exports the result.
import error
import json { Json }
import time
import server/http { Request, Response }
import server/verbs { Verbs }
import ./access { Supervisor }
import ./clean { CleanFrame }
import ./sheet
import ./state { database, Acceptance, State }
import ./upload { FrameRate }
import ./views
import ./whole_take

pub fn add_routes(edit router: http.Router<Text>) {
  router.write("POST /takes/:id/accept", accept)
  router.with(whole_take.options, group => { group.read("GET /takes/:id/export", download) })
}

// This freezes the take's flags, and so settles which repairs remain.
fn accept(supervisor: Supervisor, request: Request, id: Str) -> Response {
  database.write(request, supervisor.caller, (state, tx) => {
    access.check_role(tx, :supervisor)
    staged = error.found(state.takes.get(id))
    state.check_still_open(id)
    member = tx.members.get(tx.user_id) else panic("the caller is a member")
    state.acceptances.insert(id, Acceptance { supervisor: member.name, at: tx.now })
    http.json_of(200, views.summarize(state, id, staged))
  })
}

data Export is Json {
  day: time.Date,
  name: Text,
  frames_per_second: FrameRate,
  labels: List<Text>,
  frames: List<CleanFrame>,
}

fn export_of(state: State, id: Str) -> Export {
  // A take is exported just when it has been accepted.
  claim succeeds == (state.takes.row(id) is not none and state.acceptances.row(id) is not none)
  claim if succeeds { result.is_of(state, id) }

  // No label appears twice.
  claim if succeeds { result.labels.all_distinct(label => label) }

  accepted = error.found(state.takes.get(id))
  if not state.acceptances.has(id) {
    fail error.conflict("this take hasn't been accepted", code: "not_accepted")
  }

  Export {
    day: accepted.day,
    name: accepted.name,
    frames_per_second: accepted.frames_per_second,
    labels: accepted.labels,
    frames: state.cleaned(id, state.capture_of(id), accepted.limits),
  }
}

type Format = json | csv
data Wanted is http.Query { format: Format = :json }

fn download(_: Supervisor, request: Request, id: Str, wanted: Wanted) -> Response {
  claim before http.json_of<Export>(_, sent) { export_of(_, id) returned sent }

  // A CSV is written from the same export that would be sent as JSON, and is sent unchanged.
  claim before sheet.write(labels, rate, frames) {
    any export_of(_, asked) returned it {
      asked == id and labels == it.labels and rate == it.frames_per_second and frames == it.frames
    }
  }

  claim before http.bytes(_, _, body) {
    any sheet.write(_, _, _) returned written { body == written }
  }

  database.read(request, state => {
    exported = export_of(state, id)
    match wanted.format {
      :json => http.json_of(200, exported)
      :csv => {
        text = sheet.write(exported.labels, exported.frames_per_second, exported.frames)
        http.bytes(200, "text/csv; charset=utf-8", text.into_bytes())
      }
    }
  })
}

// ## The terms that claims use

// All that the export says is this take's own.
spec fn Export.is_of(self, state: State, id: Str) -> Bool {
  state.takes.row(id) is some(accepted)
    and @day == accepted.day
    and @name == accepted.name
    and @frames_per_second == accepted.frames_per_second
    and @labels == accepted.labels
    and state.is_cleaned(id, @frames)
}
