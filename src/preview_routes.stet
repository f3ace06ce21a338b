// The route that shows a stretch of a take before and after its repairs.
import json { Json }
import server/http { Request, Response, SignedIn }
import server/verbs { Verbs }
import ./access
import ./capture { Frame }
import ./clean { CleanFrame }
import ./inputs { refusal }
import ./state { database, State }
import ./whole_take

pub fn add_routes(edit router: http.Router<Text>) {
  router.with(whole_take.options, group => { group.read("GET /takes/:id/preview", preview) })
}

type FrameCount = Int where 1 <= it <= 600
data Window is http.Query { first_frame: Size = 0, count: FrameCount = 120 }

data Preview is Json {
  labels: List<Text>,
  first_frame: Size,
  uploaded: List<Frame>,
  repaired: List<CleanFrame>,
}

// A performer sees here what the repairs that remain do to a movement.
fn preview(caller: SignedIn<Text>, request: Request, id: Str, window: Window) -> Response {
  claim before http.json_of<Preview>(_, sent) { preview_of(_, caller, id, window) returned sent }

  whole_take.in_turn_if_visible(caller, id, () => {
    database.read(request, state => http.json_of(200, preview_of(state, caller, id, window)))
  })
}

fn preview_of(state: State, caller: SignedIn<Text>, id: Str, window: Window) -> Preview {
  claim succeeds
    == (state.takes.row(id) is some(asked)
      and (caller.role >= access.technician_rank or asked.performer_ids.has(caller.id))
      and window.first_frame < asked.frame_count)
  claim if succeeds { result.is_of(state, id, window) }

  staged = access.find_take(state, caller, id)
  start = window.first_frame
  if start >= staged.frame_count { fail refusal("first_frame", "is past the end of the take") }

  end = min(start + window.count, staged.frame_count)
  recorded = state.capture_of(id)
  Preview {
    labels: staged.labels,
    first_frame: start,
    uploaded: recorded.frames[start..end],
    repaired: state.cleaned(id, recorded, staged.limits)[start..end],
  }
}

// ## The terms that claims use

// The preview shows the frames that were asked for, of this take as it was uploaded and as it
// would be exported.
spec fn Preview.is_of(self, state: State, id: Str, window: Window) -> Bool {
  staged = state.takes.row(id) else return false
  recorded = state.captures.row(id) else return false
  (start, end) = (window.first_frame, min(window.first_frame + window.count, staged.frame_count))
  @labels == staged.labels
    and @first_frame == start
    and start < end <= recorded.frames.size
    and @uploaded == recorded.frames[start..end]
    and any cleaned: List<CleanFrame> {
      state.is_cleaned(id, cleaned) and end <= cleaned.size and @repaired == cleaned[start..end]
    }
}
