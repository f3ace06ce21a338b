// The routes by which the crew swaps labels by hand, and takes those swaps back.
import error
import json { Json }
import server/http { Created, Reply, Request, Response }
import server/slots
import server/verbs { Verbs }
import ./access { Crew }
import ./hand_swap { Draft }
import ./inputs { refusal }
import ./state { database, Take }
import ./swap { Swap }
import ./views { Move }
import ./whole_take

pub fn add_routes(edit router: http.Router<Text>) {
  // This has room to move every label, however it's spelled.
  router.with(http.Options { ..whole_take.options, max_body: 4_000_000 }, group => {
    group.write("POST /takes/:id/swaps", add)
    group.write("DELETE /takes/:id/swaps/:number", take_back)
  })
}

data Asked is Json { first_frame: Size, last_frame: Size, moves: List<Move> }

fn Asked.to_swap(self, staged: Take) -> Swap {
  if @last_frame >= staged.frame_count { fail refusal("last_frame", "is past the end of the take") }
  if @first_frame > @last_frame { fail refusal("first_frame", "is after the last frame") }
  if @moves.size < 2 { fail refusal("moves", "must rearrange two or more labels") }

  var sources = Map<Size, Size>()  // by the label that's given
  for index, move in @moves {
    field = "moves[{index}]"
    from = staged.labels.find(move.from) else fail refusal("{field}.from", "isn't in the take")
    to = staged.labels.find(move.to) else fail refusal("{field}.to", "isn't in the take")
    if from == to { fail refusal(field, "moves a label to itself") }
    if sources.has(to) { fail refusal("{field}.to", "is given by an earlier move") }
    sources[to] = from
  }

  labels = sources.keys().sorted()
  if sources.values().sorted() != labels {
    fail refusal("moves", "must take each label that they give, and only once")
  }

  exchanges = swap.arranging(labels, label => sources.get(label) else panic("it's one of the keys"))
  Swap { start: @first_frame, end: @last_frame + 1, exchanges }
}

// A hand swap takes too long to work out while other writers wait. So it's drafted first, and this
// keeps the take's other hand swaps from changing until it's saved.
fn one_at_a_time(id: Str, change: fn() -> Response fails error.Error) -> Response {
  slots.run_when_free("hand swaps of {id}", () => 1, 2m, change)
    else fail error.unavailable("this take's labels are being swapped", code: "busy")
}

fn add(crew: Crew, request: Request, id: Str, asked: Asked) -> Response {
  staged = error.found(database.state().takes.get(id))
  made = asked.to_swap(staged)
  member = database.members().get(crew.id) else panic("the caller is a member")
  one_at_a_time(id, () => whole_take.in_turn(id, () => {
    draft = database.read(request, state => Draft(state.basis_of(id), made, member.name))

    // The 409s come from in here, so that a repeat of the request gets its first reply instead.
    database.write(request, crew, (state, _) => {
      state.add_hand_swap(id, draft)
      Created(views.describe_swap(draft.swap, draft.basis.swaps, staged.labels)).respond()
    })
  }))
}

fn take_back(crew: Crew, request: Request, id: Str, number: Size) -> Response {
  one_at_a_time(id, () => database.write(request, crew, (state, _) => {
    state.take_back(id, number)
    http.empty(204)
  }))
}
