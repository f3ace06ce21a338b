// What a route needs if it handles all of a take's frames or repairs: more time and memory than
// others get, and a turn to use them.
import error
import server/http { SignedIn }
import server/slots
import ./access
import ./state { database, State }
import ./upload

pub const options: http.Options = http.Options { cpu: 60s, time_limit: 5m, memory: 1 << 30 }

// Runs a read that loads a take's frames or repairs, however little of them it shows. Such reads
// take turns, so that together they hold no more memory than one of the largest take does.
pub fn in_turn<R>(id: Str, read_take: fn() -> R fails error.Error) -> R {
  entries = load_of(database.state(), id)
  slots.run_when_free_by_size("takes", entries, upload.max_entries, 2m, read_take)
    else fail error.unavailable("too many takes are being read", code: "busy")
}

// For a route that performers may call. Only someone who may see the take gets to wait for it.
pub fn in_turn_if_visible<R: Owned>(
  caller: SignedIn<Text>,
  id: Str,
  read_take: fn() -> R fails error.Error,
) -> R {
  _ = access.find_take(database.state(), caller, id)
  in_turn(id, read_take)
}

// A take's entries, and one more for each fill that its hand swaps have brought.
fn load_of(state: State, id: Str) -> Size {
  staged = error.found(state.takes.get(id))
  staged.frame_count * staged.labels.size + state.hand_swaps_of(id, staged).fill_count()
}
