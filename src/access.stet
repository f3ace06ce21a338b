// Who may do what. A server belongs to one studio, and each of its members has one role.
import error
import server/http { SignedIn }
import server/saved_state { Tx }
import server/verbs
import ./state { State, Take }

pub const technician_rank = 1
pub const supervisor_rank = 2

// The library keeps a role as its rank, and a higher one includes those below it. Everyone joins as
// a performer.
pub table Role | rank: Int {
  performer    | 0
  technician   | technician_rank
  supervisor   | supervisor_rank
}

// A technician or a supervisor.
pub type Crew = http.Staff<Text>
pub type Supervisor = verbs.HasRole<Text, supervisor_rank>

// The crew sees everything. A performer sees only what's about them.
pub fn may_see(caller: SignedIn<Text>, performer_ids: [Text]) -> Bool {
  caller.role >= technician_rank or performer_ids.has(caller.id)
}

// A take that the caller may not see gets 404, as if it didn't exist.
pub fn find_take(state: State, caller: SignedIn<Text>, id: Str) -> Take {
  found = error.found(state.takes.get(id))
  if not may_see(caller, found.performer_ids) { fail error.not_found() }
  found
}

// Only a performer knows what movement they intended, so no role lets someone flag for them.
pub fn wears_any(staged: Take, member_id: Str, labels: [Size]) -> Bool {
  labels.any(label => staged.performer_ids[label] == member_id)
}

pub fn may_delete(rank: Int, is_accepted: Bool) -> Bool {
  rank >= if is_accepted { supervisor_rank } else { technician_rank }
}

// The same test as a route's first parameter makes, but inside the change, where the proof of the
// rules on stored data can see it.
pub fn check_role(tx: Tx, least: Role) {
  if tx.role < least.rank { fail error.forbidden() }
}
