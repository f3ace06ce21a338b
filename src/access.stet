// Who may do what. A server belongs to one studio, and each of its members has one role.
import server/http { SignedIn }
import server/verbs

pub const technician_rank = 1
pub const supervisor_rank = 2

// The library keeps a role as its rank, and a higher one includes those below it. Everyone joins as
// a performer.
pub table Role | rank: Int {
  performer    | 0
  technician   | technician_rank
  supervisor   | supervisor_rank
}

// A technician or a supervisor.
pub type Crew = verbs.HasRole<Text, technician_rank>
pub type Supervisor = verbs.HasRole<Text, supervisor_rank>

// The crew sees everything. A performer sees only what's about them.
pub fn may_see(caller: SignedIn<Text>, performer_ids: [Text]) -> Bool {
  caller.role >= technician_rank or performer_ids.has(caller.id)
}
