// Who may do what. A server belongs to one studio, and each of its members has one role.
import server/verbs

// The library keeps a role as a number, and a higher one includes those below it. Everyone joins
// as a performer, whose number is 0.
pub const technician_rank = 1
pub const supervisor_rank = 2

// A technician or a supervisor.
pub type Crew = verbs.HasRole<Text, technician_rank>
