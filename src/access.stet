// Who may see and do what. An export that's only for secretaries takes `Staff`, and every other
// gets its rows from here.
import ./roles { Role }

pub fn is_secretary(rank: Int) -> Bool { rank >= Role.secretary.rank() }
