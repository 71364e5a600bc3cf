// Who may do what. A handler's first parameter is one of the callers here.
import json { Json }
import server/verbs

const volunteer_rank = 1
const coordinator_rank = 2

// Each role includes those before it. `rank` is the number that's saved with a member.
pub table Role | rank: Int {
  resident     | 0
  volunteer    | volunteer_rank
  coordinator  | coordinator_rank
  admin        | 3
}

pub Role is Json

pub type Volunteer = verbs.HasRole<Text, volunteer_rank>
