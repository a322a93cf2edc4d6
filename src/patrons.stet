// The people who bring the questions.
import ./questions { Keepsake }

pub type Brought = keepsake(Keepsake) | photograph

// A reel's cases are drawn in this order, so a new patron has to go last, or every reel's other
// questions would change.
pub table Patron | day: Str    | title: Str      | time_allowed: Duration | brings: Brought {
  ellery         | "Monday"    | "Mrs. Ellery"   | 4h                     | :keepsake(:receipt)
  okafor         | "Tuesday"   | "Miss Okafor"   | 3h                     | :keepsake(:calendar_page)
  winslow        | "Wednesday" | "Dr. Winslow"   | 150m                   | :keepsake(:gas_bill)
  calloway       | "Thursday"  | "Mrs. Calloway" | 4h                     | :photograph
}
