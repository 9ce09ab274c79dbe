// Where a line has got to. Only its contractor sees a draft, and only an accepted line counts.
pub table Status | label: Str {
  draft          | "Draft"
  waiting        | "Waiting"
  accepted       | "Accepted"
  returned       | "Returned"
  withdrawn      | "Withdrawn"
}
