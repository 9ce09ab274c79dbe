// An officer's order that sends one contractor's crew to one half.
import time
import ../share/job { Job }
import ../share/pipe { Condition, Half }

// `address` is the home's when the order was made, which `by` did `at` that time.
pub data Order {
  id: Text,
  home_id: Text,
  address: Text,
  half: Half,
  job: Job,
  due: time.Date,
  by: Text,
  at: Moment,
}

pub table job_for(condition: Condition) -> Job? {
  :lead                   => some(:replace)
  :unknown                => some(:inspect)
  :replaced or :lead_free => none
}

pub fn Order.is_overdue(self, today: time.Date) -> Bool { today > @due }
