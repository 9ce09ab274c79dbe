// An officer's order that sends one contractor's crew to one half.
import time
import ../share/job { Job }
import ../share/pipe { Condition, Half }

pub type Reason = Text
  where not it.is_blank() and it.char_count() <= 500, "Say why, in up to 500 characters."

pub type Ending = done(at: Moment) | cancelled(by: Text, at: Moment, reason: Reason)

pub fn Ending.at(self) -> Moment {
  match self {
    :done(at) | :cancelled(_, at, _) => at
  }
}

// A cancellation that was taken back, which `by` did `at` that time.
pub data Reopening {
  cancelled_by: Text,
  cancelled_at: Moment,
  reason: Reason,
  by: Text,
  at: Moment,
}

// `by` made the order `at` that time. `address` is the home's when the order was last open.
pub data Order {
  id: Text,
  home_id: Text,
  address: Text,
  half: Half,
  job: Job,
  due: time.Date,
  by: Text,
  at: Moment,
  reopenings: List<Reopening> = [],  // oldest first
  ending: Ending? = none,            // This is none while it's open.
}

pub table job_for(condition: Condition) -> Job? {
  :lead                   => some(:replace)
  :unknown                => some(:inspect)
  :replaced or :lead_free => none
}

pub fn Order.is_done(self, condition: Condition) -> Bool {
  match @job {
    :inspect => condition is not :unknown
    :replace => condition.is_clear
  }
}

pub fn Order.is_overdue(self, today: time.Date) -> Bool { @ending is none and today > @due }
