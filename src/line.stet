// One line of a contractor's monthly report, and the ways in which it may change.
import time
import ../share/pipe { Work }
import ../share/status { Status }

pub type Note = Text where it.char_count() <= 500, "Keep the note to 500 characters."

// What a line says.
pub data Entry { home_id: Text, work: Work, note: Note }

pub fn Entry.repeats(self, other: Entry) -> Bool {
  @home_id == other.home_id and @work == other.work
}

// One thing that happened to a line, with what it said at the time.
pub data Step { status: Status, entry: Entry, by: Text, at: Moment, reason: Note }
  where status is not :returned or not reason.is_blank()

pub proof fn a_return_has_a_reason(step: Step) {
  claim if step.status is :returned { not step.reason.is_blank() }
}

// `writers` are the people who have had a hand in it for the contractor. `history` begins when it's
// first handed in.
pub data Line { entry: Entry, status: Status, writers: List<Text>, history: List<Step> }

// None stands for a line that doesn't exist yet, or no longer does.
pub table may_move(from: Status?, to: Status?) -> Bool {
  none            | some(:draft)                           => true
  some(:draft)    | none or some(:draft) or some(:waiting) => true
  some(:waiting)  | some(:waiting) or some(:withdrawn)     => true
  some(:waiting)  | some(:accepted) or some(:returned)     => true
  some(:returned) | some(:waiting) or some(:withdrawn)     => true
  some(:accepted) | some(:returned)                        => true
  _               | _                                      => false
}

// An accepted line can only be returned, and only a draft can be deleted.
claim every to: Status? { may_move(some(:accepted), to) == (to == some(:returned)) }
claim every from: Status? { may_move(from, none) == (from == some(:draft)) }

// Lines at one address are compared with each other, and the work grows with the cube of their
// number. This leaves room for a visit to each half every month for two years.
pub const max_unsettled = 50

pub fn is_unsettled(status: Status) -> Bool { status is :draft | :waiting | :returned }

// The server doesn't know a crew's time zone, so this is today in the zone that's furthest ahead.
pub fn latest_day(now: Moment) -> time.Date { time.date(now + 14h) }

// Gives the line as it is after `step`. A draft keeps no history.
pub fn Line.after(self, step: Step) -> Line {
  claim result.status == step.status and result.entry == step.entry
  claim result.history == if step.status is :draft { @history } else { @history + [step] }
  claim if is_decision(step.status) {
    result.writers == @writers
  } else {
    result.writers.has(step.by)
  }

  claim @writers.all(writer => result.writers.has(writer))

  var line = Line { ..self, entry: step.entry, status: step.status }
  if not is_decision(step.status) and not line.writers.has(step.by) { line.writers.push(step.by) }
  if step.status is not :draft { line.history.push(step) }
  line
}

pub fn is_decision(status: Status) -> Bool { status is :accepted | :returned }

pub spec fn Line.names(self, home_id: Text) -> Bool {
  @entry.home_id == home_id or any step in @history { step.entry.home_id == home_id }
}
