// What `State.rules` asks of each change to a line. These are written apart from the code that
// makes the changes, so that a slip there can't slip here too.
import ../share/pipe { Half, Pipe, Work }
import ./line { Entry, Line }
import ./lines { Fields }
import ./sightings { Sighting }
import ./warnings { Clearing, Warning }

// One line, before and after a change. Each has its contractor's id, and is none if there's no row.
pub data Change { was: (Text, Line)?, now: (Text, Line)? }

// Says whether this accepts or returns a line, and leaves all that the contractor wrote alone.
fn Change.is_only_a_decision(self) -> Bool {
  (old_owner, old_line) = @was else return false
  (new_owner, new_line) = @now else return false
  new_line.status is :accepted | :returned
    and new_owner == old_owner
    and new_line.entry == old_line.entry
    and new_line.writers == old_line.writers
}

// `employer` is the contractor of whoever made the change.
pub fn Change.is_by_its_contractor(self, employer: Text?) -> Bool {
  if @is_only_a_decision() { return true }
  if @was is some((owner, _)) and employer != owner { return false }
  if @now is some((owner, _)) and employer != owner { return false }
  true
}

pub fn Change.is_decided_fairly(self, user_id: Str, is_officer: Bool) -> Bool {
  (_, line) = @now else return true
  if line.status is :accepted | :returned {
    return is_officer and @is_only_a_decision() and not line.writers.has(user_id)
  }

  // Anything else is the contractor's doing, and bars that person from deciding on it later.
  if not line.writers.has(user_id) { return false }
  (_, old_line) = @was else return true
  old_line.writers.all(writer => line.writers.has(writer))
}

pub fn Change.moves_in_order(self) -> Bool { line.may_move(@was?.1.status, @now?.1.status) }

// Each change after a draft adds one true step to the history, and touches no earlier one.
pub fn Change.is_recorded(self, user_id: Str, now: Moment) -> Bool {
  (_, new_line) = @now else return true
  earlier = @was?.1.history else []
  if new_line.status is :draft { return new_line.history == earlier }
  step = new_line.history.last() else return false
  new_line.history[..new_line.history.size - 1] == earlier
    and (step.status, step.by, step.at) == (new_line.status, user_id, now)
    and step.entry == new_line.entry
}

// Whoever adds a step to the history had the line in front of them just as it stood. `sighting` is
// theirs. A draft is handed in as they saw it, too, and can't be reworded on the way.
pub fn Change.is_as_seen(self, sighting: Sighting?) -> Bool {
  (_, new_line) = @now else return true
  if new_line.status is :draft { return true }
  (_, old_line) = @was else return false
  seen = sighting?.version else return false
  Fields { home_id, half, material, is_replaced, day, note } = seen.fields
  (seen.status, seen.steps) == (old_line.status, old_line.history.size)
    and home_id == old_line.entry.home_id
    and Work { half, material, is_replaced, day } == old_line.entry.work
    and note == old_line.entry.note
    and (old_line.status is not :draft or new_line.entry == old_line.entry)
}

pub fn Change.is_about_the_past(self, now: Moment) -> Bool {
  (_, new_line) = @now else return true
  day = new_line.entry.work.day
  @was?.1.entry.work.day == day or day <= line.latest_day(now)
}

// Gives the line's contractor and home, if it's new at that home.
pub fn Change.arrival(self) -> (Text, Text)? {
  (owner, new_line) = try @now
  if @was?.1.entry.home_id == new_line.entry.home_id { return none }
  (owner, new_line.entry.home_id)
}

// ## Warnings

// Another line's work at the same home. `is_rival` says that it's another contractor's.
pub data OtherWork { work: Work, is_accepted: Bool, is_rival: Bool }

// Says whether a line that isn't accepted still has to be weighed against the others.
pub fn is_pending(line: Line) -> Bool {
  Work { material, is_replaced, .. } = line.entry.work
  line.status is :waiting
    or (line.status is :returned and material is :lead | :galvanized and not is_replaced)
}

// Says whether `warnings` has all that an officer should know before accepting `work`. `others` is
// the rest of the work at that home that's accepted or pending.
pub fn covers(warnings: [Warning], work: Work, others: [OtherWork]) -> Bool {
  if work.is_replaced and is_clean(work) and not warnings.has(:nothing_to_replace) { return false }
  others.all(
    other => not clashes(work, other, others) or warnings.any(it => is_about(it, other.work))
  )
}

pub fn is_about(warning: Warning, other: Work) -> Bool {
  match warning {
    :also_replaced(it) | :lead_after_replacement(it) | :disagrees(it) | :lead_on_same_day(it) =>
      it.work == other
    :nothing_to_replace | :ordered_from(_, _) | :corrected(_) => false
  }
}

// The same for `rival_order`, which is the id of another contractor's open order on that half.
pub fn covers_order(warnings: [Warning], work: Work, rival_order: Text?) -> Bool {
  id = rival_order else return true
  not work.is_replaced or warnings.any(it => it is :ordered_from(_, order_id) and order_id == id)
}

// The same for the line's own past. Of the steps at which it said something else, the last is due.
pub fn covers_correction(warnings: [Warning], line: Line) -> Bool {
  Entry { home_id, work, .. } = line.entry
  was = line.history.last_where(it => it.entry.home_id != home_id or it.entry.work != work)?.entry
    else return true
  warnings.any(
    it => it is :corrected(told) and told.home_id == was.home_id and told.work == was.work
  )
}

pub fn clashes(work: Work, other: OtherWork, others: [OtherWork]) -> Bool {
  if work.half != other.work.half { return false }
  if work.is_replaced and other.work.is_replaced { return true }
  casts_doubt(work, other.work, other.is_rival, others)
    or casts_doubt(other.work, work, other.is_rival, others)
}

// Says whether lead was seen after `other` replaced the half, or by a rival on that day, or where
// `other` saw none and neither its own replacement nor an accepted one explains that.
fn casts_doubt(seen: Work, other: Work, are_rivals: Bool, others: [OtherWork]) -> Bool {
  if seen.material is not :lead | :galvanized { return false }
  if other.is_replaced and other.day < seen.day { return true }
  if other.is_replaced and other.day == seen.day and are_rivals { return true }
  is_clean(other)
    and not explains(seen, seen, other)
    and not others.any(dug => dug.is_accepted and explains(dug.work, seen, other))
}

fn explains(dug: Work, lead: Work, clean: Work) -> Bool {
  dug.is_replaced and dug.half == lead.half and dug != clean and lead.day <= dug.day <= clean.day
}

fn is_clean(work: Work) -> Bool { work.material is :copper | :plastic | :iron }

// Gives the warning that's due if a return about `half` takes a home from `was` to `now`.
pub fn clearing(half: Half, was: Pipe, now: Pipe) -> Clearing? {
  if was.condition(half) is not :lead or not now.condition(half).is_clear { return none }
  Clearing { half, finishes_home: now.street.is_clear and now.private.is_clear }
}
