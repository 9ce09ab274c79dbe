// The rules that an officer has seen each warning before deciding. They work out which are due for
// themselves, with line_rules.stet, and use none of the code that gives the warnings.
part of state

// ## Accepting

// An officer has seen a line's warnings before accepting it.
fn Save.is_warned(self) -> Bool {
  @after.lines.all_changes(
    @before.lines,
    (id, _, now) => was_warned(@before, id, now, @sighting(id)),
  )
}

// A batch is judged by the warnings that its lines had before any of them was accepted.
fn was_warned(before: State, id: Text, now: Private<Line>?, sighting: Sighting?) -> Bool {
  (owner, line) = unwrapped(now) else return true
  if line.status is not :accepted { return true }
  seen = sighting else return false
  before.is_covered_by(seen.warnings, id, owner, line)
}

// A line that has a warning is accepted by itself.
fn Save.accepts_singly(self) -> Bool {
  @after.lines.all_changes(@before.lines, (id, _, now) => {
    @after.lines.all_changes(@before.lines, (other_id, _, _) => other_id == id)
      or needs_no_warning(@before, id, now)
  })
}

fn needs_no_warning(before: State, id: Text, now: Private<Line>?) -> Bool {
  (owner, line) = unwrapped(now) else return true
  line.status is not :accepted or before.is_covered_by([], id, owner, line)
}

// Says whether `warnings` has all that are due on `owner`'s `line`, whose id is `id`.
pub fn State.is_covered_by(self, warnings: [Warning], id: Text, owner: Text, line: Line) -> Bool {
  entry = line.entry
  line_rules.covers(warnings, entry.work, @work_beside(id, owner, entry.home_id))
    and line_rules.covers_order(warnings, entry.work, @rival_order(owner, entry))
    and line_rules.covers_correction(warnings, line)
}

// Gives the work at a home that's accepted or pending, apart from `owner`'s waiting line `id`.
pub fn State.work_beside(self, id: Text, owner: Text, home_id: Text) -> List<OtherWork> {
  pending = @lines_at(home_id)
    .filter_map(((other_id, stored)) => pending_work(other_id != id, owner, stored))
  @findings_at(home_id).map(((_, finding)) => finding.beside(owner)) + pending
}

pub fn Finding.beside(self, owner: Text) -> OtherWork {
  OtherWork { work: @work, is_accepted: true, is_rival: @contractor_id != owner }
}

pub fn pending_work(is_other: Bool, owner: Text, stored: Private<Line>) -> OtherWork? {
  (contractor_id, other) = try unwrapped(stored)
  if not is_other or not line_rules.is_pending(other) { return none }
  OtherWork { work: other.entry.work, is_accepted: false, is_rival: contractor_id != owner }
}

pub fn State.rival_order(self, owner: Text, entry: Entry) -> Text? {
  (contractor_id, open) =
    try unwrapped(@open_orders.get(keys.of_half(entry.home_id, entry.work.half)))
  if contractor_id == owner { none } else { open.id }
}

// ## Returning

// No return clears a half unless the officer was warned.
fn Save.clears_knowingly(self) -> Bool {
  @after.lines.all_changes(@before.lines, (id, was, _) => {
    knew_of_clearing(@before, @after, was, @sighting(id))
  })
}

// This goes by what really became of the home, once the whole change was made.
fn knew_of_clearing(before: State, after: State, was: Private<Line>?, sighting: Sighting?) -> Bool {
  (_, line) = unwrapped(was) else return true
  if line.status is not :accepted { return true }
  Entry { home_id, work, .. } = line.entry
  due = line_rules.clearing(work.half, before.pipe_at(home_id), after.pipe_at(home_id))
  due is none or sighting?.clearing == due
}
