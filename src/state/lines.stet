// The rules about lines and their credit. line_rules.stet says what each asks of one `Change`.
part of state

// Tests each line that has changed, with its id.
fn Save.all_lines(self, rule: fn(Text, Change) -> Bool) -> Bool {
  @after.lines.all_changes(@before.lines, (id, was, now) => {
    rule(id, Change { was: unwrapped(was), now: unwrapped(now) })
  })
}

// Only a contractor's own people write its lines.
fn Save.is_by_own_people(self) -> Bool {
  employer = if @is_officer { none } else { @before.crews.get(@user_id) }
  @all_lines((_, change) => change.is_by_its_contractor(employer))
}

// Only an officer who had no hand in a line decides on it.
fn Save.is_fair(self) -> Bool {
  @all_lines((_, change) => change.is_decided_fairly(@user_id, @is_officer))
}

// A line moves one step at a time.
fn Save.moves_in_order(self) -> Bool { @all_lines((_, change) => change.moves_in_order()) }

// A line's history is true and is never rewritten.
fn Save.is_recorded(self) -> Bool {
  @all_lines((_, change) => change.is_recorded(@user_id, @now))
}

// Nobody moves on a line that has changed since they saw it.
fn Save.is_as_seen(self) -> Bool { @all_lines((id, change) => change.is_as_seen(@sighting(id))) }

fn Save.sighting(self, line_id: Str) -> Sighting? { @after.sightings.by(@user_id, line_id) }

// No line is dated in the future.
fn Save.is_about_the_past(self) -> Bool {
  @all_lines((_, change) => change.is_about_the_past(@now))
}

// No contractor piles up lines at one address.
fn Save.has_room(self) -> Bool {
  @all_lines((_, change) => {
    (contractor_id, home_id) = change.arrival() else return true
    @after.unsettled_at(contractor_id, home_id) <= line.max_unsettled
  })
}

pub fn State.unsettled_at(self, contractor_id: Text, home_id: Text) -> Int {
  @lines_at(home_id).count(((_, stored)) => is_unsettled_by(contractor_id, stored))
}

pub fn is_unsettled_by(contractor_id: Text, stored: Private<Line>) -> Bool {
  (owner, line) = unwrapped(stored) else return false
  owner == contractor_id and line.status is not :accepted | :withdrawn
}

// ## Invariants

// A line's address is on the list.
fn State.lines_have_homes(self, before: State) -> Bool {
  @lines.all_changes(before.lines, (_, _, stored) => {
    (_, line) = unwrapped(stored) else return true
    @homes.has(line.entry.home_id)
  })
}

// The findings are just the accepted lines.
fn State.is_in_step(self, before: State) -> Bool {
  @lines.all_changes(before.lines, (id, _, stored) => @findings.get(id) == finding_of(stored))
    and @findings.all_changes(before.findings, (id, _, it) => it == finding_of(@lines.get(id)))
}

fn finding_of(stored: Private<Line>?) -> Finding? {
  (contractor_id, line) = try unwrapped(stored)
  if line.status is not :accepted { return none }
  Finding { home_id: line.entry.home_id, contractor_id, work: line.entry.work }
}

// A half's replacement is credited once.
fn State.credits_once(self, before: State) -> Bool {
  @findings.all_changes(before.findings, (_, _, finding) => {
    Finding { home_id, work, .. } = finding else return true
    not work.is_replaced
      or @findings.count_by(it => it.credit, keys.of_half(home_id, work.half)) <= 1
  })
}
