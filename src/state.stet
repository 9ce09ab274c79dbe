// What the server saves, and the rules that it follows. Rows are held in memory, and each change is
// synced to a log on disk before the reply is sent.
import unicode
import server/members
import server/private_rows
import server/private_rows { Private }
import server/saved_state
import server/store
import ../share/address { Address, Neighborhood }
import ../share/looks
import ../share/pipe { Condition, Half, Pipe, Work }
import ./concerns { Concern }
import ./keys { ClosedKey, HalfKey }
import ./line { Entry, Line }
import ./line_rules { Change, Other }
import ./on_record
import ./order { Order }
import ./order_rules
import ./roles { Role }
import ./sightings { Sighting, Sightings }
import ./sorting

// A form shows the message that follows each `where`.
pub type UserName = Text
  where not it.is_blank() and it.char_count() <= 100, "Enter a name of up to 100 characters."

pub type ContractorName = Text
  where not it.is_blank() and it.char_count() <= 80, "Enter a name of up to 80 characters."

pub data Contractor { name: ContractorName }

pub data ContractorIndexes { name: store.Index<Text> }

pub ContractorIndexes is store.Indexes<Text, Contractor> {
  fn add_keys(edit self, _id: Text, contractor: Contractor) {
    @name.add_unique(unicode.name_key(contractor.name))
  }
}

pub data Home { address: Address, neighborhood: Neighborhood }

pub data HomeIndexes {
  address: store.Index<Text>,
  walk: store.Index<(Text, Int, Text)>,
  neighborhood: store.Index<Text>,
}

pub HomeIndexes is store.Indexes<Text, Home> {
  fn add_keys(edit self, _id: Text, home: Home) {
    // No address is listed twice, however it's spelled.
    @address.add_unique(address.key(home.address))
    @walk.add(address.walking_order(home.address))
    @neighborhood.add(looks.name_key(home.neighborhood))
  }
}

pub data LineIndexes {
  home: store.Index<Text>,
  named: store.Index<Text>,  // by every home that it has or that's in its history
  contractor: store.Index<Text>,
  report: store.Index<(Text, Text)>,  // by contractor and month, as in 2027-02
  status: store.Index<(Text, Text)>,  // by status and contractor
}

pub LineIndexes is store.Indexes<Text, Private<Line>> {
  fn add_keys(edit self, _id: Text, stored: Private<Line>) {
    claim every id: Text {
      @named.has(id) == ((old @named).has(id) or stored.read_for_index(@named).names(id))
    }

    claim every id: Text {
      @home.has(id) == ((old @home).has(id) or stored.read_for_index(@home).entry.home_id == id)
    }

    claim every id: Text {
      @contractor.has(id) == ((old @contractor).has(id) or stored.owner == id)
    }

    line = stored.read_for_index(@home)
    @home.add(line.entry.home_id)
    @named.add(line.entry.home_id)
    for step in line.history {
      if step.entry.home_id != line.entry.home_id { @named.add(step.entry.home_id) }
    }

    @contractor.add(stored.owner)
    @report.add((stored.owner, "{line.entry.work.day.year_month()}"))
    @status.add((line.status.name, stored.owner))
  }
}

// The part of an accepted line that everyone in the program may see. Homes are sorted by these.
pub data Finding { home_id: Text, contractor_id: Text, work: Work }

pub data FindingIndexes {
  home: store.Index<Text>,
  credit: store.Index<HalfKey>,  // replacements
}

pub FindingIndexes is store.Indexes<Text, Finding> {
  fn add_keys(edit self, _id: Text, finding: Finding) {
    // The rule about credit counts these keys, so it would say nothing if one were left out.
    claim if finding.work.is_replaced {
      @credit.has(keys.of_half(finding.home_id, finding.work.half))
    }

    @home.add(finding.home_id)
    if finding.work.is_replaced {
      @credit.add(keys.of_half(finding.home_id, finding.work.half))
    }
  }
}

pub type State {
  // By user id. Show these to others, and not email addresses.
  pub names: store.Table<Text, UserName> = store.Table(),
  pub contractors: store.Table<Text, Contractor, store.InMemory, ContractorIndexes> = store.Table(),
  pub crews: store.Table<Text, Text> = store.Table(),  // whom each person works for, by user id
  pub homes: store.Table<Text, Home, store.InMemory, HomeIndexes> = store.Table(),

  // Each line's owner is its contractor.
  pub lines: store.Table<Text, Private<Line>, store.InMemory, LineIndexes> = store.Table(),
  // by line
  pub findings: store.Table<Text, Finding, store.InMemory, FindingIndexes> = store.Table(),
  pub sightings: Sightings = Sightings(),

  // Each order's owner is its contractor. These are by half, so no half can have two.
  pub open_orders: store.Table<HalfKey, Private<Order>> = store.Table(),
  // The done and the cancelled.
  pub closed_orders: store.Table<ClosedKey, Private<Order>> = store.Table(),
}

// Saves a line, which has a finding for just as long as it's accepted.
pub fn State.put_line(edit self, id: Str, contractor_id: Str, take line: Line) {
  if line.status is :accepted {
    @findings.put(id, Finding { home_id: line.entry.home_id, contractor_id, work: line.entry.work })
  } else {
    @findings.remove(id)
  }

  @lines.put(id, Private(contractor_id, line))
}

pub fn State.remove_line(edit self, id: Str) {
  @findings.remove(id)
  @lines.remove(id)
}

pub fn State.lines_at(self, home_id: Str) -> List<(Text, Private<Line>)> {
  @lines.all_with_key(it => it.home, home_id).to_list()
}

pub fn State.lines_by(self, contractor_id: Text) -> List<(Text, Private<Line>)> {
  claim identical(result, @lines.entries().filter(((_, stored)) => stored.owner == contractor_id))

  rows = @lines.all_with_key(it => it.contractor, contractor_id).to_list()

  // Both lists are in the order of their ids, and have the same rows.
  spec theirs = @lines.entries().filter(((_, stored)) => stored.owner == contractor_id)
  prove rows.strictly_sorted((a, b) => a.0 < b.0)
  prove @lines.entries().strictly_sorted((a, b) => a.0 < b.0)
  prove every row in theirs { rows.has(row) }
  proof same_members_sorted(rows, theirs, (a, b) => a.0 < b.0)
  rows
}

pub fn State.findings_at(self, home_id: Str) -> List<(Text, Finding)> {
  @findings.all_with_key(it => it.home, home_id).to_list()
}

pub fn State.has_open_order(self, home_id: Str) -> Bool {
  @open_orders.has(keys.of_half(home_id, :street))
    or @open_orders.has(keys.of_half(home_id, :private))
}

pub State is store.Tables

pub const database = saved_state.Database<State>.new()

// Users sign in with an email address that they've shown is theirs. Their session is in a cookie.
pub const store_options: saved_state.Options = saved_state.Options {
  members: members.Options {
    token_transport: :cookie,
    names: :confirmed_emails,
    // So that an admin who leaves can be removed by another. Any admin can then demote or disable
    // the rest, so say that in your README.
    top_role: Role.admin.rank(),
  },
}

pub State is saved_state.Stored {
  keeps_members = true
  keeps_jobs = true
  staff_role = Role.officer.rank()  // The lowest rank for an export that takes `Staff`.

  // This runs after every change, whichever mutation, job or sign-up made it. If a rule is broken,
  // nothing is saved.
  fn rules(before: State, after: State, edit tx: saved_state.Tx) {
    State {
      names,
      contractors,
      crews,
      homes,
      lines,
      findings: _,
      sightings,
      open_orders,
      closed_orders,
    } = after

    is_officer = tx.role >= Role.officer.rank()

    only_own_name = names.all_changes(before.names, (member_id, _, _) => member_id == tx.user_id)
    tx.guard_rule("only an officer can set someone else's name", only_own_name or is_officer)

    same_lists = homes.all_changes(before.homes, (_, _, _) => false)
      and contractors.all_changes(before.contractors, (_, _, _) => false)
      and crews.all_changes(before.crews, (_, _, _) => false)
    kept_lists = tx.keeps_rule("only an officer keeps the lists", same_lists or is_officer)
    proved require kept_lists

    all_stay = contractors.all_changes(before.contractors, (_, _, now) => now is not none)
    kept_contractors = tx.keeps_rule("a contractor is never removed", all_stay)
    proved require kept_contractors

    employer = if is_officer { none } else { before.crews.get(tx.user_id) }
    by_own = all_changes(lines, before.lines, change => change.is_by_its_contractor(employer))
    kept_own = tx.keeps_rule("only a contractor's own people write its lines", by_own)
    proved require kept_own

    is_fair =
      all_changes(lines, before.lines, change => change.is_decided_fairly(tx.user_id, is_officer))
    kept_fair = tx.keeps_rule("only an officer who had no hand in a line decides on it", is_fair)
    proved require kept_fair

    in_order = all_changes(lines, before.lines, change => change.moves_in_order())
    kept_order = tx.keeps_rule("a line moves one step at a time", in_order)
    proved require kept_order

    is_recorded = all_changes(lines, before.lines, change => change.is_recorded(tx.user_id, tx.now))
    kept_history = tx.keeps_rule("a line's history is true and is never rewritten", is_recorded)
    proved require kept_history

    is_as_seen = lines.all_changes(before.lines, (id, was, now) => {
      Change { was: opened(was), now: opened(now) }.is_as_seen(sightings.by(tx.user_id, id))
    })

    kept_seen =
      tx.keeps_rule("nobody moves on a line that has changed since they saw it", is_as_seen)
    proved require kept_seen

    is_warned = lines.all_changes(before.lines, (id, _, now) => {
      was_warned(before, id, now, sightings.by(tx.user_id, id))
    })

    kept_warned =
      tx.keeps_rule("an officer has seen a line's warnings before accepting it", is_warned)
    proved require kept_warned

    is_singled_out = lines.all_changes(before.lines, (id, _, now) => {
      lines.all_changes(before.lines, (other_id, _, _) => other_id == id)
        or needs_no_warning(before, id, now)
    })

    kept_alone = tx.keeps_rule("a line that has a warning is accepted by itself", is_singled_out)
    proved require kept_alone

    is_announced = lines.all_changes(before.lines, (id, was, _) => {
      knew_of_clearing(before, after, was, sightings.by(tx.user_id, id))
    })

    kept_announced =
      tx.keeps_rule("no return clears a half unless the officer was warned", is_announced)
    proved require kept_announced

    is_past = all_changes(lines, before.lines, change => change.is_about_the_past(tx.now))
    kept_past = tx.keeps_rule("no line is dated in the future", is_past)
    proved require kept_past

    has_room = all_changes(lines, before.lines, change => {
      (contractor_id, home_id) = change.arrival() else return true
      after.unsettled_at(contractor_id, home_id) <= line.max_unsettled
    })

    tx.guard_rule("no contractor piles up lines at one address", has_room)

    stays_put = homes.all_changes(before.homes, (id, was, now) => {
      was is none or was?.address == now?.address or lines.count_by(it => it.named, id) == 0
    })

    kept_homes = tx.keeps_rule("an address that a line names stays as it is", stays_put)
    proved require kept_homes

    stays_ordered = homes.all_changes(before.homes, (id, was, now) => {
      was is none or was?.address == now?.address or not after.has_open_order(id)
    })

    kept_ordered = tx.keeps_rule("an address that has an open order stays as it is", stays_ordered)
    proved require kept_ordered

    same_orders = open_orders.all_changes(before.open_orders, (_, _, _) => false)
      and closed_orders.all_changes(before.closed_orders, (_, _, _) => false)
    kept_orders = tx.keeps_rule("only an officer changes the orders", same_orders or is_officer)
    proved require kept_orders

    is_made_rightly = open_orders.all_changes(before.open_orders, (key, _, now) => {
      after.may_be_new_order(key, now, tx.user_id, tx.now)
        or after.has_reopened(before, key, tx.user_id, tx.now)
    })

    kept_made = tx.keeps_rule("a reopened or new order is for work that's left", is_made_rightly)
    proved require kept_made

    is_closed_rightly = open_orders.all_changes(
      before.open_orders,
      (key, was, _) => after.has_closed(before, key, was),
    )
      and closed_orders.all_changes(
        before.closed_orders,
        (key, _, now) => after.may_be_closed_order(before, key, now, tx.user_id, tx.now),
      )
    kept_closed =
      tx.keeps_rule("an open order only changes by being done or cancelled", is_closed_rightly)
    proved require kept_closed

    is_final = closed_orders.all_changes(before.closed_orders, (key, was, _) => {
      (half, id) = keys.half_and_order(key)
      was is none
        or (opened(open_orders.get(half))?.1.id == id
          and after.has_reopened(before, half, tx.user_id, tx.now))
    })

    kept_final =
      tx.keeps_rule("done is final, and a cancelled order can only be reopened", is_final)
    proved require kept_final
  }

  // These are true of all the rows, and a new release tests them on the rows that it starts with.
  fn invariants(before: State, after: State, edit checks: saved_state.Checks) {
    State { homes, lines, findings, open_orders, .. } = after

    has_home = lines.all_changes(before.lines, (_, _, stored) => {
      (_, line) = opened(stored) else return true
      homes.has(line.entry.home_id)
    })

    checks.guard_rule("a line's address is on the list", has_home)

    are_in_step = lines.all_changes(
      before.lines,
      (id, _, stored) => findings.get(id) == finding_of(stored),
    )
      and findings.all_changes(
        before.findings,
        (id, _, finding) => finding == finding_of(lines.get(id)),
      )
    kept_in_step = checks.keeps_rule("the findings are just the accepted lines", are_in_step)
    proved require kept_in_step

    is_credited_once = findings.all_changes(before.findings, (_, _, finding) => {
      Finding { home_id, work, .. } = finding else return true
      not work.is_replaced
        or findings.count_by(it => it.credit, keys.of_half(home_id, work.half)) <= 1
    })

    kept_credit = checks.keeps_rule("a half's replacement is credited once", is_credited_once)
    proved require kept_credit

    // A half's condition only changes when one of its lines is accepted, or stops being.
    is_work_left = open_orders.all_changes(
      before.open_orders,
      (key, _, _) => after.has_no_spent_order(key),
    )
      and lines.all_changes(
        before.lines,
        (_, was, now) => after.has_no_spent_order_for(was) and after.has_no_spent_order_for(now),
      )
    kept_work_left = checks.keeps_rule("no order stays open once its work is done", is_work_left)
    proved require kept_work_left
  }
}

// ## For the rules alone
// These look inside every contractor's lines and orders. main.stet lets only the rules use them.

type Lines = store.Table<Text, Private<Line>, store.InMemory, LineIndexes>

fn opened<T: Owned + Copy>(stored: Private<T>?) -> (Text, T)? {
  row = try stored
  (row.owner, try row.read(private_rows.read_as(row.owner)))
}

fn all_changes(lines: Lines, before: Lines, rule: fn(Change) -> Bool) -> Bool {
  lines.all_changes(before, (_, was, now) => rule(Change { was: opened(was), now: opened(now) }))
}

// A batch is judged by the warnings that its lines had before any of them was accepted.
fn was_warned(before: State, id: Text, now: Private<Line>?, sighting: Sighting?) -> Bool {
  (owner, line) = opened(now) else return true
  if line.status is not :accepted { return true }
  seen = sighting else return false
  before.is_covered_by(seen.warnings, id, owner, line)
}

fn needs_no_warning(before: State, id: Text, now: Private<Line>?) -> Bool {
  (owner, line) = opened(now) else return true
  line.status is not :accepted or before.is_covered_by([], id, owner, line)
}

// Says whether `warnings` has all that are due on `owner`'s `line`, whose id is `id`.
pub fn State.is_covered_by(self, warnings: [Concern], id: Text, owner: Text, line: Line) -> Bool {
  entry = line.entry
  line_rules.covers(warnings, entry.work, @work_beside(id, owner, entry.home_id))
    and line_rules.covers_order(warnings, entry.work, @rival_order(owner, entry))
    and line_rules.covers_correction(warnings, line)
}

pub fn State.rival_order(self, owner: Text, entry: Entry) -> Text? {
  (contractor_id, open) = try opened(@open_orders.get(keys.of_half(entry.home_id, entry.work.half)))
  if contractor_id == owner { none } else { open.id }
}

// This goes by what really became of the home, once the whole change was made.
fn knew_of_clearing(before: State, after: State, was: Private<Line>?, sighting: Sighting?) -> Bool {
  (_, line) = opened(was) else return true
  if line.status is not :accepted { return true }
  Entry { home_id, work, .. } = line.entry
  due = line_rules.clearing(work.half, before.pipe_at(home_id), after.pipe_at(home_id))
  due is none or sighting?.clearing == due
}

fn State.pipe_at(self, home_id: Text) -> Pipe {
  claim result == on_record.pipe(self, home_id)

  accepted = @findings.all_with_key(it => it.home, home_id).values().map(finding => finding.work)
  proof on_record.is_shown_by(self, home_id, accepted)
  sorting.pipe_shown_by(accepted)
}

// Gives the work at a home that's accepted or pending, apart from `owner`'s waiting line `id`.
pub fn State.work_beside(self, id: Text, owner: Text, home_id: Text) -> List<Other> {
  pending = @lines_at(home_id)
    .filter_map(((other_id, stored)) => pending_work(other_id != id, owner, stored))
  @findings_at(home_id).map(((_, finding)) => finding.beside(owner)) + pending
}

pub fn Finding.beside(self, owner: Text) -> Other {
  Other { work: @work, is_accepted: true, is_rival: @contractor_id != owner }
}

pub fn pending_work(is_other: Bool, owner: Text, stored: Private<Line>) -> Other? {
  (contractor_id, other) = try opened(stored)
  if not is_other or not line_rules.is_pending(other) { return none }
  Other { work: other.entry.work, is_accepted: false, is_rival: contractor_id != owner }
}

pub fn State.unsettled_at(self, contractor_id: Text, home_id: Text) -> Int {
  @lines_at(home_id).count(((_, stored)) => is_unsettled_by(contractor_id, stored))
}

pub fn is_unsettled_by(contractor_id: Text, stored: Private<Line>) -> Bool {
  (owner, line) = opened(stored) else return false
  owner == contractor_id and line.status is not :accepted | :withdrawn
}

fn finding_of(stored: Private<Line>?) -> Finding? {
  (contractor_id, line) = try opened(stored)
  if line.status is not :accepted { return none }
  Finding { home_id: line.entry.home_id, contractor_id, work: line.entry.work }
}

fn State.condition_at(self, key: HalfKey) -> Condition {
  (home_id, half) = keys.home_and_half(key)
  @pipe_at(home_id).condition(half)
}

pub fn State.may_be_new_order(
  self,
  key: HalfKey,
  stored: Private<Order>?,
  user_id: Str,
  now: Moment,
) -> Bool {
  (contractor_id, made) = opened(stored) else return true
  key == keys.of_half(made.home_id, made.half)
    and @contractors.has(contractor_id)
    and @homes.get(made.home_id)?.address == made.address
    and order_rules.is_rightly_made(made, @condition_at(key), user_id, now)
}

// Says whether the half's open order is one that was cancelled, and has just been moved back.
pub fn State.has_reopened(self, before: State, key: HalfKey, user_id: Str, now: Moment) -> Bool {
  (contractor_id, open) = opened(@open_orders.get(key)) else return false
  (home_id, _) = keys.home_and_half(key)
  closed_key = keys.of_closed(key, open.id)
  (owner, closed) = opened(before.closed_orders.get(closed_key)) else return false
  owner == contractor_id
    and not before.open_orders.has(key)
    and not @closed_orders.has(closed_key)
    and @homes.get(home_id)?.address == open.address
    and order_rules.is_left_to_do(open.job, @condition_at(key))
    and order_rules.is_rightly_reopened(closed, open, user_id, now)
}

pub fn State.has_closed(self, before: State, key: HalfKey, was: Private<Order>?) -> Bool {
  (_, open) = opened(was) else return true
  closed_key = keys.of_closed(key, open.id)
  @closed_orders.has(closed_key) and not before.closed_orders.has(closed_key)
}

pub fn State.may_be_closed_order(
  self,
  before: State,
  key: ClosedKey,
  stored: Private<Order>?,
  user_id: Str,
  now: Moment,
) -> Bool {
  (owner, closed) = opened(stored) else return true
  (half, id) = keys.half_and_order(key)
  (contractor_id, open) = opened(before.open_orders.get(half)) else return false
  (owner, id) == (contractor_id, open.id)
    and opened(@open_orders.get(half))?.1.id != open.id
    and order_rules.is_rightly_closed(open, closed, @condition_at(half), user_id, now)
}

pub fn State.has_no_spent_order(self, key: HalfKey) -> Bool {
  (_, open) = opened(@open_orders.get(key)) else return true
  order_rules.is_left_to_do(open.job, @condition_at(key))
}

fn State.has_no_spent_order_for(self, stored: Private<Line>?) -> Bool {
  Finding { home_id, work, .. } = finding_of(stored) else return true
  @has_no_spent_order(keys.of_half(home_id, work.half))
}

// ## For the proofs
// The prover follows a batch of lines one at a time, in these terms.

pub spec fn State.follows_line_rules(self, before: State, id: Text, tx: saved_state.Tx) -> Bool {
  change = Change { was: opened(before.lines.row(id)), now: opened(@lines.row(id)) }
  is_officer = tx.role >= Role.officer.rank()
  change.is_by_its_contractor(if is_officer { none } else { before.crews.row(tx.user_id) })
    and change.is_decided_fairly(tx.user_id, is_officer)
    and change.moves_in_order()
    and change.is_recorded(tx.user_id, tx.now)
    and change.is_as_seen(@sightings.by(tx.user_id, id))
    and change.is_about_the_past(tx.now)
    and @findings.row(id) == finding_of(@lines.row(id))
}

pub spec fn State.follows_warning_rule(self, before: State, id: Text, tx: saved_state.Tx) -> Bool {
  was_warned(before, id, @lines.row(id), @sightings.by(tx.user_id, id))
}

pub spec fn State.may_be_in_a_batch(self, before: State, id: Text) -> Bool {
  needs_no_warning(before, id, @lines.row(id))
}

// Says that if the line `id` has a half's credit, no other line has.
pub spec fn State.is_only_credit(self, id: Text) -> Bool {
  if @findings.row(id) is some(it) and it.work.is_replaced {
    @findings.rows_with(indexes => indexes.credit, keys.of_half(it.home_id, it.work.half)).size()
      <= 1
  }
}

pub spec fn State.follows_credit_rule(self, before: State) -> Bool {
  every id: Text {
    identical(@findings.row(id), before.findings.row(id)) or @is_only_credit(id)
  }
}

pub proof fn credit_rule_carries_on(first: State, last: State, next: State, moved_id: Text) {
  require last.follows_credit_rule(first) and next.differs_only_at_line(last, moved_id)
  require next.is_only_credit(moved_id)
  require every id: Text {
    if last.is_only_credit(id) { next.is_only_credit(id) }
  }

  claim next.follows_credit_rule(first)
}

pub spec fn line_of(stored: Private<Line>?) -> Line? { opened(stored)?.1 }

pub spec fn State.line(self, id: Text) -> Line? { line_of(@lines.row(id)) }

pub spec fn State.has_same_line(self, before: State, id: Text) -> Bool {
  identical(@lines.row(id), before.lines.row(id))
    and identical(@findings.row(id), before.findings.row(id))
}

pub spec fn State.differs_only_at_line(self, before: State, id: Text) -> Bool {
  @lines.differs_only_at(before.lines, id)
    and @findings.differs_only_at(before.findings, id)
    and @sightings.differ_only_at(before.sightings, id)
}

pub spec fn order_of(stored: Private<Order>?) -> Order? { opened(stored)?.1 }

// A home's standing, the best and worst case and everyone's credit come from the other tables.
pub spec fn State.differs_only_in_orders(self, before: State) -> Bool {
  identical(self, State { ..before, open_orders: @open_orders, closed_orders: @closed_orders })
}

pub spec fn State.has_only_made_rightly(self, before: State, tx: saved_state.Tx) -> Bool {
  identical(@closed_orders, before.closed_orders) and every key: HalfKey {
    identical(@open_orders.row(key), before.open_orders.row(key))
      or (before.open_orders.row(key) is none
        and @may_be_new_order(key, @open_orders.row(key), tx.user_id, tx.now))
  }
}

pub spec fn State.has_only_closed_rightly(self, before: State, tx: saved_state.Tx) -> Bool {
  (every key: HalfKey {
    identical(@open_orders.row(key), before.open_orders.row(key))
      or (@open_orders.row(key) is none and @has_closed(before, key, before.open_orders.row(key)))
  })
    and every key: ClosedKey {
      (half, _) = keys.half_and_order(key)
      identical(@closed_orders.row(key), before.closed_orders.row(key))
        or (before.closed_orders.row(key) is none
          and @closed_orders.row(key) is not none
          and @open_orders.row(half) is none
          and @may_be_closed_order(before, key, @closed_orders.row(key), tx.user_id, tx.now))
    }
}

// The rule about addresses asks an index, so it would say nothing of a line that the index missed.
pub proof fn every_naming_line_is_counted(db: State, line_id: Text, home_id: Text) {
  require opened(db.lines.row(line_id)) is some((_, line)) and line.names(home_id)
  claim db.lines.count_by(it => it.named, home_id) > 0
}
