// What the server saves. Rows are held in memory, and each change is synced to a log on disk before
// the reply is sent. The rules that every change follows are in the parts, one for each subject.
part state/lists, state/lines, state/warnings, state/orders, state/proof_terms

import unicode
import server/members
import server/private_rows
import server/private_rows { Private }
import server/saved_state
import server/store
import ../share/address { Address, Neighborhood }
import ../share/looks
import ../share/pipe { Condition, Pipe, Work }
import ./keys { ClosedKey, HalfKey }
import ./line { Entry, Line }
import ./line_rules { Change, OtherWork }
import ./on_record
import ./order { Order }
import ./order_rules
import ./roles { Role }
import ./sightings { Sighting, Sightings }
import ./sorting
import ./warnings { Warning }

// A form shows the message that follows each `where`.
pub type UserName = Text
  where not it.is_blank() and it.char_count() <= 100, "Enter a name of up to 100 characters."

pub type ContractorName = Text
  where not it.is_blank() and it.char_count() <= 80, "Enter a name of up to 80 characters."

pub data Contractor { name: ContractorName }

pub data ContractorIndexes { name: store.Index<Text> }

pub ContractorIndexes is store.Indexes<Text, Contractor> {
  fn add_keys(edit self, _id: Text, contractor: Contractor) {
    @name.add_unique(unicode.name_key(contractor.name))
  }
}

pub data Home { address: Address, neighborhood: Neighborhood }

pub data HomeIndexes {
  address: store.Index<Text>,
  walk: store.Index<(Text, Int, Text)>,
  neighborhood: store.Index<Text>,
}

pub HomeIndexes is store.Indexes<Text, Home> {
  fn add_keys(edit self, _id: Text, home: Home) {
    // No address is listed twice, however it's spelled.
    @address.add_unique(address.key(home.address))
    @walk.add(address.walking_order(home.address))
    @neighborhood.add(looks.name_key(home.neighborhood))
  }
}

pub data LineIndexes {
  home: store.Index<Text>,
  named: store.Index<Text>,  // by every home that it has or that's in its history
  contractor: store.Index<Text>,
  report: store.Index<(Text, Text)>,  // by contractor and month, as in 2027-02
  status: store.Index<(Text, Text)>,  // by status and contractor
}

pub LineIndexes is store.Indexes<Text, Private<Line>> {
  fn add_keys(edit self, _id: Text, stored: Private<Line>) {
    claim every id: Text {
      @named.has(id) == ((old @named).has(id) or stored.read_for_index(@named).names(id))
    }

    claim every id: Text {
      @home.has(id) == ((old @home).has(id) or stored.read_for_index(@home).entry.home_id == id)
    }

    claim every id: Text {
      @contractor.has(id) == ((old @contractor).has(id) or stored.owner == id)
    }

    line = stored.read_for_index(@home)
    @home.add(line.entry.home_id)
    @named.add(line.entry.home_id)
    for step in line.history {
      if step.entry.home_id != line.entry.home_id { @named.add(step.entry.home_id) }
    }

    @contractor.add(stored.owner)
    @report.add((stored.owner, "{line.entry.work.day.year_month()}"))
    @status.add((line.status.name, stored.owner))
  }
}

// The part of an accepted line that everyone in the program may see. Homes are sorted by these.
pub data Finding { home_id: Text, contractor_id: Text, work: Work }

pub data FindingIndexes {
  home: store.Index<Text>,
  credit: store.Index<HalfKey>,  // replacements
}

pub FindingIndexes is store.Indexes<Text, Finding> {
  fn add_keys(edit self, _id: Text, finding: Finding) {
    // The rule about credit counts these keys, so it would say nothing if one were left out.
    claim if finding.work.is_replaced {
      @credit.has(keys.of_half(finding.home_id, finding.work.half))
    }

    @home.add(finding.home_id)
    if finding.work.is_replaced {
      @credit.add(keys.of_half(finding.home_id, finding.work.half))
    }
  }
}

pub type State {
  // By user id. Show these to others, and not email addresses.
  pub names: store.Table<Text, UserName> = store.Table(),
  pub contractors: store.Table<Text, Contractor, store.InMemory, ContractorIndexes> = store.Table(),
  pub crews: store.Table<Text, Text> = store.Table(),  // whom each person works for, by user id
  pub homes: store.Table<Text, Home, store.InMemory, HomeIndexes> = store.Table(),

  // Each line's owner is its contractor.
  pub lines: store.Table<Text, Private<Line>, store.InMemory, LineIndexes> = store.Table(),
  // by line
  pub findings: store.Table<Text, Finding, store.InMemory, FindingIndexes> = store.Table(),
  pub sightings: Sightings = Sightings(),

  // Each order's owner is its contractor. These are by half, so no half can have two.
  pub open_orders: store.Table<HalfKey, Private<Order>> = store.Table(),
  // The done and the cancelled.
  pub closed_orders: store.Table<ClosedKey, Private<Order>> = store.Table(),
}

// Saves a line, which has a finding for just as long as it's accepted.
pub fn State.put_line(edit self, id: Str, contractor_id: Str, take line: Line) {
  if line.status is :accepted {
    @findings.put(id, Finding { home_id: line.entry.home_id, contractor_id, work: line.entry.work })
  } else {
    @findings.remove(id)
  }

  @lines.put(id, Private(contractor_id, line))
}

pub fn State.remove_line(edit self, id: Str) {
  @findings.remove(id)
  @lines.remove(id)
}

pub fn State.lines_at(self, home_id: Str) -> List<(Text, Private<Line>)> {
  @lines.all_with_key(it => it.home, home_id).to_list()
}

pub fn State.lines_by(self, contractor_id: Text) -> List<(Text, Private<Line>)> {
  claim identical(result, @lines.entries().filter(((_, stored)) => stored.owner == contractor_id))

  rows = @lines.all_with_key(it => it.contractor, contractor_id).to_list()

  // Both lists are in the order of their ids, and have the same rows.
  spec theirs = @lines.entries().filter(((_, stored)) => stored.owner == contractor_id)
  prove rows.strictly_sorted((a, b) => a.0 < b.0)
  prove @lines.entries().strictly_sorted((a, b) => a.0 < b.0)
  prove every row in theirs { rows.has(row) }
  proof same_members_sorted(rows, theirs, (a, b) => a.0 < b.0)
  rows
}

pub fn State.findings_at(self, home_id: Str) -> List<(Text, Finding)> {
  @findings.all_with_key(it => it.home, home_id).to_list()
}

pub fn State.has_open_order(self, home_id: Str) -> Bool {
  @open_orders.has(keys.of_half(home_id, :street))
    or @open_orders.has(keys.of_half(home_id, :private))
}

pub State is store.Tables

pub const database = saved_state.Database<State>.new()

// Users sign in with an email address that they've shown is theirs. Their session is in a cookie.
pub const store_options: saved_state.Options = saved_state.Options {
  members: members.Options {
    token_transport: :cookie,
    names: :confirmed_emails,
    // So that an admin who leaves can be removed by another. Any admin can then demote or disable
    // the rest.
    top_role: Role.admin.rank(),
  },
}

pub State is saved_state.Stored {
  keeps_members = true
  keeps_jobs = true
  staff_role = Role.officer.rank()  // The lowest rank for an export that takes `Staff`.

  // This runs after every change, whichever mutation, job or sign-up made it. If a rule is broken,
  // nothing is saved. A proof needs them listed here, and each one's meaning is in a part.
  fn rules(before: State, after: State, edit tx: saved_state.Tx) {
    save = Save(before, after, tx)

    // state/lists.stet
    tx.guard_rule("only an officer can set someone else's name", save.may_set_names())
    lists = tx.keeps_rule("only an officer keeps the lists", save.may_change_lists())
    proved require lists
    contractors = tx.keeps_rule("a contractor is never removed", save.keeps_contractors())
    proved require contractors
    named = tx.keeps_rule("an address that a line names stays as it is", save.keeps_named_homes())
    proved require named
    ordered =
      tx.keeps_rule("an address that has an open order stays as it is", save.keeps_ordered_homes())
    proved require ordered

    // state/lines.stet
    own = tx.keeps_rule("only a contractor's own people write its lines", save.is_by_own_people())
    proved require own
    fair = tx.keeps_rule("only an officer who had no hand in a line decides on it", save.is_fair())
    proved require fair
    in_order = tx.keeps_rule("a line moves one step at a time", save.moves_in_order())
    proved require in_order
    history = tx.keeps_rule("a line's history is true and is never rewritten", save.is_recorded())
    proved require history
    seen =
      tx.keeps_rule("nobody moves on a line that has changed since they saw it", save.is_as_seen())
    proved require seen
    past = tx.keeps_rule("no line is dated in the future", save.is_about_the_past())
    proved require past
    tx.guard_rule("no contractor piles up lines at one address", save.has_room())

    // state/warnings.stet
    warned =
      tx.keeps_rule("an officer has seen a line's warnings before accepting it", save.is_warned())
    proved require warned
    alone = tx.keeps_rule("a line that has a warning is accepted by itself", save.accepts_singly())
    proved require alone
    told = tx.keeps_rule(
      "no return clears a half unless the officer was warned",
      save.clears_knowingly(),
    )
    proved require told

    // state/orders.stet
    orders = tx.keeps_rule("only an officer changes the orders", save.may_change_orders())
    proved require orders
    made = tx.keeps_rule("a reopened or new order is for work that's left", save.opens_rightly())
    proved require made
    closed =
      tx.keeps_rule("an open order only changes by being done or cancelled", save.closes_rightly())
    proved require closed
    final = tx.keeps_rule(
      "done is final, and a cancelled order can only be reopened",
      save.keeps_endings(),
    )
    proved require final
  }

  // These are true of all the rows, and a new release tests them on the rows that it starts with.
  fn invariants(before: State, after: State, edit checks: saved_state.Checks) {
    // state/lines.stet
    checks.guard_rule("a line's address is on the list", after.lines_have_homes(before))
    in_step =
      checks.keeps_rule("the findings are just the accepted lines", after.is_in_step(before))
    proved require in_step
    credit = checks.keeps_rule("a half's replacement is credited once", after.credits_once(before))
    proved require credit

    // state/orders.stet
    work_left =
      checks.keeps_rule("no order stays open once its work is done", after.orders_have_work(before))
    proved require work_left
  }
}

// A change to the tables, with who is making it and when.
data Save { before: read State, after: read State, user_id: Text, is_officer: Bool, now: Moment }

fn Save.new(before: State, after: State, tx: saved_state.Tx) -> Save {
  from before, after

  // A new table won't compile until it's listed here, as a reminder to give it rules.
  State {
    names: _,
    contractors: _,
    crews: _,
    homes: _,
    lines: _,
    findings: _,
    sightings: _,
    open_orders: _,
    closed_orders: _,
  } = after

  is_officer = tx.role >= Role.officer.rank()
  Save { before, after, user_id: tx.user_id, is_officer, now: tx.now }
}

// Gives a row's contractor and what's inside, whoever's it is. main.stet lets only the rules do so.
fn unwrapped<T: Owned + Copy>(stored: Private<T>?) -> (Text, T)? {
  row = try stored
  (row.owner, try row.read(private_rows.read_as(row.owner)))
}

fn State.pipe_at(self, home_id: Text) -> Pipe {
  claim result == on_record.pipe(self, home_id)

  accepted = @findings.all_with_key(it => it.home, home_id).values().map(finding => finding.work)
  proof on_record.is_shown_by(self, home_id, accepted)
  sorting.pipe_shown_by(accepted)
}
