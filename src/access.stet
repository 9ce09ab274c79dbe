// Who may see and do what. Queries and mutations get their rows from these functions, and don't
// test the user themselves. What's only for officers takes `Staff`, which the server checks.
import calls
import time { YearMonth }
import server/backend { Tx, User }
import server/private_rows
import server/private_rows { Private }
import ../share/address
import ../share/pipe { Half, Work }
import ../share/status { Status }
import ./keys { ClosedKey }
import ./line { Line }
import ./on_record
import ./order { Order }
import ./roles { Role }
import ./sorting
import ./state { Finding, Home, State }

// Someone who has been let in. Only this module can make one, so a query can't skip the check.
// `contractor_id` is none for an officer.
pub check Viewer { pub readonly id: Text, pub readonly contractor_id: Text? }

pub fn viewer(db: State, user: User) -> Viewer { let_in(db, user.id, user.role) }

// The same for a change, which `State.rules` judges by its `tx`.
pub fn writer(db: State, tx: Tx) -> Viewer { let_in(db, tx.user_id, tx.role) }

fn let_in(db: State, id: Str, rank: Int) -> Viewer {
  claim succeeds == (rank >= Role.officer.rank() or db.crews.has(id))
  claim if succeeds {
    result.contractor_id == if rank >= Role.officer.rank() { none } else { db.crews.get(id) }
  }

  if rank >= Role.officer.rank() { return Viewer { id, contractor_id: none } }
  waiting = calls.forbidden("A program officer hasn't said yet which contractor you work for.")
  contractor_id = db.crews.get(id) else fail waiting.with_code("waiting")
  Viewer { id, contractor_id }
}

// ## What everyone in the program shares

pub fn homes(db: State, _viewer: Viewer) -> List<(Text, Home)> {
  claim every (id, home) in result { db.homes.row(id) == home }
  claim every id: Text {
    db.homes.row(id) is none or any row in result { row.0 == id }
  }

  db.homes.all_by(it => it.walk).to_list()
}

pub fn homes_by_id(db: State, _viewer: Viewer) -> List<(Text, Home)> { db.homes.all().to_list() }

pub fn home(db: State, _viewer: Viewer, id: Str) -> Home? { db.homes.get(id) }

pub fn home_id_for(db: State, _viewer: Viewer, typed: Str) -> Text? {
  db.homes.find(it => it.address, address.key(typed))?.0
}

// What the accepted lines about a home found, by line id.
pub fn findings_at(db: State, _viewer: Viewer, home_id: Str) -> List<(Text, Finding)> {
  db.findings_at(home_id)
}

pub fn accepted_work(db: State, _viewer: Viewer, home_id: Str) -> List<Work> {
  claim sorting.pipe_shown_by(result) == on_record.pipe(db, home_id)

  accepted = db.findings.all_with_key(it => it.home, home_id).values().map(finding => finding.work)
  proof on_record.is_shown_by(db, home_id, accepted)
  accepted
}

// What would be left of that if the line `line_id` were returned.
pub fn accepted_work_without(
  db: State,
  _viewer: Viewer,
  home_id: Text,
  line_id: Text,
) -> List<Work> {
  claim every work: Work {
    result.has(work) == any id: Text {
      id != line_id
        and db.findings.row(id) is some(it)
        and it.home_id == home_id
        and it.work == work
    }
  }

  rest = db.findings_at(home_id).filter(((id, _)) => id != line_id)
  prove every (id, it) in rest {
    id != line_id and db.findings.row(id) == it and it.home_id == home_id
  }

  prove every id: Text {
    if id != line_id and db.findings.row(id) is some(it) and it.home_id == home_id {
      rest.has((id, it))
    }
  }

  rest.map(((_, finding)) => finding.work)
}

pub fn contractor_name(db: State, _viewer: Viewer, id: Str) -> Text {
  db.contractors.get(id)?.name else panic("a contractor is never removed")
}

// ## Seeing lines

// A line that the viewer may see.
pub data ReadableLine { id: Text, contractor_id: Text, line: Line }

// This is the only way into a saved line.
pub fn read_line(viewer: Viewer, id: Str, stored: Private<Line>) -> ReadableLine? {
  // A contractor gets only their own lines, and an officer never gets a draft.
  claim if result is some(found) {
    if viewer.contractor_id is some(own) {
      stored.owner == own
    } else {
      found.line.status is not :draft
    }
  }

  line = try stored.read(private_rows.read_as(viewer.contractor_id else stored.owner))
  if viewer.contractor_id is none and line.status is :draft { return none }
  ReadableLine { id, contractor_id: stored.owner, line }
}

fn read_lines(viewer: Viewer, rows: [(Text, Private<Line>)]) -> List<ReadableLine> {
  rows.filter_map(((id, stored)) => read_line(viewer, id, stored))
}

pub fn lines_at(db: State, viewer: Viewer, home_id: Str) -> List<ReadableLine> {
  claim every found in result {
    db.lines.row(found.id) is some(stored)
      and read_line(viewer, found.id, stored) == found
      and found.line.entry.home_id == home_id
  }

  claim every id: Text {
    if db.lines.row(id) is some(stored)
        and read_line(viewer, id, stored) is some(found)
        and found.line.entry.home_id == home_id {
      result.has(found)
    }
  }

  read_lines(viewer, db.lines_at(home_id))
}

// Gives the lines that are at a home, or whose history is.
pub fn lines_naming(db: State, viewer: Viewer, home_id: Text) -> List<ReadableLine> {
  claim every id: Text {
    if db.lines.row(id) is some(stored)
        and read_line(viewer, id, stored) is some(found)
        and found.line.names(home_id) {
      result.has(found)
    }
  }

  rows = db.lines.all_with_key(it => it.named, home_id).to_list()
  prove every id: Text {
    if db.lines.row(id) is some(stored) and db.line(id) is some(line) and line.names(home_id) {
      rows.has((id, stored))
    }
  }

  read_lines(viewer, rows)
}

pub fn waiting_lines(db: State, viewer: Viewer) -> List<ReadableLine> {
  read_lines(viewer, db.lines.all_by(it => it.status).under(Status.waiting.name).to_list())
}

// Counts the lines that are waiting for an officer, or that have been returned to a contractor.
pub fn lines_to_answer(db: State, viewer: Viewer) -> Int {
  match viewer.contractor_id {
    some(own) => db.lines.count_by(it => it.status, (Status.returned.name, own))
    none => db.lines.all_by(it => it.status).under(Status.waiting.name).count()
  }
}

// Gives a contractor's lines for one month, or else for all of them.
pub fn lines_of(
  db: State,
  viewer: Viewer,
  contractor_id: Str,
  month: YearMonth? = none,
) -> List<ReadableLine> {
  claim if succeeds and month is none {
    every half: Half {
      result.count(found => on_record.earns_credit(found.line, half))
        == on_record.credits(db, contractor_id, half)
    }
  }

  is_theirs_to_see = viewer.contractor_id is none or viewer.contractor_id == contractor_id
  if not (is_theirs_to_see and db.contractors.has(contractor_id)) { fail calls.not_found() }
  rows = match month {
    some(wanted) => db.lines.all_with_key(it => it.report, (contractor_id, "{wanted}")).to_list()
    none => db.lines_by(contractor_id)
  }

  prove every half: Half {
    if month is none {
      read_lines(viewer, rows).count(found => on_record.earns_credit(found.line, half))
        == on_record.credits(db, contractor_id, half)
    }
  } by {
    no_credit_is_hidden(viewer, rows, half)
  }

  read_lines(viewer, rows)
}

proof fn no_credit_is_hidden(viewer: Viewer, rows: [(Text, Private<Line>)], half: Half) {
  claim if every (_, stored) in rows {
    viewer.contractor_id is none or viewer.contractor_id == stored.owner
  } {
    rows
        .filter_map(((id, stored)) => read_line(viewer, id, stored))
        .count(found => on_record.earns_credit(found.line, half))
      == rows.count(
        ((_, stored)) => state.line_of(stored) is some(line) and on_record.earns_credit(line, half)
      )
  }

  if rows.size > 0 { no_credit_is_hidden(viewer, rows[..rows.size - 1], half) }
}

// ## Changing lines

// Gives the contractor for whom the viewer writes lines.
pub fn employer(viewer: Viewer) -> Text {
  viewer.contractor_id else fail calls.forbidden("Only a contractor's people can write lines.")
}

pub type Action = correct | delete | hand_in | withdraw | accept | send_back

// Returns why the viewer may not do `action` to this line, or none if they may. The page's buttons
// come from this too, so it offers only what the server would allow.
pub fn refusal(viewer: Viewer, found: ReadableLine, action: Action) -> Str? {
  if action is :accept | :send_back {
    if viewer.contractor_id is not none { return "Only a program officer can decide on a line." }
    if found.line.writers.has(viewer.id) {
      return "You had a hand in that line, so another officer has to decide on it."
    }

    return officers_refusal(action, found.line.status)
  }

  if viewer.contractor_id != found.contractor_id { return "Only its contractor can change a line." }

  contractors_refusal(action, found.line.status)
}

// The first row that matches wins.
table contractors_refusal(action: Action, status: Status) -> Str? {
  _                   | :accepted  => "That line has been accepted. To change it, ask an officer to return it."
  _                   | :withdrawn => "That line has been withdrawn."
  :correct            | _          => none
  :delete or :hand_in | :draft     => none
  :delete or :hand_in | _          => "That line has already been handed in."
  _                   | :draft     => "That line hasn't been handed in."
  _                   | _          => none
}

table officers_refusal(action: Action, status: Status) -> Str? {
  _          | :waiting  => none
  :send_back | :accepted => none
  _          | :accepted => "That line has already been accepted."
  _          | :returned => "That line has already been returned."
  _          | _         => "That line has been withdrawn."
}

// Returns the line if the viewer may do `action` to it. Someone who may not see it can't tell that
// it exists.
pub fn line_for(db: State, viewer: Viewer, id: Str, action: Action) -> ReadableLine {
  missing = calls.not_found("That line doesn't exist, or has been deleted.")
  stored = db.lines.get(id) else fail missing
  found = read_line(viewer, id, stored) else fail missing
  if refusal(viewer, found, action) is some(reason) { fail calls.forbidden(reason) }
  found
}

// ## Seeing orders

// An order that the viewer may see.
pub data ReadableOrder { contractor_id: Text, order: Order }

// This is the only way into a saved order.
pub fn read_order(viewer: Viewer, stored: Private<Order>) -> ReadableOrder? {
  // A contractor gets just their own orders, and an officer gets them all.
  claim (result is not none)
    == (viewer.contractor_id is none or viewer.contractor_id == stored.owner)

  order = try stored.read(private_rows.read_as(viewer.contractor_id else stored.owner))
  ReadableOrder { contractor_id: stored.owner, order }
}

pub fn open_order_on(db: State, viewer: Viewer, home_id: Str, half: Half) -> ReadableOrder? {
  read_order(viewer, try db.open_orders.get(keys.of_half(home_id, half)))
}

pub fn closed_order(db: State, viewer: Viewer, key: ClosedKey) -> ReadableOrder? {
  read_order(viewer, try db.closed_orders.get(key))
}

pub fn open_orders(db: State, viewer: Viewer) -> List<ReadableOrder> {
  db.open_orders.all().values().filter_map(stored => read_order(viewer, stored))
}

pub fn closed_orders(db: State, viewer: Viewer) -> List<ReadableOrder> {
  db.closed_orders.all().values().filter_map(stored => read_order(viewer, stored))
}

pub fn orders_at(db: State, viewer: Viewer, home_id: Text) -> List<ReadableOrder> {
  rows =
    db.closed_orders.all().under(home_id).values() + db.open_orders.all().under(home_id).values()
  rows.filter_map(stored => read_order(viewer, stored))
}

// Lets in just a contractor's people.
pub fn order_taker(db: State, user: User) -> Viewer {
  found = viewer(db, user)
  if found.contractor_id is none { fail calls.forbidden("Only a contractor is given orders.") }
  found
}
