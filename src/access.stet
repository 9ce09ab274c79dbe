// Who may see and do what. Queries and mutations get their rows from these functions, and don't
// test the user themselves. What's only for officers takes `Staff`, which the server checks.
import calls
import time { YearMonth }
import server/backend { User }
import server/private_rows
import server/private_rows { Private }
import ../share/status { Status }
import ./line { Line }
import ./roles { Role }
import ./state { Home, State }

// Someone who has been let in. Only this module can make one, so a query can't skip the check.
// `contractor_id` is none for an officer.
pub check Viewer { pub readonly id: Text, pub readonly contractor_id: Text? }

pub fn viewer(db: State, user: User) -> Viewer {
  claim succeeds == (user.role >= Role.officer.rank() or db.crews.has(user.id))

  if user.role >= Role.officer.rank() { return Viewer { id: user.id, contractor_id: none } }
  contractor_id = db.crews.get(user.id)
    else fail calls.forbidden("A program officer hasn't said yet which contractor you work for.")
      .with_code("waiting")

  Viewer { id: user.id, contractor_id }
}

// ## What everyone in the program shares

pub fn homes(db: State, _viewer: Viewer) -> List<(Text, Home)> { db.homes.all().to_list() }

pub fn home(db: State, _viewer: Viewer, id: Str) -> Home? { db.homes.get(id) }

pub fn contractor_name(db: State, _viewer: Viewer, id: Str) -> Text {
  db.contractors.get(id)?.name else panic("a contractor is never removed")
}

// ## Seeing lines

// A line that the viewer may see.
pub data OpenLine { id: Text, contractor_id: Text, line: Line }

// This is the only way into a saved line.
pub fn open(viewer: Viewer, id: Str, stored: Private<Line>) -> OpenLine? {
  // A contractor gets only their own lines, and an officer never gets a draft.
  claim if result is some(found) {
    if viewer.contractor_id is some(own) {
      stored.owner == own
    } else {
      found.line.status is not :draft
    }
  }

  line = try stored.read(private_rows.read_as(viewer.contractor_id else stored.owner))
  if viewer.contractor_id is none and line.status is :draft { return none }
  OpenLine { id, contractor_id: stored.owner, line }
}

fn open_all(viewer: Viewer, rows: [(Text, Private<Line>)]) -> List<OpenLine> {
  rows.filter_map(((id, stored)) => open(viewer, id, stored))
}

pub fn lines_at(db: State, viewer: Viewer, home_id: Str) -> List<OpenLine> {
  open_all(viewer, db.lines.all_with_key(it => it.home, home_id).to_list())
}

// Gives a contractor's lines for one month, or else for all of them.
pub fn lines_of(
  db: State,
  viewer: Viewer,
  contractor_id: Str,
  month: YearMonth? = none,
) -> List<OpenLine> {
  is_theirs_to_see = viewer.contractor_id is none or viewer.contractor_id == contractor_id
  if not (is_theirs_to_see and db.contractors.has(contractor_id)) { fail calls.not_found() }
  rows = match month {
    some(wanted) => db.lines.all_with_key(it => it.report, (contractor_id, "{wanted}")).to_list()
    none => db.lines.all_by(it => it.report).under(contractor_id).to_list()
  }

  open_all(viewer, rows)
}

// ## Changing lines

// Gives the contractor for whom the viewer writes lines.
pub fn employer(viewer: Viewer) -> Text {
  viewer.contractor_id else fail calls.forbidden("Only a contractor's people can write lines.")
}

pub type Action = correct | delete | hand_in | withdraw

// Returns why the viewer may not do `action` to this line, or none if they may. The page's buttons
// come from this too, so it offers only what the server would allow.
pub fn refusal(viewer: Viewer, open_line: OpenLine, action: Action) -> Str? {
  if viewer.contractor_id != open_line.contractor_id {
    return "Only its contractor can change a line."
  }

  contractors_refusal(action, open_line.line.status)
}

// The first row that matches wins.
table contractors_refusal(action: Action, status: Status) -> Str? {
  _                   | :accepted  => "That line has been accepted. To change it, ask an officer to return it."
  _                   | :withdrawn => "That line has been withdrawn."
  :correct            | _          => none
  :delete or :hand_in | :draft     => none
  :delete or :hand_in | _          => "That line has already been handed in."
  :withdraw           | :draft     => "That line hasn't been handed in."
  :withdraw           | _          => none
}

// Returns the line if the viewer may do `action` to it. Someone who may not see it can't tell that
// it exists.
pub fn line_for(db: State, viewer: Viewer, id: Str, action: Action) -> OpenLine {
  missing = calls.not_found("That line doesn't exist, or has been deleted.")
  stored = db.lines.get(id) else fail missing
  found = open(viewer, id, stored) else fail missing
  if refusal(viewer, found, action) is some(reason) { fail calls.forbidden(reason) }
  found
}
