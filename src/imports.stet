// Adds many addresses or lines from a spreadsheet. If any row is wrong, nothing is saved. A row
// that's already there, or was once handed in, is skipped, so a sheet can be imported again after
// it has grown.
import calls
import server/backend { Staff, Tx }
import ../share/address
import ../share/address { Address, Neighborhood }
import ../share/looks
import ../share/pipe { Work }
import ./access
import ./access { Viewer }
import ./allowed
import ./homes
import ./homes { Place }
import ./line { Entry, Note }
import ./lines
import ./sheet
import ./sheet { Row, Sheet }
import ./state { State }

// If there are `problems`, nothing was added. `notices` name what's left out of the sheet.
pub data Outcome {
  added: Int = 0,
  skipped: Int = 0,
  notices: List<Text> = [],
  problems: List<Text> = [],
}

const max_addresses = 20_000
const max_lines = 1_000

export mutation addresses(_: Staff, edit db: State, edit tx: Tx, text: Text) -> Outcome {
  Sheet { rows, ignored } = sheet.read(text, ["address", "neighborhood"], max_addresses)
  (places, problems) = read_all(rows, row => place_in(row))
  var outcome = Outcome { notices: ignored, problems }
  spec before = db
  for (number, place) in places {
    invariant every id: Text {
      before.homes.row(id) is none or db.homes.row(id) == before.homes.row(id)
    }

    if db.homes.find(it => it.address, address.key(place.address)) is some((_, listed)) {
      outcome.skipped += 1

      // The town may have two streets whose names the list can't tell apart.
      if looks.name_key(place.address) != looks.name_key(listed.address) {
        outcome.notices.push(
          "Row {number}: “{place.address}” is already listed under “{listed.address}”."
        )
      }

      continue
    }

    id = tx.new_id()
    db.homes.insert(id, homes.checked_home(db, id, place))
    outcome.added += 1
  }

  outcome
}

// The lines are saved as drafts, for the contractor to look over and hand in.
export mutation drafts(edit db: State, edit tx: Tx, text: Text) -> Outcome {
  // It only adds lines, and none that says what the contractor has handed in before.
  spec employer = allowed.employer(old db, old tx)
  claim if succeeds {
    every id: Text {
      db.has_same_line(old db, id)
        or ((old db).lines.row(id) is none
          and db.line(id) is some(line)
          and not allowed.was_handed_in(old db, employer, line.entry))
    }
  }

  viewer = access.writer(db, tx)
  _ = access.employer(viewer)
  headings = ["address", "half", "material", "replaced", "day"]
  Sheet { rows, ignored } = sheet.read(text, headings, max_lines, optional: ["note"])
  (entries, problems) = read_all(rows, row => entry_in(db, viewer, row, tx.now))
  var outcome = Outcome { notices: ignored, problems }, standing_rows = List<Text>()
  before = copy db
  for (number, entry) in entries {
    invariant every id: Text {
      db.has_same_line(before, id)
        or (db.lines.row(id) is not none and db.follows_line_rules(before, id, tx))
    }

    invariant every id: Text {
      db.has_same_line(before, id)
        or (before.lines.row(id) is none
          and db.line(id) is some(line)
          and not allowed.was_handed_in(before, employer, line.entry))
    }

    earlier = lines.that_once_said(before, viewer, entry)
    if not earlier.is_empty() {
      outcome.skipped += 1
      if earlier.any(it => it.line.status is not :withdrawn and it.line.entry.repeats(entry)) {
        standing_rows.push("{number}")
      } else {
        outcome.notices.push(
          "Row {number} was skipped, since you've corrected or withdrawn that line."
        )
      }
    } else if lines.is_written(db, viewer, entry) {
      outcome.skipped += 1
    } else {
      lines.check_room(db, viewer, entry.home_id)
      _ = lines.add_draft(edit db, edit tx, entry)
      outcome.added += 1
    }
  }

  // These may be most of the sheet, so they share one notice, under those that matter more.
  if not standing_rows.is_empty() {
    outcome.notices.push("Rows that you've already handed in: {standing_rows.join(", ")}.")
  }

  outcome
}

// Gives either every row's number and value, or every row's problem.
fn read_all<T: Owned>(
  rows: [Row],
  read_row: fn(Row) -> T fails calls.CallError,
) -> (List<(Int, T)>, List<Text>) {
  var values = List<(Int, T)>(), problems = List<Text>()
  for row in rows {
    value = read_row(row) catch problem {
      problems.push("Row {row.number}: {problem.message}")
      continue
    }

    values.push((row.number, value))
  }

  if not problems.is_empty() { values.clear() }
  (values, problems)
}

fn place_in(row: Row) -> Place {
  if address.key(row.cell("address")).is_empty() { fail calls.invalid("It needs an address.") }
  Place {
    address: Address.of(row.cell("address"))
      else fail calls.invalid("Keep the address to 120 characters."),
    neighborhood: Neighborhood.of(row.cell("neighborhood"))
      else fail calls.invalid("It needs a neighborhood of up to 60 characters."),
  }
}

fn entry_in(db: State, viewer: Viewer, row: Row, now: Moment) -> Entry {
  typed = row.cell("address")
  home_id = access.home_id_for(db, viewer, typed)
    else fail calls.invalid("“{typed}” isn't on the program's list.")
  work = Work {
    half: sheet.half(row.cell("half"))
      else fail calls.invalid("The half has to be street or private."),
    material: sheet.material(row.cell("material")) else fail calls.invalid(
      "The material has to be lead, galvanized, copper, plastic, iron or unknown."
    ),
    is_replaced: sheet.yes_or_no(row.cell("replaced"))
      else fail calls.invalid("Replaced has to be yes or no."),
    day: sheet.day(row.cell("day"))
      else fail calls.invalid("Write the day as 2027-02-09 or 2/9/2027."),
  }

  lines.check_day(work.day, now)
  Entry {
    home_id,
    work,
    note: Note.of(row.cell("note")) else fail calls.invalid("Keep the note to 500 characters."),
  }
}
