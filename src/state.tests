// What the tests in state/ share. Those break each rule on purpose. The mutations never do, so
// nothing else would notice if a rule were weakened or removed.
import calls { Seen }
import time
import ../share/status { Status }
import ./access { ReadableLine }
import ./helpers { replaced }
import ./line { Step }
import ./lines { Version }
import ./warnings { OtherLine, Warning }

const now = Moment.epoch() + 876_000h  // a century on

// Returns the name of the rule that stops `user_id` from making this edit, or "" if none does.
// Olga is the officer.
fn broken_by(user_id: Str, before: State, make_edit: fn(edit State)) -> Text {
  role = if user_id == "olga" { Role.officer } else { Role.contractor }
  var after = copy before, tx = saved_state.fake_tx(user_id, now, role.rank())
  make_edit(edit after)
  saved_state.run_rules(before, after, edit tx)
  if tx.broken_rule is some(rule) { "{rule.text()}" } else { "" }
}

// ## Lines

// Ann works for Acme, and Bo for Brook. Each has a line, under their own name, which says that they
// replaced the same half. Bo's is waiting.
fn with_anns_line(status: Status) -> State {
  var db = State {}
  db.homes.put("elm", Home { address: "1 Elm St", neighborhood: "Mill" })
  for (person, employer) in [("ann", "acme"), ("bo", "brook")] {
    db.crews.put(person, employer)
    db.put_line(person, employer, draft_by(person))
  }

  move(edit db, "bo", :waiting, by: "bo")
  if status is not :draft {
    move(edit db, "ann", status, by: if line.is_decision(status) { "olga" } else { "ann" })
  }

  db
}

fn draft_by(writer: Str, work: Work = replaced(:street)) -> Line {
  Line {
    entry: Entry { home_id: "elm", work, note: "" },
    status: :draft,
    writers: [writer],
    history: [],
  }
}

fn line_in(db: State, id: Str) -> (Text, Line) {
  unwrapped(db.lines.get(id)) else panic("no such line")
}

fn version_in(db: State, id: Str) -> Version {
  (contractor_id, line) = line_in(db, id)
  lines.version_of(ReadableLine { id, contractor_id, line })
}

fn warning_of(work: Work) -> Warning {
  :disagrees(OtherLine { contractor: "Brook", work, is_accepted: false, is_rival: true })
}

fn note_sighting(edit db: State, user_id: Str, version: Version, warnings: [Warning] = []) {
  db.sightings.put(user_id, sightings.of_all(Seen.of([copy version]), warnings)[0])
}

// Moves a line on, with none of the mutations' checks, for someone who has just seen it and
// its rival.
fn move(edit db: State, id: Str, status: Status, by: Text = "olga", note: line.Note = "") {
  (owner, saved) = line_in(db, id)
  step = Step { status, entry: Entry { ..saved.entry, note }, by, at: now, reason: "Why?" }
  note_sighting(edit db, by, version_in(db, id), warnings: [warning_of(replaced(:street))])
  db.put_line(id, owner, saved.after(step))
}

// ## Orders

const elm_street = keys.of_half("elm", :street)
const first_closed = keys.of_closed(elm_street, "first")

fn inspection() -> Order {
  Order {
    id: "first",
    home_id: "elm",
    address: "1 Elm St",
    half: :street,
    job: :inspect,
    due: time.date(now),
    by: "olga",
    at: now,
  }
}

// Accepted lines about `work` are all that 1 Elm St has.
fn elm_with(work: [Work]) -> State {
  var db = State {}
  db.homes.put("elm", Home { address: "1 Elm St", neighborhood: "Mill" })
  db.contractors.put("acme", Contractor { name: "Acme" })
  for i, it in work {
    db.put_line("{i}", "acme", Line { ..draft_by("ann", it), status: :accepted })
  }

  db
}

fn put_order(edit db: State, made: Order, contractor_id: Str = "acme") {
  db.open_orders.put(elm_street, Private(contractor_id, made))
}

fn put_closed(edit db: State, closed: Order, contractor_id: Str = "acme") {
  db.open_orders.remove(elm_street)
  db.closed_orders.put(first_closed, Private(contractor_id, closed))
}
