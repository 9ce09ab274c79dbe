// What a contractor's people do with their own lines.
import calls { Edit, Seen }
import time
import server/backend { Tx }
import server/private_rows { Private }
import ../share/address
import ../share/pipe { Half, Material, Work }
import ../share/status { Status }
import ./access
import ./access { ReadableLine, Viewer }
import ./allowed
import ./line { Entry, Line, Step }
import ./sightings
import ./sightings { Sighting }
import ./state { State }
import ./steps

pub type Note = line.Note

// A line's form. `home_id` is none until an address has been picked.
pub data Fields {
  home_id: Text?,
  half: Half,
  material: Material,
  is_replaced: Bool,
  day: time.Date,
  note: Note = "",
}

// A line as someone saw it when they chose what to do. `steps` grows with its history, so that a
// line which was changed and then changed back still counts as changed.
pub data Version { key id: Text, status: Status, steps: Int, fields: Fields }

pub fn version_of(found: ReadableLine) -> Version {
  Line { entry, status, history, .. } = found.line
  Version { id: found.id, status, steps: history.size, fields: fields_of(entry) }
}

fn fields_of(entry: Entry) -> Fields {
  Work { half, material, is_replaced, day } = entry.work
  Fields { home_id: entry.home_id, half, material, is_replaced, day, note: entry.note }
}

// Saves a draft, and returns its id. `picked` is its address as that read when it was chosen. The
// id alone won't do, since it stays the same when an officer changes an address into another.
export mutation write(edit db: State, edit tx: Tx, picked: Text, fields: Fields) -> Text {
  claim succeeds == allowed.may_write(old db, old tx, picked, fields, none)
  claim if succeeds { allowed.is_at(db, result, picked) }
  claim if succeeds {
    db.line(result) is some(line)
      and line.status is :draft
      and line.entry == allowed.entry_in(fields)
  }

  viewer = access.writer(db, tx)
  _ = access.employer(viewer)
  entry = checked_entry(db, viewer, picked, fields)
  check_room(db, viewer, entry.home_id)
  add_draft(edit db, edit tx, entry)
}

pub fn add_draft(edit db: State, edit tx: Tx, entry: Entry) -> Text {
  claim succeeds
    == (allowed.employer(old db, old tx) is not none
      and allowed.has_come(entry.work.day, (old tx).now))
  claim if succeeds {
    db.line(result) is some(line) and line.status is :draft and line.entry == entry
  }

  claim if succeeds {
    (old db).lines.row(result) is none and db.lines.row(result) is not none
  }

  claim if succeeds {
    db.follows_line_rules(old db, result, tx) and db.differs_only_at_line(old db, result)
  }

  viewer = access.writer(db, tx)
  check_day(entry.work.day, tx.now)
  id = tx.new_id()
  if db.lines.has(id) { panic("the id is in use") }
  db.put_line(id, access.employer(viewer), Line {
    entry,
    status: :draft,
    writers: [viewer.id],
    history: [],
  })

  id
}

// A draft stays a draft. Any other line goes back to the officers, so it mustn't have been handed
// in or returned since it was seen. `change` alone wouldn't show that.
export mutation correct(
  edit db: State,
  edit tx: Tx,
  seen: Seen<Version>,
  picked: Text,
  change: Edit<Fields>,
) -> Fields {
  claim if change.over(seen.value.fields) returns fields {
    if allowed.may_do(old db, old tx, seen.value, :correct)
        and allowed.may_write(old db, old tx, picked, fields, seen.value.id) {
      succeeds
    }
  }

  claim if succeeds {
    db.line(seen.value.id) is some(line)
      and line.status == (if seen.value.status is :draft { Status.draft } else { Status.waiting })
      and line.entry == allowed.entry_in(change.over(seen.value.fields))
  }

  claim if succeeds { allowed.is_at(db, seen.value.id, picked) }

  (viewer, id) = (access.writer(db, tx), seen.value.id)
  found = steps.as_seen(db, viewer, seen.value, :correct)
  entry = checked_entry(db, viewer, picked, change.over(fields_of(found.line.entry)), own_id: id)
  if entry.home_id != found.line.entry.home_id { check_room(db, viewer, entry.home_id) }

  // A returned line may be handed in again just as it was.
  if entry != found.line.entry or found.line.status is :returned {
    reword(edit db, tx, sightings.of_one(seen), entry)
  }

  fields_of(entry)
}

fn reword(edit db: State, tx: Tx, sighting: Sighting, entry: Entry) {
  claim succeeds
    == (allowed.may_do(old db, tx, sighting.version, :correct)
      and allowed.has_come(entry.work.day, tx.now))
  claim if succeeds {
    db.line(sighting.version.id) is some(line)
      and line.status
        == (if sighting.version.status is :draft { Status.draft } else { Status.waiting })
      and line.entry == entry
  }

  claim if succeeds {
    db.follows_line_rules(old db, sighting.version.id, tx)
      and db.differs_only_at_line(old db, sighting.version.id)
  }

  viewer = access.writer(db, tx)
  found = steps.as_seen(db, viewer, sighting.version, :correct)
  check_day(entry.work.day, tx.now)
  status = if found.line.status is :draft { Status.draft } else { Status.waiting }
  step = Step { status, entry, by: viewer.id, at: tx.now, reason: "" }
  db.sightings.put(viewer.id, sighting)
  db.put_line(found.id, found.contractor_id, found.line.after(step))
}

export mutation delete(edit db: State, edit tx: Tx, seen: Seen<Version>) {
  claim succeeds == allowed.may_do(old db, old tx, seen.value, :delete)
  claim if succeeds { db.line(seen.value.id) is none }

  db.remove_line(steps.as_seen(db, access.writer(db, tx), seen.value, :delete).id)
}

// Hands in just the drafts that were on the screen, or none if any of them has changed.
export mutation hand_in(edit db: State, edit tx: Tx, seen: Seen<List<Version>>) {
  claim if allowed.may_do_all(old db, old tx, seen.value, :hand_in) { succeeds }
  claim if succeeds { allowed.have_moved(old db, db, seen.value, :waiting) }

  steps.take_all(edit db, tx, sightings.of_all(seen), :hand_in)
}

export mutation withdraw(edit db: State, edit tx: Tx, seen: Seen<Version>) {
  claim succeeds == allowed.may_do(old db, old tx, seen.value, :withdraw)
  claim if succeeds { db.line(seen.value.id)?.status == :withdrawn }

  steps.take_one(edit db, tx, sightings.of_one(seen), :withdraw)
}

// Gives what a line would say, or refuses the field that's wrong. `own_id` is the line's, if it
// has been saved.
fn checked_entry(
  db: State,
  viewer: Viewer,
  picked: Str,
  fields: Fields,
  own_id: Text? = none,
) -> Entry {
  Fields { half, material, is_replaced, day, note, .. } = fields
  unlisted = calls.invalid("Pick an address from the program's list.", field: "home_id")
  home_id = fields.home_id else fail unlisted
  listed = access.home(db, viewer, home_id)?.address else fail unlisted
  if address.key(listed) != address.key(picked) {
    fail calls.invalid(
      "{picked} has been changed to {listed}, so nothing was saved. Pick the address again.",
      field: "home_id",
    )
  }

  entry = Entry { home_id, work: Work { half, material, is_replaced, day }, note }
  if is_written(db, viewer, entry, own_id) {
    fail calls.invalid("You already have a line that says this.")
  }

  entry
}

// Refuses one more of the viewer's lines at a home where they have all that they may.
pub fn check_room(db: State, viewer: Viewer, home_id: Text) {
  claim if viewer.contractor_id is some(own) { succeeds == allowed.has_room(db, own, home_id) }

  if count_unsettled(db, viewer, home_id) < line.max_unsettled { return }
  listed = access.home(db, viewer, home_id)?.address else panic("a line's home is never removed")
  fail calls.invalid(
    "You can have up to {line.max_unsettled} lines at {listed} that are drafts, waiting or returned."
  )
}

fn count_unsettled(db: State, viewer: Viewer, home_id: Text) -> Int {
  claim if viewer.contractor_id is some(own) { result == db.unsettled_at(own, home_id) }

  proof a_contractor_sees_its_unsettled(viewer, db.lines_at(home_id))
  access.lines_at(db, viewer, home_id).count(it => line.is_unsettled(it.line.status))
}

proof fn a_contractor_sees_its_unsettled(viewer: Viewer, rows: [(Text, Private<Line>)]) {
  claim if viewer.contractor_id is some(own) {
    rows
        .filter_map(((id, stored)) => access.read_line(viewer, id, stored))
        .count(it => line.is_unsettled(it.line.status))
      == rows.count(((_, stored)) => state.is_unsettled_by(own, stored))
  }

  if rows.size > 0 {
    a_contractor_sees_its_unsettled(viewer, rows[..rows.size - 1])
  }
}

// An earlier year is taken for a slip, such as 0027.
const first_year = 2000

pub fn check_day(day: time.Date, now: Moment) {
  if day > line.latest_day(now) {
    fail calls.invalid("That day hasn't come yet.", field: "day")
  }

  if day.year < first_year { fail calls.invalid("Check the year.", field: "day") }
}

// Says whether another of the viewer's lines reports the same work at the same address.
pub fn is_written(db: State, viewer: Viewer, entry: Entry, own_id: Text? = none) -> Bool {
  claim if viewer.contractor_id is some(own) { result == allowed.is_repeat(db, own, entry, own_id) }

  access.lines_at(db, viewer, entry.home_id).any(other => {
    other.id != own_id
      and other.line.status is not :withdrawn
      and other.line.entry.work == entry.work
  })
}

// Gives the viewer's lines that reported the same work at the same address, at any step of their
// history.
pub fn that_once_said(db: State, viewer: Viewer, entry: Entry) -> List<ReadableLine> {
  claim if viewer.contractor_id is some(own) and allowed.was_handed_in(db, own, entry) {
    not result.is_empty()
  }

  access.lines_naming(db, viewer, entry.home_id)
    .filter(found => found.line.history.any(step => step.entry.repeats(entry)))
}
