// Moves a line on to its next status, for a contractor or an officer. What it says stays the same.
import calls { Seen }
import server/backend { Tx }
import ../share/status { Status }
import ./access
import ./access { Action, OpenLine, Viewer }
import ./line { Note, Step }
import ./lines
import ./lines { Version }
import ./sightings { Sighting }
import ./state { State }

// Returns a line if the viewer may do `action` to it, and it's still as they saw it.
pub fn as_seen(db: State, viewer: Viewer, seen: Version, action: Action) -> OpenLine {
  found = access.line_for(db, viewer, seen.id, action)
  Seen.of(seen).check_unchanged(lines.version_of(found))
  found
}

table status_after(action: Action) -> Status? {
  :hand_in            => :waiting
  :withdraw           => :withdrawn
  :accept             => :accepted
  :send_back          => :returned
  :correct or :delete => none
}

pub fn take_one(edit db: State, tx: Tx, sighting: Sighting, action: Action, reason: Note = "") {
  claim if succeeds { db.follows_line_rules(old db, sighting.version.id, tx) }
  claim if succeeds { db.differs_only_at_line(old db, sighting.version.id) }

  viewer = access.writer(db, tx)
  found = as_seen(db, viewer, sighting.version, action)
  if action is :accept { check_not_credited(db, found) }
  status = status_after(action) else panic("that action isn't a step")
  step = Step { status, entry: found.line.entry, by: viewer.id, at: tx.now, reason }
  db.sightings.put(viewer.id, sighting)
  db.put_line(found.id, found.contractor_id, found.line.after(step))
}

// If one of the lines is refused, the mutation fails, and so none of them moves.
pub fn take_all(edit db: State, tx: Tx, seen: [Sighting], action: Action) {
  db.sightings.clear()  // so that they don't pile up
  before = copy db
  for sighting in seen {
    invariant identical(db.crews, before.crews)
    invariant every id: Text {
      db.has_same_line(before, id) or db.follows_line_rules(before, id, tx)
    }

    if db.lines.get(sighting.version.id) != before.lines.get(sighting.version.id) {
      fail calls.invalid("A line is in that list twice.")
    }

    take_one(edit db, tx, sighting, action)
  }
}

pub fn check_not_credited(db: State, found: OpenLine) {
  entry = found.line.entry
  half = state.half_key(entry.home_id, entry.work.half)
  if entry.work.is_replaced and db.findings.count_by(it => it.credit, half) > 0 {
    fail calls.invalid(
      "That half's replacement has already been credited. Return one of the two lines."
    )
  }
}
