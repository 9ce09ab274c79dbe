// Moves a line on to its next status, for a contractor or an officer. What it says stays the same.
import calls { Seen }
import server/backend { Tx }
import ../share/status { Status }
import ./access
import ./access { Action, ReadableLine, Viewer }
import ./allowed
import ./keys
import ./line { Note, Step }
import ./lines
import ./lines { Version }
import ./sightings { Sighting }
import ./state { State }
import ./warnings

// Returns a line if the viewer may do `action` to it, and it's still as they saw it.
pub fn as_seen(db: State, viewer: Viewer, seen: Version, action: Action) -> ReadableLine {
  found = access.line_for(db, viewer, seen.id, action)
  Seen.of(seen).check_unchanged(lines.version_of(found))
  found
}

table status_after(action: Action) -> Status? {
  :hand_in            => :waiting
  :withdraw           => :withdrawn
  :accept             => :accepted
  :send_back          => :returned
  :correct or :delete => none
}

pub fn take_one(edit db: State, tx: Tx, sighting: Sighting, action: Action, reason: Note = "") {
  claim succeeds
    == (allowed.may_do(old db, tx, sighting.version, action)
      and (action is not :accept or allowed.is_credit_free(old db, sighting.version.fields)))
  claim if succeeds { db.follows_line_rules(old db, sighting.version.id, tx) }
  claim if succeeds { db.differs_only_at_line(old db, sighting.version.id) }
  claim if succeeds { db.is_only_credit(sighting.version.id) }
  claim if succeeds {
    every id: Text {
      if (old db).is_only_credit(id) { db.is_only_credit(id) }
    }
  }

  claim if succeeds {
    db.sightings.by(tx.user_id, sighting.version.id) == sighting
      and db.line(sighting.version.id)?.status == status_after(action)
      and db.line(sighting.version.id)?.history.last()?.reason == reason
      and db.line(sighting.version.id)?.entry == (old db).line(sighting.version.id)?.entry
  }

  viewer = access.writer(db, tx)
  found = as_seen(db, viewer, sighting.version, action)
  if action is :accept { check_not_credited(db, found) }
  status = status_after(action) else panic("that action isn't a step")
  step = Step { status, entry: found.line.entry, by: viewer.id, at: tx.now, reason }
  db.sightings.put(viewer.id, sighting)
  db.put_line(found.id, found.contractor_id, found.line.after(step))
}

// If one of the lines is refused, the mutation fails, and so none of them moves.
pub fn take_all(edit db: State, tx: Tx, seen: [Sighting], action: Action) {
  spec versions = seen.map(it => it.version)
  claim if allowed.may_do_all(old db, tx, versions, action)
      and (action is not :accept
        or (allowed.are_credits_free(old db, versions) and every it in seen {
          allowed.knows_warnings(old db, tx, it.version.id, it.warnings)
            and (seen.size == 1 or allowed.has_no_warning(old db, tx, it.version.id))
        })) {
    succeeds
  }

  claim if succeeds {
    allowed.have_moved(old db, db, versions, status_after(action))
  }

  claim if succeeds and action is :accept {
    every it in seen { allowed.is_warned(old db, it.version.id, it.warnings) }
  }

  claim if succeeds { db.follows_credit_rule(old db) }

  db.sightings.clear()  // so that they don't pile up
  before = copy db
  for done, sighting in seen {
    invariant allowed.have_moved(before, db, versions[..done], status_after(action))
    invariant every i in 0..done { db.follows_line_rules(before, versions[i].id, tx) }
    invariant action is not :accept
      or every it in seen[..done] { allowed.is_warned(before, it.version.id, it.warnings) }
    invariant identical(db.crews, before.crews)
    invariant db.follows_credit_rule(before)
    invariant every id: Text {
      db.has_same_line(before, id)
        or (db.follows_line_rules(before, id, tx)
          and db.follows_warning_rule(before, id, tx)
          and (seen.size == 1 or db.may_be_in_a_batch(before, id)))
    }

    if db.lines.get(sighting.version.id) != before.lines.get(sighting.version.id) {
      fail calls.invalid("A line is in that list twice.")
    }

    if action is :accept { check_warned(before, tx, sighting, seen.size == 1) }
    spec last = db
    take_one(edit db, tx, sighting, action)
    proof state.credit_rule_carries_on(before, last, db, sighting.version.id)
  }
}

fn check_warned(db: State, tx: Tx, sighting: Sighting, is_alone: Bool) {
  claim if allowed.may_do(db, tx, sighting.version, :accept)
      and allowed.is_credit_free(db, sighting.version.fields)
      and allowed.knows_warnings(db, tx, sighting.version.id, sighting.warnings)
      and (is_alone or allowed.has_no_warning(db, tx, sighting.version.id)) {
    succeeds
  }

  claim if succeeds {
    allowed.is_warned(db, sighting.version.id, sighting.warnings)
      and (is_alone or allowed.is_warned(db, sighting.version.id, []))
  }

  viewer = access.writer(db, tx)
  found = as_seen(db, viewer, sighting.version, :accept)
  check_not_credited(db, found)
  warnings = warnings.on_line(db, viewer, found)
  if warnings.any(it => not sighting.warnings.has(it)) {
    fail calls.invalid("There's a warning that you haven't seen, so nothing was accepted.")
  }

  if not is_alone and not warnings.is_empty() {
    fail calls.invalid("A line that has a warning has to be accepted by itself.")
  }
}

fn check_not_credited(db: State, found: ReadableLine) {
  entry = found.line.entry
  half = keys.of_half(entry.home_id, entry.work.half)
  if entry.work.is_replaced and db.findings.count_by(it => it.credit, half) > 0 {
    fail calls.invalid(
      "That half's replacement has already been credited. Return one of the two lines."
    )
  }
}
