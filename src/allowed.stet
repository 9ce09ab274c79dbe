// Which requests have to be accepted, as NOTES.md has it. The mutations claim to succeed just when
// these say so. They read the saved rows for themselves, and use none of the mutations' checks.
import time
import server/backend { Tx }
import ../share/pipe { Work }
import ./access { Action }
import ./line { Entry, Line }
import ./lines { Fields, Version }
import ./roles { Role }
import ./state { State }

pub spec fn is_officer(tx: Tx) -> Bool { tx.role >= Role.officer.rank() }

pub spec fn employer(db: State, tx: Tx) -> Text? {
  if is_officer(tx) { none } else { db.crews.row(tx.user_id) }
}

pub spec fn entry_in(fields: Fields) -> Entry? {
  Fields { home_id, half, material, is_replaced, day, note } = fields
  Entry { home_id: try home_id, work: Work { half, material, is_replaced, day }, note }
}

// Says whether the caller may do `action` to the line that they saw as `seen`.
pub spec fn may_do(db: State, tx: Tx, seen: Version, action: Action) -> Bool {
  line = db.line(seen.id) else return false
  is_theirs = employer(db, tx) == db.lines.row(seen.id)?.owner
  is_neutral = is_officer(tx) and not line.writers.has(tx.user_id)
  (seen.status, seen.steps) == (line.status, line.history.size)
    and entry_in(seen.fields) == line.entry
    and match action {
      :delete | :hand_in => is_theirs and line.status is :draft
      :correct => is_theirs and line.status is :draft | :waiting | :returned
      :withdraw => is_theirs and line.status is :waiting | :returned
      :accept => is_neutral and line.status is :waiting
      :send_back => is_neutral and line.status is :waiting | :accepted
    }
}

pub spec fn is_credit_free(db: State, entry: Entry) -> Bool {
  not entry.work.is_replaced or every id: Text {
    if db.findings.row(id) is some(other) {
      not (other.home_id == entry.home_id
        and other.work.half == entry.work.half
        and other.work.is_replaced)
    }
  }
}

// Says whether `contractor_id` may have a line that says `entry`, beside all of theirs but
// `own_id`.
pub spec fn may_say(db: State, contractor_id: Text, entry: Entry, own_id: Text?) -> Bool {
  db.homes.row(entry.home_id) is not none and not is_repeat(db, contractor_id, entry, own_id)
}

pub spec fn is_repeat(db: State, contractor_id: Text, entry: Entry, own_id: Text?) -> Bool {
  any id: Text {
    db.line(id) is some(other)
      and id != own_id
      and db.lines.row(id)?.owner == contractor_id
      and other.status is not :withdrawn
      and other.entry.home_id == entry.home_id
      and other.entry.work == entry.work
  }
}

pub spec fn has_come(day: time.Date, now: Moment) -> Bool {
  day.year >= 2000 and day <= time.date(now + 14h)
}

pub spec fn may_write(db: State, tx: Tx, fields: Fields, own_id: Text?) -> Bool {
  contractor_id = employer(db, tx) else return false
  entry = entry_in(fields) else return false
  may_say(db, contractor_id, entry, own_id) and has_come(fields.day, tx.now)
}
