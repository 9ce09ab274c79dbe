// Which requests have to be accepted, as NOTES.md has it. The mutations claim to succeed just when
// these say so. They read the saved rows for themselves, and use none of the mutations' checks.
import time
import server/backend { Tx }
import ../share/address
import ../share/pipe { Half, Work }
import ../share/status { Status }
import ./access
import ./access { Action }
import ./keys { HalfKey }
import ./line { Entry, Line }
import ./lines { Fields, Version }
import ./on_record
import ./orders { Pick }
import ./roles { Role }
import ./state { State }
import ./warnings
import ./warnings { Clearing, Warning }

pub spec fn is_officer(tx: Tx) -> Bool { tx.role >= Role.officer.rank() }

pub spec fn employer(db: State, tx: Tx) -> Text? {
  if is_officer(tx) { none } else { db.crews.row(tx.user_id) }
}

pub spec fn entry_in(fields: Fields) -> Entry? {
  Fields { home_id, half, material, is_replaced, day, note } = fields
  Entry { home_id: try home_id, work: Work { half, material, is_replaced, day }, note }
}

// Says whether the caller may do `action` to the line that they saw as `seen`.
pub spec fn may_do(db: State, tx: Tx, seen: Version, action: Action) -> Bool {
  line = db.line(seen.id) else return false
  is_theirs = employer(db, tx) == db.lines.row(seen.id)?.owner
  is_neutral = is_officer(tx) and not line.writers.has(tx.user_id)
  (seen.status, seen.steps) == (line.status, line.history.size)
    and entry_in(seen.fields) == line.entry
    and match action {
      :delete | :hand_in => is_theirs and line.status is :draft
      :correct => is_theirs and line.status is :draft | :waiting | :returned
      :withdraw => is_theirs and line.status is :waiting | :returned
      :accept => is_neutral and line.status is :waiting
      :send_back => is_neutral and line.status is :waiting | :accepted
    }
}

pub spec fn is_credit_free(db: State, fields: Fields) -> Bool {
  not fields.is_replaced or every id: Text {
    if db.findings.row(id) is some(other) and other.work.is_replaced {
      other.home_id != fields.home_id or other.work.half != fields.half
    }
  }
}

// Says whether `contractor_id` may have a line that says `entry`, beside all of theirs but
// `own_id`.
pub spec fn may_say(db: State, contractor_id: Text, entry: Entry, own_id: Text?) -> Bool {
  is_already_there = own_id is some(id) and db.line(id)?.entry.home_id == entry.home_id
  not is_repeat(db, contractor_id, entry, own_id)
    and (is_already_there or has_room(db, contractor_id, entry.home_id))
}

pub spec fn has_room(db: State, contractor_id: Text, home_id: Text) -> Bool {
  db.unsettled_at(contractor_id, home_id) < 50
}

pub spec fn is_repeat(db: State, contractor_id: Text, entry: Entry, own_id: Text?) -> Bool {
  any id: Text {
    db.line(id) is some(other)
      and id != own_id
      and db.lines.row(id)?.owner == contractor_id
      and other.status is not :withdrawn
      and other.entry.home_id == entry.home_id
      and other.entry.work == entry.work
  }
}

// Says whether one of the contractor's lines reported this work at any step of its history.
pub spec fn was_handed_in(db: State, contractor_id: Text?, entry: Entry) -> Bool {
  any id: Text {
    db.line(id) is some(line)
      and db.lines.row(id)?.owner == contractor_id
      and any step in line.history {
        step.entry.home_id == entry.home_id and step.entry.work == entry.work
      }
  }
}

pub spec fn has_come(day: time.Date, now: Moment) -> Bool {
  day.year >= 2000 and day <= time.date(now + 14h)
}

pub spec fn is_listed_as(db: State, home_id: Text, picked: Text) -> Bool {
  db.homes.row(home_id) is some(home) and address.key(home.address) == address.key(picked)
}

// Says whether the line `id` is at the home that `picked` is a spelling of.
pub spec fn is_at(db: State, id: Text, picked: Text) -> Bool {
  db.line(id) is some(line) and is_listed_as(db, line.entry.home_id, picked)
}

pub spec fn may_write(db: State, tx: Tx, picked: Text, fields: Fields, own_id: Text?) -> Bool {
  contractor_id = employer(db, tx) else return false
  entry = entry_in(fields) else return false
  is_listed_as(db, entry.home_id, picked)
    and may_say(db, contractor_id, entry, own_id)
    and has_come(fields.day, tx.now)
}

// Says whether `known` is the warning that the caller's screen has about returning this line, if it
// has one.
pub spec fn knows_clearing(db: State, tx: Tx, id: Text, known: Clearing?) -> Bool {
  if access.writer(db, tx) returns viewer
      and access.line_for(db, viewer, id, :send_back) returns found
      and warnings.on_return(db, viewer, found) is some(shown) {
    known == shown
  }
}

// ## Batches

pub spec fn may_do_all(db: State, tx: Tx, seen: [Version], action: Action) -> Bool {
  (every version in seen { may_do(db, tx, version, action) }) and every i in 0..seen.size {
    every j in 0..i { seen[i].id != seen[j].id }
  }
}

// Says whether each replacement among these is the only one on its half.
pub spec fn are_credits_free(db: State, seen: [Version]) -> Bool {
  every i in 0..seen.size {
    is_credit_free(db, seen[i].fields)
      and every j in 0..i { not are_rivals(seen[i].fields, seen[j].fields) }
  }
}

pub spec fn are_rivals(a: Fields, b: Fields) -> Bool {
  a.is_replaced and b.is_replaced and a.home_id == b.home_id and a.half == b.half
}

// Says whether `known` has every warning that the caller's screen shows beside this line.
pub spec fn knows_warnings(db: State, tx: Tx, id: Text, known: [Warning]) -> Bool {
  if access.writer(db, tx) returns viewer
      and access.line_for(db, viewer, id, :accept) returns found
      and warnings.on_line(db, viewer, found) returns shown {
    shown.all(warning => known.has(warning))
  }
}

pub spec fn has_no_warning(db: State, tx: Tx, id: Text) -> Bool { knows_warnings(db, tx, id, []) }

// Says whether `known` has every warning that's due for this line, by the rule's own account.
pub spec fn is_warned(db: State, id: Text, known: [Warning]) -> Bool {
  db.line(id) is some(line)
    and db.lines.row(id) is some(stored)
    and db.is_covered_by(known, id, stored.owner, line)
}

// Says whether just the lines in `seen` have changed, to `status`, and say what they did.
pub spec fn have_moved(before: State, after: State, seen: [Version], status: Status?) -> Bool {
  (every version in seen {
    after.line(version.id) is some(line)
      and line.status == status
      and line.entry == entry_in(version.fields)
  })
    and every id: Text {
      after.has_same_line(before, id) or any version in seen { version.id == id }
    }
}

// ## Addresses

// Says whether this could be the address of the home `own_id`, or of a new one if that's none.
pub spec fn is_new_address(db: State, typed: Text, own_id: Text?) -> Bool {
  not address.key(typed).is_empty() and every id: Text {
    if db.homes.row(id) is some(home) and id != own_id {
      address.key(home.address) != address.key(typed)
    }
  }
}

pub spec fn is_named(db: State, home_id: Text) -> Bool {
  any id: Text { db.line(id) is some(line) and line.names(home_id) }
}

pub spec fn is_in_use(db: State, home_id: Text) -> Bool {
  is_named(db, home_id)
    or any is_street: Bool { db.open_orders.row((home_id, is_street)) is not none }
}

// ## Orders

pub spec fn may_order(
  db: State,
  picks: [Pick],
  contractor_id: Text,
  due: time.Date,
  now: Moment,
) -> Bool {
  db.contractors.row(contractor_id) is not none
    and due >= time.date(now)
    and are_different_halves(picks)
    and every pick in picks {
      is_free_and_as_seen(db, pick) and pick.condition is :lead | :unknown
    }
}

// These functions spell each key out, so that a slip in keys.stet can't pass.
spec fn key_of(pick: Pick) -> HalfKey { (pick.home_id, pick.half is :street) }

pub spec fn are_different_halves(picks: [Pick]) -> Bool {
  every i in 0..picks.size {
    every j in 0..i { key_of(picks[i]) != key_of(picks[j]) }
  }
}

pub spec fn is_free_and_as_seen(db: State, pick: Pick) -> Bool {
  db.open_orders.row(key_of(pick)) is none
    and db.homes.row(pick.home_id)?.address == pick.address
    and on_record.condition(db, pick.home_id, pick.half) == pick.condition
}

pub spec fn is_ordered(db: State, pick: Pick, contractor_id: Text, due: time.Date) -> Bool {
  db.open_orders.row(key_of(pick))?.owner == contractor_id
    and state.order_of(db.open_orders.row(key_of(pick))) is some(made)
    and made.due == due
    and (pick.condition, made.job) is (:lead, :replace) | (:unknown, :inspect)
}

pub spec fn has_only_ordered(before: State, after: State, picks: [Pick]) -> Bool {
  every key: HalfKey {
    identical(after.open_orders.row(key), before.open_orders.row(key))
      or any pick in picks { key_of(pick) == key }
  }
}

pub spec fn may_reopen(
  db: State,
  home_id: Text,
  half: Half,
  id: Text,
  times_reopened: Int,
) -> Bool {
  closed = state.order_of(db.closed_orders.row((home_id, half is :street, id))) else return false
  home = db.homes.row(home_id) else return false
  closed.ending is some(:cancelled(_, _, _))
    and closed.reopenings.size == times_reopened
    and db.open_orders.row((home_id, half is :street)) is none
    and address.key(home.address) == address.key(closed.address)
    and (closed.job, on_record.condition(db, home_id, half)) is (_, :unknown) | (:replace, :lead)
}
