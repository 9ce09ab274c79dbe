// Officers send crews to the halves that are left.
import calls { Seen }
import time
import server/backend { Staff, Tx }
import server/private_rows { Private }
import ../share/address
import ../share/pipe { Condition, Half }
import ./access
import ./access { ReadableOrder, Viewer }
import ./allowed
import ./keys { HalfKey }
import ./lines { Version }
import ./on_record
import ./order { Ending, Order, Reopening }
import ./sorting
import ./state { State }

pub type Reason = order.Reason

// A half as an officer saw it when they picked it.
pub data Pick { home_id: Text, address: Text, half: Half, condition: Condition }

// Orders all of these halves or none.
export mutation make(
  _: Staff,
  edit db: State,
  edit tx: Tx,
  picks: List<Pick>,
  contractor_id: Text,
  due: time.Date,
) {
  claim if allowed.is_officer(old tx) {
    succeeds == allowed.may_order(old db, picks, contractor_id, due, (old tx).now)
  }

  claim if succeeds {
    every pick in picks { allowed.is_ordered(db, pick, contractor_id, due) }
  }

  claim if succeeds { allowed.has_only_ordered(old db, db, picks) }
  claim if succeeds { db.has_only_made_rightly(old db, tx) }
  claim db.differs_only_in_orders(old db)

  if not db.contractors.has(contractor_id) {
    fail calls.invalid("Pick a contractor.", field: "contractor_id")
  }

  if due < time.date(tx.now) {
    fail calls.invalid("Pick today or a later day. Days go by UTC.", field: "due")
  }

  viewer = access.writer(db, tx)
  obstacles = picks.filter_map(pick => obstacle(db, viewer, pick))
  if not obstacles.is_empty() {
    fail calls.invalid("Nothing was ordered. {obstacles.join(" ")}")
  }

  spec before = db
  prove if allowed.is_officer(tx) {
    every pick in picks { allowed.is_free_and_as_seen(db, pick) }
  }

  for done, pick in picks {
    invariant db.differs_only_in_orders(before)
    invariant allowed.has_only_ordered(before, db, picks[..done])
      and allowed.are_different_halves(picks[..done])
    invariant every it in picks[..done] { allowed.is_ordered(db, it, contractor_id, due) }
    invariant db.has_only_made_rightly(before, tx)

    Pick { home_id, address, half, condition } = pick
    key = keys.of_half(home_id, half)
    if db.open_orders.has(key) { fail calls.invalid("A half is in that list twice.") }
    job = order.job_for(condition) else fail calls.invalid("A clear half needs no order.")
    made = Order { id: tx.new_id(), home_id, address, half, job, due, by: tx.user_id, at: tx.now }
    db.open_orders.put(key, Private(contractor_id, made))
  }
}

// Names the half, if it isn't as the officer saw it or isn't free.
fn obstacle(db: State, viewer: Viewer, pick: Pick) -> Text? {
  claim if viewer.contractor_id is none {
    (result is none) == allowed.is_free_and_as_seen(db, pick)
  }

  Pick { home_id, address, half, condition } = pick
  problem = if access.home(db, viewer, home_id)?.address != address {
    "is no longer listed under that address"
  } else if access.open_order_on(db, viewer, home_id, half) is not none {
    "already has an open order"
  } else if condition_of(db, viewer, home_id, half) != condition {
    "has changed since you saw it"
  } else {
    return none
  }

  "The {half.name} half of {address} {problem}."
}

fn condition_of(db: State, viewer: Viewer, home_id: Str, half: Half) -> Condition {
  claim result == on_record.condition(db, home_id, half)

  sorting.condition(access.accepted_work(db, viewer, home_id), half)
}

const reopened_since = "That order has been reopened since you saw it."

// `id` is the order's, since the half may have been given another since the officer saw it.
export mutation cancel(
  _: Staff,
  edit db: State,
  edit tx: Tx,
  home_id: Text,
  half: Half,
  id: Text,
  times_reopened: Seen<Int>,
  reason: Reason,
) {
  spec key = keys.of_half(home_id, half)
  spec closed_key = keys.of_closed(key, id)
  claim if allowed.is_officer(old tx) {
    succeeds
      == (state.order_of((old db).open_orders.row(key)) is some(open)
        and open.id == id
        and open.reopenings.size == times_reopened.value)
  }

  claim if succeeds {
    db.open_orders.differs_only_at((old db).open_orders, key)
      and db.open_orders.row(key) is none
      and state.order_of(db.closed_orders.row(closed_key))?.ending is some(:cancelled(_, _, given))
      and given == reason
  }

  claim if succeeds {
    db.closed_orders.differs_only_at((old db).closed_orders, closed_key)
      and (old db).closed_orders.row(closed_key) is none
      and db.may_be_closed_order(
        old db,
        closed_key,
        db.closed_orders.row(closed_key),
        tx.user_id,
        tx.now,
      )
  }

  claim db.differs_only_in_orders(old db)

  ended = calls.invalid("That order is no longer open.")
  found = access.open_order_on(db, access.writer(db, tx), home_id, half) else fail ended
  if found.order.id != id { fail ended }
  times_reopened.check_unchanged(found.order.reopenings.size, reopened_since)
  close(edit db, keys.of_half(home_id, half), found, :cancelled(tx.user_id, tx.now, reason))
}

// Takes back the cancellation that the officer saw, unless the half or its address has moved on.
export mutation reopen(
  _: Staff,
  edit db: State,
  edit tx: Tx,
  home_id: Text,
  half: Half,
  id: Text,
  times_reopened: Seen<Int>,
) {
  spec open_key = keys.of_half(home_id, half)
  claim if allowed.is_officer(old tx) {
    succeeds == allowed.may_reopen(old db, home_id, half, id, times_reopened.value)
  }

  claim if succeeds {
    db.has_reopened(old db, open_key, tx.user_id, tx.now)
      and state.order_of(db.open_orders.row(open_key))?.id == id
  }

  claim db.open_orders.differs_only_at((old db).open_orders, open_key)
    and db.closed_orders.differs_only_at((old db).closed_orders, keys.of_closed(open_key, id))
  claim db.differs_only_in_orders(old db)

  (viewer, key) = (access.writer(db, tx), keys.of_half(home_id, half))
  not_cancelled = calls.invalid("That order is no longer cancelled.")
  found = access.closed_order(db, viewer, keys.of_closed(key, id)) else fail not_cancelled
  if found.order.id != id { panic("an order is saved under its own id") }
  some(:cancelled(cancelled_by, cancelled_at, reason)) = found.order.ending else fail not_cancelled
  times_reopened.check_unchanged(found.order.reopenings.size, reopened_since)

  unlisted = not_reopened(found.order, "is no longer listed under that address")
  home = access.home(db, viewer, home_id) else fail unlisted
  if address.key(home.address) != address.key(found.order.address) { fail unlisted }
  if found.order.is_done(condition_of(db, viewer, home_id, half)) {
    fail not_reopened(found.order, "no longer needs that work")
  }

  if db.open_orders.has(key) { fail not_reopened(found.order, "has another open order") }

  var reopened = Order { ..found.order, address: home.address, ending: none }
  reopened.reopenings.push(Reopening {
    cancelled_by,
    cancelled_at,
    reason,
    by: tx.user_id,
    at: tx.now,
  })

  db.closed_orders.remove(keys.of_closed(key, id))
  db.open_orders.put(key, Private(found.contractor_id, reopened))
}

fn not_reopened(cancelled: Order, problem: Str) -> calls.CallError {
  calls.invalid(
    "It can't be reopened. The {cancelled.half.name} half of {cancelled.address} {problem}."
  )
}

// Ends the orders that are done now that an officer has decided on these lines. Call it once
// they've all moved, since a half may pass through other conditions on the way.
pub fn close_done(edit db: State, tx: Tx, decided: [Version]) {
  claim if allowed.is_officer(tx) { succeeds }
  claim db.differs_only_in_orders(old db)
  claim if succeeds { db.has_only_closed_rightly(old db, tx) }
  claim if succeeds and allowed.is_officer(tx) {
    every line in decided { is_settled(db, line) }
  }

  spec before = db
  for done, line in decided {
    invariant db.differs_only_in_orders(before) and db.has_only_closed_rightly(before, tx)
    invariant not allowed.is_officer(tx) or every it in decided[..done] { is_settled(db, it) }

    viewer = access.writer(db, tx)
    home_id = line.fields.home_id else panic("a saved line has an address")
    found = access.open_order_on(db, viewer, home_id, line.fields.half) else continue
    if found.order.is_done(condition_of(db, viewer, home_id, line.fields.half)) {
      close(edit db, keys.of_half(home_id, line.fields.half), found, :done(tx.now))
    }
  }
}

spec fn is_settled(db: State, line: Version) -> Bool {
  if line.fields.home_id is some(id) { db.has_no_spent_order(keys.of_half(id, line.fields.half)) }
}

fn close(edit db: State, key: HalfKey, found: ReadableOrder, ending: Ending) {
  closed = Order { ..found.order, ending }
  db.open_orders.remove(key)
  db.closed_orders.insert(keys.of_closed(key, closed.id), Private(found.contractor_id, closed))
}
