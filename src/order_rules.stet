// What `State.rules` asks of each change to an order. These are written apart from the code that
// makes the changes, so that a slip there can't slip here too.
import time
import ../share/address
import ../share/job { Job }
import ../share/pipe { Condition }
import ./order { Order, Reopening }

// Says whether `user_id` could have made this order `now`, for a half that's in this condition.
pub fn is_rightly_made(order: Order, condition: Condition, user_id: Str, now: Moment) -> Bool {
  (condition, order.job) is (:lead, :replace) | (:unknown, :inspect)
    and (order.by, order.at) == (user_id, now)
    and order.due >= time.date(now)
    and order.reopenings.is_empty()
    and order.ending is none
}

pub table is_left_to_do(job: Job, condition: Condition) -> Bool {
  _        | :unknown => true
  :replace | :lead    => true
  _        | _        => false
}

// Says whether `closed` is the order `open`, with a true account of how it has just ended.
pub fn is_rightly_closed(
  open: Order,
  closed: Order,
  condition: Condition,
  user_id: Str,
  now: Moment,
) -> Bool {
  closed == Order { ..open, ending: closed.ending } and match closed.ending {
    some(:done(at)) => at == now and not is_left_to_do(open.job, condition)
    some(:cancelled(by, at, _)) => (by, at) == (user_id, now)
    none => false
  }
}

// Says whether `open` is the cancelled order `closed`, with a true account of how it has just been
// reopened. Its address may have been respelled meanwhile.
pub fn is_rightly_reopened(closed: Order, open: Order, user_id: Str, now: Moment) -> Bool {
  some(:cancelled(cancelled_by, cancelled_at, reason)) = closed.ending else return false
  latest = Reopening { cancelled_by, cancelled_at, reason, by: user_id, at: now }
  address.key(open.address) == address.key(closed.address)
    and open == Order {
      ..closed,
      address: open.address,
      reopenings: closed.reopenings + [latest],
      ending: none,
    }
}

// Whichever way an order moves, its cancellations and reopenings stay, word for word and in place.
pub proof fn nothing_is_lost(
  was: Order,
  next: Order,
  condition: Condition,
  user_id: Str,
  now: Moment,
) {
  require (was.ending is none and is_rightly_closed(was, next, condition, user_id, now))
    or is_rightly_reopened(was, next, user_id, now)
  claim every i, earlier in was.reopenings { next.reopenings.get(i) == earlier }
  claim if was.ending is some(:cancelled(by, at, reason)) {
    next.reopenings.get(was.reopenings.size) is some(it)
      and (it.cancelled_by, it.cancelled_at, it.reason) == (by, at, reason)
  }
}
