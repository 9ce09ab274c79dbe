// What `State.rules` asks of each change to an order. These are written apart from the code that
// makes the changes, so that a slip there can't slip here too.
import time
import ../share/pipe { Condition }
import ./order { Order }

// Says whether `user_id` could have made this order `now`, for a half that's in this condition.
pub fn is_rightly_made(order: Order, condition: Condition, user_id: Str, now: Moment) -> Bool {
  (condition, order.job) is (:lead, :replace) | (:unknown, :inspect)
    and (order.by, order.at) == (user_id, now)
    and order.due >= time.date(now)
}
