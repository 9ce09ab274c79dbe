// How an order is marked, in the same colors everywhere.
import ../../src/shown_order { ShownOrder }

pub view OrderBadge(order: ShownOrder) {
  match order.ending {
    none if order.is_overdue => <span class="badge danger">"Overdue"</span>
    none => <span class="badge primary">"Open"</span>
    some(:done(_)) => <span class="badge success">"Done"</span>
    some(:cancelled(_, _, _)) => <span class="badge">"Cancelled"</span>
  }
}
