// How orders are shown on several screens.
import calls
import locale
import ../../src/orders
import ../../src/shown_order { ShownOrder }
import ./cancel_order { CancelOrderButton }
import ./words

pub view OrderBadge(order: ShownOrder) {
  match order.ending {
    none if order.is_overdue => <span class="badge danger">"Overdue"</span>
    none => <span class="badge primary">"Open"</span>
    some(:done(_)) => <span class="badge success">"Done"</span>
    some(:cancelled(_, _, _)) => <span class="badge">"Cancelled"</span>
  }
}

// An address's orders, with all that has happened to each.
pub view OrderHistory(orders: [ShownOrder], address: Str, is_officer: Bool) {
  <section>
    <h2>"Orders"</h2>
    <ul class="list order-history">
      for order in orders {
        <li>
          <div>
            "{order.contractor}: {words.job(order).lower_ascii()}"
            if order.address != address { " at {order.address}" }
            ", due {locale.date(order.due)} "
            <OrderSteps order={order}/>
          </div>
          <OrderBadge order={order}/>
          if is_officer and order.ending is none { <CancelOrderButton order={order}/> }
          if is_officer and order.ending is some(:cancelled(_, _, _)) {
            <ReopenButton order={order}/>
          }
        </li>
      }
    </ul>
  </section>
}

// Who made, cancelled or reopened an order and when, oldest first.
pub view OrderSteps(order: ShownOrder) {
  <small>"{order.made_by} ordered it on {locale.date_time(order.made_at)}. "</small>
  for i, it in order.reopenings key i {
    <Cancellation by={it.cancelled_by} at={it.cancelled_at} reason={it.reason}/>
    <small>" {it.by} reopened it on {locale.date_time(it.at)}. "</small>
  }
  match order.ending {
    none => {}
    some(:done(at)) => <small>"It was marked done on {locale.date_time(at)}."</small>
    some(:cancelled(by, at, reason)) => <Cancellation by={by} at={at} reason={reason}/>
  }
}

view Cancellation(by: Str, at: Moment, reason: Str) {
  <small>"{by} cancelled it on {locale.date_time(at)}: “{reason}”"</small>
}

view ReopenButton(order: ShownOrder) {
  live decision = calls.deciding_on(order.reopenings.size)

  <button
    class="small ghost"
    aria-label="Reopen {order.contractor}'s order for {words.order_name(order)}"
    on.click={await Server.orders.reopen(order.home_id, order.half, order.id, @decision.seen)}
  >
    "Reopen"
  </button>
}
