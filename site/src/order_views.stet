// How orders are shown on several screens.
import locale
import ../../src/shown_order { ShownOrder }
import ./cancel_order { CancelOrderButton }
import ./words

pub view OrderBadge(order: ShownOrder) {
  match order.ending {
    none if order.is_overdue => <span class="badge danger">"Overdue"</span>
    none => <span class="badge primary">"Open"</span>
    some(:done(_)) => <span class="badge success">"Done"</span>
    some(:cancelled(_, _, _)) => <span class="badge">"Cancelled"</span>
  }
}

// An address's orders, with who made or cancelled each and when.
pub view OrderHistory(orders: [ShownOrder], address: Str, may_cancel: Bool) {
  <section>
    <h2>"Orders"</h2>
    <ul class="list order-history">
      for order in orders {
        <li>
          <div>
            "{order.contractor}: {words.job(order).lower_ascii()}"
            if order.address != address { " at {order.address}" }
            ", due {locale.date(order.due)} "
            <small>"{order.made_by} ordered it on {locale.date_time(order.made_at)}. "</small>
            match order.ending {
              none => {}
              some(:done(at)) => <small>"It was marked done on {locale.date_time(at)}."</small>
              some(:cancelled(by, at, reason)) => <small>
                "{by} cancelled it on {locale.date_time(at)}: “{reason}”"
              </small>
            }
          </div>
          <OrderBadge order={order}/>
          if may_cancel and order.ending is none { <CancelOrderButton order={order}/> }
        </li>
      }
    </ul>
  </section>
}
