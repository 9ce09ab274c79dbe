// An officer's button that cancels an open order. Give it the order's id as its key.
import calls
import widgets/dialog
import ../../src/orders
import ../../src/shown_order { ShownOrder }
import ./words

pub view CancelOrderButton(order: ShownOrder) {
  live decision = calls.deciding_on(order.reopenings.size)
  var is_asking = false

  <button
    class="small ghost"
    aria-label="Cancel the order for {words.order_name(order)}"
    on.click={@is_asking = true}
  >
    "Cancel"
  </button>
  if @is_asking {
    <dialog.Dialog aria-label="Cancel an order" on.close={@is_asking = false}>
      <h2>"Cancel {order.contractor}'s order"</h2>
      <form
        on.submit={
          await Server.orders.cancel(order.home_id, order.half, order.id, @decision.seen, form)
          @is_asking = false
        }
      >
        <p>"{order.job.label} {words.order_name(order)}."</p>
        <div>
          <label>"Why?" <textarea name="reason" rows="3" required autofocus></textarea></label>
          <small>"{order.contractor} will see this."</small>
        </div>
        <footer>
          <button type="button" on.click={@is_asking = false}>"Keep it"</button>
          <button class="danger">"Cancel the order"</button>
        </footer>
      </form>
    </dialog.Dialog>
  }
}
