// A contractor's orders, which a crew may be reading on a phone. The server orders and pages them.
import browser
import icons { Icon }
import locale
import router
import extra/data_table { Query }
import ../../src/our_orders { OrderRow }
import ../../src/shown_order { ShownOrder }
import ./address_field { ChosenHome }
import ./layout { Shell }
import ./line_forms { NewLineDialog }
import ./order_views { OrderBadge, OrderSteps }
import ./words

view OrdersScreen(
  edit search: Text = "",
  edit page: Int = 1,
  edit page_size: Int = 25,
) at "/orders" in Shell {
  live found =
    await Server.our_orders.list(Query { search: @search, page: @page, page_size: @page_size })
  live query = Query { search: @search, page: @page, page_size: @page_size }
  live columns = [
    data_table.column("address", "Address", sortable: false, cell_class: "address"),
    data_table.column("job", "Order", sortable: false, cell_class: "job"),
    data_table.column("due", "Due", sortable: false, cell_class: "due"),
    data_table.column("status", "Status", sortable: false, cell_class: "order-status card-top"),
    data_table.column("next", "Remarks", sortable: false, cell_class: "wrap remarks"),
  ]
  live table = data_table.table(
    @found.rows,
    row => row.order.id,
    @columns,
    @query,
    server_total: @found.total,
    is_loading: @found.query != @query,
    on.query: (@search, _, _, @page, @page_size) = value.parts(),
  )
  var reporting_on: ShownOrder? = none

  <title>"Orders"</title>
  <main class="flow">
    <header>
      <h1>"Orders"</h1>
      <button
        class="ghost"
        on.click={Files.download(File([await Server.our_orders.as_csv()], "orders.csv"))}
      >
        <Icon name={icons.download}/>"Download the open ones"
      </button>
    </header>
    <div class="stack orders">
      <data_table.Search table={@table}/>
      <data_table.Table table={@table} label="Orders" empty="You haven't been given any orders.">
        view cell(row, field) {
          <OrderCell row={row} field={field} on.report={@reporting_on = row.order}/>
        }
      </data_table.Table>
      <data_table.Footer table={@table}/>
    </div>
  </main>
  if @reporting_on is some(order) {
    <NewLineDialog
      key={order.id}
      home={ChosenHome { id: order.home_id, address: order.address }}
      half={order.half}
      on.save={router.push("/contractors/{order.contractor_id}/{value}")}
      on.close={@reporting_on = none}
    />
  }
}

view OrderCell(row: OrderRow, field: Text, on.report) {
  order = row.order

  match field {
    "address" => <OrderAddress order={order}/>
    "job" => "{words.job(order)}"
    "due" => "{locale.date(order.due)}"
    "status" => <OrderBadge order={order}/>
    else => match order.ending {
      none => <div class="row">
        if not row.our_lines.is_empty() {
          <span class="our-lines warning">
            "Our lines about this half: {row.our_lines.map(status => status.name).join(", ")}"
          </span>
        }
        <button aria-label="Add a line for {words.order_name(order)}" on.click={on.report()}>
          <Icon name={icons.plus}/>"Add a line"
        </button>
      </div>
      some(:done(at)) => <span class="muted">"Marked done on {locale.date_time(at)}"</span>
      some(:cancelled(_, _, reason)) => <WhyCancelled order={order} reason={reason}/>
    }
  }
}

// This links to the home's record for as long as that's listed under the order's address.
view OrderAddress(order: ShownOrder) {
  if order.listed_in is some(neighborhood) {
    <span class="two-lines">
      <a href="/addresses/{order.home_id}">{order.address}</a> " " <small>{neighborhood}</small>
    </span>
  } else {
    {order.address}
  }
}

// The record has an order's reopenings, so they're only shown here if there's no link to that.
view WhyCancelled(order: ShownOrder, reason: Str) {
  is_listed = order.listed_in is not none

  if not is_listed and not order.reopenings.is_empty() {
    <span class="two-lines"><OrderSteps order={order}/></span>
  } else {
    "“{reason}”"
  }
}
