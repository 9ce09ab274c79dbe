// The halves that aren't clear, for officers. The server searches, orders and pages them.
import extra/data_table { FilterOption, Query }
import locale
import ../../share/urgency { Group }
import ../../src/contractors
import ../../src/homes
import ../../src/work_left { HalfRow }
import ./cancel_order { CancelOrderButton }
import ./layout { Shell }
import ./pipe_views { HalfTag }

const order_filters: List<FilterOption> = [
  FilterOption { value: "none", label: "No order" },
  FilterOption { value: "overdue", label: "Overdue" },
]

view WorkLeftScreen(
  edit search: Text = "",
  edit filter: Text = "",
  edit page: Int = 1,
  edit page_size: Int = 25,
) at "/work" in Shell {
  live found = await Server.work_left.list(Query {
    search: @search,
    filter: @filter,
    page: @page,
    page_size: @page_size,
  })

  live query = Query { search: @search, filter: @filter, page: @page, page_size: @page_size }
  live neighborhoods = await Server.homes.neighborhoods()
  live places = @neighborhoods.map(name => FilterOption { value: name, label: name })
  live groups = Group.all.map(it => FilterOption { value: it.name, label: numbered(it) })
  live contractors = await Server.contractors.choices()
  live firms = @contractors.map(it => FilterOption { value: it.id, label: it.name })
  live columns = [
    data_table.column("address", "Address", sortable: false, cell_class: "address"),
    data_table.column("neighborhood", "Neighborhood", sortable: false, options: @places),
    data_table.column("condition", "Condition", sortable: false, cell_class: "condition"),
    data_table.column("group", "Group", sortable: false, options: @groups, cell_class: "group"),
    data_table.column("contractor", "Contractor", sortable: false, options: @firms, cell_class: "contractor"),
    data_table.column("order", "Order", sortable: false, options: order_filters, cell_class: "order"),
    data_table.actions_column("Cancel", width: 90),
  ]
  live table = data_table.table(
    @found.rows,
    row => "{row.home_id}/{row.half.name}",
    @columns,
    @query,
    server_total: @found.total,
    is_loading: @found.query != @query,
    on.query: (@search, @filter, _, @page, @page_size) = value.parts(),
  )

  <title>"Work left"</title>
  <main class="flow">
    <header>
      <hgroup>
        <h1>"Work left"</h1>
        <p>"Every half that isn't clear, with the most urgent first."</p>
      </hgroup>
    </header>
    <data_table.DataTable
      table={@table}
      label="Work left"
      empty="No listed home has a half left."
      cell={HalfCell}
    />
  </main>
}

fn numbered(group: Group) -> Text { "{Int(group) + 1}. {group.label}" }

view HalfCell(row: HalfRow, field: Text) {
  match field {
    "address" => <span class="two-lines">
      <a href="/addresses/{row.home_id}">{row.address}</a> " " <small>{row.half.label}</small>
    </span>
    "condition" => <span class="two-lines">
      <HalfTag condition={row.condition}/>
      if row.has_waiting_line { " " <small class="line-news">"A line is waiting"</small> }
      if row.has_returned_line { " " <small class="line-news">"A line is returned"</small> }
    </span>
    "group" => <span class="two-lines">
      {numbered(row.group)}
      if row.days_since is some(days) { " " <small>"Other half replaced {ago(days)}"</small> }
    </span>
    "contractor" => "{row.order?.contractor else ""}"
    "order" => if row.order is some(order) {
      <span class="two-lines">
        <span>
          {order.job.label}
          if order.is_overdue { " " <span class="badge danger">"Overdue"</span> }
        </span>
        " " <small>"Due {locale.date(order.due)}"</small>
      </span>
    } else {
      <span class="muted">"No order"</span>
    }
    "actions" => if row.order is some(order) { <CancelOrderButton order={order} key={order.id}/> }
    else => "{row.neighborhood}"
  }
}

// A crew's day may be ahead of UTC's.
fn ago(days: Int) -> Text {
  if days <= 0 { "today" } else { "{days.with_noun("day", "days")} ago" }
}
