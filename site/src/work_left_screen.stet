// The halves that aren't clear, for officers. The server searches, orders and pages them.
import icons { Icon }
import locale
import extra/data_table { FilterOption, Query }
import extra/data_table/selection { Selection }
import ../../share/batch { max_batch }
import ../../share/urgency { Group }
import ../../src/contractors
import ../../src/homes
import ../../src/orders { Pick }
import ../../src/work_left { HalfRow }
import ./cancel_order { CancelOrderButton }
import ./layout { Shell }
import ./order_dialog { OrderDialog, id_of }
import ./order_views { OrderBadge }
import ./pipe_views { HalfTag }
import ./words

const order_filters: List<FilterOption> = [
  FilterOption { value: "none", label: "No order" },
  FilterOption { value: "overdue", label: "Overdue" },
]

view WorkLeftScreen(
  edit search: Text = "",
  edit filter: Text = "",
  edit page: Int = 1,
  edit page_size: Int = 25,
) at "/work" in Shell {
  live found = await Server.work_left.list(Query {
    search: @search,
    filter: @filter,
    page: @page,
    page_size: @page_size,
  })

  live query = Query { search: @search, filter: @filter, page: @page, page_size: @page_size }
  live neighborhoods = await Server.homes.neighborhoods()
  live places = @neighborhoods.map(name => FilterOption { value: name, label: name })
  live groups = Group.all.map(it => FilterOption { value: it.name, label: numbered(it) })
  live contractors = await Server.contractors.choices()
  live firms = @contractors.map(it => FilterOption { value: it.id, label: it.name })
  live columns = [
    data_table.column("address", "Address", sortable: false, cell_class: "address"),
    data_table.column("neighborhood", "Neighborhood", sortable: false, options: @places),
    data_table.column("condition", "Condition", sortable: false, cell_class: "condition"),
    data_table.column("group", "Group", sortable: false, options: @groups, cell_class: "group"),
    data_table.column(
      "contractor",
      "Contractor",
      sortable: false,
      options: @firms,
      cell_class: "contractor",
    ),
    data_table.column(
      "order",
      "Order",
      sortable: false,
      options: order_filters,
      cell_class: "order",
    ),
    data_table.actions_column("Cancel", width: 90),
  ]
  live table = data_table.table(
    @found.page.rows,
    row => id_of(row.pick),
    @columns,
    @query,
    server_total: @found.page.total,
    is_loading: @found.page.query != @query,
    on.query: (@search, @filter, _, @page, @page_size) = value.parts(),
  )

  // The table's own ticks would go at each new page or search, and a half that was cleared would
  // drop out unseen.
  var ticks = selection.empty<Pick>()
  var batch: List<Pick>? = none

  <title>"Work left"</title>
  <main class="flow">
    <header>
      <hgroup>
        <h1>"Work left"</h1>
        <p>"Every half that isn't clear, with the most urgent first."</p>
      </hgroup>
      if not @found.next_batch.is_empty() {
        <button disabled={@table.is_busy} on.click={@batch = @found.next_batch}>
          if @found.next_batch.size < @found.unordered {
            "Order the first {@found.next_batch.size.with_commas()} of {@found.unordered.with_commas()} with no order"
          } else {
            "Order all {@found.unordered.with_commas()} with no order"
          }
        </button>
      }
      // These are always drawn, so that the first tick doesn't move the rows on a phone.
      <button
        class="ghost"
        disabled={@ticks.picked.is_empty()}
        on.click={@ticks = selection.empty()}
      >
        "Untick all"
      </button>
      <button
        class="primary"
        disabled={@ticks.picked.is_empty()}
        on.click={@batch = first_ticked(@ticks)}
      >
        <Icon name={icons.send}/>"Order {@ticks.picked.size.with_commas()} ticked"
      </button>
    </header>
    <data_table.DataTable table={@table} label="Work left" empty="No listed home has a half left.">
      view cell(row, field) {
        if field == "address" {
          <PickCell row={row} ticks={edit @ticks}/>
        } else {
          <HalfCell row={row} field={field}/>
        }
      }
    </data_table.DataTable>
  </main>
  if @batch is some(picks) {
    <OrderDialog
      picks={picks}
      contractors={@contractors}
      on.save={
        @ticks.set(picks.map(pick => (id_of(pick), pick)), false)
        @batch = none
      }
      on.close={@batch = none}
    />
  }
}

fn first_ticked(ticks: Selection<Pick>) -> List<Pick> {
  ticks.picked.values()[..min(ticks.picked.size, max_batch)].list()
}

view PickCell(row: HalfRow, edit ticks: Selection<Pick>) {
  live is_ticked = @ticks.picked.has(id_of(row.pick))

  <span class="pick">
    <input
      type="checkbox"
      aria-label="Pick {words.half_name(row.pick.address, row.pick.half)}"
      checked={@is_ticked}
      disabled={row.order is not none and not @is_ticked}
      data-never-store=""
      on.change={@ticks.set([(id_of(row.pick), row.pick)], checked)}
    />
    <span class="two-lines">
      <a href="/addresses/{row.pick.home_id}">{row.pick.address}</a> " "
      <small>{row.pick.half.label}</small>
    </span>
  </span>
}

fn numbered(group: Group) -> Text { "{Int(group) + 1}. {group.label}" }

view HalfCell(row: HalfRow, field: Text) {
  match field {
    "condition" => <span class="two-lines">
      <HalfTag condition={row.pick.condition}/>
      if row.has_waiting_line { " " <small>"A line is waiting"</small> }
      if row.has_returned_line { " " <small>"A line is returned"</small> }
    </span>
    "group" => <span class="two-lines">
      {numbered(row.group)}
      if row.days_since is some(days) { " " <small>"Other half replaced {ago(days)}"</small> }
    </span>
    "contractor" => "{row.order?.contractor else ""}"
    "order" => if row.order is some(order) {
      <span class="two-lines">
        <span>
          {order.job.label}
          if order.is_overdue { " " <OrderBadge order={order}/> }
        </span>
        " " <small>"Due {locale.date(order.due)}"</small>
      </span>
    } else {
      <span class="muted">"No order"</span>
    }
    "actions" => if row.order is some(order) { <CancelOrderButton order={order} key={order.id}/> }
    else => "{row.neighborhood}"
  }
}

// A crew's day may be ahead of UTC's.
fn ago(days: Int) -> Text {
  if days <= 0 { "today" } else { "{days.with_noun("day", "days")} ago" }
}
