// Every address in the program. The server searches, sorts and pages them.
import browser
import icons { Icon }
import extra/data_table { DataTable, FilterOption, Query }
import ../../share/pipe { Condition, Standing }
import ../../src/account
import ../../src/homes { HomeRow }
import ./address_forms { NewAddressDialog }
import ./import_dialog { ImportButton }
import ./layout { Shell }
import ./pipe_views { HalfTag, StandingBadge }
import ../../src/inventory

view AddressesScreen(
  edit search: Text = "",
  edit filter: Text = "",
  edit sort: Text = "",
  edit page: Int = 1,
  edit page_size: Int = 25,
) at "/addresses" in Shell {
  live me = await Server.account.me()
  live found = await Server.homes.list(Query {
    search: @search,
    filter: @filter,
    sort: @sort,
    page: @page,
    page_size: @page_size,
  })

  live query = Query {
    search: @search,
    filter: @filter,
    sort: @sort,
    page: @page,
    page_size: @page_size,
  }

  live neighborhoods = await Server.homes.neighborhoods()
  live places = @neighborhoods.map(name => FilterOption { value: name, label: name })
  live standings = Standing.all.map(it => FilterOption { value: it.name, label: it.label })
  live conditions = Condition.all.map(it => FilterOption { value: it.name, label: it.label })
  live columns = [
    data_table.column("address", "Address", cell_class: "address"),
    data_table.column("neighborhood", "Neighborhood", options: @places),
    data_table.column("pipe.street", "Street half", options: @conditions),
    data_table.column("pipe.private", "Private half", options: @conditions),
    data_table.column("standing", "Standing", options: @standings, cell_class: "card-top"),
  ]
  live table = data_table.table(
    @found.rows,
    row => row.id,
    @columns,
    @query,
    default_sort: "address",
    server_total: @found.total,
    is_loading: @found.query != @query,
    on.query: (@search, @filter, @sort, @page, @page_size) = value.parts(),
  )
  var is_adding = false

  <title>"Addresses"</title>
  <main class="flow">
    <header>
      <h1>"Addresses"</h1>
      <button
        class="ghost"
        on.click={Files.download(File([await Server.inventory.as_csv()], "addresses.csv"))}
      >
        <Icon name={icons.download}/>"Download all"
      </button>
      if @me.employer is none {
        <ImportButton kind={:addresses}/>
        <button class="primary" on.click={@is_adding = true}>
          <Icon name={icons.plus}/>"Add an address"
        </button>
      }
    </header>
    <DataTable
      table={@table}
      label="Addresses"
      empty="No addresses are listed yet."
      cell={HomeCell}
    />
  </main>
  if @is_adding { <NewAddressDialog on.close={@is_adding = false}/> }
}

view HomeCell(home: HomeRow, field: Text) {
  match field {
    "address" => <a class="row-link" href="/addresses/{home.id}">{home.address}</a>
    "pipe.street" => <HalfTag condition={home.pipe.street}/>
    "pipe.private" => <HalfTag condition={home.pipe.private}/>
    "standing" => <StandingBadge standing={home.standing}/>
    else => "{home.neighborhood}"
  }
}
