// Every address in the program. The server searches, sorts and pages them.
import icons { Icon }
import extra/data_table { DataTable, Query }
import widgets/dialog
import widgets/toasts
import ../../src/account
import ../../src/homes
import ./layout { Field, Shell }

view AddressesScreen(
  edit search: Text = "",
  edit filter: Text = "",
  edit sort: Text = "",
  edit page: Int = 1,
  edit page_size: Int = 25,
) at "/addresses" in Shell {
  live me = await Server.account.me()
  live found = await Server.homes.list(Query {
    search: @search,
    filter: @filter,
    sort: @sort,
    page: @page,
    page_size: @page_size,
  })

  live query = Query {
    search: @search,
    filter: @filter,
    sort: @sort,
    page: @page,
    page_size: @page_size,
  }

  live columns = [
    data_table.column("address", "Address", cell_class: "address"),
    data_table.column("neighborhood", "Neighborhood"),
  ]
  live table = data_table.table(
    @found.rows,
    row => row.id,
    @columns,
    @query,
    default_sort: "address",
    server_total: @found.total,
    is_loading: @found.query != @query,
    on.query: (@search, @filter, @sort, @page, @page_size) = value.parts(),
  )
  var is_adding = false

  <title>"Addresses"</title>
  <main class="flow">
    <header>
      <h1>"Addresses"</h1>
      if @me.employer is none {
        <button class="primary" on.click={@is_adding = true}>
          <Icon name={icons.plus}/>"Add an address"
        </button>
      }
    </header>
    <DataTable table={@table} label="Addresses" empty="No addresses are listed yet."/>
  </main>
  if @is_adding { <NewAddressDialog on.close={@is_adding = false}/> }
}

view NewAddressDialog(on.close) {
  <dialog.Dialog aria-label="New address" on.close={on.close()}>
    <h2>"New address"</h2>
    <form
      on.submit={
        _ = await Server.homes.add(form)
        toasts.show("The address is on the list.", kind: :success)
        on.close()
      }
    >
      <Field label="Address" name="address" placeholder="412 Alder St" required autofocus/>
      <Field label="Neighborhood" name="neighborhood" required/>
      <footer>
        <button type="button" on.click={on.close()}>"Cancel"</button>
        <button class="primary">"Add"</button>
      </footer>
    </form>
  </dialog.Dialog>
}
