// The officers' list of contractors.
import editing { Draft }
import icons { Icon }
import extra/data_table
import widgets/dialog
import ../../src/contractors { ContractorRow }
import ./layout { Field, Shell }

view ContractorsScreen() at "/contractors" in Shell {
  live rows = await Server.contractors.list()
  live columns = [
    data_table.column("name", "Contractor", cell_class: "name"),
    data_table.column("people", "People", cell_class: "people"),
    data_table.column("counts.street_credits", "Street credits"),
    data_table.column("counts.private_credits", "Private credits"),
    data_table.column("counts.accepted", "Lines accepted"),
    data_table.column("counts.waiting", "Waiting"),
    data_table.column("counts.returned", "Returned"),
    data_table.actions_column("Rename"),
  ]
  live table = data_table.table(@rows, row => row.id, @columns, default_sort: "name")
  var renaming_id: Text? = none

  <title>"Contractors"</title>
  <main class="flow">
    <header>
      <h1>"Contractors"</h1>
      <NewContractorForm/>
    </header>
    <data_table.Table
      table={@table}
      label="Contractors"
      empty="No contractors have been added yet."
    >
      view cell(row, field) {
        match field {
          "name" => <a class="row-link" href="/contractors/{row.id}">{row.name}</a>
          "actions" => <button
            class="ghost icon"
            aria-label="Rename {row.name}"
            on.click={@renaming_id = row.id}
          >
            <Icon name={icons.pencil}/>
          </button>
          else => "{@table.cell_text(row, field)}"
        }
      }
    </data_table.Table>
    if @table.page_count > 1 { <data_table.Footer table={@table}/> }
  </main>
  if @rows.first_where(row => row.id == @renaming_id) is some(row) {
    <RenameDialog contractor={row} on.close={@renaming_id = none}/>
  }
}

view NewContractorForm() {
  <form
    class="row"
    on.submit={
      _ = await Server.contractors.add(form)
      form.reset()
    }
  >
    <div>
      <input name="name" aria-label="New contractor" placeholder="New contractor" required/>
    </div>
    <button class="primary">"Add"</button>
  </form>
}

view RenameDialog(contractor: ContractorRow, on.close) {
  var draft = Draft.of(contractor.name)

  <dialog.Dialog aria-label="Rename a contractor" on.close={on.close()}>
    <h2>"Rename a contractor"</h2>
    <form
      edits={edit @draft}
      key={contractor.id}
      on.submit={
        await Server.contractors.rename(contractor.id, form)
        on.close()
      }
    >
      <Field label="Name" value={edit @draft} required autofocus/>
      <footer>
        <button type="button" on.click={on.close()}>"Cancel"</button>
        <button class="primary">"Save"</button>
      </footer>
    </form>
  </dialog.Dialog>
}
