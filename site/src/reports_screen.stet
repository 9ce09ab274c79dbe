// One contractor's monthly reports, with what they've been credited and what has come back.
import icons { Icon }
import router
import extra/data_table
import ../../src/account
import ../../src/reports { MonthRow }
import ./import_dialog { ImportButton }
import ./layout { BackLink, Shell }
import ./line_forms { NewLineDialog }
import ./line_table { LineTable }
import ./words

view ReportsScreen(id: Text) at "/contractors/{id}" in Shell {
  live me = await Server.account.me()
  live found = await Server.reports.all(id)
  live totals = @found.totals
  live returned = line_table.listing(@found.returned)
  var is_adding = false

  <title>{@found.contractor}</title>
  <main class="flow">
    <header>
      <hgroup>
        if @me.employer is none { <BackLink href="/contractors">"Contractors"</BackLink> }
        <h1>{@found.contractor}</h1>
      </hgroup>
      if @me.employer is not none {
        <ImportButton kind={:lines}/>
        <button class="primary" on.click={@is_adding = true}>
          <Icon name={icons.plus}/>"Add a line"
        </button>
      }
    </header>
    <dl class="stats">
      <div><dt>"Street halves credited"</dt><dd>{@totals.street_credits.with_commas()}</dd></div>
      <div><dt>"Private halves credited"</dt><dd>{@totals.private_credits.with_commas()}</dd></div>
      <div><dt>"Lines accepted"</dt><dd>{@totals.accepted.with_commas()}</dd></div>
      <div><dt>"Lines waiting"</dt><dd>{@totals.waiting.with_commas()}</dd></div>
    </dl>
    if not @found.returned.is_empty() {
      <section>
        <h2>"Returned lines"</h2>
        <LineTable listed={@returned} label="Returned"/>
      </section>
    }
    <section>
      <h2>"Monthly reports"</h2>
      <MonthTable
        contractor_id={id}
        months={@found.months}
        shows_drafts={@me.employer is not none}
      />
    </section>
  </main>
  if @is_adding {
    <NewLineDialog
      on.save={router.push("/contractors/{id}/{value}")}
      on.close={@is_adding = false}
    />
  }
}

view MonthTable(contractor_id: Text, months: List<MonthRow>, shows_drafts: Bool) {
  live columns = [
    data_table.column("month", "Month"),
    data_table.column("counts.drafts", "Drafts", hidden: not shows_drafts),
    data_table.column("counts.waiting", "Waiting"),
    data_table.column("counts.returned", "Returned"),
    data_table.column("counts.accepted", "Accepted"),
    data_table.column("counts.street_credits", "Street credits"),
    data_table.column("counts.private_credits", "Private credits"),
  ]
  live table = data_table.table(months, row => "{row.month}", @columns, default_sort: "-month")

  <data_table.Table
    table={@table}
    label="Monthly reports"
    class="months"
    empty="Each line goes into the report for the month of its work. There are none yet."
  >
    view cell(row, field) {
      match field {
        "month" => <a class="row-link" href="/contractors/{contractor_id}/{row.month}">
          {words.month_name(row.month)}
        </a>
        "counts.drafts" if row.counts.drafts > 0 => <span class="badge warning">
          "{row.counts.drafts} to hand in"
        </span>
        else => "{@table.cell_text(row, field)}"
      }
    }
  </data_table.Table>
  if @table.page_count > 1 { <data_table.Footer table={@table} label="Months"/> }
}
