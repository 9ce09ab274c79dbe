// The monthly reports that are waiting for an officer.
import extra/data_table
import widgets/relative_time { RelativeTime }
import ../../src/review
import ./layout { Shell }
import ./words

view ReviewScreen() at "/review" in Shell {
  live reports = await Server.review.queue()
  live columns = [
    data_table.column("contractor", "Contractor"),
    data_table.column("month", "Report"),
    data_table.column("since", "Handed in", cell_class: "since"),
    data_table.column("lines", "Lines waiting"),
    data_table.column("with_warnings", "With a warning"),
  ]
  live table = data_table.table(
    @reports,
    it => "{it.contractor_id}/{it.month}",
    @columns,
    default_sort: "since",
  )

  <title>"Review"</title>
  <main class="flow">
    <header>
      <hgroup>
        <h1>"Review"</h1>
        <p>"A line counts toward a home only once you've accepted it."</p>
      </hgroup>
    </header>
    <data_table.Table
      table={@table}
      label="Reports to review"
      empty="Nothing is waiting. Every line has had its answer."
    >
      view cell(report, field) {
        match field {
          "contractor" => <a
            class="row-link"
            href="/contractors/{report.contractor_id}/{report.month}"
            aria-label="{report.contractor}, {words.month_name(report.month)}"
          >
            {report.contractor}
          </a>
          "month" => "{words.month_name(report.month)}"
          "since" => <RelativeTime at={report.since} is_past={true}/>
          "with_warnings" if report.with_warnings > 0 => <span class="badge warning">
            "{report.with_warnings}"
          </span>
          else => "{@table.cell_text(report, field)}"
        }
      }
    </data_table.Table>
    if @table.page_count > 1 { <data_table.Footer table={@table}/> }
  </main>
}
