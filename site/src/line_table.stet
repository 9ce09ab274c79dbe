// A table of lines, each with its warnings and the buttons that this person may press.
import fields
import icons { Icon }
import locale
import text_search
import extra/data_table { Query }
import ../../share/address
import ../../share/status { Status }
import ../../src/shown_line { ShownLine }
import ./line_buttons { LineButtons }
import ./words

// The table's search only finds text that a row has, and knows nothing of spellings. So a row also
// has the words that its cells draw, and `typed_as`, which is those words of the search that an
// address in it spells another way.
data Row { line: ShownLine, work: Text, remarks: Text, typed_as: Text = "" }

Row is fields.Fields

// "If accepted" is left out, since it isn't what the line found.
fn row_for(line: ShownLine) -> Row {
  work = words.work_in(line.version.fields)
  var remarks = line.warnings.map(words.warning)
  if line.last_step is some(step) and step.status is :returned { remarks.push(step.reason) }
  Row { line, work: "{words.deed(work)} {work.half.label}", remarks: remarks.join(" ") }
}

// This leaves out the words that the table finds by itself, so most keystrokes change no row.
fn respelled(line: ShownLine, search_words: [Text]) -> Text {
  named = [copy line.address]
    + line.warnings.filter_map(it => if it is :corrected(was) { was.elsewhere } else { none })
  search_words
    .filter(
      word => named.any(it => not text_search.contains(it, word) and address.matches(it, word))
    )
    .join(" ")
}

const day_field = "line.version.fields.day"
const status_field = "line.version.status"

// A table's state, which its screen keeps so that buttons elsewhere can follow the search.
pub helper listing(lines: List<ShownLine>, is_one_address: Bool = false) {
  var query = Query {}
  live search_words = @query.search_words()
  live worded = lines.map(row_for)
  live rows = @worded.map(row => Row { ..row, typed_as: respelled(row.line, @search_words) })
  live statuses = Status.all.map(it => data_table.FilterOption { value: it.name, label: it.label })

  live columns = [
    if is_one_address {
      data_table.column("line.contractor", "Report")
    } else {
      data_table.column("line.address", "Address", cell_class: "address", also_shows: ["typed_as"])
    },
    data_table.column(day_field, "Day", cell_class: "day"),
    data_table.column("line.version.fields.half", "Work", cell_class: "work", also_shows: ["work"]),
    data_table.column(
      status_field,
      "Status",
      options: @statuses,
      cell_class: "line-status card-top",
    ),
    data_table.column(
      "line.version.fields.note",
      "Remarks",
      sortable: false,
      cell_class: "wrap remarks",
      also_shows: ["remarks"],
    ),
    data_table.actions_column("Actions", width: 190),
  ]

  pub live table = data_table.table(
    @rows,
    row => row.line.version.id,
    @columns,
    @query,
    default_sort: day_field,
    on.query: @query = value,
  )

  // What the search and the filter leave, on all the pages.
  pub live matching = @table.matching_rows().map(row => row.line)

  // A short list reads better without a toolbar.
  pub live is_long = lines.size > 10
}

pub view LineTable(listed: listing, label: Str, empty: Str = "") {
  <div class="stack lines">
    if listed.is_long or listed.table.shown_query.is_filtered() {
      <div class="row">
        <data_table.Search table={listed.table}/>
        <data_table.Filter table={listed.table} field={status_field}/>
      </div>
    }
    <data_table.Table table={listed.table} label={label} empty={empty} cell={LineCell}/>
    if listed.is_long { <data_table.Footer table={listed.table} label={label}/> }
  </div>
}

view LineCell(row: Row, field: Text) {
  line = row.line
  work = words.work_in(line.version.fields)

  match field {
    "line.address" => <a href="/addresses/{line.home_id}">{line.address}</a>
    "line.contractor" => <a href="/contractors/{line.contractor_id}/{work.day.year_month()}">
      {line.contractor}
    </a>
    "line.version.fields.day" => "{locale.date(work.day)}"
    "line.version.fields.half" => <span class="two-lines">
      {words.deed(work)} " " <small>{work.half.label}</small>
    </span>
    "line.version.status" => <StatusBadge status={line.version.status}/>
    "line.version.fields.note" => <Remarks line={line}/>
    else => <LineButtons line={line} key={line.version.id}/>
  }
}

pub view StatusBadge(status: Status) {
  <span
    class="badge"
    class.primary={status is :waiting}
    class.success={status is :accepted}
    class.danger={status is :returned}
  >
    {status.label}
  </span>
}

pub view Remarks(line: ShownLine) {
  <div class="remark-list">
    if line.last_step is some(step) and step.status is :returned {
      <p class="danger"><Icon name={icons.undo_2}/>"{step.by}: {step.reason}"</p>
    }
    for i, warning in line.warnings key i {
      <p class="warning"><Icon name={icons.triangle_alert}/>{words.warning(warning)}</p>
    }
    if not line.version.fields.note.is_blank() {
      <p><Icon name={icons.message_square}/>{line.version.fields.note}</p>
    }
    if line.would_make is some(standing) {
      <p class="muted">
        <Icon name={icons.arrow_right}/>
        "If accepted, the home counts as {standing.label.lower_ascii()}."
      </p>
    }
  </div>
}
