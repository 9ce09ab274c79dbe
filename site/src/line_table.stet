// A table of lines, each with its warnings and the buttons that this person may press.
import icons { Icon }
import locale
import extra/data_table
import ../../share/status { Status }
import ../../src/shown_line { ShownLine }
import ./line_buttons { LineButtons }
import ./words

const day_field = "version.fields.day"
const status_field = "version.status"

pub view LineTable(
  lines: List<ShownLine>,
  label: Str,
  empty: Str = "",
  is_one_address: Bool = false,
) {
  live statuses = Status.all.map(it => data_table.FilterOption { value: it.name, label: it.label })
  live columns = [
    if is_one_address {
      data_table.column("contractor", "Report")
    } else {
      data_table.column("address", "Address", cell_class: "address")
    },
    data_table.column(day_field, "Day", cell_class: "day"),
    data_table.column("version.fields.half", "Work", cell_class: "work"),
    data_table.column(
      status_field,
      "Status",
      options: @statuses,
      cell_class: "line-status card-top",
    ),
    data_table.column(
      "version.fields.note",
      "Remarks",
      sortable: false,
      cell_class: "wrap remarks",
    ),
    data_table.actions_column("Actions", width: 190),
  ]
  live table = data_table.table(lines, line => line.version.id, @columns, default_sort: day_field)

  <div class="stack lines">
    // A short list reads better without a toolbar.
    if lines.size > 10 or @table.shown_query.is_filtered() {
      <div class="row">
        <data_table.Search table={@table}/>
        <data_table.Filter table={@table} field={status_field}/>
      </div>
    }
    <data_table.Table table={@table} label={label} empty={empty} cell={LineCell}/>
    if lines.size > 10 { <data_table.Footer table={@table} label={label}/> }
  </div>
}

view LineCell(line: ShownLine, field: Text) {
  work = words.work_in(line.version.fields)

  match field {
    "address" => <a href="/addresses/{line.home_id}">{line.address}</a>
    "contractor" => <a href="/contractors/{line.contractor_id}/{work.day.year_month()}">
      {line.contractor}
    </a>
    "version.fields.day" => "{locale.date(work.day)}"
    "version.fields.half" => <span class="two-lines">
      {words.deed(work)} " " <small>{work.half.label}</small>
    </span>
    "version.status" => <StatusBadge status={line.version.status}/>
    "version.fields.note" => <Remarks line={line}/>
    else => <LineButtons line={line} key={line.version.id}/>
  }
}

pub view StatusBadge(status: Status) {
  <span
    class="badge"
    class.primary={status is :waiting}
    class.success={status is :accepted}
    class.danger={status is :returned}
  >
    {status.label}
  </span>
}

pub view Remarks(line: ShownLine) {
  <div class="remark-list">
    if line.last_step is some(step) and step.status is :returned {
      <p class="danger"><Icon name={icons.undo_2}/>"{step.by}: {step.reason}"</p>
    }
    for i, concern in line.concerns key i {
      <p class="warning"><Icon name={icons.triangle_alert}/>{words.warning(concern)}</p>
    }
    if not line.version.fields.note.is_blank() {
      <p><Icon name={icons.message_square}/>{line.version.fields.note}</p>
    }
    if line.would_make is some(standing) {
      <p class="muted">
        <Icon name={icons.arrow_right}/>
        "If accepted, the home counts as {standing.label.lower_ascii()}."
      </p>
    }
  </div>
}
