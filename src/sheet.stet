// Reads rows that were pasted from a spreadsheet, or saved from one as CSV.
import calls
import csv
import time
import unicode
import ../share/pipe { Half, Material }

// `number` is the row's in the spreadsheet, and `cells` are by their heading in lower case.
pub data Row { number: Int, cells: Map<Text, Text> }

pub fn Row.cell(self, heading: Str) -> Text { @cells.get(heading) else "" }

// `ignored` has a sentence about each column that isn't one of those asked for.
pub data Sheet { rows: List<Row>, ignored: List<Text> }

// Refuses a sheet that can't be read, lacks one of the `headings`, has two of those or of the
// `optional` ones, or has no rows or too many.
pub fn read(text: Str, headings: [Str], max_rows: Int, optional: [Str] = []) -> Sheet {
  (columns, rows) = split(text, headings, max_rows + 1)
  names = columns.map(column => column.name)

  for heading in headings {
    if names.count(name => name == heading) != 1 {
      fail calls.invalid("The first row needs one heading for each of: {headings.join(", ")}.")
    }
  }

  for heading in optional {
    if names.count(name => name == heading) > 1 {
      fail calls.invalid("The first row can have just one heading for {heading}.")
    }
  }

  if rows.is_empty() { fail calls.invalid("There are no rows under the headings.") }
  if rows.size > max_rows {
    fail calls.invalid("Import at most {max_rows.with_commas()} rows at a time.")
  }

  var ignored = List<Text>()
  for i, column in columns {
    if headings.has(column.name) or optional.has(column.name) { continue }
    if not column.name.is_empty() {
      ignored.push("The column “{column.heading}” was ignored.")
    } else if column.has_cells {
      ignored.push("Column {i + 1} has no heading, so it was ignored.")
    }
  }

  Sheet { rows, ignored }
}

const max_columns = 200

// `heading` is as the sheet has it, and `name` is what that's read as.
data Column { heading: Text, name: Text, has_cells: Bool = false }

fn name_for(heading: Str) -> Text {
  name = unicode.name_key(heading)
  if name == "notes" { "note" } else { name }
}

fn split(text: Str, headings: [Str], max_rows: Int) -> (List<Column>, List<Row>) {
  // Tabs between the headings settle it, however many commas the notes have.
  separator: csv.Separator = if text.cut('\n').0.has('\t') {
    '\t'
  } else {
    csv.guess_separator(text)
  }

  repaired = csv.repair(text, separator, csv.Leniency { quotes: :allow_bare })
  var reader = csv.reader(repaired, separator), rows = List<Row>()
  reader.max_cells = max_columns
  if not next_row(edit reader, separator) { return ([], rows) }
  var columns = reader.row.map(it => Column { heading: unicode.trim(it), name: name_for(it) })
  names = columns.map(column => column.name)
  while rows.size < max_rows and next_row(edit reader, separator) {
    if reader.row.all(cell => cell.is_blank()) { continue }

    // One sheet may have been pasted under another.
    as_names = reader.row.map(cell => name_for(cell))
    if as_names == names { continue }
    if headings.all(heading => as_names.has(heading)) {
      fail calls.invalid("Row {reader.row_number} has other headings. Import each sheet by itself.")
    }

    var cells = Map<Text, Text>()
    for i, cell in reader.row {
      if i < names.size {
        cells[names[i]] = unicode.trim(cell)
        if not cell.is_blank() { columns[i].has_cells = true }
      } else if not cell.is_blank() {
        fail calls.invalid("Row {reader.row_number} has more cells than there are headings.")
      }
    }

    rows.push(Row { number: reader.row_number, cells })
  }

  (columns, rows)
}

fn next_row(edit reader: csv.Reader, separator: csv.Separator) -> Bool {
  has_row = reader.next() catch _ { fail unreadable(reader.row_number) }
  if not has_row { return false }
  if reader.row.any(cell => has_run_on(cell, separator)) { fail unreadable(reader.row_number) }
  true
}

// A stray quotation mark, such as a ditto, opens a cell that takes in all up to the next one. No
// real cell of a pasted sheet has a tab. One in a file may have a comma, but it seldom starts with
// that, as two dittos do, or has a line break too, as a cell that took in a row does.
fn has_run_on(cell: Str, separator: csv.Separator) -> Bool {
  if not cell.has(separator) { return false }
  separator == '\t' or unicode.trim(cell)[0] == separator or cell.has('\n') or cell.has('\r')
}

fn unreadable(row_number: Int) -> calls.CallError {
  calls.invalid("Row {row_number} can't be read. Check its quotation marks.")
}

// ## Cells
// None of these guesses. A blank is refused, since it might be a cell that someone forgot.

pub fn half(cell: Str) -> Half? {
  match cell.lower_ascii() {
    "street" | "street half" | "public" => :street
    "private" | "private half" | "customer" => :private
    else => none
  }
}

pub fn material(cell: Str) -> Material? {
  Material.all.first_where(
    it => cell.lower_ascii() == it.name or cell.lower_ascii() == it.label.lower_ascii()
  )
}

pub fn yes_or_no(cell: Str) -> Bool? {
  match cell.lower_ascii() {
    "yes" | "y" | "true" => true
    "no" | "n" | "false" => false
    else => none
  }
}

// Reads 2027-02-09, or 2/9/2027 with the month first.
pub fn day(cell: Str) -> time.Date? {
  [month, day_of_month, year] = cell.split('/').list() else return time.Date.parse(cell)
  if year.size != 4 { return none }
  time.Date.of(
    try year.parse_digits(10),
    try month.parse_digits(10),
    try day_of_month.parse_digits(10),
  )
}
