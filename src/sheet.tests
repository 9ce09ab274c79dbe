test "a sheet is read by its headings, from commas or tabs" {
  text = each(
    "\u{feff}Note, ADDRESS\r\n,\r\n\"a, b\",1 Elm St \r\n",
    "note\taddress\n\t\na, b\t1 Elm St\t\n",
  )
  [row] = read(text, ["address"], 5).rows else panic("there's one row")
  expect (row.number, row.cell("address"), row.cell("note")) == (3, "1 Elm St", "a, b")
}

test "commas in a pasted sheet's notes aren't taken for its separator" {
  note = "\"dug, looked\nfilled, left\""
  rows =
    read("address\tnote\tsize\n1 Elm St\t{note}\t\n2 Elm St\t{note}\t3/4\"", ["address"], 5).rows
  expect rows.map(row => row.cell("address")) == ["1 Elm St", "2 Elm St"]
}

test "a sheet that would be misread is refused" {
  for (text, message) in [
    ("", "needs one heading"),
    ("1 Elm St,Mill", "needs one heading"),
    ("address,address\na,b", "needs one heading"),
    ("address,note", "no rows"),
    ("address,note\n1 Elm St, Apt 2,x", "Row 2 has more cells"),
    ("address,note\n\"1 Elm St,x", "can't be read"),
    ("address,note\n1 Elm St,x\nnote,address\ny,2 Elm St", "Row 3 has other headings"),
    ("address\na\nb\nc", "at most 2 rows"),
  ] {
    expect read(text, ["address"], 2) fails e and e.message.contains(message)
  }
}

test "a row has the number that its spreadsheet shows, even under a note of several lines" {
  top = "address,note\n1 Elm St,\"dug\nlooked\nfilled\"\n\n"
  expect read("{top}2 Elm St,x", ["address"], 5).rows.map(row => row.number) == [2, 4]
  wrong =
    each("2 Elm St,x,y", "note,address", "2 Elm St,\"x", "2 Elm St,\"\n3 Elm St,\"", "2,\"x\ny\"z")
  expect read("{top}{wrong}", ["address"], 5) fails e and e.message.starts_with("Row 4 ")
}

test "a cell is refused if it starts with its sheet's separator, or has that and a line break" {
  (separator, other) = each((",", ";"), (";", ","), ("|", ","))
  for cell in ["_dug", "dug_\nfilled", "dug\r\nfilled_", "dug\rfilled_ left"] {
    top = "address{separator}note\n1 Elm St{separator}x\n2 Elm St{separator}"
    expect read("{top}\"{cell.replace("_", separator)}\"", ["address"], 5) fails e
      and e.message.starts_with("Row 3 ")
    note = cell.replace("_", other)
    expect read("{top}\"{note}\"", ["address"], 5).rows[1].cell("note") == note
  }
}

test "no text makes the reader panic" (text: Text) {
  _ = read(text, [], 5).rows catch _ { [] }
}

table Cell    | text: Str {
  blank       | ""
  plain       | "Mill"
  ditto       | "\""
  inches      | "3/4\""
  half_quoted | "\"old pipe"
  commas      | "dug, looked, filled"
  two_lines   | "dug\nfilled"
  both        | "dug, looked\nfilled, left"
  comma_first | ", dug"
}

// A spreadsheet quotes all that needs it in a file. In what's copied, it may only quote line
// breaks.
fn exported(grid: [List<Text>], is_pasted: Bool) -> Text {
  rows = grid.map(cells => cells.map(cell => {
    is_quoted = cell.has('\n') or (not is_pasted and (cell.has('"') or cell.has(',')))
    if is_quoted { "\"{cell.replace("\"", "\"\"")}\"" } else { copy cell }
  }))

  rows.map(cells => cells.join(if is_pasted { "\t" } else { "," })).join("\r\n")
}

test "a sheet gives just the rows that its spreadsheet had, or else is refused" (
  drawn: List<(Cell, Cell)>,
  is_pasted: Bool,
  joint: u8,
) {
  headings: List<Text> = ["address", "neighborhood", "note"]
  var rows = List<List<Text>>()
  for i, (left, right) in drawn { rows.push(["{i} Elm St", left.text, right.text]) }

  // It may have come in two parts, each with the headings.
  var grid = [copy headings] + rows
  if Int(joint) <= rows.size { grid.insert(Int(joint) + 1, headings) }
  is_ruled_out = not is_pasted
    and drawn.any(((left, right)) => left is :both | :comma_first or right is :both | :comma_first)
  found = read(exported(grid, is_pasted), ["address"], rows.size).rows catch _ {
    has_bare_quote = rows.any(cells => cells.any(cell => cell.starts_with("\"")))
    expect rows.is_empty() or is_ruled_out or (is_pasted and has_bare_quote)
    return
  }

  expect not is_ruled_out
  expect found.map(row => headings.map(heading => row.cell(heading))) == rows
}

const typed_cells: [Str] = ["", "Mill", "\"", "\" ", "3/4\"", "\"old pipe"]

test "a sheet that's typed with no quoting loses no row and no cell, or else is refused" {
  (separator, line_end) = (each(",", ";", "|", "\t"), each("\n", "\r\n", "\r"))
  headings: List<Text> = ["address", "neighborhood", "note"]
  pairs = typed_cells.flat_map(left => typed_cells.map(right => (left, right)))
  for upper in pairs {
    for lower in pairs {
      rows: List<List<Text>> = [["1 Elm St", upper.0, upper.1], ["2 Elm St", lower.0, lower.1]]
      text = ([copy headings] + rows).map(cells => cells.join(separator)).join(line_end)
      found = read(text, headings.map(it => it[..]), 2).rows catch _ {
        expect text.has('"')
        continue
      }

      expect found.size == 2
      for i, cells in rows {
        // Nothing tells this from a note that's quoted for its comma.
        is_like_a_note = cells[1] == "\"old pipe" and cells[2].ends_with("\"")
        expect found[i].cell("address") == cells[0]
        expect is_like_a_note
          or headings.map(it => found[i].cell(it)) == cells.map(it => Text(it.trim()))
      }
    }
  }
}

test "days are read with the month first, and nothing is guessed" {
  expect day(each("2027-02-09", "2/9/2027", "02/09/2027")) == time.Date.of(2027, 2, 9)
  expect day(each("", "2/9/27", "2/30/2027", "Feb 9")) is none
  expect half("") is none and material("") is none and yes_or_no("") is none
}
