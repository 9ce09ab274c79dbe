test "a sheet is read by its headings, from commas or tabs" {
  text = each(
    "\u{feff}Note, ADDRESS\r\n,\r\n\"a, b\",1 Elm St \r\n",
    "note\taddress\n\t\na, b\t1 Elm St\t\n",
  )
  [row] = read(text, ["address"], 5) else panic("there's one row")
  expect (row.number, row.cell("address"), row.cell("note")) == (3, "1 Elm St", "a, b")
}

test "a sheet that would be misread is refused" {
  for (text, message) in [
    ("", "needs one heading"),
    ("1 Elm St,Mill", "needs one heading"),
    ("address,address\na,b", "needs one heading"),
    ("address,note", "no rows"),
    ("address,note\n1 Elm St, Apt 2,x", "Row 2 has more cells"),
    ("address,note\n\"1 Elm St,x", "can't be read"),
    ("address\na\nb\nc", "at most 2 rows"),
  ] {
    expect read(text, ["address"], 2) fails e and e.message.contains(message)
  }
}

test "no text makes the reader panic" (text: Text) {
  _ = read(text, [], 5) catch _ { [] }
}

test "days are read with the month first, and nothing is guessed" {
  expect day(each("2027-02-09", "2/9/2027", "02/09/2027")) == time.Date.of(2027, 2, 9)
  expect day(each("", "2/9/27", "2/30/2027", "Feb 9")) is none
  expect half("") is none and material("") is none and yes_or_no("") is none
}
