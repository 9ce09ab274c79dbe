test "spellings of one address share a key" {
  expect key(each("12 North Elm Street", " 12  n. ELM st.", "12\u{a0}N Elm St")) == "12 n elm st"
}

test "neighbors don't share a key" {
  neighbors = [
    "12 Elm St", "12A Elm St", "12 1/2 Elm St", "121/2 Elm St", "1-2 Elm St", "12 Elm Ct",
  ]
  expect Set.of(neighbors.map(key)).size == neighbors.size
}

test "a search finds an address by any of its words, in full or shortened" {
  expect matches("12 Elm Street", each("", "elm 12", "12 elm stre", "ELM ST."))
  expect matches("12 Elm St", "elm street")
  expect not matches("12 Elm Street", each("14 elm", "elm avenue", "east", "south"))
}

test "homes are ordered by street, and then by number" {
  in_order = ["40 Ash St", "2 Elm Street", "10 Elm St", "10A Elm St", "Old Mill"]
  expect in_order.reversed().sorted_by(it => walking_order(it)).join("|") == in_order.join("|")
}
