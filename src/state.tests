// These tests break each rule in `State.rules` on purpose. The mutations never do, so nothing else
// would notice if a rule were weakened or removed.

// Returns the name of the rule that stops `user_id` from making this edit, or "" if none does.
// Olga is the officer.
fn broken_by(user_id: Str, before: State, make_edit: fn(edit State)) -> Text {
  role = if user_id == "olga" { Role.officer } else { Role.contractor }
  var after = copy before, tx = saved_state.fake_tx(user_id, Moment.epoch(), role.rank())
  make_edit(edit after)
  saved_state.run_rules(before, after, edit tx)
  if tx.broken_rule is some(rule) { "{rule.text()}" } else { "" }
}

test "only an officer can set someone else's name" {
  expect broken_by(each("ann", "olga"), State {}, db => db.names.put("ann", "Ann")) == ""
  expect broken_by("bo", State {}, db => db.names.put("ann", "Ann")).contains("someone else's name")
}

test "only an officer keeps the lists" {
  list = each("homes", "contractors", "crews")
  expect broken_by("olga", State {}, db => add_to(edit db, list)) == ""
  expect broken_by(each("ann", ""), State {}, db => add_to(edit db, list))
    .contains("keeps the lists")
}

fn add_to(edit db: State, list: Str) {
  match list {
    "homes" => db.homes.put("oak", Home { address: "1 Oak St", neighborhood: "Mill" })
    "contractors" => db.contractors.put("cole", Contractor { name: "Cole" })
    else => db.crews.put("ann", "brook")
  }
}
