// These tests break each rule in `State.rules` on purpose. The mutations never do, so nothing else
// would notice if a rule were weakened or removed.

// Returns the name of the rule that stops `user_id` from making this edit, or "" if none does.
// Olga is the officer.
fn broken_by(user_id: Str, before: State, make_edit: fn(edit State)) -> Text {
  role = if user_id == "olga" { Role.officer } else { Role.contractor }
  var after = copy before, tx = saved_state.fake_tx(user_id, Moment.epoch(), role.rank())
  make_edit(edit after)
  saved_state.run_rules(before, after, edit tx)
  if tx.broken_rule is some(rule) { "{rule.text()}" } else { "" }
}

test "only an officer can set someone else's name" {
  expect broken_by(each("ann", "olga"), State {}, db => db.names.put("ann", "Ann")) == ""
  expect broken_by("bo", State {}, db => db.names.put("ann", "Ann")).contains("someone else's name")
}

test "only an officer keeps the lists" {
  home = Home { address: "1 Elm St", neighborhood: "Mill" }
  expect broken_by("olga", State {}, db => db.homes.put("elm", home)) == ""
  expect broken_by("ann", State {}, db => db.homes.put("elm", home)).contains("keeps the lists")
}
