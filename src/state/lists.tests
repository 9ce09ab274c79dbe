import ../../share/pipe { Half }
import ../line { Step }

test "only an officer can set someone else's name" {
  expect broken_by(each("ann", "olga"), State {}, db => db.names.put("ann", "Ann")) == ""
  expect broken_by("bo", State {}, db => db.names.put("ann", "Ann")).contains("someone else's name")
}

test "only an officer keeps the lists" {
  list = each("homes", "contractors", "crews")
  expect broken_by("olga", State {}, db => add_to(edit db, list)) == ""
  expect broken_by(each("ann", ""), State {}, db => add_to(edit db, list))
    .contains("keeps the lists")
}

test "a contractor is never removed" {
  var before = State {}
  add_to(edit before, "contractors")
  expect broken_by("olga", before, db => db.contractors.put("cole", Contractor { name: "Coal" }))
    == ""
  expect broken_by("olga", before, db => db.contractors.remove("cole")).contains("never removed")
}

fn add_to(edit db: State, list: Str) {
  match list {
    "homes" => db.homes.put("oak", Home { address: "1 Oak St", neighborhood: "Mill" })
    "contractors" => db.contractors.put("cole", Contractor { name: "Cole" })
    else => db.crews.put("ann", "brook")
  }
}

// The same unique index keeps the server from starting on a saved list that has both spellings.
test "the store itself refuses a second spelling of a home" {
  var db = State {}
  add_to(edit db, "homes")
  expect db.homes.has_conflict("other", Home { address: "1 Oak Street", neighborhood: "Hill" })
  expect not db.homes.has_conflict("other", Home { address: "1 Oak Cir", neighborhood: "Mill" })
}

test "an address that a line names stays as it is" {
  before = with_anns_line(:draft)
  (moved, other) = (
    Home { address: "1 Elm St", neighborhood: "Hill" },
    Home { address: "2 Elm St", neighborhood: "Mill" },
  )
  expect broken_by("olga", before, db => db.homes.put("elm", moved)) == ""
  expect broken_by("olga", before, db => db.homes.put("elm", other)).contains("stays as it is")
  expect broken_by("olga", before, db => db.homes.remove("elm")).contains("stays as it is")
}

test "an address that only a line's history names stays as it is" {
  var before = with_anns_line(:draft)
  before.homes.put("oak", Home { address: "1 Oak St", neighborhood: "Mill" })
  for person in ["ann", "bo"] {
    (owner, saved) = line_in(before, person)
    entry = Entry { ..saved.entry, home_id: "oak" }
    before.put_line(person, owner, saved.after(Step {
      status: saved.status,
      entry,
      by: person,
      at: now,
      reason: "",
    }))
  }

  other = Home { address: "2 Elm St", neighborhood: "Mill" }
  expect broken_by("olga", before, db => db.homes.put("elm", other)).contains("stays as it is")
  expect broken_by("olga", before, db => db.homes.remove("elm")).contains("stays as it is")
}

test "an address that has an open order stays as it is" {
  var before = elm_with([])
  before.open_orders.put(keys.of_half("elm", each(Half.all)), Private("acme", inspection()))
  other = Home { address: "2 Elm St", neighborhood: "Mill" }
  expect broken_by("olga", before, db => db.homes.put("elm", other)).contains("open order")
  expect broken_by("olga", before, db => db.homes.remove("elm")).contains("open order")
}
