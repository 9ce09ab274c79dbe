import time
import ../../share/status { Status }
import ../helpers { replaced, saw }
import ../line { Step }
import ../lines { Fields, Version }

test "only a contractor's own people write its lines" {
  before = with_anns_line(:draft)
  user = each("ann", "bo", "olga", "stranger", "")
  expected = if user == "ann" { "" } else { "own people" }
  for broken in [
    broken_by(user, before, db => move(edit db, "ann", :draft, by: user, note: "Changed")),
    broken_by(user, before, db => move(edit db, "ann", :waiting, by: user)),
    broken_by(user, before, db => db.lines.remove("ann")),
    broken_by(user, before, db => db.put_line("new", "acme", draft_by(user))),
  ] {
    expect broken.contains(expected) and broken.is_empty() == (user == "ann")
  }
}

test "nobody takes over another contractor's line, or rewords it while accepting it" {
  taking =
    broken_by("bo", with_anns_line(:draft), db => db.put_line("ann", "brook", draft_by("bo")))
  expect taking.contains("own people")
  rewording =
    broken_by("olga", with_anns_line(:waiting), db => move(edit db, "ann", :accepted, note: "Mine"))
  expect rewording.contains("own people")
}

test "only an officer who had no hand in a line decides on it" {
  var before = with_anns_line(:waiting)
  (status, user) = (each(Status.accepted, Status.returned), each("ann", "bo"))
  expect broken_by("olga", before, db => move(edit db, "ann", status)) == ""
  expect broken_by(user, before, db => move(edit db, "ann", status, by: user)).contains("no hand")
  move(edit before, "ann", :waiting, by: "olga")
  expect broken_by("olga", before, db => move(edit db, "ann", status)).contains("no hand")
}

test "no contractor piles up lines at one address" {
  var before = with_anns_line(each(Status.draft, Status.waiting, Status.returned))
  before.homes.put("oak", Home { address: "1 Oak St", neighborhood: "Mill" })
  at_elm = draft_by("ann")
  before.put_line("at oak", "acme", Line {
    ..at_elm,
    entry: Entry { ..at_elm.entry, home_id: "oak" },
  })

  for i in 0..48 { before.put_line("{i}", "acme", at_elm) }
  expect broken_by("ann", before, db => db.put_line("50th", "acme", at_elm)) == ""

  before.put_line("50th", "acme", at_elm)
  expect broken_by("ann", before, db => db.put_line(each("new", "at oak"), "acme", at_elm))
    .contains("piles up")
  expect broken_by("bo", before, db => db.put_line("new", "brook", draft_by("bo"))) == ""
}

// Moves Ann's line on properly and then tampers with it, to give the rule that stops just that.
fn broken_by_tampering(from: Status, to: Status, tamper: fn(edit Line)) -> Text {
  user = if line.is_decision(to) { "olga" } else { "ann" }
  var before = with_anns_line(from)
  before.put_line("ann", "acme", Line { ..line_in(before, "ann").1, writers: ["ann", "al"] })
  expect broken_by(user, before, db => move(edit db, "ann", to, by: user)) == ""
  broken_by(user, before, db => {
    move(edit db, "ann", to, by: user)
    var moved = line_in(db, "ann").1
    tamper(edit moved)
    db.put_line("ann", "acme", moved)
  })
}

test "nobody hides who had a hand in a line" {
  expect broken_by("ann", with_anns_line(:draft), db => db.put_line("new", "acme", draft_by("al")))
    .contains("no hand")
  for left_out in ["ann", "al"] {
    leave_out =
      broken_by_tampering(:draft, :waiting, it => it.writers.retain(writer => writer != left_out))
    expect leave_out.contains("no hand")
  }

  expect broken_by_tampering(:waiting, :accepted, it => it.writers.clear()).contains("own people")
}

test "an officer doesn't give a line to another contractor, or write one for an old employer" {
  giving = broken_by("olga", with_anns_line(:waiting), db => {
    move(edit db, "ann", :accepted)
    db.put_line("ann", "brook", line_in(db, "ann").1)
  })

  expect giving.contains("own people")

  var before = with_anns_line(:draft)
  before.crews.put("olga", "acme")
  expect broken_by("olga", before, db => db.put_line("new", "acme", draft_by("olga")))
    .contains("own people")
}

test "a line takes just the steps that NOTES.md gives it" {
  (from, to) = (each(Status.all), each(Status.all))
  is_allowed = "{from.name} {to.name}" is "draft draft" | "draft waiting" | "waiting waiting"
    | "waiting accepted" | "waiting returned" | "waiting withdrawn" | "returned waiting"
    | "returned withdrawn" | "accepted returned"
  user = if line.is_decision(to) { "olga" } else { "ann" }
  broken = broken_by(user, with_anns_line(from), db => move(edit db, "ann", to, by: user))
  expect if is_allowed { broken == "" } else { broken.contains("one step at a time") }
}

test "a line that has been handed in isn't deleted, and an accepted one isn't changed" {
  deleting = broken_by(
    "ann",
    with_anns_line(each(:waiting, :returned, :withdrawn)),
    db => db.lines.remove("ann"),
  )
  expect deleting.contains("one step at a time")
  changing =
    broken_by("ann", with_anns_line(:accepted), db => move(edit db, "ann", :waiting, by: "ann"))
  expect changing.contains("one step at a time")
}

test "a line's history is true and is never rewritten" {
  before = with_anns_line(:waiting)
  expect broken_by("olga", before, db => move(edit db, "ann", :accepted, by: "oscar"))
    .contains("history")
  erasing = broken_by("olga", before, db => {
    db.put_line("ann", "acme", draft_by("ann"))
    move(edit db, "ann", :accepted)
  })

  expect erasing.contains("history")
}

test "each part of a new step is true, and a draft has no steps" {
  for broken in [
    broken_by_tampering(:draft, :waiting, it => { it.history[0].at = now + 1s }),
    broken_by_tampering(:draft, :waiting, it => { it.history[0].at = now - 1s }),
    broken_by_tampering(:draft, :waiting, it => { it.history[0].status = :accepted }),
    broken_by_tampering(:draft, :waiting, it => { it.history[0].entry.note = "Never said" }),
    broken_by_tampering(:draft, :waiting, it => it.history.clear()),
    broken_by_tampering(:returned, :waiting, it => { it.history[0].reason = "Reworded" }),
    broken_by_tampering(:draft, :draft, it => it.history.push(Step {
      status: :accepted,
      entry: it.entry,
      by: "olga",
      at: now,
      reason: "",
    })),
  ] {
    expect broken.contains("history")
  }
}

test "nobody moves on a line that has changed since they saw it" {
  (from, to, user) = each(
    (Status.draft, Status.waiting, "ann"),
    (Status.returned, Status.waiting, "ann"),
    (Status.waiting, Status.accepted, "olga"),
    (Status.accepted, Status.returned, "olga"),
  )
  before = with_anns_line(from)
  current = version_in(before, "ann")
  expect broken_by(user, before, db => move(edit db, "ann", to, by: user)) == ""

  stale_fields = [
    Fields { ..current.fields, home_id: "oak" },
    Fields { ..current.fields, half: :private },
    Fields { ..current.fields, material: :copper },
    Fields { ..current.fields, is_replaced: false },
    Fields { ..current.fields, day: saw(:street, :lead, "2027-02-11").day },
    Fields { ..current.fields, note: "Earlier" },
  ]
  stale = stale_fields.map(fields => Version { ..current, fields })
    + [Version { ..current, status: :withdrawn }, Version { ..current, steps: current.steps + 2 }]
  for (seen_by, version) in stale.map(it => (Text(user), it)) + [("al", current)] {
    broken = broken_by(user, before, db => {
      move(edit db, "ann", to, by: user)
      note_sighting(edit db, seen_by, version)
    })

    expect broken.contains("since they saw it")
  }

  unseen = broken_by(user, before, db => {
    move(edit db, "ann", to, by: user)
    db.sightings.clear()
  })

  expect unseen.contains("since they saw it")
}

test "a draft isn't reworded as it's handed in" {
  expect broken_by(
    "ann",
    with_anns_line(:draft),
    db => move(edit db, "ann", :waiting, by: "ann", note: "Unread"),
  ).contains("since they saw it")
}

test "no line is dated in the future" {
  early = draft_by("ann", saw(:street, :lead, "2100-01-01"))
  expect broken_by("ann", with_anns_line(:draft), db => db.put_line("new", "acme", early))
    .contains("future")
}

test "a day has come once it has begun anywhere, which is 14 hours before UTC" {
  (midnight, early) =
    (time.parse("2027-02-10T00:00:00Z") else panic("not a time"), each(true, false))
  before = with_anns_line(:draft)
  var after = copy before
  after.put_line("new", "acme", draft_by("ann", saw(:street, :lead, "2027-02-10")))
  var tx = saved_state.fake_tx("ann", midnight - 14h - if early { 1ms } else { 0ms })
  saved_state.run_rules(before, after, edit tx)
  expect (tx.broken_rule is not none) == early
}

test "a line's address is on the list" {
  var stray = draft_by("ann")
  stray.entry.home_id = "nowhere"
  expect broken_by("ann", with_anns_line(:draft), db => db.put_line("new", "acme", stray))
    .contains("on the list")
}

test "the findings are just the accepted lines" {
  made_up = Finding { home_id: "elm", contractor_id: "acme", work: saw(:private, :copper) }
  before = with_anns_line(:accepted)
  expect broken_by("olga", before, db => db.findings.put(each("ann", "bo", "new"), made_up))
    .contains("findings")
  expect broken_by("olga", before, db => db.findings.remove("ann")).contains("findings")

  // The line changes, and the findings are left alone.
  (from, to) = each((Status.waiting, Status.accepted), (Status.accepted, Status.returned))
  earlier = with_anns_line(from)
  out_of_step = broken_by("olga", earlier, db => {
    var moved = copy db
    move(edit moved, "ann", to)
    note_sighting(edit db, "olga", version_in(db, "ann"), [warning_of(replaced(:street))])
    db.lines.put("ann", Private("acme", line_in(moved, "ann").1))
  })

  expect out_of_step.contains("findings")
}

test "a half's replacement is credited once" {
  expect broken_by("olga", with_anns_line(:returned), db => move(edit db, "bo", :accepted)) == ""
  expect broken_by("olga", with_anns_line(:accepted), db => move(edit db, "bo", :accepted))
    .contains("credited once")
}
