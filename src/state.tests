// These tests break each rule in `State.rules` on purpose. The mutations never do, so nothing else
// would notice if a rule were weakened or removed.
import calls { Seen }
import time
import ../share/job { Job }
import ../share/status { Status }
import ./access { OpenLine }
import ./concerns { Clearing, Concern, Earlier, Report }
import ./line { Step }
import ./lines { Fields, Version }
import ./order { Reopening }
import ./review { Returning }
import ./sorting { replaced, saw }

const now = Moment.epoch() + 876_000h  // a century on

// Returns the name of the rule that stops `user_id` from making this edit, or "" if none does.
// Olga is the officer.
fn broken_by(user_id: Str, before: State, make_edit: fn(edit State)) -> Text {
  role = if user_id == "olga" { Role.officer } else { Role.contractor }
  var after = copy before, tx = saved_state.fake_tx(user_id, now, role.rank())
  make_edit(edit after)
  saved_state.run_rules(before, after, edit tx)
  if tx.broken_rule is some(rule) { "{rule.text()}" } else { "" }
}

test "only an officer can set someone else's name" {
  expect broken_by(each("ann", "olga"), State {}, db => db.names.put("ann", "Ann")) == ""
  expect broken_by("bo", State {}, db => db.names.put("ann", "Ann")).contains("someone else's name")
}

test "only an officer keeps the lists" {
  list = each("homes", "contractors", "crews")
  expect broken_by("olga", State {}, db => add_to(edit db, list)) == ""
  expect broken_by(each("ann", ""), State {}, db => add_to(edit db, list))
    .contains("keeps the lists")
}

test "a contractor is never removed" {
  var before = State {}
  add_to(edit before, "contractors")
  expect broken_by("olga", before, db => db.contractors.put("cole", Contractor { name: "Coal" }))
    == ""
  expect broken_by("olga", before, db => db.contractors.remove("cole")).contains("never removed")
}

fn add_to(edit db: State, list: Str) {
  match list {
    "homes" => db.homes.put("oak", Home { address: "1 Oak St", neighborhood: "Mill" })
    "contractors" => db.contractors.put("cole", Contractor { name: "Cole" })
    else => db.crews.put("ann", "brook")
  }
}

// The same unique index keeps the server from starting on a saved list that has both spellings.
test "the store itself refuses a second spelling of a home" {
  var db = State {}
  add_to(edit db, "homes")
  expect db.homes.has_conflict("other", Home { address: "1 Oak Street", neighborhood: "Hill" })
  expect not db.homes.has_conflict("other", Home { address: "1 Oak Cir", neighborhood: "Mill" })
}

// ## Lines

// Ann works for Acme, and Bo for Brook. Each has a line, under their own name, which says that they
// replaced the same half. Bo's is waiting.
fn with_anns_line(status: Status) -> State {
  var db = State {}
  db.homes.put("elm", Home { address: "1 Elm St", neighborhood: "Mill" })
  for (person, employer) in [("ann", "acme"), ("bo", "brook")] {
    db.crews.put(person, employer)
    db.put_line(person, employer, draft_by(person))
  }

  move(edit db, "bo", :waiting, by: "bo")
  if status is not :draft {
    move(edit db, "ann", status, by: if line.is_decision(status) { "olga" } else { "ann" })
  }

  db
}

fn draft_by(writer: Str, work: Work = replaced(:street)) -> Line {
  Line {
    entry: Entry { home_id: "elm", work, note: "" },
    status: :draft,
    writers: [writer],
    history: [],
  }
}

fn line_in(db: State, id: Str) -> (Text, Line) {
  opened(db.lines.get(id)) else panic("no such line")
}

fn version_in(db: State, id: Str) -> Version {
  (contractor_id, line) = line_in(db, id)
  lines.version_of(OpenLine { id, contractor_id, line })
}

fn warning_of(work: Work) -> Concern {
  :disagrees(Report { contractor: "Brook", work, is_accepted: false, is_rival: true })
}

fn note_sighting(edit db: State, user_id: Str, version: Version, warnings: [Concern] = []) {
  db.sightings.put(user_id, sightings.of_all(Seen.of([copy version]), warnings)[0])
}

// Moves a line on, with none of the mutations' checks, for someone who has just seen it and
// its rival.
fn move(edit db: State, id: Str, status: Status, by: Text = "olga", note: line.Note = "") {
  (owner, saved) = line_in(db, id)
  step = Step { status, entry: Entry { ..saved.entry, note }, by, at: now, reason: "Why?" }
  note_sighting(edit db, by, version_in(db, id), warnings: [warning_of(replaced(:street))])
  db.put_line(id, owner, saved.after(step))
}

test "only a contractor's own people write its lines" {
  before = with_anns_line(:draft)
  user = each("ann", "bo", "olga", "stranger", "")
  expected = if user == "ann" { "" } else { "own people" }
  for broken in [
    broken_by(user, before, db => move(edit db, "ann", :draft, by: user, note: "Changed")),
    broken_by(user, before, db => move(edit db, "ann", :waiting, by: user)),
    broken_by(user, before, db => db.lines.remove("ann")),
    broken_by(user, before, db => db.put_line("new", "acme", draft_by(user))),
  ] {
    expect broken.contains(expected) and broken.is_empty() == (user == "ann")
  }
}

test "nobody takes over another contractor's line, or rewords it while accepting it" {
  taking =
    broken_by("bo", with_anns_line(:draft), db => db.put_line("ann", "brook", draft_by("bo")))
  expect taking.contains("own people")
  rewording =
    broken_by("olga", with_anns_line(:waiting), db => move(edit db, "ann", :accepted, note: "Mine"))
  expect rewording.contains("own people")
}

test "only an officer who had no hand in a line decides on it" {
  var before = with_anns_line(:waiting)
  (status, user) = (each(Status.accepted, Status.returned), each("ann", "bo"))
  expect broken_by("olga", before, db => move(edit db, "ann", status)) == ""
  expect broken_by(user, before, db => move(edit db, "ann", status, by: user)).contains("no hand")
  move(edit before, "ann", :waiting, by: "olga")
  expect broken_by("olga", before, db => move(edit db, "ann", status)).contains("no hand")
}

test "no contractor piles up lines at one address" {
  var before = with_anns_line(each(Status.draft, Status.waiting, Status.returned))
  before.homes.put("oak", Home { address: "1 Oak St", neighborhood: "Mill" })
  at_elm = draft_by("ann")
  before.put_line("at oak", "acme", Line {
    ..at_elm,
    entry: Entry { ..at_elm.entry, home_id: "oak" },
  })

  for i in 0..48 { before.put_line("{i}", "acme", at_elm) }
  expect broken_by("ann", before, db => db.put_line("50th", "acme", at_elm)) == ""

  before.put_line("50th", "acme", at_elm)
  expect broken_by("ann", before, db => db.put_line(each("new", "at oak"), "acme", at_elm))
    .contains("piles up")
  expect broken_by("bo", before, db => db.put_line("new", "brook", draft_by("bo"))) == ""
}

// Moves Ann's line on properly and then tampers with it, to give the rule that stops just that.
fn broken_by_tampering(from: Status, to: Status, tamper: fn(edit Line)) -> Text {
  user = if line.is_decision(to) { "olga" } else { "ann" }
  var before = with_anns_line(from)
  before.put_line("ann", "acme", Line { ..line_in(before, "ann").1, writers: ["ann", "al"] })
  expect broken_by(user, before, db => move(edit db, "ann", to, by: user)) == ""
  broken_by(user, before, db => {
    move(edit db, "ann", to, by: user)
    var moved = line_in(db, "ann").1
    tamper(edit moved)
    db.put_line("ann", "acme", moved)
  })
}

test "nobody hides who had a hand in a line" {
  expect broken_by("ann", with_anns_line(:draft), db => db.put_line("new", "acme", draft_by("al")))
    .contains("no hand")
  for left_out in ["ann", "al"] {
    leave_out =
      broken_by_tampering(:draft, :waiting, it => it.writers.retain(writer => writer != left_out))
    expect leave_out.contains("no hand")
  }

  expect broken_by_tampering(:waiting, :accepted, it => it.writers.clear()).contains("own people")
}

test "an officer doesn't give a line to another contractor, or write one for an old employer" {
  giving = broken_by("olga", with_anns_line(:waiting), db => {
    move(edit db, "ann", :accepted)
    db.put_line("ann", "brook", line_in(db, "ann").1)
  })

  expect giving.contains("own people")

  var before = with_anns_line(:draft)
  before.crews.put("olga", "acme")
  expect broken_by("olga", before, db => db.put_line("new", "acme", draft_by("olga")))
    .contains("own people")
}

test "a line takes just the steps that NOTES.md gives it" {
  (from, to) = (each(Status.all), each(Status.all))
  is_allowed = "{from.name} {to.name}" is "draft draft" | "draft waiting" | "waiting waiting"
    | "waiting accepted" | "waiting returned" | "waiting withdrawn" | "returned waiting"
    | "returned withdrawn" | "accepted returned"
  user = if line.is_decision(to) { "olga" } else { "ann" }
  broken = broken_by(user, with_anns_line(from), db => move(edit db, "ann", to, by: user))
  expect if is_allowed { broken == "" } else { broken.contains("one step at a time") }
}

test "a line that has been handed in isn't deleted, and an accepted one isn't changed" {
  deleting = broken_by(
    "ann",
    with_anns_line(each(:waiting, :returned, :withdrawn)),
    db => db.lines.remove("ann"),
  )
  expect deleting.contains("one step at a time")
  changing =
    broken_by("ann", with_anns_line(:accepted), db => move(edit db, "ann", :waiting, by: "ann"))
  expect changing.contains("one step at a time")
}

test "a line's history is true and is never rewritten" {
  before = with_anns_line(:waiting)
  expect broken_by("olga", before, db => move(edit db, "ann", :accepted, by: "oscar"))
    .contains("history")
  erasing = broken_by("olga", before, db => {
    db.put_line("ann", "acme", draft_by("ann"))
    move(edit db, "ann", :accepted)
  })

  expect erasing.contains("history")
}

test "each part of a new step is true, and a draft has no steps" {
  for broken in [
    broken_by_tampering(:draft, :waiting, it => { it.history[0].at = now + 1s }),
    broken_by_tampering(:draft, :waiting, it => { it.history[0].at = now - 1s }),
    broken_by_tampering(:draft, :waiting, it => { it.history[0].status = :accepted }),
    broken_by_tampering(:draft, :waiting, it => { it.history[0].entry.note = "Never said" }),
    broken_by_tampering(:draft, :waiting, it => it.history.clear()),
    broken_by_tampering(:returned, :waiting, it => { it.history[0].reason = "Reworded" }),
    broken_by_tampering(:draft, :draft, it => it.history.push(Step {
      status: :accepted,
      entry: it.entry,
      by: "olga",
      at: now,
      reason: "",
    })),
  ] {
    expect broken.contains("history")
  }
}

test "nobody moves on a line that has changed since they saw it" {
  (from, to, user) = each(
    (Status.draft, Status.waiting, "ann"),
    (Status.returned, Status.waiting, "ann"),
    (Status.waiting, Status.accepted, "olga"),
    (Status.accepted, Status.returned, "olga"),
  )
  before = with_anns_line(from)
  current = version_in(before, "ann")
  expect broken_by(user, before, db => move(edit db, "ann", to, by: user)) == ""

  stale_fields = [
    Fields { ..current.fields, home_id: "oak" },
    Fields { ..current.fields, half: :private },
    Fields { ..current.fields, material: :copper },
    Fields { ..current.fields, is_replaced: false },
    Fields { ..current.fields, day: saw(:street, :lead, "2027-02-11").day },
    Fields { ..current.fields, note: "Earlier" },
  ]
  stale = stale_fields.map(fields => Version { ..current, fields })
    + [Version { ..current, status: :withdrawn }, Version { ..current, steps: current.steps + 2 }]
  for (seen_by, version) in stale.map(it => (Text(user), it)) + [("al", current)] {
    broken = broken_by(user, before, db => {
      move(edit db, "ann", to, by: user)
      note_sighting(edit db, seen_by, version)
    })

    expect broken.contains("since they saw it")
  }

  unseen = broken_by(user, before, db => {
    move(edit db, "ann", to, by: user)
    db.sightings.clear()
  })

  expect unseen.contains("since they saw it")
}

test "a draft isn't reworded as it's handed in" {
  expect broken_by(
    "ann",
    with_anns_line(:draft),
    db => move(edit db, "ann", :waiting, by: "ann", note: "Unread"),
  ).contains("since they saw it")
}

// Says whether Olga may accept Ann's line about `work`, knowing just these warnings.
fn may_accept(
  work: Work,
  bos_work: Work,
  bos_status: Status,
  warnings: [Concern],
  bos_firm: Str = "brook",
) -> Bool {
  var before = with_anns_line(:draft)
  before.put_line("ann", "acme", Line { ..draft_by("ann", work), status: :waiting })
  before.put_line("bo", bos_firm, Line { ..draft_by("bo", bos_work), status: bos_status })
  broken = broken_by("olga", before, db => {
    move(edit db, "ann", :accepted)
    note_sighting(edit db, "olga", version_in(before, "ann"), warnings)
  })

  expect broken.is_empty() or broken.contains("warnings")
  broken.is_empty()
}

test "an officer has seen a line's warnings before accepting it" {
  (dug, lead) = (replaced(:street, "2027-02-09"), saw(:street, each(:lead, :galvanized)))
  clean = saw(:street, each(:copper, :plastic, :iron), "2027-02-11")
  (work, other) = each((dug, lead), (lead, dug), (lead, clean), (clean, lead))
  for status in Status.all {
    counts = status is :waiting | :accepted or (status is :returned and other == lead)
    expect may_accept(work, other, status, []) == not counts
  }

  expect may_accept(work, other, :waiting, [warning_of(other)])
  expect not may_accept(work, other, :waiting, [warning_of(work), :nothing_to_replace])
  expect may_accept(work, Work { ..other, half: :private }, :waiting, [])
}

test "that goes for a rival claim too, and for a replaced pipe that had no lead" {
  expect not may_accept(replaced(:street), replaced(:street), :waiting, [])
  copper = Work { ..replaced(:street), material: :copper }
  expect not may_accept(copper, saw(:private, :lead), :waiting, [])
  expect may_accept(copper, saw(:private, :lead), :waiting, [:nothing_to_replace])
}

test "and for lead that was seen on a replacement's day, unless by the same contractor" {
  (dug, lead) = (replaced(:street), saw(:street, each(:lead, :galvanized)))
  (work, other) = each((dug, lead), (lead, dug))
  expect not may_accept(work, other, each(:waiting, :accepted), [])
  expect may_accept(work, other, :waiting, [warning_of(other)])
  expect may_accept(work, other, :waiting, [], bos_firm: "acme")
  expect may_accept(lead, dug, :accepted, [], bos_firm: "acme")
}

test "only an accepted replacement explains copper that was seen after another line's lead" {
  var before = with_anns_line(:draft)
  (lead, dug_status) = (saw(:street, :lead, "2027-02-09"), each(Status.all))
  for (id, work, status) in [
    ("ann", saw(:street, :copper, "2027-02-11"), Status.waiting),
    ("lead", lead, Status.waiting),
    ("dug", replaced(:street), dug_status),
  ] {
    before.put_line(id, "acme", Line { ..draft_by("ann", work), status })
  }

  broken = broken_by("olga", before, db => move(edit db, "ann", :accepted))
  expect if dug_status is :accepted { broken == "" } else { broken.contains("warnings") }
}

// Says whether Olga may accept a line that was handed in as each of these, knowing just `told`.
fn may_accept_corrected(versions: [Entry], told: Entry?) -> Bool {
  var before = with_anns_line(:draft), line = draft_by("ann")
  for entry in versions {
    line = line.after(Step { status: :waiting, entry, by: "ann", at: now, reason: "" })
  }

  before.put_line("ann", "acme", line)
  before.remove_line("bo")
  var warnings = List<Concern>()
  if told is some(it) {
    warnings.push(:corrected(Earlier { home_id: it.home_id, work: it.work, elsewhere: none }))
  }

  broken = broken_by("olga", before, db => {
    move(edit db, "ann", :accepted)
    note_sighting(edit db, "olga", version_in(before, "ann"), warnings)
  })

  expect broken.is_empty() or broken.contains("warnings")
  broken.is_empty()
}

test "and for the last thing that the line itself said otherwise, apart from its note" {
  latest = draft_by("ann").entry
  (work, noted) = (latest.work, Entry { ..latest, note: "Other" })
  oldest = Entry { ..latest, work: saw(:private, :iron) }
  other = each(
    Entry { ..latest, home_id: "oak" },
    Entry { ..latest, work: Work { ..work, half: :private } },
    Entry { ..latest, work: Work { ..work, material: :galvanized } },
    Entry { ..latest, work: Work { ..work, is_replaced: false } },
    Entry { ..latest, work: replaced(:street, "2027-02-11") },
  )
  versions = [oldest, latest, other, noted, latest]
  expect may_accept_corrected(versions, other)
  for wrong in [none, some(oldest), some(latest)] {
    expect not may_accept_corrected(versions, wrong)
  }

  expect may_accept_corrected([noted, latest], none)
}

test "a line that has a warning is accepted by itself" {
  var before = with_anns_line(:draft)
  (is_warned, other_status) = (each(true, false), each(Status.accepted, Status.returned))
  work = if is_warned { replaced(:street) } else { saw(:private, :copper) }
  for (id, its_work) in [("ann", work), ("plain", saw(:private, :unknown))] {
    before.put_line(id, "acme", Line { ..draft_by("ann", its_work), status: :waiting })
  }

  expect broken_by("olga", before, db => move(edit db, "ann", :accepted)) == ""
  together = broken_by("olga", before, db => {
    move(edit db, "ann", :accepted)
    move(edit db, "plain", other_status)
  })

  expect if is_warned { together.contains("by itself") } else { together == "" }
}

// Says whether Olga may return accepted lines about this work together, knowing just this warning.
// The rest of `accepted` stays.
fn may_return(returned: [Work], accepted: [Work], warning: Clearing?) -> Bool {
  var before = with_anns_line(:draft)
  for i, work in returned + accepted {
    before.put_line("{i}", "acme", Line { ..draft_by("ann", work), status: :accepted })
  }

  broken = broken_by("olga", before, db => {
    for i in 0..returned.size {
      move(edit db, "{i}", :returned)
      seen = Seen.of(Returning { version: version_in(before, "{i}"), warning })
      db.sightings.put("olga", sightings.of_return(seen))
    }
  })

  expect broken.is_empty() or broken.contains("clears a half")
  broken.is_empty()
}

test "no return clears a half unless the officer was warned of just that" {
  (half, other_half) = each((Half.street, Half.private), (Half.private, Half.street))
  lead = saw(half, each(:lead, :galvanized), "2027-02-11")
  clear = each(saw(half, :copper), replaced(half))
  (rest, finishes_home) = each((saw(other_half, :iron), true), (saw(other_half, :lead), false))
  expect may_return([lead], [clear, rest], Clearing { half, finishes_home })
  for wrong in [
    none,
    some(Clearing { half, finishes_home: not finishes_home }),
    some(Clearing { half: other_half, finishes_home }),
  ] {
    expect not may_return([lead], [clear, rest], wrong)
  }
}

test "a return that clears nothing needs no warning, but two that clear a half together do" {
  (lead, more_lead) = (saw(:street, :lead), saw(:street, :galvanized))
  copper = saw(:street, :copper)
  expect may_return([lead], [], none)
  expect may_return([lead], [copper, more_lead], none)
  expect may_return([lead], [replaced(:street)], none)
  expect may_return([copper], [lead], none)
  expect not may_return([lead, more_lead], [copper], none)
}

test "no line is dated in the future" {
  early = draft_by("ann", saw(:street, :lead, "2100-01-01"))
  expect broken_by("ann", with_anns_line(:draft), db => db.put_line("new", "acme", early))
    .contains("future")
}

test "a day has come once it has begun anywhere, which is 14 hours before UTC" {
  (midnight, early) =
    (time.parse("2027-02-10T00:00:00Z") else panic("not a time"), each(true, false))
  before = with_anns_line(:draft)
  var after = copy before
  after.put_line("new", "acme", draft_by("ann", saw(:street, :lead, "2027-02-10")))
  var tx = saved_state.fake_tx("ann", midnight - 14h - if early { 1ms } else { 0ms })
  saved_state.run_rules(before, after, edit tx)
  expect (tx.broken_rule is not none) == early
}

test "an address that a line names stays as it is" {
  before = with_anns_line(:draft)
  (moved, other) = (
    Home { address: "1 Elm St", neighborhood: "Hill" },
    Home { address: "2 Elm St", neighborhood: "Mill" },
  )
  expect broken_by("olga", before, db => db.homes.put("elm", moved)) == ""
  expect broken_by("olga", before, db => db.homes.put("elm", other)).contains("stays as it is")
  expect broken_by("olga", before, db => db.homes.remove("elm")).contains("stays as it is")
}

test "so does one that only a line's history names" {
  var before = with_anns_line(:draft)
  before.homes.put("oak", Home { address: "1 Oak St", neighborhood: "Mill" })
  for person in ["ann", "bo"] {
    (owner, saved) = line_in(before, person)
    entry = Entry { ..saved.entry, home_id: "oak" }
    before.put_line(person, owner, saved.after(Step {
      status: saved.status,
      entry,
      by: person,
      at: now,
      reason: "",
    }))
  }

  other = Home { address: "2 Elm St", neighborhood: "Mill" }
  expect broken_by("olga", before, db => db.homes.put("elm", other)).contains("stays as it is")
  expect broken_by("olga", before, db => db.homes.remove("elm")).contains("stays as it is")
}

test "a line's address is on the list" {
  var stray = draft_by("ann")
  stray.entry.home_id = "nowhere"
  expect broken_by("ann", with_anns_line(:draft), db => db.put_line("new", "acme", stray))
    .contains("on the list")
}

test "the findings are just the accepted lines" {
  made_up = Finding { home_id: "elm", contractor_id: "acme", work: saw(:private, :copper) }
  before = with_anns_line(:accepted)
  expect broken_by("olga", before, db => db.findings.put(each("ann", "bo", "new"), made_up))
    .contains("findings")
  expect broken_by("olga", before, db => db.findings.remove("ann")).contains("findings")

  // The line changes, and the findings are left alone.
  (from, to) = each((Status.waiting, Status.accepted), (Status.accepted, Status.returned))
  earlier = with_anns_line(from)
  out_of_step = broken_by("olga", earlier, db => {
    var moved = copy db
    move(edit moved, "ann", to)
    note_sighting(edit db, "olga", version_in(db, "ann"), [warning_of(replaced(:street))])
    db.lines.put("ann", Private("acme", line_in(moved, "ann").1))
  })

  expect out_of_step.contains("findings")
}

test "a half's replacement is credited once" {
  expect broken_by("olga", with_anns_line(:returned), db => move(edit db, "bo", :accepted)) == ""
  expect broken_by("olga", with_anns_line(:accepted), db => move(edit db, "bo", :accepted))
    .contains("credited once")
}

// ## Orders

const elm_street = keys.of_half("elm", :street)
const first_closed = keys.of_closed(elm_street, "first")

fn inspection() -> Order {
  Order {
    id: "first",
    home_id: "elm",
    address: "1 Elm St",
    half: :street,
    job: :inspect,
    due: time.date(now),
    by: "olga",
    at: now,
  }
}

// Accepted lines about `work` are all that 1 Elm St has.
fn elm_with(work: [Work]) -> State {
  var db = State {}
  db.homes.put("elm", Home { address: "1 Elm St", neighborhood: "Mill" })
  db.contractors.put("acme", Contractor { name: "Acme" })
  for i, it in work {
    db.put_line("{i}", "acme", Line { ..draft_by("ann", it), status: :accepted })
  }

  db
}

fn put_order(edit db: State, made: Order, contractor_id: Str = "acme") {
  db.open_orders.put(elm_street, Private(contractor_id, made))
}

test "only an officer makes an order" {
  user = each("olga", "ann", "")
  broken =
    broken_by(user, elm_with([]), db => put_order(edit db, Order { ..inspection(), by: user }))
  expect if user == "olga" { broken == "" } else { broken.contains("only an officer") }
}

test "lead is only ordered replaced, an unknown half inspected, and a clear one neither" {
  (work, due_job) = each<(Work, Job?)>(
    (saw(:street, :lead), some(Job.replace)),
    (saw(:private, :lead), some(Job.inspect)),
    (saw(:street, :copper), none),
    (replaced(:street), none),
  )
  job = each(Job.all)
  broken =
    broken_by("olga", elm_with([work]), db => put_order(edit db, Order { ..inspection(), job }))
  expect if job == due_job { broken == "" } else { broken.contains("work that's left") }
}

test "each part of a new order is true" {
  for made in [
    Order { ..inspection(), home_id: "oak" },
    Order { ..inspection(), address: "2 Elm St" },
    Order { ..inspection(), half: :private },
    Order { ..inspection(), due: time.date(now - 24h) },
    Order { ..inspection(), by: "oscar" },
    Order { ..inspection(), at: now - 1s },
    Order { ..inspection(), ending: :done(now) },
    reopened(),
  ] {
    expect broken_by("olga", elm_with([]), db => put_order(edit db, made)).contains("new order")
  }

  expect broken_by("olga", elm_with([]), db => put_order(edit db, inspection(), "nobody"))
    .contains("new order")
}

test "an address that has an open order stays as it is" {
  var before = elm_with([])
  before.open_orders.put(keys.of_half("elm", each(Half.all)), Private("acme", inspection()))
  other = Home { address: "2 Elm St", neighborhood: "Mill" }
  expect broken_by("olga", before, db => db.homes.put("elm", other)).contains("open order")
  expect broken_by("olga", before, db => db.homes.remove("elm")).contains("open order")
}

test "an officer is warned of another contractor's order before accepting a replacement" {
  (work, sent_firm) =
    (each(replaced(:street), replaced(:private), saw(:street, :lead)), each("acme", "brook"))
  var before = elm_with([])
  before.put_line("ann", "acme", Line { ..draft_by("ann", work), status: :waiting })
  put_order(edit before, inspection(), sent_firm)
  quoted = each("first", "an earlier one")
  broken = broken_by("olga", before, db => {
    move(edit db, "ann", :accepted)
    note_sighting(edit db, "olga", version_in(before, "ann"), [:ordered_from("Brook", quoted)])
    if work.half is :street {
      put_closed(edit db, Order { ..inspection(), ending: :done(now) }, sent_firm)
    }
  })

  is_unwarned = work == replaced(:street) and sent_firm == "brook" and quoted != "first"
  expect if is_unwarned { broken.contains("warnings") } else { broken == "" }
}

fn put_closed(edit db: State, closed: Order, contractor_id: Str = "acme") {
  db.open_orders.remove(elm_street)
  db.closed_orders.put(first_closed, Private(contractor_id, closed))
}

fn cancelled() -> Order {
  Order { ..inspection(), ending: :cancelled("olga", now, "Why?") }
}

test "an open order only changes by being done or cancelled, and that's truly recorded" {
  var before = elm_with([])
  put_order(edit before, inspection())
  expect broken_by("olga", before, db => put_closed(edit db, cancelled())) == ""
  expect broken_by("ann", before, db => put_closed(edit db, cancelled()))
    .contains("only an officer")
  for broken in [
    broken_by("olga", before, db => db.open_orders.remove(elm_street)),
    broken_by("olga", before, db => put_order(edit db, Order { ..inspection(), id: "second" })),
    broken_by("olga", before, db => put_order(edit db, Order {
      ..inspection(),
      due: time.date(now + 24h),
    })),
    broken_by("olga", before, db => put_closed(edit db, cancelled(), "brook")),
    broken_by("olga", before, db => put_closed(edit db, inspection())),
    broken_by("olga", before, db => put_closed(edit db, Order {
      ..cancelled(),
      address: "2 Elm St",
    })),
    broken_by("olga", before, db => put_closed(edit db, Order {
      ..inspection(),
      ending: :done(now),
    })),
    broken_by("olga", before, db => put_closed(edit db, Order {
      ..inspection(),
      ending: :cancelled("oscar", now, "Why?"),
    })),
    broken_by("olga", before, db => put_closed(edit db, Order {
      ..inspection(),
      ending: :cancelled("olga", now - 1s, "Why?"),
    })),
    broken_by(
      "olga",
      before,
      db => db.closed_orders.put(first_closed, Private("acme", cancelled())),
    ),
    broken_by("olga", elm_with([]), db => put_closed(edit db, cancelled())),
  ] {
    expect broken.contains("only changes by")
  }
}

test "an order that has ended is never removed or rewritten" {
  var before = elm_with([])
  put_closed(edit before, each(cancelled(), Order { ..inspection(), ending: :done(now) }))
  expect broken_by("olga", before, db => db.closed_orders.clear()).contains("final")
  expect broken_by("olga", before, db => put_closed(edit db, inspection())) != ""
}

fn reopening(reason: order.Reason = "Why?") -> Reopening {
  Reopening { cancelled_by: "olga", cancelled_at: now, reason, by: "olga", at: now }
}

fn reopened(reopenings: List<Reopening> = [reopening()]) -> Order {
  Order { ..inspection(), reopenings }
}

fn put_back(edit db: State, open: Order, contractor_id: Str = "acme") {
  db.closed_orders.remove(first_closed)
  put_order(edit db, open, contractor_id)
}

test "an officer reopens the same order, and its cancellations and reopenings are all kept" {
  (earlier, latest) = (reopening("Earlier."), reopening())
  var before = elm_with([])
  put_closed(edit before, Order { ..cancelled(), reopenings: [earlier] })
  open = reopened([earlier, latest])
  expect broken_by("olga", before, db => put_back(edit db, open)) == ""
  expect broken_by("ann", before, db => put_back(edit db, open)).contains("only an officer")
  expect broken_by("olga", before, db => put_back(edit db, open, "brook")).contains("reopened")
  expect broken_by("olga", before, db => put_order(edit db, open)).contains("reopened")
  for wrong in [
    Order { ..open, id: "second" },
    Order { ..open, job: :replace },
    Order { ..open, due: time.date(now + 24h) },
    Order { ..open, by: "oscar" },
    Order { ..open, address: "1 Elm Street" },
    Order { ..open, ending: cancelled().ending },
    reopened([]),
    reopened([earlier]),
    reopened([latest]),
    reopened([latest, earlier]),
    reopened([latest, latest]),
    reopened([earlier, reopening("Another reason.")]),
    reopened([earlier, Reopening { ..latest, cancelled_by: "oscar" }]),
    reopened([earlier, Reopening { ..latest, cancelled_at: now - 1s }]),
    reopened([earlier, Reopening { ..latest, by: "oscar" }]),
    reopened([earlier, Reopening { ..latest, at: now - 1s }]),
  ] {
    expect broken_by("olga", before, db => put_back(edit db, wrong)).contains("reopened")
  }

  put_back(edit before, open)
  expect broken_by("olga", before, db => put_closed(edit db, cancelled())).contains("only changes")
}

test "it isn't reopened if it was done, or if its half or its address has moved on" {
  change = each("none", "done", "inspected", "ordered", "removed", "moved", "another goes too")
  var before = elm_with(if change == "inspected" { [saw(:street, :lead)] } else { [] })
  put_closed(edit before, cancelled())
  second = Order { ..inspection(), id: "second" }
  match change {
    "done" => put_closed(edit before, Order { ..inspection(), ending: :done(now) })
    "ordered" => put_order(edit before, second)
    "removed" => before.homes.remove("elm")
    "moved" => before.homes.put("elm", Home { address: "2 Elm St", neighborhood: "Mill" })
    "another goes too" => before.closed_orders.put(
      keys.of_closed(elm_street, "second"),
      Private("acme", Order { ..second, ending: :done(now) }),
    )
    else => {}
  }

  address = before.homes.get("elm")?.address else "1 Elm St"
  broken = broken_by("olga", before, db => {
    db.closed_orders.clear()
    put_order(edit db, Order { ..reopened(), address })
  })

  expect if change == "none" { broken == "" } else { broken.contains("reopened") }
}

test "no order stays open once an acceptance or a return has done its work" {
  (lead, copper) = (saw(:street, :lead), saw(:street, :copper))
  (job, work, status, is_done) = each<(Job, List<Work>, Status, Bool)>(
    (:inspect, [lead], :accepted, true),
    (:inspect, [copper], :accepted, true),
    (:inspect, [saw(:street, :unknown)], :accepted, false),
    (:replace, [replaced(:street), lead], :accepted, true),
    (:replace, [saw(:street, :galvanized), lead], :accepted, false),
    (:replace, [lead, copper], :returned, true),
    (:replace, [lead], :returned, false),
  )
  var before = elm_with(work)
  put_order(edit before, Order { ..inspection(), job })
  if status is :accepted {
    before.put_line("0", "acme", Line { ..draft_by("ann", work[0]), status: :waiting })
  }

  var after = copy before
  move(edit after, "0", status)
  warning = Clearing { half: :street, finishes_home: false }
  after.sightings.put("olga", sightings.of_return(Seen.of(Returning {
    version: version_in(before, "0"),
    warning,
  })))

  left_open = broken_by("olga", before, db => { db = copy after })
  put_closed(edit after, Order { ..inspection(), job, ending: :done(now) })
  closed = broken_by("olga", before, db => { db = copy after })
  if is_done {
    expect left_open.contains("stays open") and closed == ""
  } else {
    expect left_open == "" and closed.contains("only changes by")
  }
}
