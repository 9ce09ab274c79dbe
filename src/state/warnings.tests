import calls { Seen }
import ../../share/pipe { Half }
import ../../share/status { Status }
import ../helpers { replaced, saw }
import ../line { Step }
import ../review { Returning }
import ../warnings { Clearing, Earlier }

// Says whether Olga may accept Ann's line about `work`, knowing just these warnings.
fn may_accept(
  work: Work,
  bos_work: Work,
  bos_status: Status,
  warnings: [Warning],
  bos_firm: Str = "brook",
) -> Bool {
  var before = with_anns_line(:draft)
  before.put_line("ann", "acme", Line { ..draft_by("ann", work), status: :waiting })
  before.put_line("bo", bos_firm, Line { ..draft_by("bo", bos_work), status: bos_status })
  broken = broken_by("olga", before, db => {
    move(edit db, "ann", :accepted)
    note_sighting(edit db, "olga", version_in(before, "ann"), warnings)
  })

  expect broken.is_empty() or broken.contains("warnings")
  broken.is_empty()
}

test "an officer has seen a line's warnings before accepting it" {
  (dug, lead) = (replaced(:street, "2027-02-09"), saw(:street, each(:lead, :galvanized)))
  clean = saw(:street, each(:copper, :plastic, :iron), "2027-02-11")
  (work, other) = each((dug, lead), (lead, dug), (lead, clean), (clean, lead))
  for status in Status.all {
    counts = status is :waiting | :accepted or (status is :returned and other == lead)
    expect may_accept(work, other, status, []) == not counts
  }

  expect may_accept(work, other, :waiting, [warning_of(other)])
  expect not may_accept(work, other, :waiting, [warning_of(work), :nothing_to_replace])
  expect may_accept(work, Work { ..other, half: :private }, :waiting, [])
}

test "an officer is warned of a rival claim, and of a replaced pipe that had no lead" {
  expect not may_accept(replaced(:street), replaced(:street), :waiting, [])
  copper = Work { ..replaced(:street), material: :copper }
  expect not may_accept(copper, saw(:private, :lead), :waiting, [])
  expect may_accept(copper, saw(:private, :lead), :waiting, [:nothing_to_replace])
}

test "an officer is warned of lead seen on a replacement's day, unless by the same contractor" {
  (dug, lead) = (replaced(:street), saw(:street, each(:lead, :galvanized)))
  (work, other) = each((dug, lead), (lead, dug))
  expect not may_accept(work, other, each(:waiting, :accepted), [])
  expect may_accept(work, other, :waiting, [warning_of(other)])
  expect may_accept(work, other, :waiting, [], bos_firm: "acme")
  expect may_accept(lead, dug, :accepted, [], bos_firm: "acme")
}

test "only an accepted replacement explains copper that was seen after another line's lead" {
  var before = with_anns_line(:draft)
  (lead, dug_status) = (saw(:street, :lead, "2027-02-09"), each(Status.all))
  for (id, work, status) in [
    ("ann", saw(:street, :copper, "2027-02-11"), Status.waiting),
    ("lead", lead, Status.waiting),
    ("dug", replaced(:street), dug_status),
  ] {
    before.put_line(id, "acme", Line { ..draft_by("ann", work), status })
  }

  broken = broken_by("olga", before, db => move(edit db, "ann", :accepted))
  expect if dug_status is :accepted { broken == "" } else { broken.contains("warnings") }
}

// Says whether Olga may accept a line that was handed in as each of these, knowing just `told`.
fn may_accept_corrected(versions: [Entry], told: Entry?) -> Bool {
  var before = with_anns_line(:draft), line = draft_by("ann")
  for entry in versions {
    line = line.after(Step { status: :waiting, entry, by: "ann", at: now, reason: "" })
  }

  before.put_line("ann", "acme", line)
  before.remove_line("bo")
  var warnings = List<Warning>()
  if told is some(it) {
    warnings.push(:corrected(Earlier { home_id: it.home_id, work: it.work, elsewhere: none }))
  }

  broken = broken_by("olga", before, db => {
    move(edit db, "ann", :accepted)
    note_sighting(edit db, "olga", version_in(before, "ann"), warnings)
  })

  expect broken.is_empty() or broken.contains("warnings")
  broken.is_empty()
}

test "an officer is warned of the last thing that a line said otherwise, apart from its note" {
  latest = draft_by("ann").entry
  (work, noted) = (latest.work, Entry { ..latest, note: "Other" })
  oldest = Entry { ..latest, work: saw(:private, :iron) }
  other = each(
    Entry { ..latest, home_id: "oak" },
    Entry { ..latest, work: Work { ..work, half: :private } },
    Entry { ..latest, work: Work { ..work, material: :galvanized } },
    Entry { ..latest, work: Work { ..work, is_replaced: false } },
    Entry { ..latest, work: replaced(:street, "2027-02-11") },
  )
  versions = [oldest, latest, other, noted, latest]
  expect may_accept_corrected(versions, other)
  for wrong in [none, some(oldest), some(latest)] {
    expect not may_accept_corrected(versions, wrong)
  }

  expect may_accept_corrected([noted, latest], none)
}

test "an officer is warned of another contractor's order before accepting a replacement" {
  (work, sent_firm) =
    (each(replaced(:street), replaced(:private), saw(:street, :lead)), each("acme", "brook"))
  var before = elm_with([])
  before.put_line("ann", "acme", Line { ..draft_by("ann", work), status: :waiting })
  put_order(edit before, inspection(), sent_firm)
  quoted = each("first", "an earlier one")
  broken = broken_by("olga", before, db => {
    move(edit db, "ann", :accepted)
    note_sighting(edit db, "olga", version_in(before, "ann"), [:ordered_from("Brook", quoted)])
    if work.half is :street {
      put_closed(edit db, Order { ..inspection(), ending: :done(now) }, sent_firm)
    }
  })

  is_unwarned = work == replaced(:street) and sent_firm == "brook" and quoted != "first"
  expect if is_unwarned { broken.contains("warnings") } else { broken == "" }
}

test "a line that has a warning is accepted by itself" {
  var before = with_anns_line(:draft)
  (is_warned, other_status) = (each(true, false), each(Status.accepted, Status.returned))
  work = if is_warned { replaced(:street) } else { saw(:private, :copper) }
  for (id, its_work) in [("ann", work), ("plain", saw(:private, :unknown))] {
    before.put_line(id, "acme", Line { ..draft_by("ann", its_work), status: :waiting })
  }

  expect broken_by("olga", before, db => move(edit db, "ann", :accepted)) == ""
  together = broken_by("olga", before, db => {
    move(edit db, "ann", :accepted)
    move(edit db, "plain", other_status)
  })

  expect if is_warned { together.contains("by itself") } else { together == "" }
}

// Says whether Olga may return accepted lines about this work together, knowing just this warning.
// The rest of `accepted` stays.
fn may_return(returned: [Work], accepted: [Work], warning: Clearing?) -> Bool {
  var before = with_anns_line(:draft)
  for i, work in returned + accepted {
    before.put_line("{i}", "acme", Line { ..draft_by("ann", work), status: :accepted })
  }

  broken = broken_by("olga", before, db => {
    for i in 0..returned.size {
      move(edit db, "{i}", :returned)
      seen = Seen.of(Returning { version: version_in(before, "{i}"), warning })
      db.sightings.put("olga", sightings.of_return(seen))
    }
  })

  expect broken.is_empty() or broken.contains("clears a half")
  broken.is_empty()
}

test "no return clears a half unless the officer was warned of just that" {
  (half, other_half) = each((Half.street, Half.private), (Half.private, Half.street))
  lead = saw(half, each(:lead, :galvanized), "2027-02-11")
  clear = each(saw(half, :copper), replaced(half))
  (rest, finishes_home) = each((saw(other_half, :iron), true), (saw(other_half, :lead), false))
  expect may_return([lead], [clear, rest], Clearing { half, finishes_home })
  for wrong in [
    none,
    some(Clearing { half, finishes_home: not finishes_home }),
    some(Clearing { half: other_half, finishes_home }),
  ] {
    expect not may_return([lead], [clear, rest], wrong)
  }
}

test "a return that clears nothing needs no warning, but two that clear a half together do" {
  (lead, more_lead) = (saw(:street, :lead), saw(:street, :galvanized))
  copper = saw(:street, :copper)
  expect may_return([lead], [], none)
  expect may_return([lead], [copper, more_lead], none)
  expect may_return([lead], [replaced(:street)], none)
  expect may_return([copper], [lead], none)
  expect not may_return([lead, more_lead], [copper], none)
}
