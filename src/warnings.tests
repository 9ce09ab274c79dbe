// A waiting line's warnings. return_warnings.tests has the one about returning a line.
import calls { Seen }
import test_tabs { css }
import server/scenarios { becomes_true }
import ../share/pipe { Half, Work }
import ./contractors
import ./helpers {
  Town, accepted, add_home, cancelling, correct_as, drafted, elm_street, form_for, handed_in,
  invited, line_in_report, ordered, reopening, replaced, returned_and_corrected, returning, row_of,
  saw, small_town, warnings_shown,
}
import ./home_record
import ./lines { Fields, Version }
import ./main { play }
import ./reports
import ./review

with scenarios, test_tabs

test "a line's warnings come in order, and its contractor sees none about a rival's hidden work" {
  play(() => {
    Town { admin, acme, brook, elm, .. } = small_town()
    _ = accepted(admin, brook, elm, saw(:street, :lead, "2027-02-20"))
    _ = ordered(admin, brook, elm, :street)
    _ = handed_in(brook, elm, replaced(:street, "2027-02-22"))
    dug = handed_in(acme, elm, replaced(:street, "2027-02-01"))
    _ = correct_as(acme.client, dug, form_for(elm, replaced(:street, "2027-02-10")))

    due: List<Text> = [
      "Lead was seen after a replacement. Brook saw lead on Feb 20, 2027.",
      "Brook also claims to have replaced this half.",
      "Brook has an open order on this half.",
      "It was handed in before as: street half, replaced lead on Feb 1, 2027.",
    ]
    february = "/contractors/{acme.id}/2027-02"
    expect warnings_shown(admin.open_tab(february)) == due
    expect warnings_shown(acme.client.open_tab(february)) == [due[0], due[3]]
  })
}

// ## Accepting a line that has one

test "an officer is asked about each warning, even one that comes while they're being asked" {
  play(() => {
    Town { admin, acme, brook, elm, .. } = small_town()
    _ = handed_in(brook, elm, saw(:street, :lead))
    _ = handed_in(acme, elm, saw(:street, :copper))
    tab = admin.open_tab("/contractors/{acme.id}/2027-02")
    tab.click("Accept 1 Elm St, street half")
    tab.click("Cancel")
    expect tab.texts(css("tbody .line-status")) == ["Waiting"]

    tab.click("Accept 1 Elm St, street half")
    expect tab.has_text(css("dialog"), "Brook saw lead on Feb 10, 2027.")
    _ = handed_in(brook, elm, saw(:street, :galvanized, "2027-02-11"))
    expect becomes_true(15s, () => tab.count(css(".remarks .warning")) == 2)
    tab.click("Accept anyway")
    expect tab.has_text(css("body"), "a warning that you haven't seen")
    expect tab.texts(css("tbody .line-status")) == ["Waiting"]

    tab.click("Accept 1 Elm St, street half")
    expect tab.has_text(css("dialog"), "Feb 10, 2027")
      and tab.has_text(css("dialog"), "Feb 11, 2027")
    tab.click("Accept anyway")
    expect tab.texts(css("tbody .line-status")) == ["Accepted"]
  })
}

test "lines that have a warning are only accepted one at a time, whatever a request quotes" {
  play(() => {
    Town { admin, acme, elm, .. } = small_town()
    sent = Half.all.map(half => handed_in(acme, elm, Work { ..replaced(half), material: :copper }))
    plain = handed_in(acme, add_home(admin, "2 Oak St"), saw(:street, :lead))
    warning = Warning.nothing_to_replace
    for batch in [copy sent, [copy plain, copy sent[0]], [copy sent[0], copy plain]] {
      for count in reverse 0..=2 {
        expect admin.send(Server.review.accept(Seen.of(batch), List.filled(count, warning))) fails e
          and e.message.contains(if count > 0 { "by itself" } else { "haven't seen" })
      }
    }

    expect acme.client.send(Server.reports.all(acme.id)).totals.waiting == 3
    for line in sent {
      admin.send(Server.review.accept(Seen.of([copy line]), [copy warning]))
    }

    expect acme.client.send(Server.reports.all(acme.id)).totals.accepted == 2
  })
}

// ## About other lines

fn by_brook(work: Work) -> OtherLine {
  OtherLine { contractor: "Brook", work, is_accepted: true, is_rival: true }
}

test "seeing lead, replacing it and then seeing copper raises nothing" {
  story = [
    saw(:street, :lead, "2027-01-05"), replaced(:street, "2027-02-01"), saw(:street, :copper),
  ]
  work = story[each(0..3)]
  expect from_clashes(work, story.filter(it => it != work).map(by_brook)).is_empty()
}

test "lines about different halves never clash" {
  expect from_clashes(replaced(:street), [by_brook(replaced(:private))]).is_empty()
}

test "a clash is raised on both of its lines" {
  (dug, lead, copper) =
    (replaced(:street, "2027-01-05"), saw(:street, :lead), saw(:street, :copper))
  expect from_clashes(replaced(:street), [by_brook(dug)]) is [:also_replaced(_)]
  expect from_clashes(lead, [by_brook(dug)]) is [:lead_after_replacement(_)]
  expect from_clashes(dug, [by_brook(lead)]) is [:lead_after_replacement(_)]
  expect from_clashes(lead, [by_brook(copper)]) is [:disagrees(_)]
  expect from_clashes(copper, [by_brook(lead)]) is [:disagrees(_)]
}

test "replacing a pipe that was said to be copper is questioned" {
  expect from_clashes(replaced(:street), [by_brook(saw(:street, :copper, "2027-01-05"))])
    is [:disagrees(_)]
  expect from_clashes(Work { ..replaced(:street), material: :copper }, []) is [:nothing_to_replace]
}

test "lead that another firm saw on a replacement's day is a warning on both lines" {
  play(() => {
    Town { admin, acme, brook, elm, .. } = small_town()
    _ = handed_in(brook, elm, saw(:street, :lead, "2026-10-01"))
    _ = handed_in(acme, elm, replaced(:street, "2026-10-01"))
    warning = "Lead was seen on the day of another contractor's replacement."
    for (crew, other) in each(
      [(copy acme, "Brook saw"), (copy brook, "Acme replaced")],
      [(copy brook, "Acme replaced"), (copy acme, "Brook saw")],
    ) {
      tab = admin.open_tab("/contractors/{crew.id}/2026-10")
      expect warnings_shown(tab) == ["{warning} {other} lead on Oct 1, 2026."]
      expect not tab.has_text(css("main"), "with no warnings")
      tab.click("Accept 1 Elm St, street half")
      tab.click("Accept anyway")
    }

    expect admin.send(Server.home_record.get(elm)).pipe.street is :replaced
    expect admin.send(Server.contractors.list()).map(row => row.counts.street_credits) == [1, 0]
  })
}

test "a firm's own sighting on the day of its replacement needs no warning" {
  play(() => {
    Town { admin, acme, elm, .. } = small_town()
    _ = handed_in(acme, elm, saw(:street, :lead, "2026-10-01"))
    _ = handed_in(acme, elm, replaced(:street, "2026-10-01"))
    tab = admin.open_tab("/contractors/{acme.id}/2026-10")
    expect warnings_shown(tab).is_empty()
    tab.click("Accept 2 lines with no warnings")
    tab.click("Accept them")
    expect tab.texts(css("tbody .line-status")) == ["Accepted", "Accepted"]
  })
}

// Counts the warnings on each of 1 Elm St's waiting lines, in the order of their days.
fn warning_counts(town: Town) -> List<Int> {
  town.admin.send(Server.home_record.get(town.elm)).lines
    .filter(line => line.version.status is :waiting)
    .map(line => line.warnings.size)
}

test "copper after lead has a warning until the replacement between them is accepted" {
  play(() => {
    town = small_town()
    Town { admin, acme, brook, elm, .. } = town
    _ = accepted(admin, acme, elm, saw(:private, :copper))
    _ = handed_in(brook, elm, saw(:street, :lead, "2026-12-01"))
    copper = handed_in(acme, elm, saw(:street, :copper, "2027-02-01"))
    dug = handed_in(acme, elm, replaced(:street, "2027-01-05"))
    expect warning_counts(town) == [1, 0, 1]
    expect admin.send(Server.review.accept(Seen.of([copy copper]), [])) fails e
      and e.message.contains("a warning that you haven't seen")

    if each(true, false) {
      acme.client.send(Server.lines.withdraw(Seen.of(dug)))
      expect warning_counts(town) == [1, 1]
    } else {
      admin.send(Server.review.accept(Seen.of([copy dug]), []))
      expect warning_counts(town) == [0, 0]
      expect admin.send(Server.home_record.get(elm)).standing is :finished
    }
  })
}

test "a waiting replacement explains the lead that it found itself" {
  play(() => {
    Town { admin, acme, elm, .. } = small_town()
    _ = handed_in(acme, elm, replaced(:street, "2027-02-05"))
    _ = handed_in(acme, elm, saw(:street, :copper, "2027-02-20"))
    tab = admin.open_tab("/contractors/{acme.id}/2027-02")
    expect warnings_shown(tab).is_empty()
    tab.click("Accept 2 lines with no warnings")
    tab.click("Accept them")
    expect tab.texts(css("tbody .line-status")) == ["Accepted", "Accepted"]
  })
}

test "returned lead goes on warning an officer about copper, until it's withdrawn or corrected" {
  play(() => {
    Town { admin, acme, brook, elm, .. } = small_town()
    lead = handed_in(brook, elm, saw(:private, each(:lead, :galvanized), "2026-10-01"))
    copper = handed_in(acme, elm, saw(:private, :copper, "2026-09-01"))
    plain = handed_in(acme, elm, saw(:street, :copper, "2026-09-01"))
    admin.send(returning(lead, "Check the day."))

    september = "/contractors/{acme.id}/2026-09"
    expect warnings_shown(acme.client.open_tab(september)).is_empty()
    expect admin.send(Server.review.accept(Seen.of([copy plain, copy copper]), [])) fails e
      and e.message.contains("a warning that you haven't seen")
    tab = admin.open_tab(september)
    expect tab.has_text(css(".remarks .warning"), "Another line disagrees. Brook saw")
    tab.click("Accept 1 line with no warnings")
    tab.click("Accept them")
    expect tab.texts(css("tbody .line-status")) == ["Waiting", "Accepted"]

    returned = Version { ..lead, status: :returned, steps: 2 }
    if each(true, false) {
      brook.client.send(Server.lines.withdraw(Seen.of(returned)))
    } else {
      _ = correct_as(brook.client, returned, form_for(elm, saw(:private, :copper, "2026-10-01")))
    }

    tab.reload()
    expect warnings_shown(tab).is_empty()
    expect tab.is_visible("Accept 1 line with no warnings")
  })
}

test "a returned line that saw no lead, or replaced it, raises no warning" {
  play(() => {
    Town { admin, acme, brook, elm, .. } = small_town()
    theirs = handed_in(brook, elm, each(saw(:street, :copper), replaced(:street, "2027-02-01")))
    lead = handed_in(acme, elm, saw(:street, :lead))
    expect line_in_report(admin, acme, lead.id).warnings.size == 1
    admin.send(returning(theirs, "Wrong house."))
    expect line_in_report(admin, acme, lead.id).warnings.is_empty()
  })
}

// ## About another contractor's order

test "replacing a half that a rival was sent to warns only officers, and is accepted by itself" {
  play(() => {
    town = elm_street()
    Town { admin, acme, brook, .. } = town
    order = ordered(admin, acme, town.home(1), :private)
    dug = handed_in(brook, town.home(1), replaced(:private, "2027-03-01"))
    plain = handed_in(brook, town.home(3), replaced(:private, "2027-03-01"))
    march = "/contractors/{brook.id}/2027-03"
    expect warnings_shown(brook.client.open_tab(march)).is_empty()
    expect admin.send(Server.review.queue()).map(it => it.with_warnings) == [1]
    batch = Server.review.accept(Seen.of([copy dug, plain]), [:ordered_from("Acme", order.id)])
    expect admin.send(batch) fails e and e.message.contains("by itself")

    tab = admin.open_tab(march)
    expect warnings_shown(tab) == ["Acme has an open order on this half."]
    tab.click("Accept 1 line with no warnings")
    tab.click("Accept them")
    expect tab.texts(css("tbody .line-status")) == ["Waiting", "Accepted"]
    tab.click("Accept 1 Elm St, private half")
    tab.click("Accept anyway")
    expect town.figures().1.lines()[1]
      == "1 Elm St,Mill,Finished,Replaced,Acme,2026-12-01,Replaced,Brook,2027-03-01"

    // Returning it doesn't bring the order back.
    admin.send(returning(Version { ..dug, status: :accepted, steps: 2 }, "No photo."))
    expect row_of(admin, town.home(1), :private) is some(row)
      and row.group is :partial
      and row.order is none
      and row.has_returned_line
    expect ordered(admin, each(acme, brook), town.home(1), :private).id != order.id
  })
}

test "an order brings no warning on its own firm's line, on a sighting, or once it's cancelled" {
  play(() => {
    town = elm_street()
    Town { admin, acme, brook, .. } = town
    (one, five) = (town.home(1), town.home(5))
    _ = ordered(admin, acme, one, :private)
    inspection = ordered(admin, acme, five, :street)
    for (crew, home_id, work) in [
      (copy acme, copy one, replaced(:private)),
      (copy brook, copy one, saw(:private, :lead, "2027-02-01")),
      (copy brook, copy five, replaced(:private)),
    ] {
      expect line_in_report(admin, crew, handed_in(crew, home_id, work).id).warnings.is_empty()
    }

    dug = handed_in(brook, five, replaced(:street))
    accepting = Server.review.accept(Seen.of([dug]), [])
    expect admin.send(accepting) fails e and e.message.contains("a warning that you haven't seen")
    admin.send(cancelling(inspection, "Brook has been."))
    admin.send(accepting)
  })
}

test "a reopened order warns of a rival's replacement" {
  play(() => {
    (town, (olga, _)) = (elm_street(), invited("olga", :officer))
    replacement = ordered(olga, town.acme, town.home(1), :private)
    olga.send(cancelling(replacement, "Wrong row"))
    olga.send(reopening(replacement))
    _ = handed_in(town.brook, town.home(1), replaced(:private, "2027-03-01"))
    expect warnings_shown(olga.open_tab("/contractors/{town.brook.id}/2027-03"))
      == ["Acme has an open order on this half."]
  })
}

// ## About a correction

test "a replacement whose day was changed has a warning, and its history gives each day" {
  play(() => {
    town = small_town()
    Town { admin, acme, brook, elm, .. } = town
    _ = accepted(admin, brook, elm, saw(:street, :lead, "2026-11-10"))
    dug = handed_in(acme, elm, replaced(:street, "2026-11-01"))
    later = form_for(elm, replaced(:street, "2026-11-15"))
    returned_and_corrected(town, dug, "Brook saw lead later", later)

    tab = admin.open_tab("/contractors/{acme.id}/2026-11")
    expect warnings_shown(tab)
      == ["It was handed in before as: street half, replaced lead on Nov 1, 2026."]
    expect not tab.has_text(css("main"), "with no warnings")
    expect admin.send(Server.review.queue()).map(it => it.with_warnings) == [1]

    tab.visit("/addresses/{elm}")
    expect tab.texts(css(".history li div"))[..3] == [
      "ann handed in Acme's line: street half, replaced lead on Nov 15, 2026",
      "Admin returned Acme's line: street half, replaced lead on Nov 1, 2026 “Brook saw lead later”",
      "ann handed in Acme's line: street half, replaced lead on Nov 1, 2026",
    ]
    tab.click("Accept 1 Elm St, street half")
    tab.click("Accept anyway")
    expect admin.send(Server.home_record.get(elm)).pipe.street is :replaced
  })
}

test "a change to a draft, or to a note alone, brings no warning" {
  play(() => {
    town = small_town()
    Town { admin, acme, elm, .. } = town
    draft = drafted(acme, elm, replaced(:street, "2027-02-01"))
    fields = correct_as(acme.client, draft, form_for(elm, replaced(:street)))
    acme.client.send(Server.lines.hand_in(Seen.of([Version { ..draft, fields }])))
    sent = line_in_report(admin, acme, draft.id)
    expect sent.warnings.is_empty()
    returned_and_corrected(town, sent.version, "No photo", Fields { ..fields, note: "Photo sent" })
    expect line_in_report(admin, acme, draft.id).warnings.is_empty()
  })
}

test "a line whose day is corrected and then put back moves between reports, and has a warning" {
  play(() => {
    Town { admin, acme, elm, .. } = small_town()
    var line = handed_in(acme, elm, saw(:street, :lead, "2027-02-10"))
    for (day, month) in [("2027-01-20", "January 2027"), ("2027-02-10", "February 2027")] {
      fields = correct_as(acme.client, line, form_for(elm, saw(:street, :lead, day)))
      line = Version { ..line, steps: line.steps + 1, fields }
      expect acme.client.open_tab("/contractors/{acme.id}").texts(css(".months tbody a")) == [month]
    }

    tab = admin.open_tab("/contractors/{acme.id}/2027-02")
    expect warnings_shown(tab)
      == ["It was handed in before as: street half, saw lead on Jan 20, 2027."]
    expect not tab.has_text(css("main"), "with no warnings")
  })
}
