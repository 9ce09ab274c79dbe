// What may take a warning off a line, and what may not.
import calls { Seen }
import test_tabs { css }
import server/scenarios
import ./helpers {
  Town, accepted, correct_as, form_for, handed_in, ordered, replaced, saw, small_town,
  warnings_shown,
}
import ./home_record
import ./lines { Version }
import ./main { play }
import ./review

with scenarios, test_tabs

// Counts the warnings on each of 1 Elm St's waiting lines, in the order of their days.
fn warning_counts(town: Town) -> List<Int> {
  town.admin.send(Server.home_record.get(town.elm)).lines
    .filter(line => line.version.status is :waiting)
    .map(line => line.concerns.size)
}

test "copper after lead has a warning until the replacement between them is accepted" {
  play(() => {
    town = small_town()
    Town { admin, acme, brook, elm, .. } = town
    _ = accepted(admin, acme, elm, saw(:private, :copper))
    _ = handed_in(brook, elm, saw(:street, :lead, "2026-12-01"))
    copper = handed_in(acme, elm, saw(:street, :copper, "2027-02-01"))
    dug = handed_in(acme, elm, replaced(:street, "2027-01-05"))
    expect warning_counts(town) == [1, 0, 1]
    expect admin.send(Server.review.accept(Seen.of([copy copper]), [])) fails e
      and e.message.contains("a warning that you haven't seen")

    if each(true, false) {
      acme.client.send(Server.lines.withdraw(Seen.of(dug)))
      expect warning_counts(town) == [1, 1]
    } else {
      admin.send(Server.review.accept(Seen.of([copy dug]), []))
      expect warning_counts(town) == [0, 0]
      expect admin.send(Server.home_record.get(elm)).standing is :finished
    }
  })
}

test "a waiting replacement explains the lead that it found itself" {
  play(() => {
    Town { admin, acme, elm, .. } = small_town()
    _ = handed_in(acme, elm, replaced(:street, "2027-02-05"))
    _ = handed_in(acme, elm, saw(:street, :copper, "2027-02-20"))
    tab = admin.open_tab("/contractors/{acme.id}/2027-02")
    expect warnings_shown(tab).is_empty()
    tab.click("Accept 2 lines with no warnings")
    tab.click("Accept them")
    expect tab.texts(css("tbody .line-status")) == ["Accepted", "Accepted"]
  })
}

test "a line's warnings come in order, and its contractor sees none about a rival's hidden work" {
  play(() => {
    Town { admin, acme, brook, elm, .. } = small_town()
    _ = accepted(admin, brook, elm, saw(:street, :lead, "2027-02-20"))
    _ = ordered(admin, brook, elm, :street)
    _ = handed_in(brook, elm, replaced(:street, "2027-02-22"))
    dug = handed_in(acme, elm, replaced(:street, "2027-02-01"))
    _ = correct_as(acme.client, dug, form_for(elm, replaced(:street, "2027-02-10")))

    due: List<Text> = [
      "Lead was seen after a replacement. Brook saw lead on Feb 20, 2027.",
      "Brook also claims to have replaced this half.",
      "Brook has an open order on this half.",
      "It was handed in before as: street half, replaced lead on Feb 1, 2027.",
    ]
    february = "/contractors/{acme.id}/2027-02"
    expect warnings_shown(admin.open_tab(february)) == due
    expect warnings_shown(acme.client.open_tab(february)) == [due[0], due[3]]
  })
}

test "a line whose day is corrected and then put back moves between reports, and has a warning" {
  play(() => {
    Town { admin, acme, elm, .. } = small_town()
    var line = handed_in(acme, elm, saw(:street, :lead, "2027-02-10"))
    for (day, month) in [("2027-01-20", "January 2027"), ("2027-02-10", "February 2027")] {
      fields = correct_as(acme.client, line, form_for(elm, saw(:street, :lead, day)))
      line = Version { ..line, steps: line.steps + 1, fields }
      expect acme.client.open_tab("/contractors/{acme.id}").texts(css(".months tbody a")) == [month]
    }

    tab = admin.open_tab("/contractors/{acme.id}/2027-02")
    expect warnings_shown(tab)
      == ["It was handed in before as: street half, saw lead on Jan 20, 2027."]
    expect not tab.has_text(css("main"), "with no warnings")
  })
}
