// What may take a warning off a line, and what may not.
import calls { Seen }
import test_tabs { css }
import server/scenarios
import ./home_record
import ./lines { handed_in }
import ./main { play }
import ./review { Town, accepted, small_town }
import ./sorting { replaced, saw }

with scenarios, test_tabs

// Counts the warnings on each of 1 Elm St's waiting lines, in the order of their days.
fn warning_counts(town: Town) -> List<Int> {
  town.admin.send(Server.home_record.get(town.elm)).lines
    .filter(line => line.version.status is :waiting)
    .map(line => line.concerns.size)
}

test "copper after lead has a warning until the replacement between them is accepted" {
  play(() => {
    town = small_town()
    Town { admin, acme, brook, elm } = town
    _ = accepted(admin, acme, elm, saw(:private, :copper))
    _ = handed_in(brook, elm, saw(:street, :lead, "2026-12-01"))
    copper = handed_in(acme, elm, saw(:street, :copper, "2027-02-01"))
    dug = handed_in(acme, elm, replaced(:street, "2027-01-05"))
    expect warning_counts(town) == [1, 0, 1]
    expect admin.send(Server.review.accept(Seen.of([copy copper]), [])) fails e
      and e.message.contains("a warning that you haven't seen")

    if each(true, false) {
      acme.client.send(Server.lines.withdraw(Seen.of(dug)))
      expect warning_counts(town) == [1, 1]
    } else {
      admin.send(Server.review.accept(Seen.of([copy dug]), []))
      expect warning_counts(town) == [0, 0]
      expect admin.send(Server.home_record.get(elm)).standing is :finished
    }
  })
}

test "a waiting replacement explains the lead that it found itself" {
  play(() => {
    Town { admin, acme, elm, .. } = small_town()
    _ = handed_in(acme, elm, replaced(:street, "2027-02-05"))
    _ = handed_in(acme, elm, saw(:street, :copper, "2027-02-20"))
    tab = admin.open_tab("/contractors/{acme.id}/2027-02")
    expect tab.count(css(".remarks .warning")) == 0
    tab.click("Accept 2 lines with no warnings")
    tab.click("Accept them")
    expect tab.texts(css("tbody .line-status")) == ["Accepted", "Accepted"]
  })
}
