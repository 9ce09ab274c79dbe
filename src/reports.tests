// The counts in a contractor's reports.
import test_tabs { css }
import server/scenarios
import ./helpers {
  Town, accepted, add_home, drafted, handed_in, replaced, returning, saw, small_town,
}
import ./main { play }

with scenarios, test_tabs

test "the months add up, and only accepted replacements are credited" {
  play(() => {
    Town { admin, acme, brook, elm, .. } = small_town()
    (oak, ash) = (add_home(admin, "2 Oak St"), add_home(admin, "3 Ash St"))
    for home in [copy elm, copy oak] {
      _ = accepted(admin, acme, home, replaced(:street, "2027-01-31"))
    }

    _ = accepted(admin, acme, elm, replaced(:private, "2027-02-01"))
    _ = accepted(admin, acme, ash, saw(:street, :lead))
    _ = accepted(admin, brook, oak, replaced(:private))
    _ = handed_in(acme, ash, replaced(:private))
    _ = drafted(acme, ash, replaced(:street))

    tab = acme.client.open_tab("/contractors/{acme.id}")
    expect tab.texts(css(".stats dd")) == ["2", "1", "4", "1"]
    expect tab.texts(css(".months tbody td")).join("|")
      == "February 2027|1 to hand in|1|0|2|0|1|January 2027|0|0|0|2|2|0"
  })
}

test "a report counts its drafts, waiting, returned and accepted lines apart" {
  play(() => {
    Town { admin, acme, elm, .. } = small_town()
    days = [1, 2, 3, 4].map(day => "2027-02-0{day}")
    _ = drafted(acme, elm, saw(:street, :unknown))
    for day in days[..2] { _ = handed_in(acme, elm, saw(:street, :lead, day)) }
    for day in days[..3] {
      admin.send(returning(handed_in(acme, elm, saw(:street, :iron, day)), "No."))
    }

    for day in days { _ = accepted(admin, acme, elm, saw(:private, :lead, day)) }
    tab = acme.client.open_tab("/contractors/{acme.id}")
    expect tab.texts(css(".stats dd")) == ["0", "0", "4", "2"]
    expect tab.texts(css(".months tbody td")).join("|") == "February 2027|1 to hand in|2|3|4|0|0"
    tab.click("February 2027")
    expect tab.texts(css(".stats dd")) == ["1", "2", "3", "4"]
  })
}
