// An officer's screens.
import test_tabs { css }
import server/scenarios { becomes_true, wait }
import ./helpers {
  Town, add_home, correct_as, drafted, form_for, handed_in, replaced, saw, small_town,
  warnings_shown,
}
import ./main { play }

with scenarios, test_tabs

test "an officer accepts the plain lines together, and settles a rival claim" {
  play(() => {
    Town { admin, acme, brook, elm, .. } = small_town()
    oak = add_home(admin, "2 Oak St")
    _ = handed_in(brook, elm, replaced(:street))
    _ = handed_in(acme, elm, replaced(:street, "2027-02-01"))
    _ = handed_in(acme, oak, replaced(:street, "2027-02-02"))
    _ = handed_in(acme, oak, saw(:private, :copper, "2027-02-03"))
    _ = drafted(acme, elm, saw(:private, :lead))

    tab = admin.open_tab("/review")
    expect tab.texts(css("nav .count")) == ["4"]
    expect tab.texts(css("tbody td:not(.since)")).join("|")
      == "Brook|February 2027|1|1|Acme|February 2027|3|1"
    tab.click("Acme, February 2027")
    tab.click("Accept 2 lines with no warnings")
    tab.click("Accept them")
    expect tab.texts(css("tbody .line-status")) == ["Waiting", "Accepted", "Accepted"]
    expect tab.texts(css(".remarks p")) == [
      "Brook also claims to have replaced this half.",
      "If accepted, the home counts as half done.",
    ]
    tab.click("Accept 1 Elm St, street half")
    tab.click("Accept anyway")

    tab.visit("/contractors/{brook.id}/2027-02")
    expect tab.texts(css(".remarks p")) == ["Acme is already credited with replacing this half."]
    expect not tab.is_visible("Accept 1 Elm St, street half")
    tab.click("Return 1 Elm St, street half")
    tab.type("What's wrong?", " ")
    tab.click("Return the line")
    expect tab.is_visible("Say what's wrong, in up to 500 characters.")
    tab.type("What's wrong?", "Acme did this one.")
    tab.click("Return the line")
    expect tab.texts(css("tbody .line-status")) == ["Returned"]
      and tab.count(css("nav .count")) == 0
    expect brook.client.open_tab("/").texts(css("nav .count")) == ["1"]
  })
}

test "Accept is stopped once if the line changed while the officer was away" {
  play(() => {
    Town { admin, acme, elm, .. } = small_town()
    sent = handed_in(acme, elm, saw(:street, :lead))
    tab = admin.open_tab("/contractors/{acme.id}/2027-02")
    (fields, shown) = each(
      (form_for(elm, replaced(:street)), "Replaced lead"),
      (form_for(elm, saw(:street, :lead), "Photo sent"), "Photo sent"),
    )
    _ = correct_as(acme.client, sent, fields)
    expect becomes_true(15s, () => tab.has_text(css("tbody"), shown))
    tab.click("Accept 1 Elm St, street half")
    if fields.is_replaced { tab.click("Accept anyway") }
    expect tab.has_text(css("body"), "has changed since")
      and tab.texts(css("tbody .line-status")) == ["Waiting"]
    tab.click("Accept 1 Elm St, street half")
    if fields.is_replaced { tab.click("Accept anyway") }
    expect tab.texts(css("tbody .line-status")) == ["Accepted"]
  })
}

test "the report that has waited longest is first, and a warning names the other line" {
  play(() => {
    Town { admin, acme, brook, elm, .. } = small_town()
    _ = handed_in(brook, elm, saw(:street, :lead, "2027-02-20"))
    wait(2h)
    _ = handed_in(acme, elm, replaced(:street))
    _ = handed_in(acme, elm, saw(:private, :copper))
    wait(3h)
    _ = handed_in(brook, elm, saw(:private, :lead, "2027-02-21"))
    tab = admin.open_tab("/review")
    expect tab.texts(css("tbody .since")) == ["5 hours ago", "3 hours ago"]
    tab.click("Acme, February 2027")
    expect warnings_shown(tab) == [
      "Lead was seen after a replacement. Brook saw lead on Feb 20, 2027.",
      "Another line disagrees. Brook saw lead on Feb 21, 2027.",
    ]
  })
}
