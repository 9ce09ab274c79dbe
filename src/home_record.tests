import test_tabs { css }
import server/scenarios { becomes_true }
import ./helpers { Town, accepted, handed_in, replaced, returning, saw, small_town }
import ./main { play }

with scenarios, test_tabs

test "a home is finished by two contractors months apart, and unfinished by a return" {
  play(() => {
    Town { admin, acme, brook, elm, .. } = small_town()
    tab = acme.client.open_tab("/addresses/{elm}")
    expect tab.texts(css(".standing")) == ["Unknown"]
    _ = accepted(admin, acme, elm, replaced(:street, "2026-09-14"))
    expect becomes_true(15s, () => tab.texts(css(".standing")) == ["Half done"])
    expect tab.count(css(".street.is-replaced")) == 1 and tab.count(css(".private.is-unknown")) == 1

    last = accepted(admin, brook, elm, saw(:private, :copper))
    expect becomes_true(15s, () => tab.texts(css(".standing")) == ["Finished"])
    expect tab.texts(css(".length text")) == ["Replaced", "Free of lead"]
    expect tab.texts(css(".street li div")) == ["Replaced lead Acme, Sep 14, 2026"]
    expect tab.texts(css(".private li div")) == ["Saw copper Brook, Feb 10, 2027"]
    expect tab.count(css(".street .badge")) == 1 and tab.count(css(".private .badge")) == 0

    admin.send(returning(last, "No photo."))
    expect becomes_true(15s, () => tab.texts(css(".standing")) == ["Half done"])
    expect tab.texts(css(".history li div")) == [
      "Admin accepted Acme's line: street half, replaced lead on Sep 14, 2026",
      "ann handed in Acme's line: street half, replaced lead on Sep 14, 2026",
    ]
    expect admin.open_tab("/addresses/{elm}").count(css(".history li")) == 5
  })
}

test "lead stands against copper, and the screen says why" {
  play(() => {
    Town { admin, acme, brook, elm, .. } = small_town()
    _ = accepted(admin, acme, elm, saw(:street, :lead, "2027-01-04"))
    _ = accepted(admin, brook, elm, saw(:street, :copper))
    _ = handed_in(brook, elm, replaced(:street))
    tab = admin.open_tab("/addresses/{elm}")
    expect tab.texts(css(".standing")) == ["Lead"]
      and tab.has_text(css(".street .alert"), "disagree")
  })
}

test "a line that's added from an address starts with that address" {
  play(() => {
    Town { acme, elm, .. } = small_town()
    tab = acme.client.open_tab("/addresses/{elm}")
    tab.click("Add a line")
    expect tab.value("Address") == "1 Elm St"
    for choice in ["Street half", "Cast iron"] { tab.click(choice) }
    tab.type("Day of the work", "2027-02-09")
    tab.click("Save draft")
    expect tab.texts(css("tbody .work")) == ["Saw cast iron Street half"]
  })
}

test "an officer mends an address, and then removes it" {
  play(() => {
    Town { admin, elm, .. } = small_town()
    tab = admin.open_tab("/addresses/{elm}")
    tab.click("Change")
    tab.type("Address", "11 Elm St")
    tab.click("Save")
    expect tab.texts(css("h1")) == ["11 Elm St"]
    tab.click("Remove")
    tab.click("Remove it")
    expect tab.address() == "/addresses" and tab.count(css("tbody .address")) == 0
  })
}
