import test_tabs { css }
import server/scenarios { becomes_true, kill, start }
import ./helpers {
  Town, accepted, add_home, form_for, handed_in, replaced, returned_and_corrected, returning, saw,
  small_town, warnings_shown,
}
import ./main { play }

with scenarios, test_tabs

test "a home is finished by two contractors months apart, and unfinished by a return" {
  play(() => {
    Town { admin, acme, brook, elm, .. } = small_town()
    tab = acme.client.open_tab("/addresses/{elm}")
    expect tab.texts(css(".standing")) == ["Unknown"]
    _ = accepted(admin, acme, elm, replaced(:street, "2026-09-14"))
    expect becomes_true(15s, () => tab.texts(css(".standing")) == ["Half done"])
    expect tab.count(css(".street.is-replaced")) == 1 and tab.count(css(".private.is-unknown")) == 1

    last = accepted(admin, brook, elm, saw(:private, :copper))
    expect becomes_true(15s, () => tab.texts(css(".standing")) == ["Finished"])
    expect tab.texts(css(".length text")) == ["Replaced", "Free of lead"]
    expect tab.texts(css(".street li div")) == ["Replaced lead Acme, Sep 14, 2026"]
    expect tab.texts(css(".private li div")) == ["Saw copper Brook, Feb 10, 2027"]
    expect tab.count(css(".street .badge")) == 1 and tab.count(css(".private .badge")) == 0

    admin.send(returning(last, "No photo."))
    expect becomes_true(15s, () => tab.texts(css(".standing")) == ["Half done"])
    expect tab.texts(css(".history li div")) == [
      "Admin accepted Acme's line: street half, replaced lead on Sep 14, 2026",
      "ann handed in Acme's line: street half, replaced lead on Sep 14, 2026",
    ]
    expect admin.open_tab("/addresses/{elm}").count(css(".history li")) == 5
  })
}

test "lead stands against copper, and the screen says why" {
  play(() => {
    Town { admin, acme, brook, elm, .. } = small_town()
    _ = accepted(admin, acme, elm, saw(:street, :lead, "2027-01-04"))
    _ = accepted(admin, brook, elm, saw(:street, :copper))
    _ = handed_in(brook, elm, replaced(:street))
    tab = admin.open_tab("/addresses/{elm}")
    expect tab.texts(css(".standing")) == ["Lead"]
      and tab.has_text(css(".street .alert"), "disagree")
  })
}

test "an officer mends an address, and then removes it" {
  play(() => {
    Town { admin, elm, .. } = small_town()
    tab = admin.open_tab("/addresses/{elm}")
    tab.click("Change")
    tab.type("Address", "11 Elm St")
    tab.click("Save")
    expect tab.texts(css("h1")) == ["11 Elm St"]
    tab.click("Remove")
    tab.click("Remove it")
    expect tab.address() == "/addresses" and tab.count(css("tbody .address")) == 0
  })
}

test "a line that's moved to another address stays in the first one's history" {
  play(() => {
    town = small_town()
    Town { admin, acme, brook, .. } = town
    (first, second) = (add_home(admin, "14 Elm St"), add_home(admin, "15 Elm St"))
    line = accepted(admin, acme, first, saw(:street, :lead))
    returned_and_corrected(town, line, "Wrong house", form_for(second, saw(:street, :lead)))
    if each(false, true) {
      kill()
      start([])
    }

    said = "Acme's line: street half, saw lead on Feb 10, 2027"
    for reader in [copy acme.client, copy admin] {
      tab = reader.open_tab("/addresses/{first}")
      expect tab.texts(css(".history li div")) == [
        "ann handed in {said}, at 15 Elm St",
        "Admin returned {said} “Wrong house”",
        "Admin accepted {said}",
        "ann handed in {said}",
      ]
      expect tab.texts(css(".standing")) == ["Unknown"] and not tab.is_visible("Remove")

      tab.visit("/addresses/{second}")
      expect tab.texts(css(".history li div")) == [
        "ann handed in {said}",
        "Admin returned {said}, at 14 Elm St “Wrong house”",
        "Admin accepted {said}, at 14 Elm St",
        "ann handed in {said}, at 14 Elm St",
      ]
      expect warnings_shown(tab)
        == ["It was handed in before as: street half, saw lead on Feb 10, 2027, at 14 Elm St."]
    }

    for home_id in [first, second] {
      expect brook.client.open_tab("/addresses/{home_id}").count(css(".history li")) == 0
    }
  })
}
