import test_tabs { css }
import server/scenarios { wait }
import ./helpers {
  Town, accepted, add_home, drafted, elm_street, halves_shown, handed_in, replaced, returning, saw,
}
import ./main { play }
import ./overview

with scenarios, test_tabs

test "every half that's left is listed in its group, with the oldest replacement first" {
  play(() => {
    admin = elm_street().admin
    tab = admin.open_tab("/")
    tab.click("Work left")
    expect halves_shown(tab)
      == "2 street, 1 private, 3 private, 4 street, 4 private, 5 street, 5 private"
    expect tab.texts(css("tbody .group")) == [
      "1. Partial replacement Other half replaced 151 days ago",
      "1. Partial replacement Other half replaced 90 days ago",
      "2. Other lead",
      "2. Other lead",
      "3. Unknown, beside lead or replaced",
      "4. Other unknown",
      "4. Other unknown",
    ]
    expect tab.texts(css("tbody .condition")).join(" ")
      == "Lead Lead Lead Lead Unknown Unknown Unknown"
    expect admin.send(Server.overview.get()).halves_left.worst == 7
  })
}

test "the overview counts partial replacements for an officer, and only they can see the list" {
  play(() => {
    Town { admin, acme, .. } = elm_street()
    tab = admin.open_tab("/")
    tab.click("2 partial replacements")
    expect halves_shown(tab) == "2 street, 1 private"

    theirs = acme.client.open_tab("/")
    expect theirs.count(css("a[href^='/work']")) == 0
    theirs.visit("/work")
    expect theirs.count(css("table")) == 0 and theirs.is_visible("Go to the overview")
    expect acme.client.send(Server.work_left.list(Query {})) fails e and e.kind is :forbidden
  })
}

test "Work left is searched in any spelling, and filtered by neighborhood and group" {
  play(() => {
    tab = elm_street().admin.open_tab("/")
    for (query, expected) in [
      ("search=4+elm+street", "4 street, 4 private"),
      ("filter=neighborhood:Mill", "2 street, 1 private, 3 private"),
      ("filter=group:lead,group:suspect,neighborhood:Hill", "4 street, 4 private"),
      ("search=6+elm", ""),
    ] {
      tab.visit("/work?{query}")
      expect halves_shown(tab) == expected
    }
  })
}

test "a row says if a line about its half is waiting or returned, and nothing of a draft" {
  play(() => {
    town = elm_street()
    Town { admin, acme, brook, .. } = town
    _ = drafted(acme, town.home(4), saw(:private, :lead))
    _ = handed_in(acme, town.home(5), saw(:private, :lead))
    for number in [3, 5] {
      admin.send(returning(handed_in(brook, town.home(number), replaced(:private)), "No photo."))
    }

    expect admin.open_tab("/work").texts(css("tbody .condition"))[2..] == [
      "Lead A line is returned",
      "Lead",
      "Unknown",
      "Unknown",
      "Unknown A line is waiting A line is returned",
    ]
  })
}

test "replacements of one day go by address, and one that's ahead of UTC comes last" {
  play(() => {
    town = elm_street()
    wait(2h)  // It's now March 2 somewhere.
    _ = accepted(town.admin, town.acme, town.home(4), replaced(:private, "2027-03-02"))
    ten = add_home(town.admin, "10 Elm St")
    for (home_id, day) in [(town.home(5), "2027-03-01"), (ten, "2026-12-01")] {
      _ = accepted(town.admin, town.acme, home_id, replaced(:private, day))
      _ = accepted(town.admin, town.acme, home_id, saw(:street, :lead))
    }

    tab = town.admin.open_tab("/work?filter=group:partial")
    expect halves_shown(tab) == "2 street, 1 private, 10 street, 5 street, 4 street"
    expect tab.texts(css("tbody .group small"))[3..].all(it => it == "Other half replaced today")
  })
}
