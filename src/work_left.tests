import test_tabs { BrowserTab, css }
import server/scenarios { TestClient, wait }
import ./account { signed_in }
import ./contractors { Crew, hired }
import ./homes { add_home }
import ./inventory
import ./lines { drafted, handed_in }
import ./main { play }
import ./overview
import ./review { accepted, returning }
import ./sorting { replaced, saw }

with scenarios, test_tabs

pub data ElmStreet { admin: TestClient, acme: Crew, brook: Crew, home_ids: List<Text> }

pub fn ElmStreet.home(self, number: Int) -> Text { @home_ids[number - 1] }

// Six homes with seven halves left, of every group. 6 Elm St is finished, and 5 has no lines.
pub fn elm_street() -> ElmStreet {
  admin = signed_in("admin")
  town = ElmStreet {
    acme: hired("Acme", "ann"),
    brook: hired("Brook", "bo"),
    home_ids: List.filled_by(
      6,
      i => add_home(admin, "{i + 1} Elm St", if i < 3 { "Mill" } else { "Hill" }),
    ),
    admin,
  }

  day = "2026-09-01"
  for (number, work) in [
    (1, replaced(:street, "2026-12-01")),
    (1, saw(:private, :lead, day)),
    (2, saw(:street, :galvanized, day)),
    (2, replaced(:private, "2026-10-01")),
    (3, saw(:street, :copper, day)),
    (3, saw(:private, :lead, day)),
    (4, saw(:street, :lead, day)),
    (6, saw(:street, :copper, day)),
    (6, saw(:private, :copper, day)),
  ] {
    _ = accepted(town.admin, town.acme, town.home(number), work)
  }

  town
}

// As in "Acme replace 1 Elm St private", in the order of the work left.
pub fn ElmStreet.open_orders(self) -> List<Text> {
  @admin.send(Server.work_left.list(Query {})).page.rows
    .filter_map(row => row.order)
    .map(it => "{it.contractor} {it.job.name} {it.address} {it.half.name}")
}

pub fn ElmStreet.figures(self) -> (overview.Overview, Text) {
  (@admin.send(Server.overview.get()), @admin.send(Server.inventory.as_csv()))
}

// Reads the table's halves, as in "2 street, 1 private".
pub fn halves_shown(tab: BrowserTab) -> Text {
  tab.texts(css("tbody .address"))
    .map(it => it.replace(" Elm St", "").replace(" half", "").lower_ascii())
    .join(", ")
}

test "every half that's left is listed in its group, with the oldest replacement first" {
  play(() => {
    admin = elm_street().admin
    tab = admin.open_tab("/")
    tab.click("Work left")
    expect halves_shown(tab)
      == "2 street, 1 private, 3 private, 4 street, 4 private, 5 street, 5 private"
    expect tab.texts(css("tbody .group")) == [
      "1. Partial replacement Other half replaced 151 days ago",
      "1. Partial replacement Other half replaced 90 days ago",
      "2. Other lead",
      "2. Other lead",
      "3. Unknown, beside lead or replaced",
      "4. Other unknown",
      "4. Other unknown",
    ]
    expect tab.texts(css("tbody .condition")).join(" ")
      == "Lead Lead Lead Lead Unknown Unknown Unknown"
    expect admin.send(Server.overview.get()).halves_left.worst == 7
  })
}

test "the overview counts partial replacements for an officer, and only they can see the list" {
  play(() => {
    ElmStreet { admin, acme, .. } = elm_street()
    tab = admin.open_tab("/")
    tab.click("2 partial replacements")
    expect halves_shown(tab) == "2 street, 1 private"

    theirs = acme.client.open_tab("/")
    expect theirs.count(css("a[href^='/work']")) == 0
    theirs.visit("/work")
    expect theirs.count(css("table")) == 0 and theirs.is_visible("Go to the overview")
    expect acme.client.send(Server.work_left.list(Query {})) fails e and e.kind is :forbidden
  })
}

test "the list is searched in any spelling, and filtered by neighborhood and group" {
  play(() => {
    tab = elm_street().admin.open_tab("/")
    for (query, expected) in [
      ("search=4+elm+street", "4 street, 4 private"),
      ("filter=neighborhood:Mill", "2 street, 1 private, 3 private"),
      ("filter=group:lead,group:suspect,neighborhood:Hill", "4 street, 4 private"),
      ("search=6+elm", ""),
    ] {
      tab.visit("/work?{query}")
      expect halves_shown(tab) == expected
    }
  })
}

test "a row says if a line about its half is waiting or returned, and nothing of a draft" {
  play(() => {
    town = elm_street()
    ElmStreet { admin, acme, brook, .. } = town
    _ = drafted(acme, town.home(4), saw(:private, :lead))
    _ = handed_in(acme, town.home(5), saw(:private, :lead))
    for number in [3, 5] {
      admin.send(returning(handed_in(brook, town.home(number), replaced(:private)), "No photo."))
    }

    expect admin.open_tab("/work").texts(css("tbody .condition"))[2..] == [
      "Lead A line is returned",
      "Lead",
      "Unknown",
      "Unknown",
      "Unknown A line is waiting A line is returned",
    ]
  })
}

test "replacements of one day go by address, and one that's ahead of UTC comes last" {
  play(() => {
    town = elm_street()
    wait(2h)  // It's now March 2 somewhere.
    _ = accepted(town.admin, town.acme, town.home(4), replaced(:private, "2027-03-02"))
    ten = add_home(town.admin, "10 Elm St")
    for (home_id, day) in [(town.home(5), "2027-03-01"), (ten, "2026-12-01")] {
      _ = accepted(town.admin, town.acme, home_id, replaced(:private, day))
      _ = accepted(town.admin, town.acme, home_id, saw(:street, :lead))
    }

    tab = town.admin.open_tab("/work?filter=group:partial")
    expect halves_shown(tab) == "2 street, 1 private, 10 street, 5 street, 4 street"
    expect tab.texts(css("tbody .group small"))[3..].all(it => it == "Other half replaced today")
  })
}
