import test_tabs { css }
import server/scenarios { kill, start, wait }
import ./helpers { accepted, add_home, busy_town, replaced, saw, signed_in }
import ./main { play }

with scenarios, test_tabs

// Beside the busy town's five homes there are three that nobody has looked at, so that few
// figures agree by chance.
test "the overview's figures and bars agree with a count by hand" {
  play(() => {
    town = busy_town()
    for address in ["6 Yew St", "7 Yew St", "8 Yew St"] {
      _ = add_home(town.admin, address, "Hill")
    }

    tab = town.brook.client.open_tab("/")
    expect tab.texts(css("h1")) == ["1 of 8 homes finished"]
    expect tab.texts(css(".tile strong")) == ["1", "2", "1", "4"]
    expect tab.is_visible("One half is clear. 1 with lead in the other")
    expect tab.texts(css(".cases .figure")) == ["2", "12"]
    expect tab.texts(css(".range .number")) == ["1 to 6", "1 to 6", "2 to 7"]
    expect tab.has_text(css(".pace"), "with 3 replaced, that's 2 to 12 months")
    expect tab.texts(css("tbody td")).join("|") == "Hill||0|1|1|4|1 to 6|Mill||1|1|0|0|1"

    expect tab.texts(css(".trend .muted")) == ["Nov", "Dec", "Jan", "Feb", "Now"]
    expect tab.texts(css(".trend .best")) == ["0", "1", "1", "2", "2"]
    expect tab.texts(css(".trend .worst")) == ["8", "8", "8", "7", "7"]
    for (selector, size) in [
      ("main > .stack .bar .is-half_done", "width: 25%"),
      (".range:last-child .is-lead", "width: 25%"),
      (".range:last-child .is-unknown", "width: 62.5%"),
      (".trend li:last-child .is-lead", "height: 25%"),
      (".trend li:last-child .is-unknown", "height: 62.5%"),
    ] {
      expect (tab.attribute(css(selector), "style") else "").contains(size)
    }

    tab.click("Mill")
    expect tab.texts(css("tbody .address")) == ["1 Elm St", "2 Oak St"]
  })
}

test "street and private halves are counted apart, and this month isn't in the pace" {
  play(() => {
    town = busy_town()
    _ = accepted(
      town.admin,
      town.acme,
      add_home(town.admin, "9 Yew St"),
      replaced(:street, "2027-03-01"),
    )
    tab = town.admin.open_tab("/")
    expect tab.texts(css(".range .number")) == ["1 to 3", "1 to 4", "2 to 5"]
    expect tab.has_text(css(".pace"), "with 3 replaced") and tab.is_visible("Review 1 line")
  })
}

test "a month includes its last day, and a part of a month is rounded up" {
  play(() => {
    town = busy_town()
    added = ["6", "7", "8", "9", "10"].map(number => add_home(town.admin, "{number} Yew St"))
    _ = accepted(town.admin, town.acme, added[0], saw(:private, :lead, "2027-01-31"))
    _ = accepted(town.admin, town.acme, added[1], replaced(:street))
    tab = town.admin.open_tab("/")
    expect tab.texts(css(".tile strong")) == ["1", "3", "2", "4"]
    expect tab.texts(css(".trend .best")) == ["0", "1", "2", "3", "3"]
    expect tab.texts(css(".cases .figure")) == ["3", "15"]
    expect tab.has_text(css(".pace"), "with 4 replaced, that's 3 to 12 months")
  })
}

test "the totals last through a restart, and old work leaves the pace" {
  play(() => {
    before = busy_town().admin.send(Server.overview.get())
    kill()
    wait(24h * 62)
    start([])
    after = signed_in("admin").send(Server.overview.get())
    expect after.tally == before.tally
    expect after.pace == Pace { replaced: 1, months_left: Remaining { best: 6, worst: 18 } }
  })
}

test "a new program says how to begin" {
  play(() => {
    expect signed_in("admin").open_tab("/").is_visible("List the addresses")
  })
}
