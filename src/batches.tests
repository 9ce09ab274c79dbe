// The buttons that hand in or accept many of a month's lines at once.
import calls { Seen }
import test_tabs { BrowserTab, css }
import server/scenarios { wait }
import ../share/pipe { Half }
import ./helpers {
  Town, correct_as, import_addresses, import_work, lines_in, november, saw, search, small_town,
  town_with_drafts,
}
import ./lines { Fields }
import ./main { play }
import ./shown_line { ShownLine }

with scenarios, test_tabs

fn hand_in(town: Town, lines: [ShownLine]) {
  town.acme.client.send(Server.lines.hand_in(Seen.of(lines.map(line => line.version))))
}

fn three_of_twelve_on_oak() -> List<Text> {
  List.filled_by(12, i => if i % 4 == 1 { "{i} Oak St" } else { "{i} Ash St" })
}

test "Accept keeps to an officer's search" {
  play(() => {
    town = town_with_drafts(three_of_twelve_on_oak())
    hand_in(town, lines_in(town.acme, november))
    tab = town.admin.open_tab("/contractors/{town.acme.id}/2026-11")
    expect tab.is_visible("Accept 12 lines with no warnings")
    _ = search(tab, "Oak")
    tab.click("Accept 3 lines with no warnings")
    tab.click("Accept them")
    expect tab.texts(css("tbody .line-status")) == ["Accepted", "Accepted", "Accepted"]
    expect tab.texts(css(".stats dd")) == ["9", "0", "3"]
  })
}

test "Hand in keeps to a contractor's search" {
  play(() => {
    town = town_with_drafts(three_of_twelve_on_oak())
    tab = town.acme.client.open_tab("/contractors/{town.acme.id}/2026-11")
    _ = search(tab, "Oak")
    tab.click("Hand in 3 drafts")
    expect tab.texts(css("tbody .line-status")) == ["Waiting", "Waiting", "Waiting"]
    expect tab.texts(css(".stats dd")) == ["9", "3", "0", "0"]
  })
}

// Reads the table's addresses and statuses, and leaves it on its last page.
fn every_page(tab: BrowserTab) -> List<(Text, Text)> {
  var rows = List<(Text, Text)>()
  loop {
    statuses = tab.texts(css("tbody .line-status"))
    for i, address in tab.texts(css("tbody .address")) { rows.push((address, statuses[i])) }
    if not tab.is_visible("Next page") or tab.is_disabled("Next page") { return rows }
    tab.click("Next page")
  }
}

// This goes by what the table shows, so it holds however a search or a filter finds its rows.
test "a batch is just the lines that the table has on its pages, whatever narrows it" {
  set_time_limit(120s)
  play(() => {
    town = town_with_drafts(List.filled_by(34, i => if i % 8 == 0 {
      "{i} Ash St"
    } else {
      "{i} Oak Cir"
    }))

    (client, from, verb) =
      each((town.admin, "Waiting", "Accept"), (town.acme.client, "Draft", "Hand in"))
    hand_in(
      town,
      lines_in(town.acme, november).filter(line => line.address.contains("7") == (from == "Draft")),
    )
    before = lines_in(town.acme, november)

    tab = client.open_tab("/contractors/{town.acme.id}/2026-11")
    (words, status) = each(("circle", ""), ("ash", "Waiting"), ("", "Draft"), ("nowhere", ""))
    _ = search(tab, words)
    if not status.is_empty() {
      tab.click(css(".row button", text: "Status"))
      tab.click(status)
      tab.press("escape")
    }

    due = every_page(tab).filter(row => row.1 == from).map(row => row.0)
    button = css("main > header button.primary")
    expect tab.texts(button).map(it => it.starts_with("{verb} {due.size} "))
      == if due.is_empty() { [] } else { [true] }
    if not due.is_empty() {
      tab.click(button)
      if verb == "Accept" { tab.click("Accept them") }
    }

    moved =
      lines_in(town.acme, november).filter(line => not before.any(it => it.version == line.version))
    expect moved.map(line => line.address).sorted() == due.sorted()
  })
}

test "a press that comes hard on a search accepts as many lines as it asked about" {
  play(() => {
    town = town_with_drafts(three_of_twelve_on_oak())
    hand_in(town, lines_in(town.acme, november))
    tab = town.admin.open_tab("/contractors/{town.acme.id}/2026-11")
    _ = search(tab, "Oak")
    tab.type(css("input[type=search]"), "Ash")
    tab.click(css("main > header button.primary"))
    question = tab.texts(css("dialog h2"))
    wait(1s)
    tab.click("Accept them")
    accepted = lines_in(town.acme, november).count(line => line.version.status is :accepted)
    expect question == ["Accept {accepted} lines?"]
  })
}

test "a searched batch is still stopped once if one of its lines has changed" {
  play(() => {
    town = town_with_drafts(three_of_twelve_on_oak())
    tab = town.acme.client.open_tab("/contractors/{town.acme.id}/2026-11")
    _ = search(tab, each("", "Oak"))
    draft = lines_in(town.acme, november).first_where(it => it.address == "1 Oak St")?.version
      else panic("it's there")
    _ = correct_as(town.acme.client, draft, Fields { ..draft.fields, material: :copper })
    wait(15s)
    _ = search(tab, "Oak")
    tab.click("Hand in 3 drafts")
    expect tab.texts(css(".stats dd"))[0] == "12"
    tab.click("Hand in 3 drafts")
    expect tab.texts(css(".stats dd"))[0] == "9"
  })
}

test "one press hands in or accepts the first 1,000 lines, and the next the rest" {
  set_time_limit(5m)
  play(() => {
    Town { admin, acme, .. } = small_town()
    oak_st = List.filled_by(600, i => "{i + 1} Oak St")
    _ = import_addresses(admin, oak_st)
    for half in Half.all { _ = import_work(acme, oak_st, saw(half, :copper)) }

    february = "/contractors/{acme.id}/2027-02"
    theirs = acme.client.open_tab(february)
    for count in ["1,000", "200"] { theirs.click("Hand in {count} drafts") }
    theirs.close()

    office = admin.open_tab(february)
    for count in ["1,000", "200"] {
      office.click("Accept {count} lines with no warnings")
      office.click("Accept them")
    }

    office.visit("/")
    expect office.texts(css("h1")) == ["600 of 601 homes finished"]
  })
}
