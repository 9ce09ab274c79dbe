// What a report's search finds.
import test_tabs { css }
import server/scenarios
import ../share/address { homes_in_readme }
import ../share/pipe { Work }
import ./helpers {
  Town, accepted, add_home, correct_as, handed_in, ordered, replaced, returning, saw, search,
  small_town, town_with_drafts,
}
import ./lines { Fields }
import ./main { play }

with scenarios, test_tabs

// Acme has handed in twelve lines, at 2 to 13 Oak Rd, and the last has been returned.
fn oak_road() -> Town {
  town = small_town()
  Town { admin, acme, .. } = town
  for number in 2..=13 {
    work = [saw(:street, :copper), saw(:private, :lead), replaced(:street)][(number - 2) / 4]
    home_id = add_home(admin, "{number} Oak Rd")
    sent = handed_in(acme, home_id, work, if number == 2 { "no lead here" } else { "" })
    if number == 13 { admin.send(returning(sent, "Photo is blurry")) }
  }

  town
}

test "a search finds what the lines found, and why one was returned" {
  play(() => {
    Town { admin, acme, .. } = oak_road()
    tab = admin.open_tab("/contractors/{acme.id}/2027-02")
    expect search(tab, "lead").size == 9 and tab.is_visible("Accept 8 lines with no warnings")
    for (words, from, to) in [
      ("copper", 2, 5), ("replaced", 10, 13), ("private half", 6, 9), ("blurry", 13, 13),
    ] {
      expect search(tab, words) == List.filled_by(to - from + 1, i => "{from + i} Oak Rd")
    }

    expect search(tab, "done").is_empty()
  })
}

// Adds a line of Acme's for each other thing that Work or Remarks can say.
fn add_every_kind(town: Town) {
  Town { admin, acme, brook, .. } = town
  for i, (rivals, ours) in [
    (replaced(:street, "2027-01-04"), Work { ..replaced(:street), material: :unknown }),
    (replaced(:street, "2027-01-04"), saw(:street, :galvanized)),
    (replaced(:private), saw(:private, :lead)),
    (saw(:street, :lead, "2026-12-01"), saw(:street, :plastic)),
    (saw(:private, :unknown), Work { ..replaced(:street), material: :iron }),
  ] {
    home_id = add_home(admin, "{i + 1} Fir St")
    _ = accepted(admin, brook, home_id, rivals)
    _ = handed_in(acme, home_id, ours)
    if ours.material is :iron { _ = ordered(admin, brook, home_id, :street) }
  }

  moved = handed_in(acme, add_home(admin, "14 Yew Cir"), saw(:private, :unknown))
  _ = correct_as(acme.client, moved, Fields { ..moved.fields, home_id: town.elm })
}

// This goes by what the table draws, so it holds whatever its cells come to say.
test "each word under Work, or in a note, a reason or a warning, finds just the rows that show it" {
  set_time_limit(120s)
  play(() => {
    town = oak_road()
    add_every_kind(town)
    tab = town.admin.open_tab("/contractors/{town.acme.id}/2027-02")
    addresses = tab.texts(css("tbody .address"))
    expect addresses.size == 18 and tab.count(css(".remarks .warning")) == 7

    var shown = List<(Text, Text)>()
    for i, listed in addresses {
      parts = ":is(.address, .day, .work, .line-status, .remarks p:not(.muted))"
      texts = tab.texts(css("tbody tr:nth-child({i + 1}) {parts}"))
      shown.push((listed, texts.join(" ").replace("Admin: ", "").lower_ascii()))
    }

    // A number would also be found in a day as it's written in a sheet, which no cell shows. The
    // table also takes a comma for a point.
    all_words =
      (shown.map(row => row.1) + tab.texts(css(".remarks .muted"))).join(" ").lower_ascii()
    for word in Set.of(
      all_words.replace(",", "").words().list().filter(it => not it[0].is_digit())
    ) {
      due = shown.filter(row => row.1.contains(word) or address.matches(row.0, word))
      expect search(tab, word) == due.map(row => row.0)
    }

    expect search(tab, "14 yew circle") == ["1 Elm St"]  // as its warning names 14 Yew Cir
  })
}

test "a report's search finds a line by another spelling, along with its other columns" {
  play(() => {
    acme = town_with_drafts(
      List.filled_by(11, i => "{30 + i} Oak Cir") + ["14 Oak Cir", "14 Oak Ct"]
    ).acme
    tab = acme.client.open_tab("/contractors/{acme.id}/2026-11")
    for words in ["14 Oak Circle", "14 oak cir.", "dog 14 circle 2026-11-10"] {
      expect search(tab, words) == ["14 Oak Cir"]
    }

    expect search(tab, "14 Oak Circle cat") == []
    expect search(tab, "14 dog") == ["14 Oak Cir", "14 Oak Ct"]
    expect search(tab, "").size == 13
  })
}

test "every spelling in README.md finds its home's line in a report" {
  set_time_limit(2m)
  play(() => {
    homes = homes_in_readme()
    acme = town_with_drafts(homes.map(spellings => spellings[0])).acme
    tab = acme.client.open_tab("/contractors/{acme.id}/2026-11")
    for spellings in homes {
      for spelled in spellings[1..] { expect search(tab, spelled).has(spellings[0]) }
    }
  })
}

test "a report that's being searched can be paged, sorted and filtered" {
  play(() => {
    acme = town_with_drafts(List.filled_by(27, i => "{30 + i} Oak Cir") + ["14 Oak Ct"]).acme
    tab = acme.client.open_tab("/contractors/{acme.id}/2026-11")
    expect search(tab, "circle").size == 25
    tab.click("Next page")
    expect tab.texts(css("tbody .address")) == ["55 Oak Cir", "56 Oak Cir"]
    for _ in 0..2 { tab.click(css("th button", text: "Address")) }
    expect tab.texts(css("tbody .address"))[..2] == ["56 Oak Cir", "55 Oak Cir"]
    tab.click(css(".row button", text: "Status"))
    tab.click("Accepted")
    expect tab.texts(css("tbody .address")) == []
  })
}
