// A home is one home however its address is spelled, on every path that takes an address.
import calls { Seen }
import tasks
import test_tabs { css }
import extra/data_table { Query }
import server/scenarios { TestClient }
import ../share/address { homes_in_readme }
import ./helpers {
  accept_anyway, add_home, change_address, hired, import_addresses, import_work, lines_in, november,
  replaced, signed_in, warnings_shown,
}
import ./homes { Place }
import ./imports { Outcome }
import ./lines
import ./main { play }
import ./overview
import ./reports

with scenarios, test_tabs

const dug = replaced(:street, "2026-11-10")

fn homes_found_by(client: TestClient, words: Str) -> List<Text> {
  client.send(Server.homes.list(Query { search: words })).rows.map(row => row.address)
}

test "an address can't be added under a second spelling, or changed to one" {
  play(() => {
    admin = signed_in("admin")
    _ = add_home(admin, "14 Oak Circle")
    refusal = "That's already on the list, as 14 Oak Circle."
    expect add_home(admin, "14 oak cir.") fails e and e.message == refusal
    expect change_address(admin, add_home(admin, "15 Oak Circle"), "14 Oak Cir") fails e
      and e.message == refusal
  })
}

test "of three spellings that are added at once, just one is listed" {
  play(() => {
    admin = signed_in("admin")
    simulate(only: [], () => {
      places = ["4 Oak Circle NW", "4 Oak Cir N.W.", "4 Oak Cir Northwest"].map(it => Place {
        address: it,
        neighborhood: "Mill",
      })

      replies = tasks.map(places, place => admin.post_call(Server.homes.add(place)))
      expect replies.count(reply => reply.status() == 200) == 1
      expect homes_found_by(admin, "").size == 1
    })
  })
}

test "a period parts two words, as a space does" {
  play(() => {
    admin = signed_in("admin")
    _ = add_home(admin, "12 North Elm Street")
    expect add_home(admin, "12 N.Elm St") fails e
      and e.message == "That's already on the list, as 12 North Elm Street."
  })
}

test "a pasted address with a zero-width space in it is the home that it looks like" {
  play(() => {
    admin = signed_in("admin")
    _ = add_home(admin, "14 Oak St")
    pasted = each("14 Oak St\u{200b}", "14 \u{feff}Oak St")
    expect import_addresses(admin, [pasted]) == Outcome { skipped: 1 }
    expect add_home(admin, pasted) fails e and e.message.contains("already on the list")
    expect homes_found_by(admin, pasted) == ["14 Oak St"]
  })
}

test "a half that two contractors report under two spellings is credited once" {
  play(() => {
    (admin, acme, brook) = (signed_in("admin"), hired("Acme", "ann"), hired("Brook", "bo"))
    oak = add_home(admin, "14 Oak Circle")
    for (crew, spelled) in [(copy acme, "14 Oak Circle"), (copy brook, "14 Oak Cir")] {
      expect import_work(crew, [spelled], dug) == Outcome { added: 1 }
      drafts = lines_in(crew, november)
      expect drafts.map(line => line.home_id) == [copy oak]
      crew.client.send(Server.lines.hand_in(Seen.of(drafts.map(line => line.version))))
    }

    tab = admin.open_tab("/contractors/{acme.id}/2026-11")
    expect warnings_shown(tab) == ["Brook also claims to have replaced this half."]
    tab.click("Accept 14 Oak Circle, street half")
    tab.click("Accept anyway")
    rival = admin.send(Server.reports.month(brook.id, november)).lines[0].version
    expect accept_anyway(admin, brook, rival) fails e
      and e.message.contains("already been credited")
    expect [acme.id, brook.id].map(id => admin.send(Server.reports.all(id)).totals.street_credits)
      == [1, 0]
    tally = admin.send(Server.overview.get()).tally
    expect (tally.finished, tally.half_done, tally.lead, tally.unknown) == (0, 1, 0, 0)
  })
}

test "an import skips other spellings of a quarter, and the first one shows" {
  play(() => {
    admin = signed_in("admin")
    expect import_addresses(admin, [
      "4 Oak St NW",
      "4 Oak St N.W.",
      "4 Oak Street Northwest",
      "4 Oak St North West",
      "4 Oak St NE",
    ])
      == Outcome {
        added: 2,
        skipped: 3,
        notices: [
          "Row 3: “4 Oak St N.W.” is already listed under “4 Oak St NW”.",
          "Row 4: “4 Oak Street Northwest” is already listed under “4 Oak St NW”.",
          "Row 5: “4 Oak St North West” is already listed under “4 Oak St NW”.",
        ],
      }

    expect admin.open_tab("/addresses").texts(css("tbody .address"))
      == ["4 Oak St NE", "4 Oak St NW"]
  })
}

test "an import skips other spellings of a street's name" {
  play(() => {
    expect import_addresses(signed_in("admin"), [
      "10 Saint Paul Street",
      "10 St. Paul St",
      "3 Mount Hope Highway",
      "3 Mt Hope Hwy",
    ])
      == Outcome {
        added: 2,
        skipped: 2,
        notices: [
          "Row 3: “10 St. Paul St” is already listed under “10 Saint Paul Street”.",
          "Row 5: “3 Mt Hope Hwy” is already listed under “3 Mount Hope Highway”.",
        ],
      }
  })
}

test "a line's form and the list's search find a home by another spelling" {
  play(() => {
    (admin, acme) = (signed_in("admin"), hired("Acme", "ann"))
    _ = import_addresses(admin, ["5 Lake Pkwy", "8 First Ave"])
    tab = acme.client.open_tab("/contractors/{acme.id}")
    tab.click("Add a line")
    tab.type("Address", "5 Lake Parkway")
    expect tab.texts(css("[role=option]")) == ["5 Lake Pkwy"]
    expect homes_found_by(admin, "8 1st Avenue") == ["8 First Ave"]
  })
}

test "the address that's being typed is suggested first, even part way through a word" {
  play(() => {
    admin = signed_in("admin")
    _ = import_addresses(admin, ["15 Fairmount Ave", "5 Mount Hope Rd", "5 Mountain Rd"])
    expect admin.send(Server.homes.suggest(each("5 Mou", "5 Mount"))).map(it => it.address)
      == ["5 Mountain Rd", "5 Mount Hope Rd", "15 Fairmount Ave"]
  })
}

test "addresses that only look alike are different homes" {
  play(() => {
    expect import_addresses(signed_in("admin"), [
      "1 23rd St", "12 3rd St", "5 S Tate St", "5 State St", "14 Oak Cir", "14 Oak Ct",
      "4 Oak St N", "4 Oak St NW",
    ]) == Outcome { added: 8 }
  })
}

test "a town with both streets can list them apart as README.md says" {
  play(() => {
    (admin, acme) = (signed_in("admin"), hired("Acme", "ann"))
    (plain, marked) = each<(List<Text>, List<Text>)>(
      (["9 E St", "9 East St"], ["9 E St (letter)", "9 East St (word)"]),
      (
        ["12 N West St", "12 Northwest St"],
        ["12 N West St (two words)", "12 Northwest St (one word)"],
      ),
    )
    expect address.key(plain[0]) == address.key(plain[1])
    expect import_addresses(admin, marked) == Outcome { added: 2 }
    for (addresses, expected) in [(plain, (0, 2)), (marked, (2, 0))] {
      outcome = import_work(acme, addresses, dug)
      expect (outcome.added, outcome.problems.size) == expected
    }
  })
}

// This judges by what the server says, so it holds whichever code compares two addresses.
test "every spelling in README.md leads to its own home, on every path" {
  set_time_limit(2m)
  play(() => {
    (admin, acme) = (signed_in("admin"), hired("Acme", "ann"))
    spare_id = add_home(admin, "9 Spare Way")
    homes = homes_in_readme()
    ids = homes.map(spellings => add_home(admin, spellings[0]))
    for i, spellings in homes {
      refusal = "That's already on the list, as {spellings[0]}."
      for spelled in spellings[1..] {
        expect add_home(admin, spelled) fails e and e.message == refusal
        expect change_address(admin, spare_id, spelled) fails e and e.message == refusal
        expect homes_found_by(admin, spelled).has(spellings[0])
        expect acme.client.send(Server.homes.suggest(spelled)).first()?.id == ids[i]
      }
    }

    every_spelling = homes.flat_map(it => it)
    outcome = import_addresses(admin, every_spelling)
    expect outcome == Outcome { skipped: every_spelling.size, notices: outcome.notices }
    expect outcome.notices.size == every_spelling.size - homes.size

    expect import_work(acme, every_spelling, dug)
      == Outcome { added: homes.size, skipped: every_spelling.size - homes.size }
    drafts = lines_in(acme, november)
    expect drafts.map(line => line.home_id).sorted() == ids.sorted()
  })
}

test "an import names each address that it skips, unless only case or spacing sets it apart" {
  play(() => {
    homes = homes_in_readme()
    var rows = List<Text>(), notices = List<Text>()
    for spellings in homes {
      listed = spellings[0]
      rows.extend([copy listed, listed.upper_ascii(), listed.replace(" ", "  ")])
      for spelled in spellings[1..] + ["{listed}.", "#{listed}"] {
        rows.push(spelled)
        notices.push("Row {rows.size + 1}: “{spelled}” is already listed under “{listed}”.")
      }
    }

    admin = signed_in("admin")
    expect import_addresses(admin, rows)
      == Outcome { added: homes.size, skipped: rows.size - homes.size, notices }
    expect import_addresses(admin, rows) == Outcome { skipped: rows.size, notices }
  })
}
