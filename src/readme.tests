// README.md's example and its words for a sheet are read from it, so that it can't go out of date.
// share/address.tests does the same for its spellings.
import test_tabs { BrowserTab, css, open_tab }
import server/scenarios { checkpoint }
import ./helpers { mailed_code, sign_in_by_form }
import ./main { play }
import ./sheet

const readme: Str = embed "../README.md"

fn import_in(tab: BrowserTab, rows: Str) {
  tab.click("Import")
  tab.type("Rows", rows)
  tab.click("Import the rows")
}

// Invites someone from the officer's screen, and gives their own once they've signed in.
fn invite(office: BrowserTab, name: Str, contractor: Str) -> BrowserTab {
  since = checkpoint()
  office.visit("/people")
  office.click("Invite someone")
  office.type("Their name", name)
  office.type("Their email", "{name}@example.com")
  office.type("Their contractor", contractor)
  office.click("Invite")

  tab = open_tab("/reset#{mailed_code(name, since)}", browser: name)
  tab.type("Password", "a-password")
  tab.click("Set password")
  tab.click("Sign in with it")
  sign_in_by_form(tab, name, "a-password")
  tab
}

test "README.md's example runs as it's shown" with scenarios, test_tabs {
  [_, addresses, _, acmes, _, brooks, _] =
    readme.split_text("```\n").list() else panic("it has three sheets")
  play(() => {
    office = open_tab("/")
    sign_in_by_form(office, "admin", "a-password")
    office.click("Addresses")
    import_in(office, addresses)
    for (contractor, name, rows, month) in [
      ("Acme", "ann", acmes, "November 2026"),
      ("Brook", "bo", brooks, "December 2026"),
    ] {
      office.visit("/contractors")
      office.type("New contractor", contractor)
      office.click("Add")
      theirs = invite(office, name, contractor)
      theirs.click("Our reports")
      import_in(theirs, rows)
      theirs.click(month)
      theirs.click("Hand in 2 drafts")
    }

    for report in ["Acme, November 2026", "Brook, December 2026"] {
      office.visit("/review")
      office.click(report)
      office.click("Accept 2 lines with no warnings")
      office.click("Accept them")
    }

    office.click("Overview")
    expect office.texts(css("h1")) == ["1 of 3 homes finished"]
    expect office.texts(css(".cases .figure")) == ["1", "3"]
    office.click("Addresses")
    expect office.texts(css("tbody .standing")) == ["Finished", "Half done", "Unknown"]
    office.click("Work left")
    expect office.count(css("tbody .address")) == 3
  })
}

// Gives the words in one row of the table, as they are or in capitals.
fn words_for(column: Str, in_capitals: Bool) -> List<Text> {
  row = readme.lines().first_where(it => it.starts_with("| {column} |"))
    else panic("README.md has no row for {column}")
  words = row.split('`').list().chunks(2).filter_map(pair => pair.get(1))
  words.map(word => if in_capitals { word.upper_ascii() } else { Text(word) })
}

test "a sheet accepts each word that README.md lists, in either case" {
  in_capitals = each(false, true)
  expect words_for("Half", in_capitals).map(it => sheet.half(it)?.name else "?").join(" ")
    == "street street street private private private"
  expect words_for("Material", in_capitals).map(it => sheet.material(it)?.name else "?").join(" ")
    == "lead galvanized galvanized copper plastic iron iron unknown unknown"
  expect words_for("Replaced", in_capitals).filter_map(it => sheet.yes_or_no(it))
    == [true, true, true, false, false, false]
  expect words_for("Day", in_capitals).filter_map(it => sheet.day(it)).map(day => "{day}")
    == ["2026-11-09", "2026-11-09"]
}
