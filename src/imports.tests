import calls { Seen }
import test_tabs { BrowserTab, css }
import time
import server/scenarios { wait }
import ../share/pipe { Material, Work }
import ./helpers {
  Crew, Town, add_home, correct_as, drafted, form_for, handed_in, lines_in, november, replaced, saw,
  sheet_of, small_town,
}
import ./homes
import ./lines { Fields }
import ./main { play }
import ./reports

with scenarios, test_tabs

test "an officer imports a file of addresses, and repeats are skipped" {
  play(() => {
    tab = small_town().admin.open_tab("/addresses")
    tab.click("Import")
    tab.add_file(
      "homes.csv",
      "text/csv",
      "Address,Neighborhood\n1 Elm Street,Mill\n2 Oak St,mill\n2 oak st.,Hill\n",
    )
    tab.type(css("input[type=file]"), "homes.csv")
    tab.click("Import the rows")
    expect tab.is_visible("Added 1 address, and skipped 2 repeats.")
    tab.click("Close")
    expect tab.texts(css("tbody td:nth-child(-n + 2)")) == ["1 Elm St", "Mill", "2 Oak St", "Mill"]
  })
}

const headings = "Address,Half,Material,Replaced,Day\n"
const good_rows = "1 elm street,Street,Lead,yes,2/9/2027\n1 Elm St,private,copper,no,2027-02-10\n"

test "a contractor's sheet is imported whole or not at all, and only once" {
  play(() => {
    Town { acme, .. } = small_town()
    tab = acme.client.open_tab("/contractors/{acme.id}/2027-02")
    tab.click("Import")
    bad_rows = "9 Elm St,street,lead,no,2/9/2027\n1 Elm St,street,lead,,2/9/2027\n1 Elm St,street,lead,no,9/2/2027"
    tab.type("Rows", "{headings}{good_rows}{bad_rows}")
    tab.click("Import the rows")
    expect tab.texts(css(".problems li")) == [
      "Row 4: “9 Elm St” isn't on the program's list.",
      "Row 5: Replaced has to be yes or no.",
      "Row 6: That day hasn't come yet.",
    ]
    expect acme.client.send(Server.reports.all(acme.id)).totals.drafts == 0

    tab.type("Rows", "{headings}{good_rows}")
    tab.click("Import the rows")
    expect tab.texts(css("tbody .work")) == ["Replaced lead Street half", "Saw copper Private half"]
    expect acme.client.send(Server.imports.drafts("{headings}{good_rows}"))
      == Outcome { skipped: 2 }
  })
}

test "a sheet may use other words for a half, a material, a yes or a no, and a day" {
  play(() => {
    Town { admin, acme, .. } = small_town()
    (three, four) = (add_home(admin, "3 Elm St"), add_home(admin, "4 Elm St"))
    sheet = """
      Address,Half,Material,Replaced,Day
      3 Elm St,Public,Galvanized steel,Y,11/9/2026
      3 Elm St,customer,Cast iron,false,2026-11-09
      4 Elm St,Private half,Couldn't tell,N,2026-11-09
      """
    expect acme.client.send(Server.imports.drafts(sheet)) == Outcome { added: 3 }
    day = "2026-11-09"
    drafts = lines_in(acme, november)
    expect drafts.map(line => line.version.fields) == [
      form_for(three, Work { ..saw(:street, :galvanized, day), is_replaced: true }),
      form_for(three, saw(:private, :iron, day)),
      form_for(four, saw(:private, :unknown, day)),
    ]
  })
}

test "officers can't import lines, and contractors can't import addresses" {
  play(() => {
    Town { admin, acme, .. } = small_town()
    expect admin.send(Server.imports.drafts("{headings}{good_rows}")) fails e
      and e.kind is :forbidden
    expect acme.client.send(Server.imports.addresses("Address,Neighborhood\n2 Oak St,Mill")) fails e
      and e.kind is :forbidden
  })
}

test "a ditto mark doesn't swallow the row under it" {
  play(() => {
    Town { acme, .. } = small_town()
    typed = """
      Address,Half,Material,Replaced,Day,Note
      1 Elm St,street,copper,no,2/9/2027,Dug at the curb
      1 Elm St,private,copper,no,2/9/2027,"
      1 Elm St,private,lead,no,2/10/2027,"
      """
    expect acme.client.send(Server.imports.drafts(typed.replace(",", each("\t", ",")))) fails e
      and e.message == "Row 3 can't be read. Check its quotation marks."
  })
}

fn town_with_fir_st() -> Town {
  town = small_town()
  for number in 1..=4 { _ = add_home(town.admin, "{number} Fir St") }
  town
}

test "stray quotation marks don't lose rows or notes, and the refusal names their row" {
  play(() => {
    Town { admin, acme, .. } = town_with_fir_st()
    swallowed = """
      Address,Half,Material,Replaced,Day,Note
      1 Fir St,street,copper,no,2026-03-02,"old pipe
      2 Fir St,street,lead,no,2026-03-02,
      3 Fir St,street,lead,no,2026-03-02,size 3/4"
      """
    addresses = """
      Address,Neighborhood,Ward
      1 Ash St,Mill,3
      2 Ash St,","
      """
    dittos = """
      Address,Half,Material,Replaced,Day,Crew,Truck,Note
      4 Fir St,street,lead,no,2026-03-02,",",gooseneck left in
      """
    separator = each(",", ";")
    (client, importing, row) = each(
      (acme.client, Server.imports.drafts(swallowed.replace(",", separator)), 2),
      (admin, Server.imports.addresses(addresses.replace(",", separator)), 3),
      (acme.client, Server.imports.drafts(dittos.replace(",", separator)), 2),
    )
    expect client.send(importing) fails e
      and e.message == "Row {row} can't be read. Check its quotation marks."
    expect acme.client.send(Server.reports.all(acme.id)).totals.drafts == 0
    expect admin.send(Server.homes.suggest("Ash")).is_empty()
  })
}

test "a note keeps its comma, its line break or its inch mark" {
  play(() => {
    acme = town_with_fir_st().acme
    sheet = """
      Address,Half,Material,Replaced,Day,Note
      1 Fir St,street,copper,no,2026-03-02,"by the curb, left side"
      2 Fir St,street,lead,no,2026-03-02,"by the curb
      left side"
      3 Fir St,street,lead,no,2026-03-02,size 3/4"
      """
    expect acme.client.send(Server.imports.drafts(sheet)) == Outcome { added: 3 }
    march = time.YearMonth { year: 2026, month: 3 }
    added = lines_in(acme, march).sorted_by(it => it.address[..])
    expect added.map(it => it.version.fields.note)
      == ["by the curb, left side", "by the curb\nleft side", "size 3/4\""]
  })
}

test "the headings of a second sheet, pasted under the first, aren't listed as a home" {
  play(() => {
    sheets = "Address,Neighborhood\n2 Oak St,Mill\nADDRESS,Neighborhood\n3 Ash St,Hill\n"
    expect small_town().admin.send(Server.imports.addresses(sheets)) == Outcome { added: 2 }
  })
}

test "a sheet with two columns for one thing is refused" {
  play(() => {
    twice = each("Address", "Half", "Material", "Replaced", "Day", "Note")
    sheet =
      "Address,Half,Material,Replaced,Day,Note,{twice}\n1 Elm St,street,lead,no,2/9/2027,Bent,"
    expect small_town().acme.client.send(Server.imports.drafts(sheet)) fails e
      and e.message.contains("one heading for")
  })
}

fn import_in_tab(crew: Crew, sheet: Str) -> BrowserTab {
  tab = crew.client.open_tab("/contractors/{crew.id}/2026-10")
  tab.click("Import")
  tab.type("Rows", sheet)
  tab.click("Import the rows")
  tab
}

const october = time.YearMonth { year: 2026, month: 10 }

test "importing a sheet again doesn't bring back a line that was corrected or withdrawn" {
  play(() => {
    Town { admin, acme, brook, .. } = small_town()
    for address in ["5 Elm St", "6 Elm St"] { _ = add_home(admin, address) }
    day = "2026-10-01"
    sheet =
      sheet_of([("5 Elm St", saw(:street, :copper, day)), ("6 Elm St", replaced(:street, day))])
    import_in_tab(acme, sheet).click("Hand in 2 drafts")
    sent = lines_in(acme, october).sorted_by(it => it.address[..]).map(it => it.version)
    _ = correct_as(acme.client, sent[0], Fields { ..sent[0].fields, material: :lead })
    acme.client.send(Server.lines.withdraw(Seen.of(sent[1])))

    tab = import_in_tab(acme, sheet)
    expect acme.client.send(Server.reports.all(acme.id)).totals.drafts == 0
    expect tab.texts(css("dialog li")) == [
      "Row 2 was skipped, since you've corrected or withdrawn that line.",
      "Row 3 was skipped, since you've corrected or withdrawn that line.",
    ]
    _ = acme.client.send(Server.lines.write("6 Elm St", sent[1].fields))

    rivals_tab = import_in_tab(brook, sheet)
    expect rivals_tab.is_visible("Added 2 drafts.") and rivals_tab.count(css("dialog li")) == 0
  })
}

test "a row is named if it was ever handed in, and what a draft once said comes back" {
  play(() => {
    Town { admin, acme, elm, .. } = small_town()
    oak = add_home(admin, "2 Oak St")
    _ = handed_in(acme, elm, saw(:street, :iron))
    for line in [
      handed_in(acme, elm, saw(:street, :lead)),
      drafted(acme, elm, saw(:street, :copper)),
    ] {
      _ = correct_as(acme.client, line, form_for(oak, saw(:private, line.fields.material)))
    }

    rows: List<(Text, Work)> =
      [Material.iron, :lead, :copper, :iron].map(it => ("1 Elm St", saw(:street, it)))
    expect acme.client.send(Server.imports.drafts(sheet_of(rows))) == Outcome {
      added: 1,
      skipped: 3,
      notices: [
        "Row 3 was skipped, since you've corrected or withdrawn that line.",
        "Rows that you've already handed in: 2, 5.",
      ],
    }
  })
}

test "what an import names stays until it's closed, even if its answer comes late" {
  play(() => {
    Town { acme, elm, .. } = small_town()
    acme.client.send(Server.lines.withdraw(Seen.of(handed_in(acme, elm, saw(:street, :lead)))))
    tab = acme.client.open_tab("/contractors/{acme.id}")
    tab.click("Import")
    tab.type("Rows", "{headings}1 Elm St,street,lead,no,2027-02-10\n{good_rows}")
    gives_up = each(false, true)
    tab.set_network(if gives_up { :late_request(5s) } else { :lost_reply(1) })
    tab.click("Import the rows")
    if gives_up { tab.click("Cancel") }
    wait(10m)
    expect tab.texts(css("dialog h2, dialog li")) == [
      "Added 2 drafts, and skipped 1 repeat.",
      "Row 2 was skipped, since you've corrected or withdrawn that line.",
    ]
    tab.click("Close")
    expect tab.count(css("dialog li")) == 0
  })
}

test "an import names a skipped address that's written differently, and a column that it ignores" {
  play(() => {
    tab = small_town().admin.open_tab("/addresses")
    tab.click("Import")
    tab.type("Rows", "Address,Neighborhood,Parcel\n9 E St,Mill,1\n9 East St,Mill,2\n9  e st,Mill,3")
    tab.click("Import the rows")
    expect tab.texts(css("dialog h2, dialog li")) == [
      "Added 1 address, and skipped 2 repeats.",
      "The column “Parcel” was ignored.",
      "Row 3: “9 East St” is already listed under “9 E St”.",
    ]
  })
}

test "a column headed Notes is read as Note, so a sheet with both is refused" {
  play(() => {
    Town { acme, .. } = small_town()
    (columns, row) =
      ("Address,Half,Material,Replaced,Day", "1 Elm St,street,lead,no,10/1/2026,Bent")
    expect acme.client.send(Server.imports.drafts("{columns},Notes\n{row}")) == Outcome { added: 1 }
    expect lines_in(acme, october).map(it => it.version.fields.note) == ["Bent"]
    expect acme.client.send(Server.imports.drafts("{columns},Notes,Note\n{row},")) fails e
      and e.message == "The first row can have just one heading for note."
  })
}

test "whatever a column is headed, its cells are saved, or the import names it" {
  play(() => {
    Town { admin, acme, .. } = small_town()
    (heading, is_first) =
      (each("Note", " NOTES ", "Comment", "Crew notes", "Días", ""), each(true, false))
    (columns, row, is_lines) = each(
      ("Address,Neighborhood", "2 Oak St,Mill", false),
      ("Address,Half,Material,Replaced,Day", "1 Elm St,street,lead,no,10/1/2026", true),
    )

    // A spreadsheet often leaves an empty column at the end, which loses nothing.
    sheet: Text = if is_first {
      "{heading},{columns},\nBent,{row},"
    } else {
      "{columns},{heading},\n{row},Bent,"
    }

    outcome = if is_lines {
      acme.client.send(Server.imports.drafts(sheet))
    } else {
      admin.send(Server.imports.addresses(sheet))
    }

    drafts = lines_in(acme, october)
    is_saved = drafts.any(it => it.version.fields.note == "Bent")
    name: Text = if heading.is_empty() {
      "Column {if is_first { 1 } else { columns.split(',').list().size + 1 }} "
    } else {
      "“{heading.trim()}”"
    }

    expect outcome.added == 1
    expect outcome.notices.map(it => it.contains(name)) == if is_saved { [] } else { [true] }
  })
}
