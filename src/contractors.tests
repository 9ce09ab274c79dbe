import calls { Seen }
import test_tabs { css }
import server/scenarios
import ../share/status { Status }
import ./helpers {
  Town, accepted, add_home, drafted, handed_in, hired, replaced, returning, saw, signed_in,
  small_town, warnings_shown,
}
import ./homes
import ./inventory
import ./lines
import ./main { play }
import ./people

test "an officer adds and renames contractors, and no two share a name" with scenarios, test_tabs {
  play(() => {
    _ = hired("Brook Plumbing", "bo")
    tab = signed_in("admin").open_tab("/contractors")
    tab.type("New contractor", "brook plumbing ")
    tab.click("Add")
    expect tab.is_visible("Brook Plumbing is already a contractor.")
    tab.type("New contractor", "Acme")
    tab.click("Add")
    tab.click("Rename Acme")
    tab.type("Name", "Acme Pipe")
    tab.click("Save")
    expect tab.texts(css("tbody .name")) == ["Acme Pipe", "Brook Plumbing"]
    expect tab.texts(css("tbody .people")) == ["0", "1"]
  })
}

test "a renamed contractor keeps its credit, and has its new name everywhere"
    with scenarios, test_tabs {
  play(() => {
    Town { admin, acme, brook, .. } = small_town()
    six = add_home(admin, "6 Elm St")
    _ = accepted(admin, acme, six, replaced(:street))
    _ = handed_in(brook, six, replaced(:street))
    expect admin.send(Server.contractors.rename(acme.id, Edit.of("Acme", "BROOK"))) fails e
      and e.message == "Brook is already a contractor."
    expect admin.send(Server.contractors.rename(acme.id, Edit.of("Acme", "ACME"))) == "ACME"
    _ = admin.send(Server.contractors.rename(acme.id, Edit.of("ACME", "Acme Pipe")))

    tab = admin.open_tab("/addresses/{six}")
    expect warnings_shown(tab) == ["Acme Pipe is already credited with replacing this half."]
    expect tab.texts(css(".history li div")) == [
      "bo handed in Brook's line: street half, replaced lead on Feb 10, 2027",
      "Admin accepted Acme Pipe's line: street half, replaced lead on Feb 10, 2027",
      "ann handed in Acme Pipe's line: street half, replaced lead on Feb 10, 2027",
    ]
    expect admin.send(Server.inventory.as_csv()).lines()[2]
      == "6 Elm St,Mill,Half done,Replaced,Acme Pipe,2027-02-10,Unknown,,"
    expect admin.send(Server.contractors.list()).map(it => "{it.name} {it.counts.street_credits}")
      == ["Acme Pipe 1", "Brook 0"]
  })
}

test "no two contractors, and no two neighborhoods, have names that look the same" with scenarios {
  play(() => {
    admin = signed_in("admin")
    _ = admin.send(Server.contractors.add("Old Mill"))
    _ = add_home(admin, "1 Elm St", "Old Mill")
    gap = each("  ", "\u{a0}", "\t", " \u{200b}", "\u{200e} ", " \u{2060} ")
    expect admin.send(Server.contractors.add("Old{gap}Mill")) fails e
      and e.message == "Old Mill is already a contractor."
    _ = add_home(admin, "2 Elm St", "Old{gap}Mill")
    expect admin.send(Server.homes.neighborhoods()) == ["Old Mill"]
  })
}

test "a contractor whose people have all left stays on the list, whatever its lines"
    with scenarios, test_tabs {
  play(() => {
    Town { admin, acme, brook, elm, .. } = small_town()
    work = replaced(:street)
    status = each(Status.all)
    match status {
      :draft => _ = drafted(acme, elm, work)
      :waiting => _ = handed_in(acme, elm, work)
      :accepted => _ = accepted(admin, acme, elm, work)
      :returned => admin.send(returning(handed_in(acme, elm, work), "No."))
      :withdrawn => acme.client.send(Server.lines.withdraw(Seen.of(handed_in(acme, elm, work))))
    }

    admin.send(Server.people.set_contractor(acme.user_id, brook.id))
    counts = match status {
      :accepted => "1|0|1|0|0"
      :waiting => "0|0|0|1|0"
      :returned => "0|0|0|0|1"
      else => "0|0|0|0|0"
    }

    expect admin.open_tab("/contractors").texts(css("tbody td")).join("|")
      == "Acme|0|{counts}||Brook|2|0|0|0|0|0|"
  })
}

test "a long list of contractors has the rest on its next page" with scenarios, test_tabs {
  play(() => {
    (admin, names) = (signed_in("admin"), List.filled_by(27, i => "Firm {i + 10}"))
    for name in names { _ = admin.send(Server.contractors.add(name)) }
    tab = admin.open_tab("/contractors")
    first_page = tab.texts(css("tbody .name"))
    tab.click("Next page")
    expect first_page + tab.texts(css("tbody .name")) == names
  })
}

test "the list of contractors shows each one's credit and what's open" with scenarios, test_tabs {
  play(() => {
    Town { admin, acme, brook, elm, .. } = small_town()
    oak = add_home(admin, "2 Oak St")
    for home in [copy elm, copy oak] { _ = accepted(admin, acme, home, replaced(:street)) }
    _ = accepted(admin, brook, elm, replaced(:private))
    _ = accepted(admin, brook, oak, saw(:private, :lead))
    _ = handed_in(brook, oak, replaced(:private))
    expect admin.open_tab("/contractors").texts(css("tbody td")).join("|")
      == "Acme|1|2|0|2|0|0||Brook|1|0|1|2|1|0|"
  })
}
