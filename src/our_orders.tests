// What a contractor's people see of their orders.
import calls { Seen }
import test_tabs { BrowserTab, css }
import server/scenarios { kill, start, wait }
import ../share/pipe { Half }
import ./helpers {
  Crew, Town, accept_anyway, accepted, cancelling, change_address, drafted, elm_street, form_for,
  handed_in, lines_in, ordered, remove_home, replaced, returning, saw,
}
import ./lines { Version }
import ./main { play }

with scenarios, test_tabs

fn rows_shown(tab: BrowserTab) -> List<Text> {
  tab.texts(css("tbody td:not(.remarks)")).chunks(4).map(row => row.join("|"))
}

test "a contractor sees its open orders by due day, then the rest, and downloads the open ones" {
  play(() => {
    town = elm_street()
    Town { admin, acme, brook, .. } = town
    expect acme.client.open_tab("/orders").is_visible("You haven't been given any orders.")
    dropped = ordered(admin, acme, town.home(3), :private, "2027-03-01")
    for (number, half, due) in [
      (1, Half.private, "2027-03-10"),
      (2, :street, "2027-03-01"),
      (5, :private, "2027-03-02"),
      (5, :street, "2027-03-02"),
      (4, :private, "2027-03-01"),
    ] {
      _ = ordered(admin, acme, town.home(number), half, due)
    }

    admin.send(cancelling(dropped, "The owner is away."))
    wait(24h)

    // It's done whoever did the work, and stays done.
    admin.send(returning(accepted(admin, brook, town.home(2), replaced(:street)), "No photo."))

    tab = acme.client.open_tab("/")
    tab.click("Orders")
    expect rows_shown(tab) == [
      "4 Elm St Hill|Inspect the private half|Mar 1, 2027|Overdue",
      "5 Elm St Hill|Inspect the street half|Mar 2, 2027|Open",
      "5 Elm St Hill|Inspect the private half|Mar 2, 2027|Open",
      "1 Elm St Mill|Replace the private half|Mar 10, 2027|Open",
      "2 Elm St Mill|Replace the street half|Mar 1, 2027|Done",
      "3 Elm St Mill|Replace the private half|Mar 1, 2027|Cancelled",
    ]
    expect tab.texts(css("tbody .remarks")).last() == "“The owner is away.”"
    tab.visit("/orders?search=5+elm+street")
    expect rows_shown(tab).size == 2

    tab.click("Download the open ones")
    expect tab.downloads()[0].text().lines() == [
      "Address,Neighborhood,Half,Order,Due,Our lines",
      "4 Elm St,Hill,Private half,Inspect,2027-03-01,",
      "5 Elm St,Hill,Street half,Inspect,2027-03-02,",
      "5 Elm St,Hill,Private half,Inspect,2027-03-02,",
      "1 Elm St,Mill,Private half,Replace,2027-03-10,",
    ]
    expect brook.client.send(Server.our_orders.list(Query {})).total == 0
    expect brook.client.send(Server.our_orders.as_csv()).lines().size == 1
    expect admin.send(Server.our_orders.as_csv()) fails e and e.kind is :forbidden
  })
}

test "a line that's started from an order has its address and half, and can get it done" {
  play(() => {
    town = elm_street()
    Town { admin, acme, .. } = town
    _ = ordered(admin, acme, town.home(1), :private)
    _ = ordered(admin, acme, town.home(5), :street)
    tab = acme.client.open_tab("/orders")
    tab.click("Add a line for 1 Elm St, private half")
    expect tab.value("Address") == "1 Elm St" and tab.is_checked("Private half")
    tab.type("Note for the officer", "Not this one.")
    tab.click("Cancel")

    tab.click("Add a line for 5 Elm St, street half")
    expect tab.value("Address") == "5 Elm St" and tab.is_checked("Street half")
    tab.click("Couldn't tell")
    tab.type("Day of the work", "2027-03-01")
    tab.click("Save draft")
    tab.click("Hand in 1 draft")
    [sent] = lines_in(acme, time.YearMonth { year: 2027, month: 3 }) else panic("there's one line")

    expect sent.version.fields == form_for(town.home(5), saw(:street, :unknown, "2027-03-01"))
    _ = accept_anyway(admin, acme, sent.version)
    tab.click("Orders")
    expect tab.texts(css("tbody .order-status")) == ["Open", "Open"]

    _ = accepted(admin, acme, town.home(5), saw(:street, :lead, "2027-03-01"))
    tab.reload()
    expect tab.texts(css("tbody .order-status")) == ["Open", "Done"]
  })
}

test "a cancelled order shows its address as it was, even after a restart" {
  play(() => {
    town = elm_street()
    (admin, five) = (town.admin, town.home(5))
    admin.send(cancelling(ordered(admin, town.acme, five, :street), "No such house"))
    if each(true, false) {
      remove_home(admin, five)
    } else {
      _ = change_address(admin, five, "9 Oak St")
    }

    kill()
    start([])
    tab = town.acme.client.open_tab("/orders")
    expect rows_shown(tab) == ["5 Elm St|Inspect the street half|Mar 10, 2027|Cancelled"]
    expect tab.texts(css("tbody .remarks")) == ["“No such house”"]
      and tab.count(css("tbody a")) == 0
  })
}

// Gives what the screen says of the crew's lines, and the last cell of its one order's download.
fn lines_mentioned(crew: Crew) -> (List<Text>, Text) {
  [_, row] = crew.client.send(Server.our_orders.as_csv()).lines() else panic("there's one order")
  (
    crew.client.open_tab("/orders").texts(css(".our-lines")),
    row.cut_text("2027-03-10,").1 else panic("it has a due day"),
  )
}

fn saying(words: Str) -> List<Text> { ["Our lines about this half: {words}"] }

test "an open order says if its own contractor has a draft, waiting or returned line on its half" {
  play(() => {
    town = elm_street()
    Town { admin, acme, brook, .. } = town
    five = town.home(5)
    order = ordered(admin, acme, five, :street)
    _ = handed_in(brook, five, saw(:street, :lead))
    _ = drafted(acme, five, saw(:private, :lead))
    _ = drafted(acme, town.home(4), saw(:street, :lead))
    _ = accepted(admin, acme, five, saw(:street, :unknown))
    acme.client.send(Server.lines.withdraw(Seen.of(handed_in(acme, five, saw(:street, :iron)))))
    expect lines_mentioned(acme) == ([], "")

    first = drafted(acme, five, saw(:street, :copper))
    expect lines_mentioned(acme) == (saying("draft"), "draft")
    acme.client.send(Server.lines.hand_in(Seen.of([copy first])))
    _ = drafted(acme, five, saw(:street, :plastic))
    expect lines_mentioned(acme) == (saying("draft, waiting"), `"draft, waiting"`)

    admin.send(returning(Version { ..first, status: :waiting, steps: 1 }, "No photo."))
    for day in ["2027-02-01", "2027-02-02"] { _ = handed_in(acme, five, saw(:street, :lead, day)) }
    expect lines_mentioned(acme)
      == (saying("draft, waiting, returned"), `"draft, waiting, returned"`)

    admin.send(cancelling(order, "Acme has been."))
    expect acme.client.open_tab("/orders").texts(css("tbody .remarks")) == ["“Acme has been.”"]
  })
}
