// The screens on which orders are made, seen and cancelled.
import test_tabs { BrowserTab, css }
import server/scenarios { wait }
import ./helpers {
  Town, accepted, cancelling, change_address, elm_street, halves_shown, hired, invited, ordered,
  replaced, saw, search, signed_in,
}
import ./imports
import ./main { play }
import ./our_orders

with scenarios, test_tabs

test "a row of Work left shows its order, which is overdue once its due day has ended in UTC" {
  play(() => {
    town = elm_street()
    Town { admin, acme, brook, .. } = town
    _ = ordered(admin, acme, town.home(1), :private)
    _ = ordered(admin, acme, town.home(5), :street)
    _ = ordered(admin, brook, town.home(3), :private, "2027-03-11")

    wait(9 * 24h + 14h + 50m)  // 23:50 on March 10
    tab = signed_in("admin").open_tab("/")
    expect tab.is_visible("0 overdue orders")
    tab.click("Work left")
    expect tab.texts(css("tbody .order"))[..3]
      == ["No order", "Replace Due Mar 10, 2027", "Replace Due Mar 11, 2027"]
    expect tab.texts(css("tbody .contractor")) == ["", "Acme", "Brook", "", "", "Acme", ""]

    wait(10m)
    tab.visit("/")
    tab.click("2 overdue orders")
    expect halves_shown(tab) == "1 private, 5 street"
    expect tab.texts(css("tbody .order"))
      == ["Replace Overdue Due Mar 10, 2027", "Inspect Overdue Due Mar 10, 2027"]
    for (filter, expected) in [
      ("contractor:{brook.id}", "3 private"),
      ("contractor:{brook.id},order:overdue", ""),
      ("contractor:{acme.id},neighborhood:Hill", "5 street"),
      ("order:none", "2 street, 4 street, 4 private, 5 private"),
      ("order:none,order:overdue,group:unknown", "5 street, 5 private"),
    ] {
      tab.visit("/work?filter={filter}")
      expect halves_shown(tab) == expected
    }
  })
}

test "an officer cancels an order from its row, and has to say why" {
  play(() => {
    town = elm_street()
    _ = ordered(town.admin, town.acme, town.home(5), :street)
    tab = town.admin.open_tab("/work?search=5+elm")
    tab.click("Cancel the order for 5 Elm St, street half")
    tab.type("Why?", " ")
    tab.click("Cancel the order")
    expect tab.is_visible("Say why, in up to 500 characters.")
    tab.type("Why?", "No such house")
    tab.click("Cancel the order")
    expect tab.texts(css("tbody .order")) == ["No order", "No order"]
    expect tab.count(css("dialog[open]")) == 0
  })
}

fn make_orders(tab: BrowserTab, contractor: Str, due: Str = "2027-03-10") {
  tab.type("From", contractor)
  tab.type("Due day", due)
  tab.click("Make the orders")
}

test "an officer ticks rows on several pages, and orders them for a day that hasn't passed" {
  play(() => {
    tab = elm_street().admin.open_tab("/work?page_size=4")
    tab.click("Pick 1 Elm St, private half")
    tab.click("Next page")
    tab.click("Pick 5 Elm St, street half")
    tab.click("Order 2 ticked")
    expect tab.is_visible("1 to replace, and 1 to inspect.")
    make_orders(tab, "Acme", "2027-02-28")
    expect tab.is_visible("Pick today or a later day. Days go by UTC.")
    make_orders(tab, "Acme")
    expect tab.texts(css("main > header button"))
      == ["Order all 5 with no order", "Untick all", "Order 0 ticked"]
    expect tab.is_disabled("Pick 5 Elm St, street half")
    tab.visit("/work")
    expect tab.texts(css("tbody .contractor")) == ["", "Acme", "", "", "", "Acme", ""]
  })
}

test "an officer on an older screen is told which half is in the way, and can leave it out" {
  play(() => {
    town = elm_street()
    tab = invited("olga", :officer).0.open_tab("/work")
    tab.click("Pick 1 Elm St, private half")
    tab.click("Pick 3 Elm St, private half")
    is_ordered = each(true, false)
    if is_ordered {
      _ = ordered(town.admin, town.acme, town.home(1), :private)
    } else {
      _ = accepted(town.admin, town.acme, town.home(1), replaced(:private))
    }

    wait(each(0s, 15s))  // The page may or may not have heard.
    tab.click("Order 2 ticked")
    make_orders(tab, "Brook")
    problem = if is_ordered { "already has an open order" } else { "has changed since you saw it" }
    expect tab.is_visible("Nothing was ordered. The private half of 1 Elm St {problem}.")
    expect not tab.texts(css("tbody .contractor")).has("Brook")

    tab.click("Leave out 1 Elm St, private half")
    tab.click("Make the orders")
    tab.visit("/work?filter=contractor:{town.brook.id}")
    expect halves_shown(tab) == "3 private"
  })
}

test "ordering all takes the rows with no order that the search and filter leave, on every page" {
  play(() => {
    town = elm_street()
    _ = ordered(town.admin, town.acme, town.home(4), :private)
    tab = town.admin.open_tab("/work?page_size=1&filter=neighborhood:Hill")
    is_searched = each(true, false)
    if is_searched { _ = search(tab, "5 elm street") }
    tab.click("Order all {if is_searched { 2 } else { 3 }} with no order")
    make_orders(tab, "Brook")
    expect not tab.has_text(css("main > header"), "Order all")
    tab.visit("/work?filter=contractor:{town.brook.id}")
    expect halves_shown(tab) == "{if is_searched { "" } else { "4 street, " }}5 street, 5 private"
  })
}

test "ordering all is refused if one of its halves changes while the dialog is open" {
  play(() => {
    town = elm_street()
    tab = town.admin.open_tab("/work")
    tab.click("Order all 7 with no order")
    _ = accepted(town.admin, town.acme, town.home(5), saw(:street, :lead))
    wait(15s)
    make_orders(tab, "Acme")
    expect tab.has_text(css("dialog"), "The street half of 5 Elm St has changed since you saw it.")
    expect tab.texts(css("tbody .order")).all(it => it == "No order")
  })
}

// ## An address's record

test "a record shows who made or cancelled each order and when, and a contractor just its own" {
  play(() => {
    town = elm_street()
    Town { admin, acme, brook, .. } = town
    (five, (olga, _)) = (town.home(5), invited("olga", :officer))
    first = ordered(admin, acme, five, :street)
    wait(1h)
    olga.send(cancelling(first, "No such house"))
    _ = change_address(admin, five, "7 Elm St")
    _ = ordered(olga, brook, five, :street)
    wait(1h)
    _ = accepted(admin, acme, five, saw(:street, :lead))
    _ = ordered(admin, acme, five, :street)

    orders: List<Text> = [
      "Acme: replace the street half, due Mar 10, 2027 Admin ordered it on Mar 1, 2027, 11:00 AM.",
      "Brook: inspect the street half, due Mar 10, 2027 olga ordered it on Mar 1, 2027, 10:00 AM. It was marked done on Mar 1, 2027, 11:00 AM.",
      "Acme: inspect the street half at 5 Elm St, due Mar 10, 2027 Admin ordered it on Mar 1, 2027, 9:00 AM. olga cancelled it on Mar 1, 2027, 10:00 AM: “No such house”",
    ]
    for (client, firm) in [
      (copy admin, ""),
      (copy acme.client, "Acme"),
      (copy brook.client, "Brook"),
    ] {
      tab = client.open_tab("/addresses/{five}")
      expect tab.texts(css(".order-history li > div")) == orders.filter(it => it.starts_with(firm))
      expect tab.texts(css(".order-history button"))
        == if client == admin { ["Cancel", "Reopen"] } else { [] }
    }
  })
}

test "an officer can't remove an address until they've cancelled its order in its record" {
  play(() => {
    town = elm_street()
    _ = ordered(town.admin, town.acme, town.home(5), :street)
    tab = town.admin.open_tab("/addresses/{town.home(5)}")
    tab.click("Remove")
    tab.click("Remove it")
    expect tab.has_text(css("body"), "This address has an open order, so it can't be removed.")
    tab.click("Cancel the order for 5 Elm St, street half")
    tab.type("Why?", "No such house")
    tab.click("Cancel the order")
    tab.click("Remove")
    tab.click("Remove it")
    expect tab.texts(css("tbody .address")).size == 5
  })
}

// ## A large town

test "one press orders the first 1,000 halves, and the next the rest" {
  set_time_limit(5m)
  play(() => {
    (admin, acme) = (signed_in("admin"), hired("Acme", "ann"))
    rows = List.filled_by(700, i => "{i + 1} Elm St,{if i % 7 == 0 { "Hill" } else { "Mill" }}")
    _ = admin.send(Server.imports.addresses("Address,Neighborhood\n{rows.join("\n")}"))
    tab = admin.open_tab("/work?filter=neighborhood:Mill")
    tab.click("Order the first 1,000 of 1,200 with no order")
    make_orders(tab, "Acme")
    first = acme.client.send(Server.our_orders.as_csv()).lines().map(row => Text(row))
    expect first.size == 1001 and first[1000] == "584 Elm St,Mill,Private half,Inspect,2027-03-10,"
    tab.click("Order all 200 with no order")
    make_orders(tab, "Acme")
    expect acme.client.send(Server.our_orders.as_csv()).lines().size == 1201
  })
}
