// Officers take back the cancellation of an order.
import calls
import tasks
import test_tabs { BrowserTab, css }
import extra/data_table { Query }
import server/scenarios { TestClient, kill, start, wait }
import ../share/address { Address }
import ./helpers {
  Town, accepted, add_home, cancelling, change_address, elm_street, invited, ordered, ordering,
  pick_of, remove_home, reopening, replaced, returning, row_of, saw, signed_in,
}
import ./home_record
import ./main { play }
import ./our_orders
import ./shown_order { ShownOrder }

with scenarios

// Olga has ordered 1 Elm's private half replaced and 5 Elm's street half inspected, by Acme.
data Ordered { town: Town, olga: TestClient, replacement: ShownOrder, inspection: ShownOrder }

fn two_orders() -> Ordered {
  (town, (olga, _)) = (elm_street(), invited("olga", :officer))
  Ordered {
    replacement: ordered(olga, town.acme, town.home(1), :private),
    inspection: ordered(olga, town.acme, town.home(5), :street),
    town,
    olga,
  }
}

fn acmes_orders(town: Town) -> List<ShownOrder> {
  town.acme.client.send(Server.our_orders.list(Query {})).rows.map(row => row.order)
}

test "a reopened order is the same one again, and no other order or figure changes" {
  play(() => {
    Ordered { town, olga, replacement, inspection } = two_orders()
    before = town.figures()
    olga.send(cancelling(replacement, "Wrong row"))
    town.admin.send(reopening(replacement))

    [again, other] = acmes_orders(town) else panic("there are two")
    expect ShownOrder { ..again, reopenings: [] } == replacement and other == inspection
    expect again.reopenings.map(it => "{it.cancelled_by}, {it.reason}, {it.by}")
      == ["olga, Wrong row, Admin"]
    expect town.open_orders() == ["Acme replace 1 Elm St private", "Acme inspect 5 Elm St street"]
    expect town.acme.client.send(Server.our_orders.as_csv()).lines().size == 3
    expect olga.send(Server.home_record.get(town.home(1))).orders == [again]
    expect town.figures() == before
      and (before.0.halves_left.best, before.0.halves_left.worst) == (4, 7)
    expect olga.send(reopening(each(replacement, again))) fails e
      and e.message == "That order is no longer cancelled."
  })
}

// Checks that trying changed none of Acme's orders, and gives the reason.
fn refusal(town: Town, order: ShownOrder) -> Text {
  before = acmes_orders(town)
  _ = town.admin.send(reopening(order)) catch calls.CallError(e) {
    expect acmes_orders(town) == before
    return e.message.replace("It can't be reopened. ", "")
  }

  panic("it was reopened")
}

test "an order isn't reopened until its half has no other open order" {
  play(() => {
    Ordered { town, olga, inspection, .. } = two_orders()
    olga.send(cancelling(inspection, "Owner away"))
    other = ordered(olga, each(town.acme, town.brook), town.home(5), :street)
    expect refusal(town, inspection) == "The street half of 5 Elm St has another open order."
    expect row_of(olga, town.home(5), :street)?.order == other

    olga.send(cancelling(other, "Acme had it first."))
    olga.send(reopening(inspection))
    expect row_of(olga, town.home(5), :street)?.order?.id == inspection.id
  })
}

test "an order stays cancelled for as long as accepted lines show its work done" {
  play(() => {
    Ordered { town, olga, replacement, inspection } = two_orders()
    (order, work) = each(
      (replacement, replaced(:private)),
      (inspection, saw(:street, :copper)),
      (inspection, saw(:street, :lead)),
    )
    olga.send(cancelling(order, "Owner away"))
    line = accepted(olga, town.brook, order.home_id, work)
    expect refusal(town, order)
      == "The {order.half.name} half of {order.address} no longer needs that work."

    olga.send(returning(line, "Wrong house."))
    olga.send(reopening(order))
    expect town.open_orders().size == 2
  })
}

test "an order to replace is reopened even if its half has gone back to unknown" {
  play(() => {
    town = elm_street()
    (admin, five) = (town.admin, town.home(5))
    lead = accepted(admin, town.acme, five, saw(:street, :lead))
    order = ordered(admin, town.acme, five, :street)
    admin.send(cancelling(order, "Owner away"))
    admin.send(returning(lead, "No photo."))
    admin.send(reopening(order))
    expect town.open_orders() == ["Acme replace 5 Elm St street"]
  })
}

test "an order isn't reopened if its address is gone or is another, but follows a new spelling" {
  play(() => {
    Ordered { town, olga, inspection, .. } = two_orders()
    olga.send(cancelling(inspection, "Owner away"))
    fate = each("removed", "7 Elm St", "5 Elm Street")
    if fate == "removed" {
      remove_home(olga, town.home(5))
      _ = add_home(olga, "5 Elm St", "Hill")  // which is a new home
    } else {
      _ = change_address(olga, town.home(5), Address.of(fate) else panic("not an address"))
    }

    if fate == "5 Elm Street" {
      olga.send(reopening(inspection))
      again = acmes_orders(town)[1]
      expect again.ending is none and again.address == fate and again.listed_in == "Hill"
    } else {
      expect refusal(town, inspection)
        == "The street half of 5 Elm St is no longer listed under that address."
    }
  })
}

test "of officers who reopen an order and order its half at once, just one succeeds" {
  play(() => {
    Ordered { town, olga, inspection, .. } = two_orders()
    olga.send(cancelling(inspection, "Owner away"))
    making = ordering([pick_of(olga, town.home(5), :street)], town.brook)
    simulate(only: [], () => {
      (first, second, third) = tasks.all(
        () => olga.post_call(reopening(inspection)),
        () => town.admin.post_call(reopening(inspection)),
        () => town.admin.post_call(making),
      )
      expect [first.status(), second.status(), third.status()].sorted() == [200, 400, 400]
      expect acmes_orders(town)[1].reopenings.size == if third.status() == 200 { 0 } else { 1 }
      expect town.open_orders().size == 2
    })
  })
}

test "an order is reopened once and never lost, even if the server crashes or its disk fails" {
  play(() => {
    Ordered { town, olga, inspection, .. } = two_orders()
    olga.send(cancelling(inspection, "Owner away"))
    same_call = olga.with_header("idempotency-key", "k1")
    _ = simulate(() => same_call.post_call(reopening(inspection)))
    expect acmes_orders(town).size == 2
    same_call.send(reopening(inspection))
    expect acmes_orders(town).map(it => (it.ending is none, it.reopenings.size))
      == [(true, 0), (true, 1)]
  })
}

// ## On the screens

const reopen_five = "Reopen Acme's order for 5 Elm St, street half"

fn steps_shown(tab: BrowserTab) -> List<Text> { tab.texts(css(".order-history small")) }

test "an officer reopens an order from the record, and it's overdue if its day has passed"
    with test_tabs {
  play(() => {
    Ordered { town, olga, inspection, .. } = two_orders()
    olga.send(cancelling(inspection, "Owner away"))
    wait(19 * 24h)
    tab = signed_in("admin").open_tab("/")
    expect tab.is_visible("1 overdue order")
    tab.visit("/addresses/{town.home(5)}")
    tab.click(reopen_five)
    expect steps_shown(tab).last() == "Admin reopened it on Mar 20, 2027, 9:00 AM."
    expect tab.texts(css(".order-history :is(.badge, button)")) == ["Overdue", "Cancel"]

    tab.click("Remove")
    tab.click("Remove it")
    expect tab.has_text(css("body"), "This address has an open order, so it can't be removed.")
    tab.visit("/")
    tab.click("2 overdue orders")
    expect tab.texts(css("tbody .order"))
      == ["Replace Overdue Due Mar 10, 2027", "Inspect Overdue Due Mar 10, 2027"]
  })
}

test "a reopening from an older screen is refused, and every step is kept in order" with test_tabs {
  play(() => {
    Ordered { town, olga, inspection, .. } = two_orders()
    record = "/addresses/{town.home(5)}"
    olga.send(cancelling(inspection, "Owner away"))
    tab = town.admin.open_tab(record)
    tab.set_network(:offline)  // so that it doesn't hear of what Olga does
    wait(1m)
    olga.send(reopening(inspection))
    olga.send(cancelling(acmes_orders(town)[1], "Dog in the yard"))
    expect refusal(town, inspection) == "That order has been reopened since you saw it."
    expect steps_shown(tab).size == 2
    tab.click(reopen_five)
    tab.set_network(:ok)
    wait(5s)
    expect tab.has_text(css("body"), "That order has been reopened since you saw it.")
    expect town.open_orders().size == 1

    wait(1m)
    tab.reload()
    tab.click(reopen_five)
    kill()
    start([])
    for client in [olga, town.admin, town.acme.client] {
      expect steps_shown(client.open_tab(record)) == [
        "olga ordered it on Mar 1, 2027, 9:00 AM.",
        "olga cancelled it on Mar 1, 2027, 9:00 AM: “Owner away”",
        "olga reopened it on Mar 1, 2027, 9:01 AM.",
        "olga cancelled it on Mar 1, 2027, 9:01 AM: “Dog in the yard”",
        "Admin reopened it on Mar 1, 2027, 9:02 AM.",
      ]
    }

    expect town.brook.client.open_tab(record).count(css(".order-history")) == 0
  })
}

test "a cancellation from an older screen doesn't undo a reopening" with test_tabs {
  play(() => {
    Ordered { town, olga, inspection, .. } = two_orders()
    tab = town.admin.open_tab(each("/work", "/addresses/{town.home(5)}"))
    tab.click("Cancel the order for 5 Elm St, street half")
    tab.type("Why?", "Owner away")
    tab.set_network(:offline)
    olga.send(cancelling(inspection, "Owner away"))
    olga.send(reopening(inspection))
    expect town.admin.send(cancelling(inspection, "Owner away")) fails e
      and e.message == "That order has been reopened since you saw it."

    tab.set_network(:ok)  // The page catches up, behind its dialog.
    wait(15s)
    tab.click("Cancel the order")
    expect town.open_orders().size == 2
    tab.click("Cancel the order")
    expect town.open_orders().size == 1
  })
}

test "a contractor's people have no button to reopen an order, and their request is refused"
    with test_tabs {
  play(() => {
    Ordered { town, olga, inspection, .. } = two_orders()
    olga.send(cancelling(inspection, "Owner away"))
    for crew in [town.acme, town.brook] {
      for path in ["/orders", "/addresses/{town.home(5)}"] {
        expect not crew.client.open_tab(path).screen().contains("Reopen")
      }

      expect crew.client.send(reopening(inspection)) fails e and e.kind is :forbidden
    }
  })
}

test "a reopened order can be done, which is final and keeps its steps" with test_tabs {
  play(() => {
    Ordered { town, olga, inspection, .. } = two_orders()
    olga.send(cancelling(inspection, "Owner away"))
    olga.send(reopening(inspection))
    copper = accepted(olga, town.acme, town.home(5), saw(:street, :copper))
    tab = olga.open_tab("/addresses/{town.home(5)}")
    expect tab.texts(css(".order-history :is(.badge, button)")) == ["Done"]
    expect steps_shown(tab)[1..] == [
      "olga cancelled it on Mar 1, 2027, 9:00 AM: “Owner away”",
      "olga reopened it on Mar 1, 2027, 9:00 AM.",
      "It was marked done on Mar 1, 2027, 9:00 AM.",
    ]

    olga.send(returning(copper, "Wrong house."))
    expect refusal(town, acmes_orders(town)[1]) == "That order is no longer cancelled."
  })
}

test "a contractor still sees every step of a reopened order once its address has been removed"
    with test_tabs {
  play(() => {
    Ordered { town, olga, inspection, .. } = two_orders()
    olga.send(cancelling(inspection, "Owner away"))
    olga.send(reopening(inspection))
    olga.send(cancelling(acmes_orders(town)[1], "No such house"))
    remove_home(olga, town.home(5))
    expect town.acme.client.open_tab("/orders").texts(css("tbody .remarks small"))[1..] == [
      "olga cancelled it on Mar 1, 2027, 9:00 AM: “Owner away”",
      "olga reopened it on Mar 1, 2027, 9:00 AM.",
      "olga cancelled it on Mar 1, 2027, 9:00 AM: “No such house”",
    ]
  })
}
