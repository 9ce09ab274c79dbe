// Officers take back the cancellation of an order.
import calls { Edit, Seen }
import tasks
import extra/data_table { Query }
import server/scenarios { TestClient }
import ../share/address { Address }
import ./home_record
import ./homes { Place }
import ./main { play }
import ./orders { cancelling, ordered, ordering, pick_of, reopening, row_of }
import ./our_orders
import ./people { invited }
import ./review { accepted, returning }
import ./shown_order { ShownOrder }
import ./sorting { replaced, saw }
import ./work_left { ElmStreet, elm_street }

with scenarios

// Olga has ordered 1 Elm's private half replaced and 5 Elm's street half inspected, by Acme.
data Ordered { town: ElmStreet, olga: TestClient, replacement: ShownOrder, inspection: ShownOrder }

fn two_orders() -> Ordered {
  (town, (olga, _)) = (elm_street(), invited("olga", :officer))
  Ordered {
    replacement: ordered(olga, town.acme, town.home(1), :private),
    inspection: ordered(olga, town.acme, town.home(5), :street),
    town,
    olga,
  }
}

fn acmes_orders(town: ElmStreet) -> List<ShownOrder> {
  town.acme.client.send(Server.our_orders.list(Query {})).rows.map(row => row.order)
}

test "a reopened order is the same one again, and no other order or figure changes" {
  play(() => {
    Ordered { town, olga, replacement, inspection } = two_orders()
    before = town.figures()
    olga.send(cancelling(replacement, "Wrong row"))
    town.admin.send(reopening(replacement))

    [again, other] = acmes_orders(town) else panic("there are two")
    expect ShownOrder { ..again, reopenings: [] } == replacement and other == inspection
    expect again.reopenings.map(it => "{it.cancelled_by}, {it.reason}, {it.by}")
      == ["olga, Wrong row, Admin"]
    expect town.open_orders() == ["Acme replace 1 Elm St private", "Acme inspect 5 Elm St street"]
    expect town.acme.client.send(Server.our_orders.as_csv()).lines().size == 3
    expect olga.send(Server.home_record.get(town.home(1))).orders == [again]
    expect town.figures() == before
      and (before.0.halves_left.best, before.0.halves_left.worst) == (4, 7)
    expect olga.send(reopening(each(replacement, again))) fails e
      and e.message == "That order is no longer cancelled."
  })
}

// Checks that trying changed none of Acme's orders, and gives the reason.
fn refusal(town: ElmStreet, order: ShownOrder) -> Text {
  before = acmes_orders(town)
  _ = town.admin.send(reopening(order)) catch calls.CallError(e) {
    expect acmes_orders(town) == before
    return e.message.replace("It can't be reopened. ", "")
  }

  panic("it was reopened")
}

test "it waits until its half has no other open order" {
  play(() => {
    Ordered { town, olga, inspection, .. } = two_orders()
    olga.send(cancelling(inspection, "Owner away"))
    other = ordered(olga, each(town.acme, town.brook), town.home(5), :street)
    expect refusal(town, inspection) == "The street half of 5 Elm St has another open order."
    expect row_of(olga, town.home(5), :street)?.order == other

    olga.send(cancelling(other, "Acme had it first."))
    olga.send(reopening(inspection))
    expect row_of(olga, town.home(5), :street)?.order?.id == inspection.id
  })
}

test "it stays cancelled for as long as accepted lines show its work done" {
  play(() => {
    Ordered { town, olga, replacement, inspection } = two_orders()
    (order, work) = each(
      (replacement, replaced(:private)),
      (inspection, saw(:street, :copper)),
      (inspection, saw(:street, :lead)),
    )
    olga.send(cancelling(order, "Owner away"))
    line = accepted(olga, town.brook, order.home_id, work)
    expect refusal(town, order)
      == "The {order.half.name} half of {order.address} no longer needs that work."

    olga.send(returning(line, "Wrong house."))
    olga.send(reopening(order))
    expect town.open_orders().size == 2
  })
}

test "an order to replace is reopened even if its half has gone back to unknown" {
  play(() => {
    town = elm_street()
    (admin, five) = (town.admin, town.home(5))
    lead = accepted(admin, town.acme, five, saw(:street, :lead))
    order = ordered(admin, town.acme, five, :street)
    admin.send(cancelling(order, "Owner away"))
    admin.send(returning(lead, "No photo."))
    admin.send(reopening(order))
    expect town.open_orders() == ["Acme replace 5 Elm St street"]
  })
}

test "it isn't reopened if its address is gone or is another, but follows a new spelling" {
  play(() => {
    Ordered { town, olga, inspection, .. } = two_orders()
    olga.send(cancelling(inspection, "Owner away"))
    was = Place { address: "5 Elm St", neighborhood: "Hill" }
    fate = each("removed", "7 Elm St", "5 Elm Street")
    if fate == "removed" {
      olga.send(Server.homes.remove(town.home(5), Seen.of(was)))
      _ = olga.send(Server.homes.add(was))  // which is a new home
    } else {
      address = Address.of(fate) else panic("not an address")
      _ = olga.send(Server.homes.change(town.home(5), Edit.of(was, Place { ..was, address })))
    }

    if fate == "5 Elm Street" {
      olga.send(reopening(inspection))
      again = acmes_orders(town)[1]
      expect again.ending is none and again.address == fate and again.neighborhood == "Hill"
    } else {
      expect refusal(town, inspection)
        == "The street half of 5 Elm St is no longer listed under that address."
    }
  })
}

test "of officers who reopen an order and order its half at once, just one succeeds" {
  play(() => {
    Ordered { town, olga, inspection, .. } = two_orders()
    olga.send(cancelling(inspection, "Owner away"))
    making = ordering([pick_of(olga, town.home(5), :street)], town.brook)
    simulate(only: [], () => {
      (first, second, third) = tasks.all(
        () => olga.post_call(reopening(inspection)),
        () => town.admin.post_call(reopening(inspection)),
        () => town.admin.post_call(making),
      )
      expect [first.status(), second.status(), third.status()].sorted() == [200, 400, 400]
      expect acmes_orders(town)[1].reopenings.size == if third.status() == 200 { 0 } else { 1 }
      expect town.open_orders().size == 2
    })
  })
}

test "an order is reopened once and never lost, even if the server crashes or its disk fails" {
  play(() => {
    Ordered { town, olga, inspection, .. } = two_orders()
    olga.send(cancelling(inspection, "Owner away"))
    same_call = olga.with_header("idempotency-key", "k1")
    _ = simulate(() => same_call.post_call(reopening(inspection)))
    expect acmes_orders(town).size == 2
    same_call.send(reopening(inspection))
    expect acmes_orders(town).map(it => (it.ending is none, it.reopenings.size))
      == [(true, 0), (true, 1)]
  })
}
