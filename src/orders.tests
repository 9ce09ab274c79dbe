import calls { Seen }
import tasks
import extra/data_table { Query }
import server/scenarios
import ./helpers {
  Crew, Town, accept_anyway, accepted, cancelling, change_address, change_neighborhood, elm_street,
  handed_in, invited, ordered, ordering, remove_home, replaced, returning, row_of, saw,
}
import ./homes { Place }
import ./lines { Version }
import ./main { play }
import ./our_orders
import ./review
import ./warnings { Clearing }

with scenarios

test "lead is ordered replaced and an unknown half inspected, and no figure changes" {
  play(() => {
    town = elm_street()
    (before, picks) = (town.figures(), [town.pick(1, :private), town.pick(5, :street)])
    expect town.admin.send(ordering(picks, town.acme, "2027-02-28")) fails e and e.field == "due"
    expect town.acme.client.send(ordering(picks, town.acme)) fails e and e.kind is :forbidden
    expect town.admin.send(ordering(picks, Crew { ..town.acme, id: "nobody" })) fails e
      and e.field == "contractor_id"
    town.admin.send(ordering(picks, town.acme, each("2027-03-01", "2027-03-10")))
    expect town.open_orders() == ["Acme replace 1 Elm St private", "Acme inspect 5 Elm St street"]
    expect town.figures() == before
      and (before.0.halves_left.best, before.0.halves_left.worst) == (4, 7)
  })
}

test "nothing is ordered if any picked half is taken or has changed, and each such half is named" {
  play(() => {
    town = elm_street()
    Town { admin, acme, brook, .. } = town
    picks = [
      town.pick(1, :private), town.pick(3, :private), town.pick(4, :private), town.pick(5, :street),
    ]
    _ = ordered(admin, acme, town.home(1), :private)
    _ = accepted(admin, acme, town.home(4), saw(:private, each(:lead, :copper)))
    if each(true, false) {
      remove_home(admin, town.home(5))
    } else {
      _ = change_address(admin, town.home(5), "5 Oak St")
    }

    expect admin.send(ordering(picks, brook)) fails e
      and e.message
        == [
          "Nothing was ordered.",
          "The private half of 1 Elm St already has an open order.",
          "The private half of 4 Elm St has changed since you saw it.",
          "The street half of 5 Elm St is no longer listed under that address.",
        ].join(" ")
    expect town.open_orders() == ["Acme replace 1 Elm St private"]
  })
}

test "a request can't order a half twice, or one that's clear" {
  play(() => {
    town = elm_street()
    lead = town.pick(3, :private)
    for other in [
      lead,
      Pick { ..lead, half: :street },
      Pick { ..lead, half: :street, condition: :lead_free },
    ] {
      expect town.admin.send(ordering([copy lead, other], town.acme)) fails e and e.kind is :invalid
    }

    expect town.open_orders().is_empty()
  })
}

test "of two officers who order one half at once, just one succeeds" {
  play(() => {
    town = elm_street()
    (olga, _) = invited("olga", :officer)
    (shared, own) = (town.pick(1, :private), town.pick(3, :private))
    simulate(only: [], () => {
      replies = tasks.all(
        () => town.admin.post_call(ordering([copy shared], town.acme)),
        () => olga.post_call(ordering([copy own, copy shared], town.brook)),
      )
      expect (replies.0.status(), replies.1.status(), town.open_orders().size) is (200, 400, 1)
        | (400, 200, 2)
    })
  })
}

test "halves are ordered once and together, even if the server crashes or its disk fails" {
  play(() => {
    town = elm_street()
    same_call = town.admin.with_header("idempotency-key", "k1")
    making = ordering([town.pick(1, :private), town.pick(5, :street)], town.acme)
    _ = simulate(() => same_call.post_call(making))
    expect town.open_orders().size is 0 | 2
    same_call.send(making)
    expect town.acme.client.send(Server.our_orders.list(Query {})).total == 2
  })
}

test "an open order keeps its address, though not its neighborhood" {
  play(() => {
    town = elm_street()
    (admin, five) = (town.admin, town.home(5))
    _ = ordered(admin, town.acme, five, each(Half.all))
    expect remove_home(admin, five) fails e
      and e.message == "This address has an open order, so it can't be removed."
    expect change_address(admin, five, "7 Elm St") fails e
      and e.message == "This address has an open order, so it can't be changed."
    expect change_neighborhood(admin, five, "Mill")
      == Place { address: "5 Elm St", neighborhood: "Mill" }
  })
}

// ## Done and cancelled

test "an inspection is done once an accepted line makes the half out, whoever's it is" {
  play(() => {
    town = elm_street()
    (admin, five, crew) = (town.admin, town.home(5), each(town.acme, town.brook))
    order = ordered(admin, town.acme, five, :street)
    _ = accepted(admin, crew, five, saw(:street, :unknown))
    lead = handed_in(crew, five, saw(:street, :lead))
    expect row_of(admin, five, :street) is some(row) and row.order == order and row.has_waiting_line

    _ = accept_anyway(admin, crew, lead)
    expect town.open_orders().is_empty()
    expect Half.all.filter_map(half => row_of(admin, five, half)?.group.name) == ["lead", "suspect"]
    expect admin.send(cancelling(order, "Too late.")) fails e
      and e.message.contains("no longer open")
  })
}

test "an order to replace stays open until its half is clear, even if a return is what clears it" {
  play(() => {
    town = elm_street()
    (admin, five) = (town.admin, town.home(5))
    lead = accepted(admin, town.brook, five, saw(:street, :lead))
    order = ordered(admin, town.acme, five, :street)
    _ = accepted(
      admin,
      town.acme,
      five,
      each(saw(:street, :copper), replaced(:street, "2027-02-09")),
    )
    expect row_of(admin, five, :street)?.order == order

    admin.send(returning(lead, "Wrong house.", Clearing { half: :street, finishes_home: false }))
    expect admin.send(cancelling(order, "Too late.")) fails e
      and e.message.contains("no longer open")
  })
}

test "an order to replace stays open if its half goes back to unknown, or has copper beside lead" {
  play(() => {
    town = elm_street()
    Town { admin, acme, .. } = town
    five = town.home(5)
    first = accepted(admin, acme, five, saw(:street, :galvanized))
    order = ordered(admin, acme, five, :street)
    admin.send(returning(first, "Wrong house."))
    expect row_of(admin, five, :street) is some(row)
      and row.order == order
      and row.pick.condition is :unknown

    acme.client.send(Server.lines.withdraw(Seen.of(Version {
      ..first,
      status: :returned,
      steps: 3,
    })))

    copper = handed_in(acme, five, saw(:street, :copper, "2027-02-03"))
    lead = handed_in(acme, five, saw(:street, :lead, "2027-02-01"))
    dug = handed_in(acme, five, replaced(:street, "2027-02-02"))
    expect admin.send(Server.review.accept(Seen.of([copper, lead]), [])) fails e
      and e.message.contains("a warning that you haven't seen")
    for line in [lead, copper] {
      expect row_of(admin, five, :street)?.order == order
      _ = accept_anyway(admin, acme, line)
    }

    expect row_of(admin, five, :street)?.order == order
    admin.send(Server.review.accept(Seen.of([dug]), []))
    expect admin.send(cancelling(order, "Too late.")) fails e
      and e.message.contains("no longer open")
  })
}

test "an officer cancels just the order that they saw, which frees its half and its address" {
  play(() => {
    town = elm_street()
    (admin, five) = (town.admin, town.home(5))
    first = ordered(admin, town.acme, five, :street)
    expect town.acme.client.send(cancelling(first, "Busy.")) fails e and e.kind is :forbidden
    admin.send(cancelling(first, "Acme is busy."))

    second = ordered(admin, town.brook, five, :street)
    expect admin.send(cancelling(first, "Again.")) fails e and e.message.contains("no longer open")
    expect town.open_orders() == ["Brook inspect 5 Elm St street"]
    admin.send(cancelling(second, "No such house"))
    remove_home(admin, five)
  })
}

test "a half that's cleared just as it's ordered is left with no open order" {
  play(() => {
    town = elm_street()
    (olga, _) = invited("olga", :officer)
    (pick, copper) =
      (town.pick(5, :street), handed_in(town.acme, town.home(5), saw(:street, :copper)))
    simulate(only: [], () => {
      (making, accepting) = tasks.all(
        () => town.admin.post_call(ordering([copy pick], town.acme)),
        () => olga.post_call(Server.review.accept(Seen.of([copy copper]), [])),
      )
      expect making.status() is 200 | 400 and accepting.status() == 200
      olga.send(returning(Version { ..copper, status: :accepted, steps: 2 }, "Wrong house."))
      expect town.open_orders().is_empty()
    })
  })
}
