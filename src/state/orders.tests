import calls { Seen }
import time
import ../../share/job { Job }
import ../../share/status { Status }
import ../helpers { replaced, saw }
import ../order { Reopening }
import ../review { Returning }
import ../warnings { Clearing }

test "only an officer makes an order" {
  user = each("olga", "ann", "")
  broken =
    broken_by(user, elm_with([]), db => put_order(edit db, Order { ..inspection(), by: user }))
  expect if user == "olga" { broken == "" } else { broken.contains("only an officer") }
}

test "lead is only ordered replaced, an unknown half inspected, and a clear one neither" {
  (work, due_job) = each<(Work, Job?)>(
    (saw(:street, :lead), some(Job.replace)),
    (saw(:private, :lead), some(Job.inspect)),
    (saw(:street, :copper), none),
    (replaced(:street), none),
  )
  job = each(Job.all)
  broken =
    broken_by("olga", elm_with([work]), db => put_order(edit db, Order { ..inspection(), job }))
  expect if job == due_job { broken == "" } else { broken.contains("work that's left") }
}

test "each part of a new order is true" {
  for made in [
    Order { ..inspection(), home_id: "oak" },
    Order { ..inspection(), address: "2 Elm St" },
    Order { ..inspection(), half: :private },
    Order { ..inspection(), due: time.date(now - 24h) },
    Order { ..inspection(), by: "oscar" },
    Order { ..inspection(), at: now - 1s },
    Order { ..inspection(), ending: :done(now) },
    reopened(),
  ] {
    expect broken_by("olga", elm_with([]), db => put_order(edit db, made)).contains("new order")
  }

  expect broken_by("olga", elm_with([]), db => put_order(edit db, inspection(), "nobody"))
    .contains("new order")
}

fn cancelled() -> Order {
  Order { ..inspection(), ending: :cancelled("olga", now, "Why?") }
}

test "an open order only changes by being done or cancelled, and that's truly recorded" {
  var before = elm_with([])
  put_order(edit before, inspection())
  expect broken_by("olga", before, db => put_closed(edit db, cancelled())) == ""
  expect broken_by("ann", before, db => put_closed(edit db, cancelled()))
    .contains("only an officer")
  for broken in [
    broken_by("olga", before, db => db.open_orders.remove(elm_street)),
    broken_by("olga", before, db => put_order(edit db, Order { ..inspection(), id: "second" })),
    broken_by("olga", before, db => put_order(edit db, Order {
      ..inspection(),
      due: time.date(now + 24h),
    })),
    broken_by("olga", before, db => put_closed(edit db, cancelled(), "brook")),
    broken_by("olga", before, db => put_closed(edit db, inspection())),
    broken_by("olga", before, db => put_closed(edit db, Order {
      ..cancelled(),
      address: "2 Elm St",
    })),
    broken_by("olga", before, db => put_closed(edit db, Order {
      ..inspection(),
      ending: :done(now),
    })),
    broken_by("olga", before, db => put_closed(edit db, Order {
      ..inspection(),
      ending: :cancelled("oscar", now, "Why?"),
    })),
    broken_by("olga", before, db => put_closed(edit db, Order {
      ..inspection(),
      ending: :cancelled("olga", now - 1s, "Why?"),
    })),
    broken_by(
      "olga",
      before,
      db => db.closed_orders.put(first_closed, Private("acme", cancelled())),
    ),
    broken_by("olga", elm_with([]), db => put_closed(edit db, cancelled())),
  ] {
    expect broken.contains("only changes by")
  }
}

test "an order that has ended is never removed or rewritten" {
  var before = elm_with([])
  put_closed(edit before, each(cancelled(), Order { ..inspection(), ending: :done(now) }))
  expect broken_by("olga", before, db => db.closed_orders.clear()).contains("final")
  expect broken_by("olga", before, db => put_closed(edit db, inspection())) != ""
}

fn reopening(reason: order.Reason = "Why?") -> Reopening {
  Reopening { cancelled_by: "olga", cancelled_at: now, reason, by: "olga", at: now }
}

fn reopened(reopenings: List<Reopening> = [reopening()]) -> Order {
  Order { ..inspection(), reopenings }
}

fn put_back(edit db: State, open: Order, contractor_id: Str = "acme") {
  db.closed_orders.remove(first_closed)
  put_order(edit db, open, contractor_id)
}

test "an officer reopens the same order, and its cancellations and reopenings are all kept" {
  (earlier, latest) = (reopening("Earlier."), reopening())
  var before = elm_with([])
  put_closed(edit before, Order { ..cancelled(), reopenings: [earlier] })
  open = reopened([earlier, latest])
  expect broken_by("olga", before, db => put_back(edit db, open)) == ""
  expect broken_by("ann", before, db => put_back(edit db, open)).contains("only an officer")
  expect broken_by("olga", before, db => put_back(edit db, open, "brook")).contains("reopened")
  expect broken_by("olga", before, db => put_order(edit db, open)).contains("reopened")
  for wrong in [
    Order { ..open, id: "second" },
    Order { ..open, job: :replace },
    Order { ..open, due: time.date(now + 24h) },
    Order { ..open, by: "oscar" },
    Order { ..open, address: "1 Elm Street" },
    Order { ..open, ending: cancelled().ending },
    reopened([]),
    reopened([earlier]),
    reopened([latest]),
    reopened([latest, earlier]),
    reopened([latest, latest]),
    reopened([earlier, reopening("Another reason.")]),
    reopened([earlier, Reopening { ..latest, cancelled_by: "oscar" }]),
    reopened([earlier, Reopening { ..latest, cancelled_at: now - 1s }]),
    reopened([earlier, Reopening { ..latest, by: "oscar" }]),
    reopened([earlier, Reopening { ..latest, at: now - 1s }]),
  ] {
    expect broken_by("olga", before, db => put_back(edit db, wrong)).contains("reopened")
  }

  put_back(edit before, open)
  expect broken_by("olga", before, db => put_closed(edit db, cancelled())).contains("only changes")
}

test "an order isn't reopened if it was done, or if its half or its address has moved on" {
  change = each("none", "done", "inspected", "ordered", "removed", "moved", "another goes too")
  var before = elm_with(if change == "inspected" { [saw(:street, :lead)] } else { [] })
  put_closed(edit before, cancelled())
  second = Order { ..inspection(), id: "second" }
  match change {
    "done" => put_closed(edit before, Order { ..inspection(), ending: :done(now) })
    "ordered" => put_order(edit before, second)
    "removed" => before.homes.remove("elm")
    "moved" => before.homes.put("elm", Home { address: "2 Elm St", neighborhood: "Mill" })
    "another goes too" => before.closed_orders.put(
      keys.of_closed(elm_street, "second"),
      Private("acme", Order { ..second, ending: :done(now) }),
    )
    else => {}
  }

  address = before.homes.get("elm")?.address else "1 Elm St"
  broken = broken_by("olga", before, db => {
    db.closed_orders.clear()
    put_order(edit db, Order { ..reopened(), address })
  })

  expect if change == "none" { broken == "" } else { broken.contains("reopened") }
}

test "no order stays open once an acceptance or a return has done its work" {
  (lead, copper) = (saw(:street, :lead), saw(:street, :copper))
  (job, work, status, is_done) = each<(Job, List<Work>, Status, Bool)>(
    (:inspect, [lead], :accepted, true),
    (:inspect, [copper], :accepted, true),
    (:inspect, [saw(:street, :unknown)], :accepted, false),
    (:replace, [replaced(:street), lead], :accepted, true),
    (:replace, [saw(:street, :galvanized), lead], :accepted, false),
    (:replace, [lead, copper], :returned, true),
    (:replace, [lead], :returned, false),
  )
  var before = elm_with(work)
  put_order(edit before, Order { ..inspection(), job })
  if status is :accepted {
    before.put_line("0", "acme", Line { ..draft_by("ann", work[0]), status: :waiting })
  }

  var after = copy before
  move(edit after, "0", status)
  warning = Clearing { half: :street, finishes_home: false }
  after.sightings.put("olga", sightings.of_return(Seen.of(Returning {
    version: version_in(before, "0"),
    warning,
  })))

  left_open = broken_by("olga", before, db => { db = copy after })
  put_closed(edit after, Order { ..inspection(), job, ending: :done(now) })
  closed = broken_by("olga", before, db => { db = copy after })
  if is_done {
    expect left_open.contains("stays open") and closed == ""
  } else {
    expect left_open == "" and closed.contains("only changes by")
  }
}
