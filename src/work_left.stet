// The officers' list of the halves that aren't clear, with the most urgent first.
import fields
import time
import extra/data_table { Query, ServerPage }
import server/backend { Now, Staff, User }
import ../share/address
import ../share/batch { max_batch }
import ../share/pipe { Condition, Half, Pipe }
import ../share/urgency { Group }
import ./access
import ./access { Viewer }
import ./filters
import ./homes
import ./homes { HomeRow }
import ./on_record
import ./orders { Pick }
import ./shown_order
import ./shown_order { ShownOrder }
import ./sorting
import ./state { State }

// `days_since` is for a partial replacement, and counts from the day that the other half was
// replaced.
pub data HalfRow {
  pick: Pick,
  neighborhood: Text,
  group: Group,
  days_since: Int?,
  has_waiting_line: Bool,
  has_returned_line: Bool,
  order: ShownOrder?,  // the one that's open
}

pub HalfRow is fields.Fields

// A clear half is in no group. The first row that matches wins.
table group_for(own: Condition, other: Condition) -> Group? {
  :replaced or :lead_free | _                  => none
  :lead                   | :replaced          => some(:partial)
  :lead                   | _                  => some(:lead)
  :unknown                | :lead or :replaced => some(:suspect)
  :unknown                | _                  => some(:unknown)
}

fn group_of(pipe: Pipe, half: Half) -> Group? {
  group_for(pipe.condition(half), pipe.condition(half.other()))
}

pub fn rows(db: State, viewer: Viewer, today: time.Date) -> List<HalfRow> {
  // No half that needs a crew is left out, and no clear one is listed.
  claim every id: Text {
    every half: Half {
      if db.homes.row(id) is not none and not on_record.condition(db, id, half).is_clear {
        any row in result { row.pick.home_id == id and row.pick.half == half }
      }
    }
  }

  claim every row in result { is_true_to_record(db, row) }
  claim every i in 1..result.size { Int(result[i - 1].group) <= Int(result[i].group) }

  listed = homes.rows(db, viewer)
  left =
    listed.flat_map(home => Half.all.filter_map(half => row_for(db, viewer, home, half, today)))
  prove every id: Text {
    db.homes.row(id) is none or any home in listed { home.id == id }
  }

  prove every home in listed {
    every half: Half {
      if row_for(db, viewer, home, half, today) is some(row) { left.has(row) }
    }
  }

  // The sort is stable, so ties stay in the address list's order.
  left.sorted_by(row => (Int(row.group), -(row.days_since else 0)))
}

spec fn is_true_to_record(db: State, row: HalfRow) -> Bool {
  Pick { home_id, half, condition, .. } = row.pick
  other = on_record.condition(db, home_id, if half is :street { :private } else { :street })
  condition == on_record.condition(db, home_id, half) and match row.group {
    :partial => condition is :lead and other is :replaced
    :lead => condition is :lead and other is not :replaced
    :suspect => condition is :unknown and other is :lead | :replaced
    :unknown => condition is :unknown and other is :unknown | :lead_free
  }
}

fn row_for(db: State, viewer: Viewer, home: HomeRow, half: Half, today: time.Date) -> HalfRow? {
  claim (result is none) == home.pipe.condition(half).is_clear
  claim if result is some(row) {
    (row.pick.home_id, row.pick.half) == (home.id, half)
      and (home.pipe != on_record.pipe(db, home.id) or is_true_to_record(db, row))
  }

  group = try group_of(home.pipe, half)
  lines = access.lines_at(db, viewer, home.id).filter(it => it.line.entry.work.half == half)
  HalfRow {
    pick: Pick {
      home_id: home.id,
      address: home.address,
      half,
      condition: home.pipe.condition(half),
    },
    neighborhood: home.neighborhood,
    group,
    days_since: if group is :partial {
      some(days_since_replaced(db, viewer, home.id, half.other(), today))
    } else {
      none
    },
    has_waiting_line: lines.any(it => it.line.status is :waiting),
    has_returned_line: lines.any(it => it.line.status is :returned),
    order: access.open_order_on(db, viewer, home.id, half)
      .map(found => shown_order.one(db, viewer, found, today)),
  }
}

// This is -1 if the work was done where the day is ahead of UTC's.
fn days_since_replaced(
  db: State,
  viewer: Viewer,
  home_id: Str,
  half: Half,
  today: time.Date,
) -> Int {
  dug = access.accepted_work(db, viewer, home_id)
      .first_where(it => it.half == half and it.is_replaced)
    else panic("a replaced half has a replacement")
  Int(today.day_number()) - dug.day.day_number()
}

// `unordered` counts the rows with no order that the search and filter leave, on every page, and
// `next_batch` is the first of those. They come with the page, so that they're as the officer saw
// them.
pub data Listing { page: ServerPage<HalfRow>, unordered: Int, next_batch: List<Pick> }

export query list(staff: Staff, db: State, now: Now, query: Query) -> Listing {
  filters.check_size(query)
  var found = rows(db, access.viewer(db, User.of_staff(staff)), time.date(now))
  filters.keep_checked(edit found, query.filter_values("neighborhood"), row => row.neighborhood)
  filters.keep_checked(edit found, query.filter_values("group"), row => row.group.name)
  filters.keep_checked(
    edit found,
    query.filter_values("contractor"),
    row => row.order?.contractor_id else "",
  )
  filters.keep_checked(edit found, query.filter_values("order"), row => match row.order {
    none => "none"
    some(open) => if open.is_overdue { "overdue" } else { "open" }
  })

  if not query.search.is_blank() {
    found.retain(row => address.matches(row.pick.address, query.search))
  }

  unordered = found.filter(row => row.order is none)
  Listing {
    page: query.page_of(found),
    unordered: unordered.size,
    next_batch: unordered[..min(unordered.size, max_batch)].map(row => row.pick),
  }
}

// What the overview tells an officer.
pub data Urgent { partial_replacements: Int, overdue_orders: Int }

export query urgent(staff: Staff, db: State, now: Now) -> Urgent {
  viewer = access.viewer(db, User.of_staff(staff))
  pipes = access.homes_by_id(db, viewer)
    .map(((id, _)) => sorting.pipe_shown_by(access.accepted_work(db, viewer, id)))
  Urgent {
    partial_replacements: pipes.count(
      pipe => Half.all.any(half => group_of(pipe, half) == :partial)
    ),
    overdue_orders: access.open_orders(db, viewer).count(it => it.order.is_overdue(time.date(now))),
  }
}
