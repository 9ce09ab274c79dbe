// A contractor's own orders, on a screen or as a sheet for a crew.
import csv
import fields
import time
import extra/data_table { Query, ServerPage }
import server/backend { Now, User }
import ../share/address
import ../share/status { Status }
import ./access
import ./access { ReadableOrder, Viewer }
import ./order { Order }
import ./shown_order
import ./shown_order { ShownOrder }
import ./state { State }

// `our_lines` is empty unless the order is open.
pub data OrderRow { order: ShownOrder, our_lines: List<Status> }

pub OrderRow is fields.Fields

// The open ones come first, and then the rest, with the latest to end first.
export query list(user: User, db: State, now: Now, query: Query) -> ServerPage<OrderRow> {
  viewer = access.order_taker(db, user)
  closed = access.closed_orders(db, viewer)
    .sorted_by(it => it.order.ending?.at() else panic("a closed order has ended"))
    .reversed()
  var found = by_due_day(db, viewer) + closed
  if not query.search.is_blank() {
    found.retain(it => address.matches(it.order.address, query.search))
  }

  page = query.page_of(found)
  ServerPage {
    rows: page.rows.map(it => OrderRow {
      order: shown_order.one(db, viewer, it, time.date(now)),
      our_lines: if it.order.ending is none { our_lines(db, viewer, it.order) } else { [] },
    }),
    total: page.total,
    query: page.query,
  }
}

// Gives the open orders. A day's are in the order in which a crew would walk them.
fn by_due_day(db: State, viewer: Viewer) -> List<ReadableOrder> {
  access.open_orders(db, viewer)
    .map(it => ((it.order.due, address.walking_order(it.order.address), Int(it.order.half)), it))
    .sorted_by(((place, _)) => place)
    .map(((_, found)) => found)
}

// Says which of these statuses the viewer's lines about the order's half have, so that a crew
// doesn't go twice.
fn our_lines(db: State, viewer: Viewer, order: Order) -> List<Status> {
  claim if viewer.contractor_id is some(own) {
    every status: Status {
      result.has(status)
        == (status is :draft | :waiting | :returned and any id: Text {
          db.lines.row(id)?.owner == own
            and db.line(id) is some(line)
            and (line.entry.home_id, line.entry.work.half, line.status)
              == (order.home_id, order.half, status)
        })
    }
  }

  lines = access.lines_at(db, viewer, order.home_id)
  [Status.draft, :waiting, :returned].filter(
    status => lines.any(it => it.line.entry.work.half == order.half and it.line.status == status)
  )
}

export query as_csv(user: User, db: State) -> Text {
  viewer = access.order_taker(db, user)
  var sheet = csv.Writer.for_people(',')
  sheet.write_row(["Address", "Neighborhood", "Half", "Order", "Due", "Our lines"])
  for found in by_due_day(db, viewer) {
    open = found.order
    home = access.home(db, viewer, open.home_id) else panic("an open order keeps its address")
    cells: List<Text> = [
      home.address,
      home.neighborhood,
      open.half.label,
      open.job.label,
      "{open.due}",
      our_lines(db, viewer, open).map(status => status.name).join(", "),
    ]
    sheet.write_row(cells)
  }

  "\u{feff}{sheet.take_text()}"  // Excel needs the mark to read accents.
}
