// An order as the screens show it.
import fields
import time
import ../share/job { Job }
import ../share/pipe { Half }
import ./access
import ./access { FoundOrder, Viewer }
import ./order { Order }
import ./state { State }

pub data ShownOrder {
  key id: Text,
  home_id: Text,
  address: Text,
  half: Half,
  job: Job,
  due: time.Date,
  is_overdue: Bool,
  contractor_id: Text,
  contractor: Text,
}

pub ShownOrder is fields.Fields

pub fn one(db: State, viewer: Viewer, found: FoundOrder, today: time.Date) -> ShownOrder {
  Order { id, home_id, address, half, job, due, .. } = found.order
  ShownOrder {
    id,
    home_id,
    address,
    half,
    job,
    due,
    is_overdue: found.order.is_overdue(today),
    contractor_id: found.contractor_id,
    contractor: access.contractor_name(db, viewer, found.contractor_id),
  }
}
