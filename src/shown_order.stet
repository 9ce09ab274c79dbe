// An order as the screens show it.
import fields
import json { Json }
import time
import ../share/job { Job }
import ../share/pipe { Half }
import ./access
import ./access { ReadableOrder, Viewer }
import ./account
import ./order { Ending, Order, Reopening }
import ./state { State }

// `listed_in` is the neighborhood in which its home is still listed under this address, if it is.
// `made_by`, and the people in `reopenings` and `ending`, are names.
pub data ShownOrder {
  key id: Text,
  home_id: Text,
  address: Text,
  listed_in: Text?,
  half: Half,
  job: Job,
  due: time.Date,
  is_overdue: Bool,
  contractor_id: Text,
  contractor: Text,
  made_by: Text,
  made_at: Moment,
  reopenings: List<Reopening>,  // oldest first
  ending: Ending?,
}

pub ShownOrder is fields.Fields

// The server's answers keep the name that this field first had.
pub ShownOrder is Json { listed_in as "neighborhood" }

pub fn one(db: State, viewer: Viewer, found: ReadableOrder, today: time.Date) -> ShownOrder {
  Order { id, home_id, address, half, job, due, .. } = found.order
  home = access.home(db, viewer, home_id)
  ShownOrder {
    id,
    home_id,
    address,
    listed_in: if home?.address == address { home?.neighborhood } else { none },
    half,
    job,
    due,
    is_overdue: found.order.is_overdue(today),
    contractor_id: found.contractor_id,
    contractor: access.contractor_name(db, viewer, found.contractor_id),
    made_by: account.name_of(db, found.order.by),
    made_at: found.order.at,
    reopenings: found.order.reopenings.map(it => Reopening {
      ..it,
      cancelled_by: account.name_of(db, it.cancelled_by),
      by: account.name_of(db, it.by),
    }),
    ending: match found.order.ending {
      some(:cancelled(by, at, reason)) => some(:cancelled(account.name_of(db, by), at, reason))
      else => found.order.ending
    },
  }
}
