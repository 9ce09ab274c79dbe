// All that a viewer may know about one address.
import calls
import time
import server/backend { Now, User }
import ../share/pipe { Pipe, Standing, Work }
import ./access
import ./access { ReadableLine, Viewer }
import ./homes
import ./homes { Place }
import ./on_record
import ./shown_line
import ./shown_line { ShownLine, ShownStep }
import ./shown_order
import ./shown_order { ShownOrder }
import ./sorting
import ./state { State }

// What one accepted line found.
pub data Evidence { key line_id: Text, contractor: Text, work: Work }

// One step in the history of a line that has been handed in at this address. `work` is what the
// line said then, and `elsewhere` is the address that it had, if that was another.
pub data Event { contractor: Text, work: Work, elsewhere: Text?, step: ShownStep }

pub data Record {
  place: Place,
  pipe: Pipe,
  standing: Standing,
  evidence: List<Evidence>,  // oldest first
  lines: List<ShownLine>,
  events: List<Event>,       // newest first
  orders: List<ShownOrder>,  // newest first
}

export query get(user: User, db: State, now: Now, id: Text) -> Record {
  claim if succeeds {
    result.pipe == on_record.pipe(db, id) and result.standing == sorting.standing(result.pipe)
  }

  viewer = access.viewer(db, user)
  home = access.home(db, viewer, id) else fail calls.not_found("That address isn't on the list.")
  pipe = sorting.pipe_shown_by(access.accepted_work(db, viewer, id))
  evidence = access.findings_at(db, viewer, id).map(((line_id, finding)) => Evidence {
    line_id,
    contractor: access.contractor_name(db, viewer, finding.contractor_id),
    work: finding.work,
  })

  Record {
    place: homes.place_of(home),
    pipe,
    standing: sorting.standing(pipe),
    evidence: evidence.sorted_by(it => (it.work.day, it.work.is_replaced)),
    lines: shown_line.all(db, viewer, access.lines_at(db, viewer, id)),
    events: access.lines_naming(db, viewer, id)
      .flat_map(found => events_of(db, viewer, found, id))
      .sorted_by(it => it.step.at)
      .reversed(),
    orders: access.orders_at(db, viewer, id)
      .map(found => shown_order.one(db, viewer, found, time.date(now)))
      .sorted_by(it => it.made_at)
      .reversed(),
  }
}

fn events_of(db: State, viewer: Viewer, found: ReadableLine, home_id: Str) -> List<Event> {
  found.line.history.map(step => Event {
    contractor: access.contractor_name(db, viewer, found.contractor_id),
    work: step.entry.work,
    elsewhere: homes.address_unless_at(db, viewer, step.entry, home_id),
    step: shown_line.shown_step(db, step),
  })
}
