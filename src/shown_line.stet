// A line as the screens show it, with what this viewer may do to it.
import fields
import ../share/status { Status }
import ./access
import ./access { Action, OpenLine, Viewer }
import ./account
import ./line { Step }
import ./lines
import ./lines { Version }
import ./state { State }

pub data ShownLine {
  version: Version,
  home_id: Text,
  address: Text,
  contractor_id: Text,
  contractor: Text,
  last_step: ShownStep?,
  allowed: List<Action>,
}

pub ShownLine is fields.Fields

pub data ShownStep { status: Status, by: Text, at: Moment, reason: Text }

// Gives them in the order in which the work was done.
pub fn all(db: State, viewer: Viewer, found: [OpenLine]) -> List<ShownLine> {
  found.map(it => one(db, viewer, it)).sorted_by(shown => shown.version.fields.day)
}

pub fn one(db: State, viewer: Viewer, found: OpenLine) -> ShownLine {
  home_id = found.line.entry.home_id
  ShownLine {
    version: lines.version_of(found),
    address: access.home(db, viewer, home_id)?.address else panic("a line's home is never removed"),
    home_id,
    contractor_id: found.contractor_id,
    contractor: access.contractor_name(db, viewer, found.contractor_id),
    last_step: found.line.history.last().map(step => shown_step(db, step)),
    allowed: Action.all.filter(action => access.refusal(viewer, found, action) is none),
  }
}

fn shown_step(db: State, step: Step) -> ShownStep {
  ShownStep {
    status: step.status,
    by: account.name_of(db, step.by),
    at: step.at,
    reason: step.reason,
  }
}
