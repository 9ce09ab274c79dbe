// A line as the screens show it, with what this viewer may do to it.
import fields
import json { Json }
import ../share/pipe { Standing }
import ../share/status { Status }
import ./access
import ./access { Action, ReadableLine, Viewer }
import ./account
import ./line { Step }
import ./lines
import ./lines { Version }
import ./sorting
import ./state { State }
import ./warnings
import ./warnings { Clearing, Warning }

pub data ShownLine {
  version: Version,
  home_id: Text,
  address: Text,
  contractor_id: Text,
  contractor: Text,
  last_step: ShownStep?,
  warnings: List<Warning>,
  would_make: Standing?,   // what its home becomes if it's accepted, where that's a change
  would_clear: Clearing?,  // the warning that's due if it's returned
  allowed: List<Action>,
}

pub ShownLine is fields.Fields

// The server's answers keep the word that its first release had for a warning.
pub ShownLine is Json { warnings as "concerns" }

pub data ShownStep { status: Status, by: Text, at: Moment, reason: Text }

// Gives them in the order in which the work was done.
pub fn all(db: State, viewer: Viewer, found: [ReadableLine]) -> List<ShownLine> {
  found.map(it => one(db, viewer, it)).sorted_by(shown => shown.version.fields.day)
}

pub fn one(db: State, viewer: Viewer, found: ReadableLine) -> ShownLine {
  home_id = found.line.entry.home_id
  ShownLine {
    version: lines.version_of(found),
    address: access.home(db, viewer, home_id)?.address else panic("a line's home is never removed"),
    home_id,
    contractor_id: found.contractor_id,
    contractor: access.contractor_name(db, viewer, found.contractor_id),
    last_step: found.line.history.last().map(step => shown_step(db, step)),
    warnings: warnings.on_line(db, viewer, found),
    would_make: would_make(db, viewer, found),
    would_clear: warnings.on_return(db, viewer, found),
    allowed: Action.all.filter(action => access.refusal(viewer, found, action) is none),
  }
}

pub fn shown_step(db: State, step: Step) -> ShownStep {
  ShownStep {
    status: step.status,
    by: account.name_of(db, step.by),
    at: step.at,
    reason: step.reason,
  }
}

fn would_make(db: State, viewer: Viewer, found: ReadableLine) -> Standing? {
  if access.refusal(viewer, found, :accept) is not none { return none }
  entry = found.line.entry
  accepted = access.accepted_work(db, viewer, entry.home_id)
  after = sorting.standing(sorting.pipe_shown_by(accepted + [entry.work]))
  if after == sorting.standing(sorting.pipe_shown_by(accepted)) { none } else { after }
}
