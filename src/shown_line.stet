// A line as the screens show it, with what this viewer may do to it.
import fields
import server/private_rows { Private }
import ../share/pipe { Standing }
import ../share/status { Status }
import ./access
import ./access { Action, OpenLine, Viewer }
import ./account
import ./concerns
import ./concerns { Clearing, Concern, Earlier, Report }
import ./line { Entry, Line, Step }
import ./line_rules { Other }
import ./lines
import ./lines { Version }
import ./on_record
import ./sorting
import ./state { State }

pub data ShownLine {
  version: Version,
  home_id: Text,
  address: Text,
  contractor_id: Text,
  contractor: Text,
  last_step: ShownStep?,
  concerns: List<Concern>,
  would_make: Standing?,   // what its home becomes if it's accepted, where that's a change
  would_clear: Clearing?,  // the warning that's due if it's returned
  allowed: List<Action>,
}

pub ShownLine is fields.Fields

pub data ShownStep { status: Status, by: Text, at: Moment, reason: Text }

// Gives them in the order in which the work was done.
pub fn all(db: State, viewer: Viewer, found: [OpenLine]) -> List<ShownLine> {
  found.map(it => one(db, viewer, it)).sorted_by(shown => shown.version.fields.day)
}

pub fn one(db: State, viewer: Viewer, found: OpenLine) -> ShownLine {
  home_id = found.line.entry.home_id
  ShownLine {
    version: lines.version_of(found),
    address: access.home(db, viewer, home_id)?.address else panic("a line's home is never removed"),
    home_id,
    contractor_id: found.contractor_id,
    contractor: access.contractor_name(db, viewer, found.contractor_id),
    last_step: found.line.history.last().map(step => shown_step(db, step)),
    concerns: concerns_about(db, viewer, found),
    would_make: would_make(db, viewer, found),
    would_clear: would_clear(db, viewer, found),
    allowed: Action.all.filter(action => access.refusal(viewer, found, action) is none),
  }
}

pub fn shown_step(db: State, step: Step) -> ShownStep {
  ShownStep {
    status: step.status,
    by: account.name_of(db, step.by),
    at: step.at,
    reason: step.reason,
  }
}

// An older build let an address be removed if only a history named it.
pub fn address_unless_at(db: State, viewer: Viewer, entry: Entry, home_id: Str) -> Text? {
  if entry.home_id == home_id { return none }
  some(access.home(db, viewer, entry.home_id)?.address else "an address that has been removed")
}

pub fn concerns_about(db: State, viewer: Viewer, found: OpenLine) -> List<Concern> {
  // An officer is shown each warning that's due, and none if none is.
  claim if viewer.contractor_id is none and found.line.status is :waiting {
    db.is_covered_by(result, found.id, found.contractor_id, found.line)
      and result.is_empty() == db.is_covered_by([], found.id, found.contractor_id, found.line)
  }

  var warnings = concerns_from_lines(db, viewer, found)
  if concern_from_order(db, viewer, found) is some(warning) { warnings.push(warning) }
  if concern_from_history(db, viewer, found.line) is some(warning) { warnings.push(warning) }
  warnings
}

fn concern_from_history(db: State, viewer: Viewer, line: Line) -> Concern? {
  if line.status is not :waiting { return none }
  was = try line.history.last_where(step => not step.entry.repeats(line.entry))?.entry
  :corrected(Earlier {
    home_id: was.home_id,
    work: was.work,
    elsewhere: address_unless_at(db, viewer, was, line.entry.home_id),
  })
}

fn concern_from_order(db: State, viewer: Viewer, found: OpenLine) -> Concern? {
  // A contractor is never given this about a line of theirs.
  claim if viewer.contractor_id == found.contractor_id { result is none }

  Entry { home_id, work, .. } = found.line.entry
  if found.line.status is not :waiting or not work.is_replaced { return none }
  open = try access.open_order_on(db, viewer, home_id, work.half)
  if open.contractor_id == found.contractor_id { return none }
  :ordered_from(access.contractor_name(db, viewer, open.contractor_id), open.order.id)
}

// Compares a line with the others that this viewer may see, so a contractor learns nothing of a
// rival's line until it's accepted.
fn concerns_from_lines(db: State, viewer: Viewer, found: OpenLine) -> List<Concern> {
  spec work = found.line.entry.work
  spec others = db.work_beside(found.id, found.contractor_id, found.line.entry.home_id)
  claim if viewer.contractor_id is none and found.line.status is :waiting {
    line_rules.covers(result, work, others)
      and result.is_empty() == line_rules.covers([], work, others)
  }

  if found.line.status is :accepted | :withdrawn { return [] }
  home_id = found.line.entry.home_id
  accepted = access.findings_at(db, viewer, home_id).map(((_, finding)) => Report {
    contractor: access.contractor_name(db, viewer, finding.contractor_id),
    work: finding.work,
    is_accepted: true,
    is_rival: finding.contractor_id != found.contractor_id,
  })

  pending = access.lines_at(db, viewer, home_id)
    .filter(other => other.id != found.id and concerns.is_pending(other.line))
    .map(other => Report {
      contractor: access.contractor_name(db, viewer, other.contractor_id),
      work: other.line.entry.work,
      is_accepted: false,
      is_rival: other.contractor_id != found.contractor_id,
    })

  // For an officer, these are the same lines as the rule about warnings looks at.
  proof an_officer_sees_all_pending(viewer, found.id, found.contractor_id, db.lines_at(home_id))
  prove accepted.map(it => it.as_other())
    == db.findings_at(home_id).map(((_, finding)) => finding.beside(found.contractor_id))
  prove pending.map(it => it.as_other())
    == access.lines_at(db, viewer, home_id)
      .filter(other => other.id != found.id and concerns.is_pending(other.line))
      .map(other => Other {
        work: other.line.entry.work,
        is_accepted: false,
        is_rival: other.contractor_id != found.contractor_id,
      })

  prove (accepted + pending).map(it => it.as_other())
    == accepted.map(it => it.as_other()) + pending.map(it => it.as_other())
  prove if viewer.contractor_id is none {
    (accepted + pending).map(it => it.as_other())
      == db.work_beside(found.id, found.contractor_id, home_id)
  }

  concerns.about(found.line.entry.work, accepted + pending)
}

fn would_make(db: State, viewer: Viewer, found: OpenLine) -> Standing? {
  if access.refusal(viewer, found, :accept) is not none { return none }
  entry = found.line.entry
  accepted = access.accepted_work(db, viewer, entry.home_id)
  after = sorting.standing(sorting.pipe_shown_by(accepted + [entry.work]))
  if after == sorting.standing(sorting.pipe_shown_by(accepted)) { none } else { after }
}

pub fn would_clear(db: State, viewer: Viewer, found: OpenLine) -> Clearing? {
  if found.line.status is not :accepted { return none }
  if access.refusal(viewer, found, :send_back) is not none { return none }
  Entry { home_id, work, .. } = found.line.entry
  if sorting.condition(access.accepted_work(db, viewer, home_id), work.half) is not :lead {
    return none
  }

  after = sorting.pipe_shown_by(access.accepted_work_without(db, viewer, home_id, found.id))
  if not after.condition(work.half).is_clear { return none }
  Clearing { half: work.half, finishes_home: sorting.standing(after) is :finished }
}

// An officer is warned of just what a return will do, and isn't if it will clear nothing.
pub proof fn the_warning_comes_true(before: State, after: State, viewer: Viewer, found: OpenLine) {
  require found.line.status is :accepted and access.refusal(viewer, found, :send_back) is none
  require after.findings.differs_only_at(before.findings, found.id)
  require after.findings.row(found.id) is none

  spec home_id = found.line.entry.home_id
  claim would_clear(before, viewer, found) == line_rules.clearing(
    found.line.entry.work.half,
    on_record.pipe(before, home_id),
    on_record.pipe(after, home_id),
  )

  spec rest = access.accepted_work_without(before, viewer, home_id, found.id)
  proof on_record.is_shown_by(after, home_id, rest)
}

proof fn an_officer_sees_all_pending(
  viewer: Viewer,
  id: Text,
  owner: Text,
  rows: [(Text, Private<Line>)],
) {
  claim if viewer.contractor_id is none {
    rows
        .filter_map(((other_id, stored)) => access.open(viewer, other_id, stored))
        .filter(other => other.id != id and concerns.is_pending(other.line))
        .map(other => Other {
          work: other.line.entry.work,
          is_accepted: false,
          is_rival: other.contractor_id != owner,
        })
      == rows.filter_map(((other_id, stored)) => state.pending_work(other_id != id, owner, stored))
  }

  if rows.size > 0 {
    an_officer_sees_all_pending(viewer, id, owner, rows[..rows.size - 1])
  }
}
