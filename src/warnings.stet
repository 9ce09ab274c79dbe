// What an officer should know before accepting or returning a line. The screens show these, and a
// decision that doesn't quote them is refused.
import server/private_rows { Private }
import ../share/pipe { Half, Work }
import ./access
import ./access { ReadableLine, Viewer }
import ./homes
import ./line { Entry, Line }
import ./line_rules { OtherWork }
import ./on_record
import ./sorting
import ./state { State }

// Another line at the same home, which is accepted or pending. `is_rival` says that it and the
// line that it's compared with are two contractors'.
pub data OtherLine { contractor: Text, work: Work, is_accepted: Bool, is_rival: Bool }

pub spec fn OtherLine.as_work(self) -> OtherWork {
  OtherWork { work: @work, is_accepted: @is_accepted, is_rival: @is_rival }
}

pub type Warning =
  | also_replaced(OtherLine)  // Only one of the two can be credited.
  | lead_after_replacement(OtherLine)  // One of the two saw lead after the other replaced it.
  | disagrees(OtherLine)  // One saw lead and one didn't, and no replacement explains it.
  | lead_on_same_day(OtherLine)  // One saw lead on the day that another contractor replaced it.
  | nothing_to_replace
  | ordered_from(contractor: Text, order_id: Text)  // Another contractor was sent to that half.
  | corrected(Earlier)

// What a line said when it was last handed in with another address or other work. `elsewhere` is
// that address, if it was another.
pub data Earlier { home_id: Text, work: Work, elsewhere: Text? }

// The warning that returning a line turns its half from lead to clear.
pub data Clearing { half: Half, finishes_home: Bool }

// ## A line's warnings

// Gives those that this viewer sees beside the line, in the order in which they're shown.
pub fn on_line(db: State, viewer: Viewer, found: ReadableLine) -> List<Warning> {
  // An officer is shown each warning that's due, and none if none is.
  claim if viewer.contractor_id is none and found.line.status is :waiting {
    db.is_covered_by(result, found.id, found.contractor_id, found.line)
      and result.is_empty() == db.is_covered_by([], found.id, found.contractor_id, found.line)
  }

  var warnings = from_lines(db, viewer, found)
  if from_order(db, viewer, found) is some(warning) { warnings.push(warning) }
  if from_history(db, viewer, found.line) is some(warning) { warnings.push(warning) }
  warnings
}

// Compares a line with the others that this viewer may see, so a contractor learns nothing of a
// rival's line until it's accepted.
fn from_lines(db: State, viewer: Viewer, found: ReadableLine) -> List<Warning> {
  spec work = found.line.entry.work
  spec others = db.work_beside(found.id, found.contractor_id, found.line.entry.home_id)
  claim if viewer.contractor_id is none and found.line.status is :waiting {
    line_rules.covers(result, work, others)
      and result.is_empty() == line_rules.covers([], work, others)
  }

  if found.line.status is :accepted | :withdrawn { return [] }
  home_id = found.line.entry.home_id
  accepted = access.findings_at(db, viewer, home_id).map(((_, finding)) => OtherLine {
    contractor: access.contractor_name(db, viewer, finding.contractor_id),
    work: finding.work,
    is_accepted: true,
    is_rival: finding.contractor_id != found.contractor_id,
  })

  pending = access.lines_at(db, viewer, home_id)
    .filter(other => other.id != found.id and is_pending(other.line))
    .map(other => OtherLine {
      contractor: access.contractor_name(db, viewer, other.contractor_id),
      work: other.line.entry.work,
      is_accepted: false,
      is_rival: other.contractor_id != found.contractor_id,
    })

  // For an officer, these are the same lines as the rule about warnings looks at.
  proof an_officer_sees_all_pending(viewer, found.id, found.contractor_id, db.lines_at(home_id))
  prove accepted.map(it => it.as_work())
    == db.findings_at(home_id).map(((_, finding)) => finding.beside(found.contractor_id))
  prove pending.map(it => it.as_work())
    == access.lines_at(db, viewer, home_id)
      .filter(other => other.id != found.id and is_pending(other.line))
      .map(other => OtherWork {
        work: other.line.entry.work,
        is_accepted: false,
        is_rival: other.contractor_id != found.contractor_id,
      })

  prove (accepted + pending).map(it => it.as_work())
    == accepted.map(it => it.as_work()) + pending.map(it => it.as_work())
  prove if viewer.contractor_id is none {
    (accepted + pending).map(it => it.as_work())
      == db.work_beside(found.id, found.contractor_id, home_id)
  }

  from_clashes(found.line.entry.work, accepted + pending)
}

// Lead that was seen is still in the ground while its line is away being mended, so that line
// goes on raising its warnings as if it were waiting.
fn is_pending(line: Line) -> Bool {
  claim result == line_rules.is_pending(line)

  match line.status {
    :waiting => true
    :returned => line.entry.work.material.shows is :lead and not line.entry.work.is_replaced
    else => false
  }
}

proof fn an_officer_sees_all_pending(
  viewer: Viewer,
  id: Text,
  owner: Text,
  rows: [(Text, Private<Line>)],
) {
  claim if viewer.contractor_id is none {
    rows
        .filter_map(((other_id, stored)) => access.read_line(viewer, other_id, stored))
        .filter(other => other.id != id and is_pending(other.line))
        .map(other => OtherWork {
          work: other.line.entry.work,
          is_accepted: false,
          is_rival: other.contractor_id != owner,
        })
      == rows.filter_map(((other_id, stored)) => state.pending_work(other_id != id, owner, stored))
  }

  if rows.size > 0 {
    an_officer_sees_all_pending(viewer, id, owner, rows[..rows.size - 1])
  }
}

fn from_order(db: State, viewer: Viewer, found: ReadableLine) -> Warning? {
  // A contractor is never given this about a line of theirs.
  claim if viewer.contractor_id == found.contractor_id { result is none }

  Entry { home_id, work, .. } = found.line.entry
  if found.line.status is not :waiting or not work.is_replaced { return none }
  open = try access.open_order_on(db, viewer, home_id, work.half)
  if open.contractor_id == found.contractor_id { return none }
  :ordered_from(access.contractor_name(db, viewer, open.contractor_id), open.order.id)
}

fn from_history(db: State, viewer: Viewer, line: Line) -> Warning? {
  if line.status is not :waiting { return none }
  was = try line.history.last_where(step => not step.entry.repeats(line.entry))?.entry
  :corrected(Earlier {
    home_id: was.home_id,
    work: was.work,
    elsewhere: homes.address_unless_at(db, viewer, was, line.entry.home_id),
  })
}

// ## Clashes between lines

fn from_clashes(work: Work, others: [OtherLine]) -> List<Warning> {
  // No warning that's due is left out, and a line that needs none gets none.
  claim line_rules.covers(result, work, others.map(it => it.as_work()))
  claim if line_rules.covers([], work, others.map(it => it.as_work())) { result.is_empty() }

  same_half = others.filter(other => other.work.half == work.half)
  accepted = accepted_on(work.half, others)
  var found = same_half.filter_map(other => between(work, other, accepted))
  if work.is_replaced and work.material.shows is :lead_free { found.push(:nothing_to_replace) }

  // Each clash has a warning, and each warning has a clash.
  spec works = others.map(it => it.as_work())
  prove every dug in accepted {
    dug.half == work.half and works.any(it => it.is_accepted and it.work == dug)
  }

  prove every other in others {
    if line_rules.clashes(work, other.as_work(), works) {
      found.any(it => line_rules.is_about(it, other.work))
    }
  } by {
    prove same_half.has(other)
    prove between(work, other, accepted) is some(it)
      and line_rules.is_about(it, other.work)
      and found.has(it)
  }

  prove every other in same_half {
    if between(work, other, accepted) is not none {
      line_rules.clashes(work, other.as_work(), works)
    }
  } by {
    prove every dug in works {
      if dug.is_accepted and dug.work.half == work.half { accepted.has(dug.work) }
    }
  }

  found
}

fn accepted_on(half: Half, reports: [OtherLine]) -> List<Work> {
  reports.filter(it => it.is_accepted and it.work.half == half).map(it => it.work)
}

fn between(work: Work, other: OtherLine, accepted: [Work]) -> Warning? {
  if work.is_replaced and other.work.is_replaced { return :also_replaced(other) }
  if is_lead_after(work, other.work) or is_lead_after(other.work, work) {
    return :lead_after_replacement(other)
  }

  if contradicts(work, other.work, accepted) or contradicts(other.work, work, accepted) {
    return :disagrees(other)
  }

  if other.is_rival and (is_lead_that_day(work, other.work) or is_lead_that_day(other.work, work)) {
    return :lead_on_same_day(other)
  }

  none
}

fn is_lead_after(seen: Work, dug: Work) -> Bool {
  seen.material.shows is :lead and dug.is_replaced and seen.day > dug.day
}

fn is_lead_that_day(seen: Work, dug: Work) -> Bool {
  seen.material.shows is :lead and dug.is_replaced and seen.day == dug.day
}

// A replacement that isn't accepted may never be, so it only explains the lead that it found
// itself.
fn contradicts(lead: Work, clean: Work, accepted: [Work]) -> Bool {
  is_explained =
    is_dug_between(lead, lead, clean) or accepted.any(dug => is_dug_between(dug, lead, clean))
  lead.material.shows is :lead and clean.material.shows is :lead_free and not is_explained
}

fn is_dug_between(dug: Work, lead: Work, clean: Work) -> Bool {
  dug.is_replaced and dug != clean and lead.day <= dug.day <= clean.day
}

// No contractor's word that it dug a pipe up outweighs another's that lead was there, without a
// warning on both lines, unless the lead was seen on an earlier day.
pub proof fn a_rivals_lead_is_never_buried(
  dug: Work,
  seen: Work,
  other: OtherLine,
  others: [OtherLine],
) {
  require dug.is_replaced and seen.material is :lead | :galvanized
  require seen.half == dug.half and seen.day >= dug.day and others.has(other) and other.is_rival
  claim if other.work == seen { not from_clashes(dug, others).is_empty() }
  claim if other.work == dug { not from_clashes(seen, others).is_empty() }
}

// No contractor can get rid of a warning by handing more in. `later` has the lines in `others`, and
// any number of new ones that no officer has accepted.
pub proof fn handing_in_lifts_no_warning(work: Work, others: [OtherLine], later: [OtherLine]) {
  require every it in others { later.has(it) }
  require every it in later { others.has(it) or not it.is_accepted }
  claim every warning in from_clashes(work, others) { from_clashes(work, later).has(warning) }

  // Both lists have the same accepted work, so each pair of lines gets the same answer.
  spec was = accepted_on(work.half, others)
  spec now = accepted_on(work.half, later)
  prove every dug in was { now.has(dug) }
  prove every dug in now { was.has(dug) }
  prove every other in others { between(work, other, was) == between(work, other, now) }
  prove every other in others {
    if other.work.half == work.half and between(work, other, was) is some(warning) {
      from_clashes(work, later).has(warning)
    }
  }

  prove every warning in from_clashes(work, others) {
    (warning is :nothing_to_replace and from_clashes(work, later).has(warning))
      or any other in others {
        other.work.half == work.half and between(work, other, was) == warning
      }
  }
}

// ## A return's warning

pub fn on_return(db: State, viewer: Viewer, found: ReadableLine) -> Clearing? {
  if found.line.status is not :accepted { return none }
  if access.refusal(viewer, found, :send_back) is not none { return none }
  Entry { home_id, work, .. } = found.line.entry
  if sorting.condition(access.accepted_work(db, viewer, home_id), work.half) is not :lead {
    return none
  }

  after = sorting.pipe_shown_by(access.accepted_work_without(db, viewer, home_id, found.id))
  if not after.condition(work.half).is_clear { return none }
  Clearing { half: work.half, finishes_home: sorting.standing(after) is :finished }
}

// An officer is warned of just what a return will do, and isn't if it will clear nothing.
pub proof fn the_warning_comes_true(
  before: State,
  after: State,
  viewer: Viewer,
  found: ReadableLine,
) {
  require found.line.status is :accepted and access.refusal(viewer, found, :send_back) is none
  require after.findings.differs_only_at(before.findings, found.id)
  require after.findings.row(found.id) is none

  spec home_id = found.line.entry.home_id
  claim on_return(before, viewer, found) == line_rules.clearing(
    found.line.entry.work.half,
    on_record.pipe(before, home_id),
    on_record.pipe(after, home_id),
  )

  spec rest = access.accepted_work_without(before, viewer, home_id, found.id)
  proof on_record.is_shown_by(after, home_id, rest)
}
