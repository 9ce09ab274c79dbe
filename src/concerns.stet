// What an officer should know before deciding on a line, given the others about the same home.
import ../share/pipe { Half, Work }
import ./line { Line }
import ./line_rules { Other }

// A line that's accepted or pending. `is_rival` says that it and the line that it's compared with
// are two contractors'.
pub data Report { contractor: Text, work: Work, is_accepted: Bool, is_rival: Bool }

pub spec fn Report.as_other(self) -> Other {
  Other { work: @work, is_accepted: @is_accepted, is_rival: @is_rival }
}

pub type Concern =
  | also_replaced(Report)           // Only one of the two can be credited.
  | lead_after_replacement(Report)  // One of the two saw lead after the other replaced it.
  | disagrees(Report)               // One saw lead and one didn't, and no replacement explains it.
  | lead_on_same_day(Report)        // One saw lead on the day that another contractor replaced it.
  | nothing_to_replace
  | ordered_from(contractor: Text, order_id: Text)  // Another contractor was sent to that half.
  | corrected(Earlier)

// What a line said when it was last handed in with another address or other work. `elsewhere` is
// that address, if it was another.
pub data Earlier { home_id: Text, work: Work, elsewhere: Text? }

// The warning that returning a line turns its half from lead to clear.
pub data Clearing { half: Half, finishes_home: Bool }

// Lead that was seen is still in the ground while its line is away being mended, so that line
// goes on raising its warnings as if it were waiting.
pub fn is_pending(line: Line) -> Bool {
  claim result == line_rules.is_pending(line)

  match line.status {
    :waiting => true
    :returned => line.entry.work.material.shows is :lead and not line.entry.work.is_replaced
    else => false
  }
}

pub fn about(work: Work, others: [Report]) -> List<Concern> {
  // No warning that's due is left out, and a line that needs none gets none.
  claim line_rules.covers(result, work, others.map(it => it.as_other()))
  claim if line_rules.covers([], work, others.map(it => it.as_other())) { result.is_empty() }

  same_half = others.filter(other => other.work.half == work.half)
  accepted = accepted_on(work.half, others)
  var found = same_half.filter_map(other => between(work, other, accepted))
  if work.is_replaced and work.material.shows is :lead_free { found.push(:nothing_to_replace) }

  // Each clash has a warning, and each warning has a clash.
  spec works = others.map(it => it.as_other())
  prove every dug in accepted {
    dug.half == work.half and works.any(it => it.is_accepted and it.work == dug)
  }

  prove every other in others {
    if line_rules.clashes(work, other.as_other(), works) {
      found.any(it => line_rules.is_about(it, other.work))
    }
  } by {
    prove same_half.has(other)
    prove between(work, other, accepted) is some(it)
      and line_rules.is_about(it, other.work)
      and found.has(it)
  }

  prove every other in same_half {
    if between(work, other, accepted) is not none {
      line_rules.clashes(work, other.as_other(), works)
    }
  } by {
    prove every dug in works {
      if dug.is_accepted and dug.work.half == work.half { accepted.has(dug.work) }
    }
  }

  found
}

fn accepted_on(half: Half, reports: [Report]) -> List<Work> {
  reports.filter(it => it.is_accepted and it.work.half == half).map(it => it.work)
}

fn between(work: Work, other: Report, accepted: [Work]) -> Concern? {
  if work.is_replaced and other.work.is_replaced { return :also_replaced(other) }
  if is_lead_after(work, other.work) or is_lead_after(other.work, work) {
    return :lead_after_replacement(other)
  }

  if contradicts(work, other.work, accepted) or contradicts(other.work, work, accepted) {
    return :disagrees(other)
  }

  if other.is_rival and (is_lead_that_day(work, other.work) or is_lead_that_day(other.work, work)) {
    return :lead_on_same_day(other)
  }

  none
}

fn is_lead_after(seen: Work, dug: Work) -> Bool {
  seen.material.shows is :lead and dug.is_replaced and seen.day > dug.day
}

fn is_lead_that_day(seen: Work, dug: Work) -> Bool {
  seen.material.shows is :lead and dug.is_replaced and seen.day == dug.day
}

// A replacement that isn't accepted may never be, so it only explains the lead that it found
// itself.
fn contradicts(lead: Work, clean: Work, accepted: [Work]) -> Bool {
  is_explained =
    is_dug_between(lead, lead, clean) or accepted.any(dug => is_dug_between(dug, lead, clean))
  lead.material.shows is :lead and clean.material.shows is :lead_free and not is_explained
}

fn is_dug_between(dug: Work, lead: Work, clean: Work) -> Bool {
  dug.is_replaced and dug != clean and lead.day <= dug.day <= clean.day
}

// No contractor's word that it dug a pipe up outweighs another's that lead was there, without a
// warning on both lines, unless the lead was seen on an earlier day.
pub proof fn a_rivals_lead_is_never_buried(dug: Work, seen: Work, other: Report, others: [Report]) {
  require dug.is_replaced and seen.material is :lead | :galvanized
  require seen.half == dug.half and seen.day >= dug.day and others.has(other) and other.is_rival
  claim if other.work == seen { not about(dug, others).is_empty() }
  claim if other.work == dug { not about(seen, others).is_empty() }
}

// No contractor can get rid of a warning by handing more in. `later` has the lines in `others`, and
// any number of new ones that no officer has accepted.
pub proof fn handing_in_lifts_no_warning(work: Work, others: [Report], later: [Report]) {
  require every it in others { later.has(it) }
  require every it in later { others.has(it) or not it.is_accepted }
  claim every warning in about(work, others) { about(work, later).has(warning) }

  // Both lists have the same accepted work, so each pair of lines gets the same answer.
  spec was = accepted_on(work.half, others)
  spec now = accepted_on(work.half, later)
  prove every dug in was { now.has(dug) }
  prove every dug in now { was.has(dug) }
  prove every other in others { between(work, other, was) == between(work, other, now) }
  prove every other in others {
    if other.work.half == work.half and between(work, other, was) is some(warning) {
      about(work, later).has(warning)
    }
  }

  prove every warning in about(work, others) {
    (warning is :nothing_to_replace and about(work, later).has(warning)) or any other in others {
      other.work.half == work.half and between(work, other, was) == warning
    }
  }
}
