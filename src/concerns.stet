// What an officer should know before deciding on a line, given the others about the same home.
import ../share/pipe { Half, Work }
import ./line { Line }
import ./line_rules { Other }

// A line that's accepted or pending. `is_rival` says that it and the line that it's compared with
// are two contractors'.
pub data Report { contractor: Text, work: Work, is_accepted: Bool, is_rival: Bool }

pub spec fn Report.as_other(self) -> Other { Other { work: @work, is_rival: @is_rival } }

pub type Concern =
  | also_replaced(Report)           // Only one of the two can be credited.
  | lead_after_replacement(Report)  // One of the two saw lead after the other replaced it.
  | disagrees(Report)               // One saw lead and one didn't, with no replacement between.
  | lead_on_same_day(Report)        // One saw lead on the day that another contractor replaced it.
  | nothing_to_replace
  | ordered_from(contractor: Text, order_id: Text)  // Another contractor was sent to that half.

// The warning that returning a line turns its half from lead to clear.
pub data Clearing { half: Half, finishes_home: Bool }

// Lead that was seen is still in the ground while its line is away being mended, so that line
// goes on raising its warnings as if it were waiting.
pub fn is_pending(line: Line) -> Bool {
  claim result == line_rules.is_pending(line)

  match line.status {
    :waiting => true
    :returned => line.entry.work.material.shows is :lead and not line.entry.work.is_replaced
    else => false
  }
}

pub fn about(work: Work, others: [Report]) -> List<Concern> {
  // No warning that's due is left out, and a line that needs none gets none.
  claim line_rules.covers(result, work, others.map(it => it.as_other()))
  claim if line_rules.covers([], work, others.map(it => it.as_other())) { result.is_empty() }

  same_half = others.filter(other => other.work.half == work.half)
  all_work = same_half.map(other => other.work) + [work]
  var found = same_half.filter_map(other => between(work, other, all_work))
  if work.is_replaced and work.material.shows is :lead_free { found.push(:nothing_to_replace) }

  // Each clash has a warning, and each warning has a clash.
  spec works = others.map(it => it.as_other())
  prove every dug in all_work {
    dug.half == work.half and (dug == work or works.any(it => it.work == dug))
  }

  prove every other in others {
    if line_rules.clashes(work, other.as_other(), works) {
      found.any(it => line_rules.is_about(it, other.work))
    }
  } by {
    prove same_half.has(other)
    prove between(work, other, all_work) is some(it)
      and line_rules.is_about(it, other.work)
      and found.has(it)
  }

  prove every other in same_half {
    if between(work, other, all_work) is not none {
      line_rules.clashes(work, other.as_other(), works)
    }
  } by {
    prove every dug in works { dug.work.half != work.half or all_work.has(dug.work) }
  }

  found
}

fn between(work: Work, other: Report, all_work: [Work]) -> Concern? {
  if work.is_replaced and other.work.is_replaced { return :also_replaced(other) }
  if is_lead_after(work, other.work) or is_lead_after(other.work, work) {
    return :lead_after_replacement(other)
  }

  if contradicts(work, other.work, all_work) or contradicts(other.work, work, all_work) {
    return :disagrees(other)
  }

  if other.is_rival and (is_lead_that_day(work, other.work) or is_lead_that_day(other.work, work)) {
    return :lead_on_same_day(other)
  }

  none
}

fn is_lead_after(seen: Work, dug: Work) -> Bool {
  seen.material.shows is :lead and dug.is_replaced and seen.day > dug.day
}

fn is_lead_that_day(seen: Work, dug: Work) -> Bool {
  seen.material.shows is :lead and dug.is_replaced and seen.day == dug.day
}

fn contradicts(lead: Work, clean: Work, all_work: [Work]) -> Bool {
  is_explained =
    all_work.any(dug => dug.is_replaced and dug != clean and lead.day <= dug.day <= clean.day)
  lead.material.shows is :lead and clean.material.shows is :lead_free and not is_explained
}

// No contractor's word that it dug a pipe up outweighs another's that lead was there, without a
// warning on both lines, unless the lead was seen on an earlier day.
pub proof fn a_rivals_lead_is_never_buried(dug: Work, seen: Work, other: Report, others: [Report]) {
  require dug.is_replaced and seen.material is :lead | :galvanized
  require seen.half == dug.half and seen.day >= dug.day and others.has(other) and other.is_rival
  claim if other.work == seen { not about(dug, others).is_empty() }
  claim if other.work == dug { not about(seen, others).is_empty() }
}

// No contractor can get rid of a warning by handing more in. `later` has the lines in `others`, and
// any number of new ones that no officer has accepted.
pub proof fn handing_in_lifts_no_warning(work: Work, others: [Report], later: [Report]) {
  require every it in others { later.has(it) }
  require every it in later { others.has(it) or not it.is_accepted }
  claim every warning in about(work, others) { about(work, later).has(warning) }
}
