// A contractor's monthly reports. A line is in the report for the month in which its work was done.
import fields
import time { YearMonth }
import server/backend { User }
import ../share/pipe { Half }
import ../share/status { Status }
import ./access
import ./access { ReadableLine }
import ./on_record
import ./shown_line
import ./shown_line { ShownLine }
import ./state { State }

// How many lines are at each stage, and how many replacements the accepted ones are credited with.
pub data Counts {
  drafts: Int,
  waiting: Int,
  returned: Int,
  accepted: Int,
  street_credits: Int,
  private_credits: Int,
}

pub fn count(lines: [ReadableLine]) -> Counts {
  Counts {
    drafts: with_status(lines, :draft),
    waiting: with_status(lines, :waiting),
    returned: with_status(lines, :returned),
    accepted: with_status(lines, :accepted),
    street_credits: credits(lines, :street),
    private_credits: credits(lines, :private),
  }
}

pub spec fn Counts.has_credits_of(self, db: State, contractor_id: Text) -> Bool {
  @street_credits == on_record.credits(db, contractor_id, :street)
    and @private_credits == on_record.credits(db, contractor_id, :private)
}

fn with_status(lines: [ReadableLine], status: Status) -> Int {
  lines.count(found => found.line.status == status)
}

fn credits(lines: [ReadableLine], half: Half) -> Int {
  claim result == lines.count(found => on_record.earns_credit(found.line, half))

  lines.count(found => {
    work = found.line.entry.work
    found.line.status is :accepted and work.is_replaced and work.half == half
  })
}

pub data MonthRow { key month: YearMonth, counts: Counts }

pub MonthRow is fields.Fields

pub data Reports {
  contractor: Text,
  totals: Counts,
  months: List<MonthRow>,
  returned: List<ShownLine>,
}

export query all(user: User, db: State, contractor_id: Text) -> Reports {
  claim if succeeds { result.totals.has_credits_of(db, contractor_id) }

  viewer = access.viewer(db, user)
  lines = access.lines_of(db, viewer, contractor_id)
  var by_month = Map<YearMonth, List<ReadableLine>>()
  for found in lines {
    by_month.get_or_insert(found.line.entry.work.day.year_month(), []).push(found)
  }

  Reports {
    contractor: access.contractor_name(db, viewer, contractor_id),
    totals: count(lines),
    months: by_month.map((month, its_lines) => MonthRow { month, counts: count(its_lines) }),
    returned: shown_line.all(db, viewer, lines.filter(found => found.line.status is :returned)),
  }
}

pub data Report { contractor: Text, counts: Counts, lines: List<ShownLine> }

export query month(user: User, db: State, contractor_id: Text, month: YearMonth) -> Report {
  viewer = access.viewer(db, user)
  lines = access.lines_of(db, viewer, contractor_id, month)
  Report {
    contractor: access.contractor_name(db, viewer, contractor_id),
    counts: count(lines),
    lines: shown_line.all(db, viewer, lines),
  }
}
