// The program's totals, now and month by month.
import fields
import time
import time { YearMonth }
import server/backend { Now, User }
import ../share/pipe { Pipe, Work }
import ./access
import ./on_record
import ./sorting
import ./state { State }
import ./tally
import ./tally { Remaining, Tally }

pub data Area { key name: Text, tally: Tally }

pub Area is fields.Fields

// The homes that were left at the end of a month, by the days on the lines that are accepted now.
pub data MonthEnd { key month: YearMonth, homes_left: Remaining }

// How long the halves that are left would take, at the rate of the last three whole months.
pub data Pace { replaced: Int, months_left: Remaining }

pub data Overview {
  tally: Tally,
  halves_left: Remaining,
  pace: Pace?,
  trend: List<MonthEnd>,
  neighborhoods: List<Area>,
}

export query get(user: User, db: State, now: Now) -> Overview {
  claim if succeeds { result.tally == tally.of(on_record.all_pipes(db)) }
  claim if succeeds {
    result.halves_left.best == result.tally.street_left.best + result.tally.private_left.best
      and result.halves_left.worst
        == result.tally.street_left.worst + result.tally.private_left.worst
  }

  viewer = access.viewer(db, user)
  listed = access.homes_by_id(db, viewer)
  work_by_home = listed.map(((id, _)) => access.accepted_work(db, viewer, id))
  pipes = work_by_home.map(accepted => sorting.pipe_shown_by(accepted))
  var by_neighborhood = Map<Text, List<Pipe>>()
  for i, (_, home) in listed {
    by_neighborhood.get_or_insert(home.neighborhood, []).push(pipes[i])
  }

  prove pipes == on_record.all_pipes(db)
  total = tally.of(pipes)
  halves_left = Remaining {
    best: total.street_left.best + total.private_left.best,
    worst: total.street_left.worst + total.private_left.worst,
  }

  this_month = time.date(now).year_month()
  Overview {
    pace: pace(work_by_home, halves_left, this_month),
    trend: earlier_months(work_by_home, this_month)
      + [MonthEnd { month: this_month, homes_left: total.homes_left }],
    neighborhoods: by_neighborhood.map((name, its_pipes) => Area {
      name,
      tally: tally.of(its_pipes),
    }),
    tally: total,
    halves_left,
  }
}

const pace_months = 3

fn pace(work_by_home: [List<Work>], left: Remaining, this_month: YearMonth) -> Pace? {
  replaced = work_by_home.sum(accepted => accepted.count(work => {
    work.is_replaced and 1 <= work.day.year_month().months_until(this_month) <= pace_months
  }))

  if replaced == 0 or left.worst == 0 { return none }
  Pace {
    replaced,
    months_left: Remaining {
      best: (left.best * pace_months).ceil_div(replaced),
      worst: (left.worst * pace_months).ceil_div(replaced),
    },
  }
}

// Goes back to the month before any work was done, or to make up a year with this month.
fn earlier_months(work_by_home: [List<Work>], this_month: YearMonth) -> List<MonthEnd> {
  var months = List<MonthEnd>()
  for back in 1..12 {
    month = this_month.plus_months(-back) else break
    last_day = month.last_day()
    pipes = work_by_home.map(
      accepted => sorting.pipe_shown_by(accepted.filter(work => work.day <= last_day))
    )
    months.push(MonthEnd { month, homes_left: tally.of(pipes).homes_left })
    if not work_by_home.any(accepted => accepted.any(work => work.day <= last_day)) { break }
  }

  months.reversed()
}
