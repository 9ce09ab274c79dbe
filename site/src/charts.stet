// The overview's bars. Each is also given in numbers, so screen readers skip the drawing.
import locale
import ../../share/pipe { Standing }
import ../../src/overview { MonthEnd }
import ../../src/tally { Remaining, Tally }
import ./words

pub fn homes_with(tally: Tally, standing: Standing) -> Int {
  match standing {
    :finished => tally.finished
    :half_done => tally.half_done
    :lead => tally.lead
    :unknown => tally.unknown
  }
}

fn percent(part: Int, whole: Int) -> F64 { 100.0 * F64(part) / F64(max(whole, 1)) }

pub view StandingBar(tally: Tally, ...div) {
  <div class="bar" aria-hidden="true" ...>
    for standing in Standing.all if homes_with(tally, standing) > 0 {
      <span
        class="fill is-{standing.name}"
        style.width="{percent(homes_with(tally, standing), tally.homes)}%"
      ></span>
    }
  </div>
}

// The known lead is solid, and the unknown that might be lead is hatched.
pub view RangeRow(label: Str, left: Remaining, homes: Int) {
  <div class="range">
    <dt>{label}</dt>
    <dd class="number">{words.between(left)}</dd>
    <dd class="bar" aria-hidden="true">
      <span class="fill is-lead" style.width="{percent(left.best, homes)}%"></span>
      <span class="fill is-unknown" style.width="{percent(left.worst - left.best, homes)}%"></span>
    </dd>
  </div>
}

pub view Trend(months: [MonthEnd], homes: Int) {
  <ol class="trend">
    for i, end in months {
      left = end.homes_left
      <li aria-label="{words.month_name(end.month)}: {words.between(left)} homes left">
        <div class="column" aria-hidden="true">
          <span class="worst">{left.worst.with_commas()}</span>
          <span
            class="fill is-unknown"
            style.height="{percent(left.worst - left.best, homes)}%"
          ></span>
          <span class="fill is-lead" style.height="{percent(left.best, homes)}%"></span>
        </div>
        <span class="best" aria-hidden="true">{left.best.with_commas()}</span>
        <span class="muted" aria-hidden="true">
          if i == months.size - 1 {
            "Now"
          } else {
            {locale.date(end.month.first_day(), :short_month)}
          }
        </span>
      </li>
    }
  </ol>
}
