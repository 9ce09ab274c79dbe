// How the screens put the program's terms into words.
import locale
import time { YearMonth }
import ../../share/pipe { Half, Work }
import ../../src/home_record { Event }
import ../../src/lines { Fields }
import ../../src/shown_line { ShownLine }
import ../../src/shown_order { ShownOrder }
import ../../src/tally { Remaining }
import ../../src/warnings { Clearing, OtherLine, Warning }

pub fn homes(count: Int) -> Text { count.with_noun("home", "homes") }

pub fn halves(count: Int) -> Text { count.with_noun("half", "halves") }

pub fn between(left: Remaining) -> Text {
  if left.best == left.worst { return left.best.with_commas() }
  "{left.best.with_commas()} to {left.worst.with_commas()}"
}

pub fn month_name(month: YearMonth) -> Text { locale.date(month.first_day(), :month_and_year) }

pub fn work_in(fields: Fields) -> Work {
  Fields { half, material, is_replaced, day, .. } = fields
  Work { half, material, is_replaced, day }
}

pub fn half_name(address: Str, half: Half) -> Text { "{address}, {half.name} half" }

pub fn line_name(line: ShownLine) -> Text { half_name(line.address, line.version.fields.half) }

pub fn order_name(order: ShownOrder) -> Text { half_name(order.address, order.half) }

pub fn job(order: ShownOrder) -> Text { "{order.job.label} the {order.half.name} half" }

// As in "Replaced lead" or "Saw copper".
pub fn deed(work: Work) -> Text {
  material = work.material.label.lower_ascii()
  match (work.is_replaced, work.material) {
    (true, :unknown) => "Replaced an unknown pipe"
    (true, _) => "Replaced {material}"
    (false, :unknown) => "Couldn't tell"
    (false, _) => "Saw {material}"
  }
}

pub fn warning(given: Warning) -> Text {
  match given {
    :also_replaced(other) if other.is_accepted =>
      "{other.contractor} is already credited with replacing this half."
    :also_replaced(other) => "{other.contractor} also claims to have replaced this half."
    :lead_after_replacement(other) => "Lead was seen after a replacement. {account_of(other)}"
    :disagrees(other) => "Another line disagrees. {account_of(other)}"
    :lead_on_same_day(other) =>
      "Lead was seen on the day of another contractor's replacement. {account_of(other)}"
    :nothing_to_replace => "The pipe that was replaced had no lead."
    :ordered_from(contractor, _) => "{contractor} has an open order on this half."
    :corrected(was) => "It was handed in before as: {said(was.work, was.elsewhere)}."
  }
}

// What a line said at one step, as in "street half, saw lead on Nov 1, 2026, at 14 Elm St".
fn said(work: Work, elsewhere: Text?) -> Text {
  place = if elsewhere is some(address) { ", at {address}" } else { "" }
  "{work.half.name} half, {deed(work).lower_ascii()} on {locale.date(work.day)}{place}"
}

pub fn clearing(warning: Clearing) -> Text {
  home = if warning.finishes_home {
    "and the home becomes finished"
  } else {
    "but the home doesn't become finished"
  }

  "Without this line, the {warning.half.name} half goes from lead to clear, {home}."
}

fn account_of(other: OtherLine) -> Text {
  "{other.contractor} {deed(other.work).lower_ascii()} on {locale.date(other.work.day)}."
}

pub fn happening(event: Event) -> Text {
  verb = if event.step.status is :waiting {
    "handed in"
  } else if event.step.status is :withdrawn {
    "withdrew"
  } else {
    event.step.status.name
  }

  "{event.step.by} {verb} {event.contractor}'s line: {said(event.work, event.elsewhere)}"
}
