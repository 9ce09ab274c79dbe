// Works out what a home's accepted lines show. The order in which they came makes no difference.
import ../share/pipe { Condition, Half, Pipe, Standing, Work }

pub fn pipe_shown_by(accepted: [Work]) -> Pipe {
  Pipe { street: condition(accepted, :street), private: condition(accepted, :private) }
}

// Lead stands until it's replaced, whatever anyone else says they saw. A crew looks before it digs,
// so a replacement deals with lead that was seen on the same day.
pub fn condition(accepted: [Work], half: Half) -> Condition {
  claim (result is :lead) == has_lead_left(accepted, half)
  claim if result is not :lead { (result is :replaced) == was_replaced(accepted, half) }
  claim (result is :unknown)
    == (not has_lead_left(accepted, half) and not was_shown_clear(accepted, half))

  if accepted.any(work => work.half == half and is_lead_left(work, accepted)) { return :lead }
  if accepted.any(work => work.half == half and work.is_replaced) { return :replaced }
  if accepted.any(work => work.half == half and work.material.shows is :lead_free) {
    return :lead_free
  }

  :unknown
}

fn is_lead_left(seen: Work, accepted: [Work]) -> Bool {
  seen.material.shows is :lead
    and not accepted.any(
      work => work.half == seen.half and work.is_replaced and work.day >= seen.day
    )
}

pub table standing_of(street: Condition, private: Condition) -> Standing {
  :replaced or :lead_free | :replaced or :lead_free => :finished
  :replaced or :lead_free | _                       => :half_done
  _                       | :replaced or :lead_free => :half_done
  :lead                   | _                       => :lead
  _                       | :lead                   => :lead
  :unknown                | :unknown                => :unknown
}

pub fn standing(pipe: Pipe) -> Standing {
  claim (result is :finished) == (pipe.street.is_clear and pipe.private.is_clear)
  claim (result is :half_done) == (pipe.street.is_clear != pipe.private.is_clear)
  claim (result is :unknown) == (pipe.street is :unknown and pipe.private is :unknown)

  standing_of(pipe.street, pipe.private)
}

// ## What's proved
// These name the materials themselves, so that a slip in their table can't pass.

pub spec fn was_replaced(accepted: [Work], half: Half) -> Bool {
  any work in accepted { work.half == half and work.is_replaced }
}

pub spec fn was_shown_clear(accepted: [Work], half: Half) -> Bool {
  any work in accepted {
    work.half == half and (work.is_replaced or work.material is :copper | :plastic | :iron)
  }
}

pub spec fn has_lead_left(accepted: [Work], half: Half) -> Bool {
  any seen in accepted {
    seen.half == half and seen.material is :lead | :galvanized and every work in accepted {
      if work.half == half and work.is_replaced { work.day < seen.day }
    }
  }
}

// A home is finished exactly when both halves were shown clear, and no lead has been left in
// either.
pub proof fn finished_takes_both_halves(accepted: [Work]) {
  claim (standing(pipe_shown_by(accepted)) is :finished)
    == (was_shown_clear(accepted, :street)
      and was_shown_clear(accepted, :private)
      and not has_lead_left(accepted, :street)
      and not has_lead_left(accepted, :private))
}

// No family is told that their home is finished while a half has never been made out.
pub proof fn unknown_is_never_clear(accepted: [Work], half: Half) {
  require every work in accepted {
    if work.half == half { work.material is :unknown and not work.is_replaced }
  }

  claim standing(pipe_shown_by(accepted)) is not :finished
}

// Nor are they if lead was seen there and nobody has dug it up, however many others saw copper.
pub proof fn only_digging_clears_lead(accepted: [Work], seen: Work) {
  require accepted.has(seen) and seen.material is :lead and not was_replaced(accepted, seen.half)
  claim standing(pipe_shown_by(accepted)) is :half_done | :lead
}
