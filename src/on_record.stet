// What the saved rows say about a home or a contractor, with no index and no screen in between.
// The queries claim to answer with just this.
import ../share/pipe { Condition, Half, Pipe, Work }
import ./line { Line }
import ./sorting
import ./state { State }

// A finding is an accepted line, as `State.invariants` has it.
pub spec fn is_accepted(db: State, home_id: Text, work: Work) -> Bool {
  any id: Text {
    db.findings.row(id) is some(it) and it.home_id == home_id and it.work == work
  }
}

pub spec fn condition(db: State, home_id: Text, half: Half) -> Condition {
  was_replaced = any dug: Work {
    is_accepted(db, home_id, dug) and dug.half == half and dug.is_replaced
  }

  was_seen_clean = any seen: Work {
    is_accepted(db, home_id, seen)
      and seen.half == half
      and seen.material is :copper | :plastic | :iron
  }

  has_lead_left = any seen: Work {
    is_accepted(db, home_id, seen)
      and seen.half == half
      and seen.material is :lead | :galvanized
      and every dug: Work {
        if is_accepted(db, home_id, dug) and dug.half == half and dug.is_replaced {
          dug.day < seen.day
        }
      }
  }

  if has_lead_left { return :lead }
  if was_replaced { return :replaced }
  if was_seen_clean { :lead_free } else { :unknown }
}

pub spec fn pipe(db: State, home_id: Text) -> Pipe {
  Pipe { street: condition(db, home_id, :street), private: condition(db, home_id, :private) }
}

pub proof fn is_shown_by(db: State, home_id: Text, accepted: [Work]) {
  require every work: Work { accepted.has(work) == is_accepted(db, home_id, work) }
  claim sorting.pipe_shown_by(accepted) == pipe(db, home_id)

  prove every half: Half {
    sorting.condition(accepted, half) == condition(db, home_id, half)
  }
}

// Every home on the list, once each.
pub spec fn all_pipes(db: State) -> [Pipe] { db.homes.entries().map(((id, _)) => pipe(db, id)) }

pub spec fn earns_credit(line: Line, half: Half) -> Bool {
  line.status is :accepted and line.entry.work.is_replaced and line.entry.work.half == half
}

pub spec fn credits(db: State, contractor_id: Text, half: Half) -> Int {
  db.lines.entries()
    .filter(((_, stored)) => stored.owner == contractor_id)
    .count(((_, stored)) => state.line_of(stored) is some(line) and earns_credit(line, half))
}
