// Adds homes up, and works out the best and the worst case for the work that remains.
import ../share/pipe { Half, Pipe }
import ./sorting { standing }

// `best` is the work if no unknown half is lead, and `worst` is the work if they all are.
pub data Remaining { best: Int, worst: Int }

pub data Tally {
  homes: Int,
  finished: Int,
  half_done: Int,
  lead: Int,
  unknown: Int,
  half_done_with_lead: Int,
  homes_left: Remaining,
  street_left: Remaining,
  private_left: Remaining,
}

pub fn of(pipes: [Pipe]) -> Tally {
  claim result.finished + result.half_done + result.lead + result.unknown == pipes.size
  claim result.finished + result.homes_left.worst == pipes.size
  claim result.homes == pipes.size
  claim result.finished == pipes.count(pipe => pipe.street.is_clear and pipe.private.is_clear)
  claim result.half_done == pipes.count(pipe => pipe.street.is_clear != pipe.private.is_clear)
  claim result.unknown == pipes.count(pipe => pipe.street is :unknown and pipe.private is :unknown)

  Tally {
    homes: pipes.size,
    finished: pipes.count(pipe => standing(pipe) is :finished),
    half_done: pipes.count(pipe => standing(pipe) is :half_done),
    lead: pipes.count(pipe => standing(pipe) is :lead),
    unknown: pipes.count(pipe => standing(pipe) is :unknown),
    half_done_with_lead: pipes.count(pipe => standing(pipe) is :half_done and has_lead(pipe)),
    homes_left: Remaining {
      best: pipes.count(has_lead),
      worst: pipes.count(pipe => standing(pipe) is not :finished),
    },
    street_left: halves_left(pipes, :street),
    private_left: halves_left(pipes, :private),
  }
}

fn has_lead(pipe: Pipe) -> Bool { pipe.street is :lead or pipe.private is :lead }

fn halves_left(pipes: [Pipe], half: Half) -> Remaining {
  Remaining {
    best: pipes.count(pipe => pipe.condition(half) is :lead),
    worst: pipes.count(pipe => not pipe.condition(half).is_clear),
  }
}

// ## What's proved

// A home as the app knows it, and what its halves would turn out to be if they're unknown.
pub data Dug { known: Pipe, is_street_lead: Bool, is_private_lead: Bool }

fn Dug.needs_street(self) -> Bool {
  @known.street is :lead or (@known.street is :unknown and @is_street_lead)
}

fn Dug.needs_private(self) -> Bool {
  @known.private is :lead or (@known.private is :unknown and @is_private_lead)
}

// Says that `left` holds the true amount of work, and is no wider than it has to be.
spec fn brackets(left: Remaining, truth: Int, homes: [Dug]) -> Bool {
  left.best <= truth <= left.worst
    and (if homes.all(home => not home.is_street_lead and not home.is_private_lead) {
      truth == left.best
    })
    and (if homes.all(home => home.is_street_lead and home.is_private_lead) { truth == left.worst })
}

// Whatever is found in the ground, the work is between the two cases, and either can happen.
pub proof fn the_work_is_between_the_cases(homes: [Dug]) {
  spec tally = of(homes.map(home => home.known))
  claim brackets(tally.street_left, homes.count(home => home.needs_street()), homes)
  claim brackets(tally.private_left, homes.count(home => home.needs_private()), homes)
  claim brackets(
    tally.homes_left,
    homes.count(home => home.needs_street() or home.needs_private()),
    homes,
  )
}
