test "a tally counts each kind of home, with the best and the worst case" {
  tally = of([
    Pipe { street: :replaced, private: :lead_free },
    Pipe { street: :replaced, private: :lead },
    Pipe { street: :lead_free, private: :unknown },
    Pipe { street: :lead, private: :lead },
    Pipe { street: :unknown, private: :lead },
    Pipe { street: :unknown, private: :unknown },
  ])
  expect (tally.finished, tally.half_done, tally.lead, tally.unknown) == (1, 2, 2, 1)
  expect tally.half_done_with_lead == 1
  expect tally.homes_left == Remaining { best: 3, worst: 5 }
  expect tally.street_left == Remaining { best: 1, worst: 3 }
  expect tally.private_left == Remaining { best: 3, worst: 5 }
}

test "no homes need no work" { expect of([]).homes_left == Remaining { best: 0, worst: 0 } }
