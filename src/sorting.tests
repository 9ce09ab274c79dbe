import ./helpers { replaced, saw }

fn standing_after(accepted: [Work]) -> Standing { standing(pipe_shown_by(accepted)) }

test "each home is sorted by both of its halves" {
  expect standing_after([]) is :unknown
  expect standing_after([saw(:street, :unknown), saw(:private, :unknown)]) is :unknown
  expect standing_after([saw(each(:street, :private), each(:lead, :galvanized))]) is :lead
  expect standing_after([replaced(:street)]) is :half_done
  expect standing_after([saw(:street, :lead), saw(:private, :plastic)]) is :half_done
  expect standing_after([replaced(:street), saw(:private, :copper)]) is :finished
}

test "a replacement clears lead that was seen on its day or before, but not after" {
  dug = replaced(:street, "2027-02-10")
  expect condition([saw(:street, :lead, each("2026-12-31", "2027-02-10")), dug], :street)
    is :replaced
  expect condition([saw(:street, :lead, each("2027-02-11", "9999-01-01")), dug], :street) is :lead
}

test "a look that finds nothing out changes nothing" {
  later = saw(:street, :unknown, "2027-03-01")
  expect condition([saw(:street, :copper), later], :street) is :lead_free
  expect condition([saw(:street, :lead), copy later], :street) is :lead
}

test "the order of the lines makes no difference" (accepted: List<Work>) {
  expect pipe_shown_by(accepted) == pipe_shown_by(accepted.reversed())
}
