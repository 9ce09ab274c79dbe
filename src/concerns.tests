import ./helpers { replaced, saw }

fn by_brook(work: Work) -> Report {
  Report { contractor: "Brook", work, is_accepted: true, is_rival: true }
}

test "seeing lead, replacing it and then seeing copper raises nothing" {
  story = [
    saw(:street, :lead, "2027-01-05"), replaced(:street, "2027-02-01"), saw(:street, :copper),
  ]
  work = story[each(0..3)]
  expect from_clashes(work, story.filter(it => it != work).map(by_brook)).is_empty()
}

test "lines about different halves never clash" {
  expect from_clashes(replaced(:street), [by_brook(replaced(:private))]).is_empty()
}

test "a clash is raised on both of its lines" {
  (dug, lead, copper) =
    (replaced(:street, "2027-01-05"), saw(:street, :lead), saw(:street, :copper))
  expect from_clashes(replaced(:street), [by_brook(dug)]) is [:also_replaced(_)]
  expect from_clashes(lead, [by_brook(dug)]) is [:lead_after_replacement(_)]
  expect from_clashes(dug, [by_brook(lead)]) is [:lead_after_replacement(_)]
  expect from_clashes(lead, [by_brook(copper)]) is [:disagrees(_)]
  expect from_clashes(copper, [by_brook(lead)]) is [:disagrees(_)]
}

test "replacing a pipe that was said to be copper is questioned" {
  expect from_clashes(replaced(:street), [by_brook(saw(:street, :copper, "2027-01-05"))])
    is [:disagrees(_)]
  expect from_clashes(Work { ..replaced(:street), material: :copper }, []) is [:nothing_to_replace]
}
