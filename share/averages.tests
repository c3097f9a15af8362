fn tally_of(scores: [Score]) -> Tally {
  Tally { total: scores.sum(it => Int(it)), count: scores.size }
}

expect fair_average([]) is none
expect fair_average([Tally {}]) is none
expect tally_of([1, 2, 2]).average() == 167
expect average_text(305) == "3.05" and average_text(none) == "–"

test "ten marks from one person weigh the same as one from another" {
  expect fair_average([tally_of([5; 10]), tally_of([1]), Tally {}]) == 300
}

test "thirds that add up to exactly half a hundredth are rounded up" {
  // (10/3 + 11/3 + 5/2 + 3) / 4 is 3.125.
  expect fair_average([tally_of([3, 3, 4]), tally_of([3, 4, 4]), tally_of([2, 3]), tally_of([3])])
    == 313
}

test "it's the nearest hundredth to the plain average of averages" (people: List<List<Score>>) {
  heard = people.filter(scores => not scores.is_empty())
  found = fair_average(people.map(scores => tally_of(scores)))
  expect (found is none) == heard.is_empty()
  if found is some(hundredths) {
    plain = heard.sum(scores => scores.sum(it => F64(it)) / F64(scores.size)) / F64(heard.size)
    expect (F64(hundredths) - plain * 100.0).abs() <= 0.500001
  }
}
