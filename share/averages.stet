// Averages of marks. They're worked out in whole numbers, so two games that tie really are equal.
import ./marking { Score }

// One person's marks of one kind, such as Cy's losing marks for Uno.
pub data Tally { total: Int = 0, count: Int = 0 } where 0 <= count <= total <= 5 * count

pub fn Tally.plus(self, score: Score) -> Tally {
  Tally { total: @total + score, count: @count + 1 }
}

// In hundredths of a mark, so 350 is 3.5.
pub type Average = Int where 100 <= it <= 500

pub fn Tally.average(self) -> Average? { fair_average([self]) }

// The average of several people's averages, so that each of them counts once, however many marks
// they've given. Someone who has given none is left out.
pub fn fair_average(people: [Tally]) -> Average? {
  claim (result is none) == every tally in people { tally.count == 0 }
  claim is_fair_average(result, people)

  personal = people.map(fine_average)
  prove every tally in people {
    billionths(tally) == if fine_average(tally) is some(fine) { Int(fine) } else { 0 }
  }

  given = personal.filter_map(average => average)
  proof skipping_keeps_the_sum(personal)
  prove given.size == people.count(tally => tally.count > 0)
  prove given.sum(it => Int(it)) == people.sum(tally => billionths(tally))
  average_of(given)
}

// Each person's average is kept to billionths, and only the answer is rounded to hundredths.
const fine_hundredth = 10_000_000

type FineAverage = Int where 100 * fine_hundredth <= it <= 500 * fine_hundredth

// This rounds up, so that thirds which add up to exactly half a hundredth don't fall just short.
fn fine_average(tally: Tally) -> FineAverage? {
  claim (result is none) == (tally.count == 0)
  claim if result is some(fine) {
    (fine - 1) * tally.count < tally.total * 1_000_000_000 <= fine * tally.count
  }

  if tally.count == 0 { return none }
  (tally.total * 100 * fine_hundredth).ceil_div(tally.count)
}

fn average_of(averages: [FineAverage]) -> Average? {
  // It's the nearest hundredth to their plain average, and a half goes up.
  claim if result is some(hundredths) {
    -5_000_000 * averages.size
      <= averages.sum(it => Int(it)) - hundredths * 10_000_000 * averages.size
      < 5_000_000 * averages.size
  }

  if averages.is_empty() { return none }
  divisor = averages.size * fine_hundredth
  (averages.sum(it => Int(it)) + divisor / 2) / divisor
}

// Such as "3.50", or a dash if there are no marks.
pub fn average_text(average: Average?) -> Text {
  hundredths = average else return "–"
  "{hundredths / 100}.{(hundredths % 100).zero_pad(2)}"
}

// ## Proof that each person counts once

// Add up one average for each person who has given a mark, divide by how many of them there are,
// and take the nearest hundredth. A half goes up.
pub spec fn is_fair_average(average: Average?, people: [Tally]) -> Bool {
  heard = people.count(tally => tally.count > 0)
  hundredths = average else return heard == 0
  total = people.sum(tally => billionths(tally))
  heard > 0 and -5_000_000 * heard <= total - hundredths * 10_000_000 * heard < 5_000_000 * heard
}

// One person's average, rounded up to a billionth.
spec fn billionths(tally: Tally) -> Int {
  if tally.count == 0 {
    0
  } else {
    (tally.total * 1_000_000_000 + tally.count - 1) / tally.count
  }
}

pub spec fn have_same_average(a: Tally, b: Tally) -> Bool {
  (a.count == 0) == (b.count == 0) and a.total * b.count == b.total * a.count
}

pub proof fn only_averages_count(people: [Tally], others: [Tally]) {
  require people.size == others.size
  require every i in 0..people.size { have_same_average(people[i], others[i]) }
  claim fair_average(people) == fair_average(others)

  // Neither is higher than the other, so they're equal.
  prove every i in 0..people.size { fine_average(people[i]) == fine_average(others[i]) } by {
    is_no_higher(people[i], others[i])
    is_no_higher(others[i], people[i])
  }

  prove people.map(fine_average) == others.map(fine_average)
}

proof fn is_no_higher(a: Tally, b: Tally) {
  require have_same_average(a, b)
  claim if fine_average(a) is some(of_a) { fine_average(b) is some(of_b) and of_a <= of_b }

  if fine_average(a) is some(of_a) and fine_average(b) is some(of_b) {
    prove (of_a - 1) * a.count * b.count < a.total * b.count * 1_000_000_000
    prove b.total * a.count * 1_000_000_000 <= of_b * b.count * a.count
    prove (of_a - 1) * (a.count * b.count) < of_b * (a.count * b.count)
  }
}

proof fn skipping_keeps_the_sum(averages: [FineAverage?]) {
  spec given = averages.filter_map(average => average)
  claim given.size == averages.count(average => average is not none)
  claim given.sum(it => Int(it))
    == averages.sum(average => if average is some(fine) { Int(fine) } else { 0 })

  if averages.size > 0 { skipping_keeps_the_sum(averages[..averages.size - 1]) }
}
