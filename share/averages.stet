// Averages of marks. They're worked out in whole numbers, so two games that tie really are equal.
import ./marking { Score }

// One person's marks of one kind, such as Cy's losing marks for Uno.
pub data Tally { total: Int = 0, count: Int = 0 } where 0 <= count <= total <= 5 * count

pub fn Tally.plus(self, score: Score) -> Tally {
  Tally { total: @total + score, count: @count + 1 }
}

// In hundredths of a mark, so 350 is 3.5.
pub type Average = Int where 100 <= it <= 500

pub fn Tally.average(self) -> Average? { fair_average([self]) }

// The average of several people's averages, so that each of them counts once, however many marks
// they've given. Someone who has given none is left out.
pub fn fair_average(people: [Tally]) -> Average? {
  claim (result is none) == every tally in people { tally.count == 0 }

  personal = people.map(fine_average)
  average_of(personal.filter_map(average => average))
}

// Each person's average is kept to billionths, and only the answer is rounded to hundredths.
const fine_hundredth = 10_000_000

type FineAverage = Int where 100 * fine_hundredth <= it <= 500 * fine_hundredth

// This rounds up, so that thirds which add up to exactly half a hundredth don't fall just short.
fn fine_average(tally: Tally) -> FineAverage? {
  claim (result is none) == (tally.count == 0)
  claim if result is some(fine) {
    (fine - 1) * tally.count < tally.total * 1_000_000_000 <= fine * tally.count
  }

  if tally.count == 0 { return none }
  (tally.total * 100 * fine_hundredth).ceil_div(tally.count)
}

fn average_of(averages: [FineAverage]) -> Average? {
  // It's within half a hundredth of their plain average.
  claim if result is some(hundredths) {
    (hundredths * 10_000_000 * averages.size - averages.sum(it => Int(it))).abs()
      <= 5_000_000 * averages.size
  }

  if averages.is_empty() { return none }
  divisor = averages.size * fine_hundredth
  (averages.sum(it => Int(it)) + divisor / 2) / divisor
}

// Such as "3.50", or a dash if there are no marks.
pub fn average_text(average: Average?) -> Text {
  hundredths = average else return "–"
  "{hundredths / 100}.{(hundredths % 100).zero_pad(2)}"
}

// ## Proof that each person counts once

pub spec fn have_same_average(a: Tally, b: Tally) -> Bool {
  (a.count == 0) == (b.count == 0) and a.total * b.count == b.total * a.count
}

pub proof fn only_averages_count(people: [Tally], others: [Tally]) {
  require people.size == others.size
  require every i in 0..people.size { have_same_average(people[i], others[i]) }
  claim fair_average(people) == fair_average(others)

  prove every i in 0..people.size { fine_average(people[i]) == fine_average(others[i]) } by {
    is_no_higher(people[i], others[i])
    is_no_higher(others[i], people[i])
  }

  prove people.map(fine_average) == others.map(fine_average)
}

proof fn is_no_higher(a: Tally, b: Tally) {
  require have_same_average(a, b)
  claim if fine_average(a) is some(of_a) { fine_average(b) is some(of_b) and of_a <= of_b }

  if fine_average(a) is some(of_a) and fine_average(b) is some(of_b) {
    prove (of_a - 1) * a.count * b.count < a.total * b.count * 1_000_000_000
    prove b.total * a.count * 1_000_000_000 <= of_b * b.count * a.count
    prove (of_a - 1) * (a.count * b.count) < of_b * (a.count * b.count)
  }
}
