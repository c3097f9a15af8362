// Averages of marks. They're worked out in whole numbers, so two games that tie really are equal.
import ./marking { Score }

// One person's marks of one kind, such as Cy's losing marks for Uno.
pub data Tally { total: Int = 0, count: Int = 0 } where 0 <= count <= total <= 5 * count

pub fn Tally.plus(self, score: Score) -> Tally {
  Tally { total: @total + score, count: @count + 1 }
}

// In hundredths of a mark, so 350 is 3.5.
pub type Average = Int where 100 <= it <= 500

pub fn Tally.average(self) -> Average? { fair_average([self]) }

// The average of several people's averages, so that each of them counts once, however many marks
// they've given. Someone who has given none is left out.
pub fn fair_average(people: [Tally]) -> Average? {
  claim (result is none) == every tally in people { tally.count == 0 }

  average_of(people.filter_map(fine_average))
}

// Each person's average is kept to billionths, and only the answer is rounded to hundredths.
const fine_hundredth = 10_000_000

type FineAverage = Int where 100 * fine_hundredth <= it <= 500 * fine_hundredth

// This rounds up, so that thirds which add up to exactly half a hundredth don't fall just short.
fn fine_average(tally: Tally) -> FineAverage? {
  if tally.count == 0 { return none }
  (tally.total * 100 * fine_hundredth).ceil_div(tally.count)
}

fn average_of(averages: [FineAverage]) -> Average? {
  if averages.is_empty() { return none }
  divisor = averages.size * fine_hundredth
  (averages.sum(it => Int(it)) + divisor / 2) / divisor
}

// Such as "3.50", or a dash if there are no marks.
pub fn average_text(average: Average?) -> Text {
  hundredths = average else return "–"
  "{hundredths / 100}.{(hundredths % 100).zero_pad(2)}"
}
