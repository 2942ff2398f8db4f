// Which puzzle to make. Nothing else feeds the random choices.
import random { Rng }
import time { YearMonth }
import zone

pub data Edition { month: YearMonth, seed: Int }

pub fn Edition.generator(self) -> Rng { random.stream(@seed, 12 * @month.year + @month.month) }

// It's printed on the page and on the key, so that they can be matched up.
pub fn Edition.label(self) -> Text {
  month = zone.format("%B %Y", @month.first_day().start_of_day())
  if @seed == 0 { month } else { "{month}, seed {@seed}" }
}

expect Edition { month: YearMonth { year: 2027, month: 2 }, seed: 0 }.label() == "February 2027"

expect Edition { month: YearMonth { year: 2027, month: 2 }, seed: -3 }.label()
  == "February 2027, seed -3"

test "no two months of a century start from the same random number" {
  var firsts = Set<u64>()
  for year in 2000..2100 {
    for month in 1..=12 {
      var rng = Edition { month: YearMonth { year, month }, seed: 0 }.generator()
      firsts.add(rng.next())
    }
  }

  expect firsts.size == 1200
}
