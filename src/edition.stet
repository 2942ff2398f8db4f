// Which puzzle to make. Nothing else feeds the random choices.
import random { Rng }
import time { YearMonth }
import zone
import ./print { Print }

pub data Edition { month: YearMonth, seed: Int }

pub fn Edition.generator(self) -> Rng { random.stream(@seed, 12 * @month.year + @month.month) }

// It's printed on the page and on the key, so that they can be matched up and made again. With the
// count, which both of them state, it's all that the answers depend on.
pub fn Edition.label(self, print: Print) -> Text {
  month = zone.format("%B %Y", @month.first_day().start_of_day())
  seed = if @seed == 0 { "" } else { ", seed {@seed}" }
  inks = match print.inks {
    :color => "color"
    :black_and_white => "black and white"
  }

  "{month}{seed}, {print.width} mm, {inks}"
}

test "a label has a seed only if it isn't 0" {
  month = YearMonth { year: 2027, month: 2 }
  expect Edition { month, seed: 0 }.label(Print { width: 120, inks: :color })
    == "February 2027, 120 mm, color"
  expect Edition { month, seed: -3 }.label(Print { width: 200, inks: :black_and_white })
    == "February 2027, seed -3, 200 mm, black and white"
}

test "no two months of a century start from the same random number" {
  var firsts = Set<u64>()
  for year in 2000..2100 {
    for month in 1..=12 {
      var rng = Edition { month: YearMonth { year, month }, seed: 0 }.generator()
      firsts.add(rng.next())
    }
  }

  expect firsts.size == 1200
}
