import time { YearMonth }
import ./answers
import ./blocks { handout_of, one_change }
import ./edition { Edition }
import ./paint { Inks }
import ./print { Millimeters, Print }
import ./printout { each_between, read_in_units }

const month_names: List<Text> = [
  "January", "February", "March", "April", "May", "June", "July", "August", "September", "October",
  "November", "December",
]

// The options that someone would type, with only a label to go by.
fn options_from(label: Str) -> (Edition, Print)? {
  var fields = label.split_text(", ").list()
  inks: Inks = match try fields.pop() {
    "color" => :color
    "black and white" => :black_and_white
    else => return none
  }

  width = try Millimeters.of(try (try (try fields.pop()).strip_suffix(" mm")).to_int())
  seed = match fields {
    [_] => 0
    [_, stated] => try (try stated.strip_prefix("seed ")).to_int()
    else => return none
  }

  (name, some(year)) = fields[0].cut(' ') else return none
  number = 1 + try month_names.find_where(each => each == name)
  (
    Edition { month: try YearMonth.parse("{year}-{number.zero_pad(2)}"), seed },
    Print { width, inks },
  )
}

type Roomy = Millimeters where it >= 30  // The one change is too small to see on a narrower page.

test "every sheet and the printed answers give all the options that made them" (
  edition: Edition,
  width: Roomy,
  inks: Inks,
) {
  set_time_limit(120s)
  print = Print { width, inks }
  made = one_change(print)
  [first, second, page, key_file] = all(handout_of(made, edition), none).map(each => each.contents)
    else panic("there are four files")
  label = read_in_units(page).lines()[2]
  expect options_from(label) == (edition, print)
  expect read_in_units(key_file).lines()[1] == "{label}: 1 difference"
  expect answers.text(handout_of(made, edition), none).lines()[0]
    == "{label}: 1 difference in the second picture"
  for picture in [first, second] {
    expect each_between(picture, "<title>", "</title>") == ["A rainy street, {label}"]
  }
}
