import ./blocks { handout_of, three_changes }
import ./printout { each_between }

test "the answers say how much shows, and its size at the width that's printed" {
  expect text(handout_of(three_changes(120)), none) == """
    May 2027, 120 mm, color: 3 differences in the second picture
    1. The hat is missing. (70% shows, 7 mm across)
    2. The umbrella is bigger. (100% shows, 20 mm across)
    3. The bag is missing. (100% shows, 8 mm across)

    """
  expect each_between(text(handout_of(three_changes(600)), none), "shows, ", " mm")
    == ["35", "100", "40"]
}
