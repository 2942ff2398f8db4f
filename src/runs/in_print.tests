// Puzzles that may be in print. Change these only on purpose. If the same options start to give
// another puzzle, a cafe can't make the key again for menus that it has already printed.
// test/in_print.sh does the same for the saved files of others.
import server/scenarios { run_command }
import ../main { with_tool }

fn printed(options: Str) -> Text {
  run = run_command("menu {options}")
  expect run.exit_code == 0 and run.stderr == ""
  run.stdout
}

const february = """
  February 2027, 120 mm, color: 7 differences in the second picture
  1. The woman's bag is square. (83% shows, 5 mm across)
  2. The girl's umbrella is missing. (96% shows, 16 mm across)
  3. The toy boat is bigger. (100% shows, 11 mm across)
  4. A flower box on the third house is missing. (100% shows, 6 mm across)
  5. The cafe's door is arched, with no window. (65% shows, 5 mm across)
  6. The cafe's chimney blows its smoke the other way. (99% shows, 12 mm across)
  7. A bird flies the other way. (100% shows, 8 mm across)

  """

const february_on_a4 = """
  February 2027, 177 mm, color: 7 differences in the second picture
  1. The woman's bag is square. (83% shows, 8 mm across)
  2. The girl's umbrella is missing. (96% shows, 23 mm across)
  3. The toy boat is bigger. (100% shows, 16 mm across)
  4. A flower box on the third house is missing. (100% shows, 9 mm across)
  5. The cafe's door is arched, with no window. (65% shows, 8 mm across)
  6. The cafe's chimney blows its smoke the other way. (99% shows, 18 mm across)
  7. A bird flies the other way. (100% shows, 12 mm across)

  """

test "the example in README.md prints what it shows" with scenarios {
  with_tool(() => {
    expect printed("--month 2027-05 --paper A4") == """
      May 2027, 177 mm, color: 7 differences in the second picture
      1. The second house's roof has a flat top. (98% shows, 34 mm across)
      2. The dog is smaller. (100% shows, 16 mm across)
      3. The woman's umbrella leans the other way. (97% shows, 22 mm across)
      4. A puddle is smaller. (93% shows, 23 mm across)
      5. A window of the fourth house is a diamond. (97% shows, 9 mm across)
      6. A flower box on the fifth house is missing. (100% shows, 9 mm across)
      7. A cloud is missing. (100% shows, 22 mm across)
      Paper: 210 x 297 mm, pictures stacked

      """
  })
}

test "each month keeps its answers" with scenarios {
  set_time_limit(120s)
  with_tool(() => {
    expect printed("--month 2027-01") == """
      January 2027, 120 mm, color: 7 differences in the second picture
      1. A window of the first house is a diamond. (100% shows, 6 mm across)
      2. The first house's chimney blows its smoke the other way. (100% shows, 12 mm across)
      3. A puddle is bigger. (97% shows, 15 mm across)
      4. The grandpa's bag is smaller. (89% shows, 4 mm across)
      5. The cafe's roof is pointed. (99% shows, 23 mm across)
      6. The man's hat is missing. (100% shows, 5 mm across)
      7. The boy's umbrella leans the other way. (94% shows, 20 mm across)

      """

    expect printed("-m 2027-02") == february

    expect printed("-m 2027-03") == """
      March 2027, 120 mm, color: 7 differences in the second picture
      1. The first house's door is arched, with no window. (91% shows, 6 mm across)
      2. The man's hat is missing. (100% shows, 6 mm across)
      3. The cafe's chimney blows its smoke the other way. (100% shows, 12 mm across)
      4. The girl's umbrella is missing. (95% shows, 16 mm across)
      5. The duck is smaller. (100% shows, 8 mm across)
      6. The grandma's bag is bigger. (99% shows, 5 mm across)
      7. A window of the fourth house is a diamond. (98% shows, 6 mm across)

      """
  })
}

test "other seeds keep their answers" with scenarios {
  set_time_limit(120s)
  with_tool(() => {
    expect printed("-m 2027-02 -s 41") == """
      February 2027, seed 41, 120 mm, color: 7 differences in the second picture
      1. The duck faces the other way. (100% shows, 9 mm across)
      2. A cloud is smaller. (100% shows, 15 mm across)
      3. A puddle is bigger. (93% shows, 15 mm across)
      4. The woman's umbrella has stripes. (100% shows, 12 mm across)
      5. The man's hat is missing. (100% shows, 5 mm across)
      6. A window of the fifth house is a diamond. (97% shows, 6 mm across)
      7. The cat is missing. (88% shows, 7 mm across)

      """

    expect printed("-m 2029-02 -s 13 -w 112 -n 12") == """
      February 2029, seed 13, 112 mm, color: 12 differences in the second picture
      1. The cat is turned around. (94% shows, 7 mm across)
      2. The grandma's bag is bigger. (93% shows, 7 mm across)
      3. A puddle is missing. (97% shows, 10 mm across)
      4. A cloud is smaller. (94% shows, 14 mm across)
      5. A window of the cafe is a diamond. (95% shows, 5 mm across)
      6. The third house's chimney is missing. (51% shows, 6 mm across)
      7. The toy boat sails the other way. (100% shows, 8 mm across)
      8. A flower box on the fourth house is missing. (100% shows, 6 mm across)
      9. The duck is smaller. (100% shows, 8 mm across)
      10. The toddler's umbrella has a pointed top. (100% shows, 10 mm across)
      11. The grandpa's hat is missing. (100% shows, 4 mm across)
      12. The fifth house's roof has a flat top. (98% shows, 21 mm across)

      """

    expect printed("-m 2027-09 -s 12 -n 1 -w 90 -b") == """
      September 2027, seed 12, 90 mm, black and white: 1 difference in the second picture
      1. The woman's umbrella is missing. (86% shows, 14 mm across)

      """

    expect printed("-m 2027-09 -s -9223372036854775808 -n 2 -b") == """
      September 2027, seed -9223372036854775808, 120 mm, black and white: 2 differences in the second picture
      1. The second house's attic window is missing. (90% shows, 6 mm across)
      2. The toddler's umbrella leans the other way. (93% shows, 14 mm across)

      """
  })
}

test "other widths, inks and counts keep their answers" with scenarios {
  set_time_limit(120s)
  with_tool(() => {
    expect printed("-m 2027-02 -w 90") == """
      February 2027, 90 mm, color: 7 differences in the second picture
      1. The girl's umbrella is missing. (95% shows, 12 mm across)
      2. The dog faces the other way. (100% shows, 8 mm across)
      3. The man's bag is bigger. (96% shows, 5 mm across)
      4. A puddle is smaller. (91% shows, 12 mm across)
      5. A flower box on the third house is missing. (99% shows, 5 mm across)
      6. The toddler's hat is a top hat. (100% shows, 5 mm across)
      7. The cafe's roof has a flat top. (95% shows, 15 mm across)

      """

    expect printed("-m 2027-02 -b") == """
      February 2027, 120 mm, black and white: 7 differences in the second picture
      1. The first house's roof has a flat top. (91% shows, 27 mm across)
      2. The woman's bag is square. (90% shows, 5 mm across)
      3. The girl's umbrella is missing. (90% shows, 16 mm across)
      4. A bird is bigger. (100% shows, 11 mm across)
      5. The toy boat is bigger. (100% shows, 11 mm across)
      6. A flower box on the third house is missing. (100% shows, 6 mm across)
      7. The cafe's chimney blows its smoke the other way. (95% shows, 12 mm across)

      """

    expect printed("-m 2027-02 -s 0 -n 3 -w 200") == """
      February 2027, 200 mm, color: 3 differences in the second picture
      1. The woman's bag is square. (83% shows, 9 mm across)
      2. The girl's umbrella is missing. (96% shows, 26 mm across)
      3. The cafe's chimney blows its smoke the other way. (99% shows, 21 mm across)

      """

    expect printed("-m 2027-03 -n 2 -b") == """
      March 2027, 120 mm, black and white: 2 differences in the second picture
      1. The girl's umbrella is missing. (86% shows, 16 mm across)
      2. The duck is smaller. (100% shows, 8 mm across)

      """
  })
}

test "very small puzzles keep their answers" with scenarios {
  set_time_limit(120s)
  with_tool(() => {
    expect printed("-m 2027-12 -w 60") == """
      December 2027, 60 mm, color: 7 differences in the second picture
      1. The boy's umbrella is missing. (90% shows, 10 mm across)
      2. The first house's roof has a flat top. (99% shows, 12 mm across)
      3. The dog faces the other way. (100% shows, 5 mm across)
      4. The man's umbrella is bigger. (100% shows, 10 mm across)
      5. The woman's umbrella is smaller. (100% shows, 7 mm across)
      6. The fourth house's roof has a flat top. (99% shows, 10 mm across)
      7. The grandma's umbrella is missing. (97% shows, 10 mm across)

      """

    expect printed("-m 2030-09 -w 55 -b -n 1") == """
      September 2030, 55 mm, black and white: 1 difference in the second picture
      1. The dog is missing. (100% shows, 5 mm across)

      """
  })
}

test "puzzles on named papers keep their widths and answers, and end with the paper"
    with scenarios {
  set_time_limit(120s)
  with_tool(() => {
    expect printed("-m 2027-02 --paper A4")
      == february_on_a4 + "Paper: 210 x 297 mm, pictures stacked\n"

    expect printed("-m 2027-02 -p a5 --margin 5 -w 120")
      == february + "Paper: 148 x 210 mm, pictures stacked\n"

    expect printed("-m 2027-03 -p A5") == """
      March 2027, 112 mm, color: 7 differences in the second picture
      1. The first house's door is arched, with no window. (92% shows, 5 mm across)
      2. The man's hat is a rain hat. (100% shows, 7 mm across)
      3. The cafe's chimney blows its smoke the other way. (100% shows, 11 mm across)
      4. The girl's umbrella is missing. (95% shows, 15 mm across)
      5. A cloud is smaller. (100% shows, 14 mm across)
      6. The duck is smaller. (100% shows, 8 mm across)
      7. The fourth house's attic window is missing. (100% shows, 4 mm across)
      Paper: 148 x 210 mm, pictures stacked

      """

    expect printed("-m 2027-03 -p A5 -l") == """
      March 2027, 92 mm, color: 7 differences in the second picture
      1. A bird is bigger. (100% shows, 9 mm across)
      2. The dog faces the other way. (100% shows, 8 mm across)
      3. The cafe's roof is pointed. (95% shows, 18 mm across)
      4. The girl's umbrella is missing. (95% shows, 12 mm across)
      5. The duck is bigger. (100% shows, 9 mm across)
      6. The toddler's hat is a top hat. (100% shows, 5 mm across)
      7. A flower box on the fourth house is missing. (100% shows, 5 mm across)
      Paper: 210 x 148 mm, pictures side by side

      """

    expect printed("-m 2027-03 -n 20 -b -p Letter --landscape") == """
      March 2027, 127 mm, black and white: 20 differences in the second picture
      1. The first house's roof has steps. (96% shows, 23 mm across)
      2. A bird is smaller. (100% shows, 9 mm across)
      3. The man's hat is missing. (100% shows, 6 mm across)
      4. The dog faces the other way. (100% shows, 10 mm across)
      5. The girl's umbrella is missing. (86% shows, 17 mm across)
      6. A window of the cafe is one arched pane. (100% shows, 6 mm across)
      7. A cloud is smaller. (100% shows, 16 mm across)
      8. The grandma's umbrella has a pointed top. (100% shows, 11 mm across)
      9. The duck is smaller. (100% shows, 9 mm across)
      10. The grandma's bag is bigger. (98% shows, 5 mm across)
      11. A window of the third house has four panes. (100% shows, 6 mm across)
      12. A bird is bigger. (100% shows, 12 mm across)
      13. The toddler's hat is missing. (100% shows, 7 mm across)
      14. A flower box on the fourth house is missing. (100% shows, 6 mm across)
      15. A flower box on the fourth house is missing. (91% shows, 6 mm across)
      16. The fourth house's door is arched, with no window. (81% shows, 6 mm across)
      17. The fourth house's chimney blows its smoke the other way. (100% shows, 13 mm across)
      18. The toy boat is missing. (100% shows, 8 mm across)
      19. The grandpa's scarf is missing. (67% shows, 10 mm across)
      20. The cat is turned around. (100% shows, 9 mm across)
      Paper: 279 x 216 mm, pictures side by side

      """

    expect printed("-m 2027-04 -n 3 -p a3") == """
      April 2027, 270 mm, color: 3 differences in the second picture
      1. The woman's scarf is missing. (54% shows, 16 mm across)
      2. A bird flies the other way. (100% shows, 16 mm across)
      3. The grandma's umbrella has a pointed top. (100% shows, 23 mm across)
      Paper: 297 x 420 mm, pictures stacked

      """
  })
}

test "puzzles on papers of other sizes keep their widths and answers" with scenarios {
  set_time_limit(120s)
  with_tool(() => {
    expect printed("-m 2027-04 -s 12 -n 3 -p 230x196") == """
      April 2027, seed 12, 102 mm, color: 3 differences in the second picture
      1. The boy's hat is a rain hat. (100% shows, 7 mm across)
      2. The grandma's umbrella is bigger. (100% shows, 12 mm across)
      3. A bird is missing. (100% shows, 7 mm across)
      Paper: 230 x 196 mm, pictures stacked

      """

    expect printed("-m 2027-09 -s -9223372036854775808 -n 10 -p 89x165 -l --margin 0") == """
      September 2027, seed -9223372036854775808, 80 mm, color: 10 differences in the second picture
      1. The first house's roof has steps. (99% shows, 18 mm across)
      2. The duck is bigger. (100% shows, 8 mm across)
      3. The toddler's umbrella leans the other way. (97% shows, 10 mm across)
      4. The cafe's roof is pointed. (97% shows, 16 mm across)
      5. The woman's bag is bigger. (100% shows, 4 mm across)
      6. The frog is missing. (100% shows, 5 mm across)
      7. The boy's umbrella leans the other way. (93% shows, 10 mm across)
      8. The man's bag is bigger. (100% shows, 4 mm across)
      9. A bird is missing. (100% shows, 5 mm across)
      10. The cat is missing. (100% shows, 5 mm across)
      Paper: 165 x 89 mm, pictures side by side

      """

    expect printed("-m 2027-04 -s 12 -n 3 -p 231X196") == """
      April 2027, seed 12, 103 mm, color: 3 differences in the second picture
      1. The boy's hat is a rain hat. (100% shows, 7 mm across)
      2. The grandma's umbrella is bigger. (100% shows, 12 mm across)
      3. A bird is missing. (100% shows, 7 mm across)
      Paper: 231 x 196 mm, pictures side by side

      """
  })
}

test "puzzles with an example keep their answers, and name it before the paper" with scenarios {
  set_time_limit(120s)
  with_tool(() => {
    expect printed("-m 2027-02 -e 3") == february + "Example: number 3 is ringed on the page\n"

    expect printed("-m 2027-02 -p A4 -e 2")
      == february_on_a4
        + "Example: number 2 is ringed on the page\nPaper: 210 x 297 mm, pictures stacked\n"

    expect printed("-m 2027-03 -b --example 7") == """
      March 2027, 120 mm, black and white: 7 differences in the second picture
      1. The man's hat is missing. (100% shows, 6 mm across)
      2. The cafe's roof is pointed. (86% shows, 24 mm across)
      3. The girl's umbrella is missing. (86% shows, 16 mm across)
      4. The duck is smaller. (100% shows, 8 mm across)
      5. The grandma's bag is bigger. (98% shows, 4 mm across)
      6. The fourth house's door is arched, with no window. (81% shows, 6 mm across)
      7. The fourth house's chimney blows its smoke the other way. (100% shows, 12 mm across)
      Example: number 7 is ringed on the page

      """

    expect printed("-m 2027-06 -s 4 -n 2 -p A5 -l -e 1") == """
      June 2027, seed 4, 92 mm, color: 2 differences in the second picture
      1. The man's umbrella has a pointed top. (100% shows, 11 mm across)
      2. The dog faces the other way. (100% shows, 8 mm across)
      Example: number 1 is ringed on the page
      Paper: 210 x 148 mm, pictures side by side

      """

    expect printed("-m 2027-03 -n 10 -p 80x147 --margin 0 -e 10") == """
      March 2027, 80 mm, color: 10 differences in the second picture
      1. A street lamp is bigger. (100% shows, 5 mm across)
      2. The dog faces the other way. (100% shows, 7 mm across)
      3. The cafe's roof is pointed. (95% shows, 16 mm across)
      4. The girl's umbrella is missing. (95% shows, 11 mm across)
      5. The duck is bigger. (100% shows, 8 mm across)
      6. A bird is missing. (100% shows, 5 mm across)
      7. The toddler's hat is a top hat. (100% shows, 4 mm across)
      8. A puddle is smaller. (95% shows, 11 mm across)
      9. The grandpa's bag is bigger. (95% shows, 5 mm across)
      10. The cat is missing. (100% shows, 5 mm across)
      Example: number 10 is ringed on the page
      Paper: 80 x 147 mm, pictures stacked

      """
  })
}
