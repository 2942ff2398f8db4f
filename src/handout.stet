// What the sheets show and say, however they're laid out.
import ./edition { Edition }
import ./puzzle { Puzzle }

// `example` is the number of the difference that's already ringed on the page, if one is.
pub data Handout { puzzle: Puzzle, edition: Edition, example: Int? }

pub const page_title = "Spot the Changed Umbrella"
pub const key_title = "Answers"
pub const key_intro = "In the second picture:"

pub fn Handout.label(self) -> Text { @edition.label(@puzzle.print) }

pub fn Handout.question(self) -> Text {
  hint = if @example is none { "Fill in a raindrop for each!" } else { "One is ringed for you!" }
  "Can you find {@count_in_words()}? {hint}"
}

pub fn Handout.key_subtitle(self) -> Text { "{@label()}: {@count_in_words()}" }

fn Handout.count_in_words(self) -> Text {
  @puzzle.differences.size.with_noun("difference", "differences")
}
