import cli
import io
import system
import time { YearMonth }
import ./answers
import ./edition { Edition }
import ./folder
import ./handout { Handout }
import ./paint { Inks }
import ./paper { Margin, Paper, PaperSize, least_page_picture_mm }
import ./print { Millimeters, Print }
import ./puzzle { NoRoom, Wanted }
import ./sheets
import ./street

const usual_width_mm = 120
const usual_margin_mm = 10

// Makes a spot-the-difference puzzle of a rainy street, saves it in FOLDER as SVG files, and prints
// the answers.
data Options {
  folder: cli.File,
  month: YearMonth?,        // the month that it's for (default: this one)
  seed: Int = 0,            // each number gives another street for that month
  differences: Wanted = 7,  // how many differences there are
  width: Millimeters?,      // each picture's width in millimeters (default: 120, or all that fits)
  black_and_white: Bool,    // draw in black ink only
  paper: PaperSize?,        // fit the page and the key to A3, A4, A5, letter or, say, 230x196 mm
  landscape: Bool,          // put the paper's longer side across
  margin: Margin?,          // the paper's blank border in millimeters (default: 10)
  example: Int?,            // ring the difference with this number on the page, as an example
}

Options is cli.Cli {
  folder as "FOLDER",
  month as "-m --month YYYY-MM",
  seed as "-s --seed N",
  differences as "-n --differences N",
  width as "-w --width MM",
  black_and_white as "-b --black-and-white",
  paper as "-p --paper SIZE",
  landscape as "-l --landscape",
  margin as "--margin MM",
  example as "-e --example N"
}

// Fails with the first reason why these options don't go together.
fn paper_for(options: Options) -> Paper? {
  if options.paper is none and (options.landscape or options.margin is not none) {
    fail cli.invalid("umbrella", "--landscape and --margin need --paper")
  }

  named = try options.paper
  size = if options.landscape { named.landscape() } else { named }
  chosen = Paper.of(size, options.margin else usual_margin_mm) else fail cli.invalid(
    "umbrella",
    "inside its margins, the paper is too small for pictures {least_page_picture_mm} mm wide",
  )

  if options.width is some(width) and width > chosen.greatest_width {
    fail cli.invalid("umbrella", "--width can be at most {chosen.greatest_width} mm on this paper")
  }

  chosen
}

// Fails unless the puzzle will have that difference, and another one to find.
fn example_for(options: Options) -> Int? {
  claim succeeds == match options.example {
    some(asked) => options.differences >= 2 and 1 <= asked <= options.differences
    none => true
  }

  claim if succeeds { result == options.example }

  number = try options.example
  if options.differences == 1 {
    fail cli.invalid(
      "umbrella",
      "--example needs at least 2 differences, so that one is left to find",
    )
  }

  if not (1 <= number <= options.differences) {
    fail cli.invalid("umbrella", "--example must be from 1 to {options.differences}")
  }

  number
}

fn explain(no_room: NoRoom, print: Print) -> Text {
  fitting = no_room.found.with_noun("visible difference", "visible differences")
  "found room for {fitting} at {print.width} mm wide. Try fewer, a greater width or another seed"
}

fn main() -> u8 {
  claim before puzzle.make(_, _, _, _) { example_for returned _ }
  claim before folder.save(_, _) { example_for returned _ }

  options = cli.read<Options>("umbrella") catch e { return cli.report(e) }
  chosen = paper_for(options) catch e { return cli.report(e) }
  example = example_for(options) catch e { return cli.report(e) }
  month = options.month else time.date(Clock.now()).year_month()
  edition = Edition { month, seed: options.seed }
  inks: Inks = if options.black_and_white { :black_and_white } else { :color }
  print = Print { width: options.width else chosen?.greatest_width else usual_width_mm, inks }

  var rng = edition.generator()
  parts = street.assemble(edit rng)
  made = puzzle.make(parts, options.differences, print, edit rng) catch no_room {
    return io.report(1, "umbrella: {system.unquoted_line(explain(no_room, print))}")
  }

  handout = Handout { puzzle: made, edition, example }
  {
    folder.save(options.folder.path(), sheets.all(handout, chosen))
    io.write_stdout(answers.text(handout, chosen))
  } catch e {
    return io.report(3, "umbrella: {e}")
  }

  0
}
