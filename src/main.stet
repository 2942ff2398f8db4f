import cli
import io
import system
import time { YearMonth }
import ./edition { Edition }
import ./folder
import ./paint { Inks }
import ./print { Millimeters, Print }
import ./puzzle { NoRoom, Wanted }
import ./sheets
import ./street

// Makes a spot-the-difference puzzle of a rainy street, saves it in FOLDER as SVG files, and prints
// the answers.
data Options {
  folder: cli.File,
  month: YearMonth?,         // the month that it's for (default: this one)
  seed: Int = 0,             // each number gives another street for that month
  differences: Wanted = 7,   // how many differences there are
  width: Millimeters = 120,  // how wide each picture is printed, in millimeters
  black_and_white: Bool,     // draw in black ink only
}

Options is cli.Cli {
  folder as "FOLDER",
  month as "-m --month YYYY-MM",
  seed as "-s --seed N",
  differences as "-n --differences N",
  width as "-w --width MM",
  black_and_white as "-b --black-and-white"
}

fn explain(no_room: NoRoom, print: Print) -> Text {
  fitting = no_room.found.with_noun("visible difference", "visible differences")
  "found room for {fitting} at {print.width} mm wide. Try fewer, a greater width or another seed"
}

fn main() -> u8 {
  options = cli.read<Options>("umbrella") catch e { return cli.report(e) }
  month = options.month else time.date(Clock.now()).year_month()
  edition = Edition { month, seed: options.seed }
  inks: Inks = if options.black_and_white { :black_and_white } else { :color }
  print = Print { width: options.width, inks }

  var rng = edition.generator()
  parts = street.assemble(edit rng)
  made = puzzle.make(parts, options.differences, print, edit rng) catch no_room {
    return io.report(1, "umbrella: {system.unquoted_line(explain(no_room, print))}")
  }

  {
    folder.save(options.folder.path(), sheets.all(made, edition))
    io.write_stdout(sheets.answers(made, edition))
  } catch e {
    return io.report(3, "umbrella: {e}")
  }

  0
}
