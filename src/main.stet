import cli
import io
import random
import ./paint { Inks }
import ./print { Millimeters, Print }
import ./street
import ./svg

// Draws a rainy street as SVG.
data Options {
  seed: Int = 0,             // each number gives another street
  width: Millimeters = 120,  // how wide each picture is printed, in millimeters
  black_and_white: Bool,     // draw in black ink only
}

Options is cli.Cli {
  width as "-w --width MM", black_and_white as "-b --black-and-white"
}

fn main() -> u8 {
  options = cli.read<Options>("umbrella") catch e { return cli.report(e) }
  inks: Inks = if options.black_and_white { :black_and_white } else { :color }
  var rng = random.new(options.seed)
  shapes = street.assemble(edit rng).flat_map(piece => piece.shapes)
  file = svg.picture_file("A rainy street", shapes, Print { width: options.width, inks })
  io.write_stdout(file) catch e { return io.report(3, "umbrella: {e}") }
  0
}
