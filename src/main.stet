import cli
import io
import ./paint { Inks }
import ./shape { flat, outlined, rectangle }
import ./svg { Millimeters, Print }

// Draws a rainy street as SVG.
data Options {
  width: Millimeters = 120,  // how wide each picture is printed, in millimeters
  black_and_white: Bool,     // draw in black ink only
}

Options is cli.Cli {
  width as "-w --width MM", black_and_white as "-b --black-and-white"
}

fn main() -> u8 {
  options = cli.read<Options>("umbrella") catch e { return cli.report(e) }
  inks: Inks = if options.black_and_white { :black_and_white } else { :color }
  street = [flat(:sky, rectangle(0, 0, 1200, 500)), outlined(:road, rectangle(0, 500, 1200, 800))]
  file = svg.picture_file("A rainy street", street, Print { width: options.width, inks })
  io.write_stdout(file) catch e { return io.report(3, "umbrella: {e}") }
  0
}
