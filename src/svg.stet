// Writes shapes as SVG.
import markup
import ./paint { Inks }
import ./print { Print }
import ./shape { Point, Shape, frame_width, outline_width, picture_height, picture_width }

fn number(value: F64) -> Text { "{value.round_to(1) + 0.0}" }  // Adding 0 turns -0 into 0.

pub fn point_list(points: [Point]) -> Text {
  points.map(((x, y)) => "{number(x)},{number(y)}").join(" ")
}

fn element(shape: Shape, inks: Inks) -> Html {
  points = point_list(shape.points)
  match shape.style {
    :outlined(paint) => "<polygon points='{points}' fill='{inks.printed(paint).hex()}'/>\n"
    :flat(paint) => {
      "<polygon points='{points}' fill='{inks.printed(paint).hex()}' stroke='none'/>\n"
    }
    :line(paint, width) => {
      color = inks.printed(paint).hex()
      "<polyline points='{points}' fill='none' stroke='{color}' stroke-width='{number(width)}'/>\n"
    }
  }
}

// A framed picture with its top left corner at (x, y). Whatever crosses the frame is cut off.
pub fn picture(shapes: [Shape], inks: Inks, x: Int, y: Int) -> Html {
  elements = shapes.map(shape => element(shape, inks))
  """
    <svg x="{x}" y="{y}" width="{picture_width}" height="{picture_height}">
    <g stroke="{inks.printed(:ink).hex()}" stroke-width="{outline_width}" stroke-linejoin="round" stroke-linecap="round" fill-rule="evenodd">
    {elements}<rect width="{picture_width}" height="{picture_height}" fill="none" stroke-width="{2 * frame_width}"/>
    </g>
    </svg>

    """
}

// Where a file is meant to go.
pub type Destination = another_document | larger_paper | paper_of_its_size

// Unless it's told otherwise, a browser prints with wide margins, and shrinks a sheet to fit them.
fn print_style(destination: Destination, width_mm: F64, height_mm: F64) -> Html {
  match destination {
    :another_document => ""
    // Printers can't reach nearer to the edge than this.
    :larger_paper => "<style>@page \{ margin: 5mm }</style>\n"
    // With its size, a sheet can't spill off paper that's a hair smaller, as real letter paper is.
    // Html allows no data in a style, but these are only numbers.
    :paper_of_its_size =>
      markup.any_html("<style>@page \{ margin: 0; size: {width_mm}mm {height_mm}mm }</style>\n")
  }
}

// A whole file, which is `width` by `height` units that each print as `in_mm` millimeters.
pub fn document(
  title: Str,
  destination: Destination,
  width: Int,
  height: Int,
  in_mm: F64,
  body: Html,
) -> Text {
  (paper_width, paper_height) =
    ((F64(width) * in_mm).round_to(3), (F64(height) * in_mm).round_to(3))
  style = print_style(destination, paper_width, paper_height)
  file: Html = """
    <svg xmlns="http://www.w3.org/2000/svg" width="{paper_width}mm" height="{paper_height}mm" viewBox="0 0 {width} {height}">
    <title>{title}</title>
    {style}<rect width="{width}" height="{height}" fill="#ffffff"/>
    {body}</svg>

    """
  file.xml()
}

pub fn picture_file(title: Str, shapes: [Shape], print: Print) -> Text {
  body = picture(shapes, print.inks, 0, 0)
  document(title, :another_document, picture_width, picture_height, print.unit_mm(), body)
}
