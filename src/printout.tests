// Reads a sheet's file back, as it would print. It uses none of the program's code or numbers.

pub type Kind = words | picture | raindrop | ring | badge

// Something that's printed, with the box around it. `size` is that of its type, if it has any.
// `spot` is where it's drawn from: a point on the baseline of words or of a badge's number, a
// raindrop's tip, or else the center.
pub data Mark {
  kind: Kind,
  left: F64,
  top: F64,
  right: F64,
  bottom: F64,
  spot: (F64, F64),
  text: Text,
  size: F64,
}

pub data Printout { width: F64, height: F64, marks: List<Mark> }

// Rounding may put a number out by this much.
pub const hair = 0.000001

// What follows each `start` in the text, up to the next `end`.
pub fn each_between(text: Str, start: Str, end: Str) -> List<Text> {
  text.split_text(start).list()[1..].map(rest => "{rest.cut_text(end).0}")
}

fn between(text: Str, start: Str, end: Str) -> Text {
  "{(text.cut_text(start).1 else panic("there's no {start} in {text}")).cut_text(end).0}"
}

fn number(text: Str, start: Str, end: Str) -> F64 {
  between(text, start, end).to_float() else panic("a number follows {start} in {text}")
}

fn attribute(tag: Str, name: Str) -> F64 { number(tag, " {name}='", "'") }

fn points(tag: Str) -> List<(F64, F64)> {
  between(tag, "points='", "'")
    .words()
    .map(pair => (number("({pair})", "(", ","), number("({pair})", ",", ")")))
}

// Each tag, with any words that follow it, and with one kind of quotation mark.
fn tags(drawing: Str) -> List<Text> {
  drawing.replace(`"`, "'").replace("><", ">\n<").lines().map(line => "{line}")
}

// The corners of each polygon that's drawn.
pub fn polygons(drawing: Str) -> List<List<(F64, F64)>> {
  tags(drawing).filter(tag => tag.starts_with("<polygon ")).map(tag => points(tag))
}

pub fn raindrop_fills(file: Str) -> List<Text> {
  tags(file).filter(tag => tag.starts_with("<path ")).map(tag => between(tag, " fill='", "'"))
}

// Where a group's origin prints, and how long its unit is.
data Frame { x: F64, y: F64, unit: F64 }

fn Frame.point(self, x: F64, y: F64) -> (F64, F64) { (@x + x * @unit, @y + y * @unit) }

fn Frame.mark(self, kind: Kind, x: F64, y: F64, width: F64, height: F64) -> Mark {
  (left, top) = @point(x, y)
  (right, bottom) = (left + width * @unit, top + height * @unit)
  spot = @point(x + width / 2.0, y + height / 2.0)
  Mark { kind, left, top, right, bottom, spot, text: "", size: 0 }
}

// Words are measured as on a typewriter. The scripts in test/ measure them in real fonts.
fn Frame.read(self, tag: Str) -> Mark? {
  if tag.starts_with("<text ") {
    (text, size) = (between(tag, ">", "<").replace("&#39;", "'"), attribute(tag, "font-size"))
    (x, y, width) = (attribute(tag, "x"), attribute(tag, "y"), 0.6 * size * F64(text.size))
    left = if tag.contains("'middle'") { x - width / 2.0 } else { x }
    box = @mark(:words, left, y - 0.95 * size, width, 1.2 * size)
    Mark { ..box, spot: @point(x, y), text, size: size * @unit }
  } else if tag.starts_with("<svg x=") {
    (x, y) = (attribute(tag, "x"), attribute(tag, "y"))
    @mark(:picture, x, y, attribute(tag, "width"), attribute(tag, "height"))
  } else if tag.starts_with("<path ") {
    (x, y, radius) = (number(tag, "'M", ","), number(tag, ",", " "), number(tag, " a", ","))
    (line, height) = (attribute(tag, "stroke-width"), 27.0 + (4.0 * radius - 4.0).sqrt() + radius)
    (left, top) = (x - radius - line / 2.0, y - line / 2.0)
    Mark { ..@mark(:raindrop, left, top, 2.0 * radius + line, height + line), spot: @point(x, y) }
  } else if tag.starts_with("<circle ") {
    reach = attribute(tag, "r") + attribute(tag, "stroke-width") / 2.0
    (x, y) = (attribute(tag, "cx") - reach, attribute(tag, "cy") - reach)
    @mark(if tag.contains("fill='none'") { :ring } else { :badge }, x, y, 2.0 * reach, 2.0 * reach)
  } else if tag.starts_with("<polygon ") and tag.contains("fill='none'") {
    corners = points(tag)
    xs = corners.map(corner => corner.0).sorted_by(x => x)
    ys = corners.map(corner => corner.1).sorted_by(y => y)
    (line, last) = (attribute(tag, "stroke-width"), corners.size - 1)
    (x, y) = (xs[0] - line / 2.0, ys[0] - line / 2.0)
    @mark(:ring, x, y, xs[last] - xs[0] + line, ys[last] - ys[0] + line)
  } else {
    none
  }
}

fn root(file: Str) -> Text { between(file, "<svg xmlns", ">").replace(`"`, "'") }

// Lengths are in millimeters.
pub fn read(file: Str) -> Printout {
  (width, height) = (number(root(file), "width='", "mm"), number(root(file), "height='", "mm"))
  Printout { width, height, marks: marks_of(file, width / number(root(file), "'0 0 ", " ")) }
}

// Lengths are in the file's own units.
pub fn read_in_units(file: Str) -> Printout {
  size = "({between(root(file), "viewBox='0 0 ", "'")})"
  Printout {
    width: number(size, "(", " "),
    height: number(size, " ", ")"),
    marks: marks_of(file, 1),
  }
}

// A picture's text is the points of its polygons, and a badge's is its number.
fn marks_of(file: Str, unit: F64) -> List<Mark> {
  var frames: List<Frame> = [Frame { x: 0, y: 0, unit }]
  var marks = List<Mark>()
  for tag in tags(file) {
    frame = frames[frames.size - 1]
    if tag.starts_with("<g transform=") {
      shift = between(tag, "translate", "scale")
      frames.push(Frame {
        x: frame.x + frame.unit * number(shift, "(", " "),
        y: frame.y + frame.unit * number(shift, " ", ")"),
        unit: frame.unit * if tag.contains("scale(") { number(tag, "scale(", ")") } else { 1.0 },
      })
    } else if tag.starts_with("<g ") {
      frames.push(frame)
    } else if tag == "</g>" {
      _ = frames.pop()
    } else if tag.starts_with("<polygon ") and not tag.contains("fill='none'") {
      marks[marks.size - 1].text.add(between(tag, "points='", "'") + ";")
    } else if frame.read(tag) is some(mark) {
      if tag.starts_with("<text ") and tag.contains("fill='#ffffff'") {
        edit badge = marks[marks.size - 1]
        badge = Mark { ..badge, spot: mark.spot, text: mark.text, size: mark.size }
      } else {
        marks.push(mark)
      }
    }
  }

  marks
}

pub fn Printout.all(self, kind: Kind) -> List<Mark> { @marks.filter(each => each.kind == kind) }

pub fn Printout.lines(self) -> List<Text> { @all(:words).map(each => each.text) }

pub fn Printout.words(self) -> Text { @lines().join(" ") }

pub fn Mark.overlaps(self, other: Mark) -> Bool {
  min(@right, other.right) - max(@left, other.left) > hair
    and min(@bottom, other.bottom) - max(@top, other.top) > hair
}

// The lines of type that reach into the box around a ring or a number.
pub fn Printout.words_on_rings(self) -> List<Text> {
  rings = @all(:ring) + @all(:badge)
  @all(:words).filter(line => rings.any(each => each.overlaps(line))).map(line => line.text)
}

// The position of the picture that this mark is, or is drawn on. A sentence's badge follows words.
pub fn Printout.start_of_picture(self, at: Int) -> Int? {
  start = try @marks[..at + 1].find_last_where(each => each.kind is not (:ring | :badge))
  if @marks[start].kind == :picture { start } else { none }
}

// What reaches into the margins, is set too small or runs into something that it mustn't.
pub fn Printout.faults(self, margin: Int) -> List<Mark> {
  edge = F64(margin) - hair
  var faults = List<Mark>()
  for at, mark in @marks {
    // The marks of one picture may lie over it and each other. src/key.tests checks those.
    start = @start_of_picture(at)
    is_inside =
      min(mark.left, mark.top) >= edge and min(@width - mark.right, @height - mark.bottom) >= edge
    is_legible = start is not none or mark.kind == :raindrop or mark.size >= 2.5 - hair
    is_clear = not @marks[..start else at].any(other => other.overlaps(mark))
    if not (is_inside and is_legible and is_clear) { faults.push(mark) }
  }

  faults
}
