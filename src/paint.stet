// The paints that a street is drawn in, and how each kind of page prints them.

// `is_dark` paints print as black on a black-and-white page, and the others as white.
pub table Paint | rgb: Int | is_dark: Bool {
  black         | 0x000000 | true
  white         | 0xffffff | false
  ink           | 0x2b2d42 | true
  navy          | 0x34497c | true
  brown         | 0x6f4632 | true
  ginger        | 0xf6902f | true
  rain          | 0x4f86b8 | true
  crimson       | 0xc8104b | true
  sky           | 0xb9d3e3 | false
  cloud         | 0xeef3f7 | false
  pavement      | 0xddd8cf | false
  road          | 0xa9b1bd | false
  slate         | 0x74829b | false
  water         | 0x7cc6ee | false
  glow          | 0xffeea6 | false
  cream         | 0xf8ecd2 | false
  blush         | 0xf3bfb4 | false
  mint          | 0xbfe0c4 | false
  lilac         | 0xd3c4e6 | false
  apricot       | 0xf7cd9c | false
  brick         | 0xc4694f | false
  red           | 0xe5484d | false
  orange        | 0xf6902f | false
  yellow        | 0xffd23f | false
  green         | 0x55b05e | false
  teal          | 0x1fb0a8 | false
  blue          | 0x3f86e0 | false
  purple        | 0x9a62cf | false
  pink          | 0xf582b4 | false
  fair_skin     | 0xffdcc0 | false
  tan_skin      | 0xdca877 | false
  deep_skin     | 0xa9714b | false
}

pub const bright: List<Paint> = [:red, :orange, :yellow, :green, :teal, :blue, :purple, :pink]

pub fn Paint.hex(self) -> Text { "#{@rgb.hex(6)}" }

// Whether two paints are too close to tell apart at a glance. The eye weighs green most.
pub fn Paint.looks_like(self, other: Paint) -> Bool {
  red = @rgb / 0x10000 - other.rgb / 0x10000
  green = @rgb / 0x100 % 0x100 - other.rgb / 0x100 % 0x100
  blue = @rgb % 0x100 - other.rgb % 0x100
  2 * red * red + 4 * green * green + 3 * blue * blue < 110 * 110
}

pub type Inks = color | black_and_white

// Returns the paint that ends up on the paper.
pub fn Inks.printed(self, paint: Paint) -> Paint {
  claim if self == :black_and_white { result.rgb == 0x000000 or result.rgb == 0xffffff }
  claim if self == :color { result == paint }

  match self {
    :color => paint
    :black_and_white => if paint.is_dark { :black } else { :white }
  }
}

expect Paint.black.hex() == "#000000" and Paint.red.hex() == "#e5484d"
expect Inks.black_and_white.printed(:ink) == :black
expect Inks.black_and_white.printed(:red) == :white
expect Paint.cream.looks_like(:glow) and not Paint.sky.looks_like(:ink)
