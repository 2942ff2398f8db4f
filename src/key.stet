// Draws the key's numbered rings, in a picture's own units.
import markup
import math { tau }
import ./paint { Inks }
import ./puzzle { overhang }
import ./ring { Ring, line_width }
import ./shape { Point, picture_height, picture_width }

// A badge is the disk that a number stands on. Its width counts its white edge.
pub const badge_radius = 22
const badge_edge = 3
pub const badge_width = 2 * badge_radius + badge_edge
pub const number_size = 28

// A ring is lined with white, so that it stands out from the street.
pub const lining_width = 6

pub fn lining_radius(own: Ring) -> F64 { F64(own.radius - 1) }

pub fn line_radius(own: Ring) -> F64 { F64(own.radius) + F64(line_width) / 2.0 }

// The rings, with their numbers.
pub fn marks(rings: [Ring], inks: Inks) -> Html {
  var drawn = rings.map(each => round_ring(each, inks))
  for at, spot in badge_spots(rings) { drawn.push(badge(at + 1, spot, inks)) }
  "{drawn}"
}

pub fn round_ring(own: Ring, inks: Inks) -> Html {
  (x, y) = (own.center.x, own.center.y)
  """
    <circle cx="{x}" cy="{y}" r="{lining_radius(own)}" fill="none" stroke="#ffffff" stroke-width="{lining_width}"/>
    <circle class="answer" cx="{x}" cy="{y}" r="{line_radius(own)}" fill="none" stroke="{accent(inks)}" stroke-width="{line_width}"/>

    """
}

pub fn accent(inks: Inks) -> Text { inks.printed(:crimson).hex() }

pub fn badge(number: Int, spot: Point, inks: Inks) -> Html {
  (x, y) = spot
  """
    <circle cx="{x}" cy="{y}" r="{badge_radius}" fill="{accent(inks)}" stroke="#ffffff" stroke-width="{badge_edge}"/>
    <text x="{x}" y="{y + 10.0}" font-size="{number_size}" font-weight="bold" text-anchor="middle" fill="#ffffff">{number}</text>

    """
}

fn badge_spots(rings: [Ring]) -> List<Point> {
  var spots = List<Point>()
  for own in rings {
    spots.push(badge_spot(own, rings.filter(each => each != own), spots))
  }

  spots
}

// A number goes on the outside of its ring, wherever there's most room. If it would touch something
// even there, it moves in across the ring's line until it's clear.
fn badge_spot(own: Ring, others: [Ring], badges: [Point]) -> Point {
  for inward in 0..=own.radius {
    distance = F64(own.radius - inward + badge_radius)
    choices = List.filled_by(16, step => {
      angle = tau * F64(step) / 16.0
      x = F64(own.center.x) + distance * angle.cos()
      y = F64(own.center.y) + distance * angle.sin()
      (x.round(), y.round())
    })

    best = choices.max_by(spot => room_at(spot, others, badges)) else panic("there are 16 choices")
    if room_at(best, others, badges) > F64(badge_width) / 2.0 { return best }
  }

  // Even the smallest ring is wider than a number, and nothing else reaches into it.
  (F64(own.center.x), F64(own.center.y))
}

// The distance from a spot to the nearest other ring, badge or edge of the picture.
fn room_at(spot: Point, rings: [Ring], badges: [Point]) -> F64 {
  (x, y) = spot
  to_edge = min(min(x, F64(picture_width) - x), min(y, F64(picture_height) - y))
  var room = to_edge + F64(overhang)
  for each in rings {
    to_center = (x - F64(each.center.x)).hypot(y - F64(each.center.y))
    room = min(room, to_center - F64(each.radius + line_width))
  }

  for (other_x, other_y) in badges {
    room = min(room, (x - other_x).hypot(y - other_y) - F64(badge_radius))
  }

  room
}
