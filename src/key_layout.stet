// Where the key's pictures and sentences go, under its heading.
import ./lettering { least_size, line_height }
import ./listing { Listing, are_in_order }
import ./paper { Arrangement }
import ./rect { Rect, are_apart, is_inside, per_mm }
import ./shape { border, bordered_height, bordered_width, picture_width }

const least_key_picture_mm = 70

// For each millimeter of a picture's width, it and the border that holds its rings take this much.
const ringed_width = per_mm * bordered_width / picture_width
const ringed_height = per_mm * bordered_height / picture_width

// If either were rounded, a picture wouldn't match its place.
expect ringed_width * picture_width == per_mm * bordered_width
expect ringed_height * picture_width == per_mm * bordered_height

// `first` and `second` are the pictures with their borders. If there's a `continued` listing, for a
// second sheet, the first leaves the last line of `body` free to say so.
pub data KeyLayout { first: Rect, second: Rect, listed: Listing, continued: Listing? = none }

// Both pictures are at least 70 mm wide. They and the sentences' area have places of their own.
spec fn shares_out(body: Rect, first: Rect, second: Rect, area: Rect) -> Bool {
  first.width >= 13 * 70
    and 9 * first.width == 13 * first.height
    and second.width == first.width
    and second.height == first.height
    and is_inside(first, body)
    and is_inside(second, body)
    and is_inside(area, body)
    and are_apart(first, second)
    and are_apart(first, area)
    and are_apart(second, area)
}

// Returns none if the sentences would take more than two sheets.
pub fn arrange(body: Rect, sentences: [Text]) -> KeyLayout? {
  claim if result is some(made) {
    shares_out(body, made.first, made.second, made.listed.area)
      and are_in_order(made.listed.entries, 0, made.listed.area)
  }

  claim if result is some(made) {
    match made.continued {
      none => made.listed.entries.size == sentences.size
      some(rest) => are_in_order(rest.entries, made.listed.entries.size, body)
        and made.listed.entries.size + rest.entries.size == sentences.size
    }
  }

  widest = min(body.width / ringed_width, body.height / ringed_height)
  for width_mm in reverse least_key_picture_mm..=widest {
    whole = plans(body, width_mm).filter_map(
      plan => listing.of_all(sentences, 0, plan.area).map(listed => plan.holding(listed))
    )
    if whole.max_by(each => each.listed.intro.size) is some(found) { return found }
  }

  above_last_line = Rect { ..body, height: body.height - line_height(least_size) }
  begun = plans(above_last_line, least_key_picture_mm).filter_map(plan => {
    listing.of_most(sentences, 0, plan.area, least_size).map(listed => plan.holding(listed))
  })

  fullest = try begun.max_by(each => each.listed.entries.size)
  KeyLayout {
    ..fullest,
    continued: try listing.of_all(sentences, fullest.listed.entries.size, body),
  }
}

// A way to place the pictures, and the area that it leaves for sentences.
data Plan { first: Rect, second: Rect, area: Rect }

fn Plan.holding(self, take listed: Listing) -> KeyLayout {
  KeyLayout { first: @first, second: @second, listed }
}

// The plans that have room for pictures of this width, with the best looking first.
fn plans(body: Rect, width_mm: Int) -> List<Plan> {
  require width_mm >= least_key_picture_mm
  claim every each in result { shares_out(body, each.first, each.second, each.area) }

  (width, height) = (ringed_width * width_mm, ringed_height * width_mm)
  inset = per_mm * width_mm * border / picture_width  // The border, on paper.
  var found = List<Plan>()
  for arrangement in Arrangement.all {
    (across, down) = arrangement.span(width, height, 0)
    if across > body.width or down > body.height { continue }

    at_left = Rect { left: body.left, top: body.top, width, height }
    centered = Rect { ..at_left, left: body.centered(across, down).left }
    under = Rect { ..body, top: body.top + down, height: body.height - down }
    beside = Rect {
      left: body.left + across,
      top: body.top + inset,
      width: body.width - across,
      height: body.height - inset,
    }

    in_line = Rect { ..under, left: centered.left + inset, width: across - 2 * inset }
    for (first, area) in [(centered, in_line), (centered, under), (at_left, beside)] {
      found.push(Plan { first, second: arrangement.after(first, 0), area })
    }
  }

  found
}
