// Where the parts of the page go, on paper that was named.
import ./paper { Paper, foot_mm, gap_mm, head_mm, is_inside_margins }
import ./print { Millimeters }
import ./rect { Rect, per_mm }

// The head and the foot only grow if the pictures together are wider than this.
const usual_span_mm = 120

// `head` is for the title and the question, and `foot` for the raindrops and the label. They grow
// into spare room, and `grown_mm` is what a millimeter of them has become.
pub data PageLayout { head: Rect, first: Rect, second: Rect, foot: Rect, grown_mm: Int }

pub fn arrange(on: Paper, width_mm: Millimeters) -> PageLayout {
  require width_mm <= on.greatest_width

  claim is_inside_margins(on, result.head) and is_inside_margins(on, result.foot)
  claim is_inside_margins(on, result.first) and is_inside_margins(on, result.second)
  claim result.first.width == 12 * width_mm and result.first.height == 8 * width_mm
  claim result.second.width == 12 * width_mm and result.second.height == 8 * width_mm
  claim match on.arrangement {
    :stacked => result.second.top == result.first.bottom() + 12 * 5
      and result.second.left == result.first.left
    :side_by_side =>
      result.second.left == result.first.right() + 12 * 5 and result.second.top == result.first.top
  }

  claim result.head.height >= 12 * 20 and result.head.bottom() <= result.first.top
  claim result.foot.height >= 12 * 15 and result.second.bottom() <= result.foot.top

  // The whole is centered, to the nearest unit.
  claim (result.first.left + result.second.right() - 12 * on.size.width).abs() <= 1
  claim (result.head.top + result.foot.bottom() - 12 * on.size.height).abs() <= 1

  room = on.room()
  (width, height, gap) = (per_mm * width_mm, per_mm * width_mm * 2 / 3, per_mm * gap_mm)
  (across, down) = on.arrangement.span(width, height, gap)
  grown_mm = min((room.height - down) / (head_mm + foot_mm), max(per_mm, across / usual_span_mm))

  whole = room.centered(room.width, down + grown_mm * (head_mm + foot_mm))
  head = Rect { ..whole, height: grown_mm * head_mm }
  foot = Rect { ..whole, top: head.bottom() + down, height: grown_mm * foot_mm }
  first = Rect { left: room.centered(across, down).left, top: head.bottom(), width, height }
  PageLayout { head, first, second: on.arrangement.after(first, gap), foot, grown_mm }
}
