// Where the parts of the page go, on paper that was named.
import ./paper { Paper, foot_mm, gap_mm, head_mm }
import ./print { Millimeters }
import ./rect { Rect, per_mm }

// The head and the foot only grow if the pictures together are wider than this.
const usual_span_mm = 120

// `head` is for the title and the question, and `foot` for the raindrops and the label. They grow
// into spare room, and `grown_mm` is what a millimeter of them has become.
pub data PageLayout { head: Rect, first: Rect, second: Rect, foot: Rect, grown_mm: Int }

pub fn arrange(on: Paper, width_mm: Millimeters) -> PageLayout {
  require width_mm <= on.greatest_width

  room = on.room()
  (width, height, gap) = (per_mm * width_mm, per_mm * width_mm * 2 / 3, per_mm * gap_mm)
  (across, down) = on.arrangement.span(width, height, gap)
  grown_mm = min((room.height - down) / (head_mm + foot_mm), max(per_mm, across / usual_span_mm))

  whole = room.centered(room.width, down + grown_mm * (head_mm + foot_mm))
  head = Rect { ..whole, height: grown_mm * head_mm }
  foot = Rect { ..whole, top: head.bottom() + down, height: grown_mm * foot_mm }
  first = Rect { left: room.centered(across, down).left, top: head.bottom(), width, height }
  PageLayout { head, first, second: on.arrangement.after(first, gap), foot, grown_mm }
}
