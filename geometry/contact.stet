// How a leg of a path lies against a hull, in exact arithmetic.

import ./hull { Hull }
import ./leg { Leg }
import ./line { Line, Point, joining, rises, turn }

// A leg that only grazes a hull touches it, but some line has the hull on one side and the leg on
// the other, each with points on the line allowed.
pub type Contact = missed | grazed | entered

pub fn contact(leg: Leg, hull: Hull) -> Contact {
  line = joining(leg.from, leg.to)
  (top, bottom) = (hull.highest(line), hull.lowest(line))
  match (line.side(top), line.side(bottom)) {
    (:below, _) | (_, :above) => :missed
    (:on, :on) => if is_past(leg, hull) { :missed } else { :grazed }
    (:above, :below) => reach(leg, hull, top, bottom)
    else => if reach(leg, hull, top, bottom) is :missed { :missed } else { :grazed }
  }
}

// Whether the whole hull is behind the leg's start, or ahead of its end.
fn is_past(leg: Leg, hull: Hull) -> Bool {
  ahead = Line { a: i128(leg.to.x) - leg.from.x, b: i128(leg.to.y) - leg.from.y, c: 0 }
  rises(ahead, hull.highest(ahead), leg.from) or rises(ahead, leg.to, hull.lowest(ahead))
}

// Takes a chord of the hull that meets the leg's line, and pushes it toward the leg until it passes
// an end or can go no further. Like bisection, that looks at few of a large hull's corners.
fn reach(leg: Leg, hull: Hull, top: Point, bottom: Point) -> Contact {
  var start = top, end = bottom
  if turn(start, end, leg.from) is :below or turn(start, end, leg.to) is :below {
    swap(edit start, edit end)
  }

  loop {
    chord = joining(start, end)
    (from, to) = (chord.side(leg.from), chord.side(leg.to))
    if from is :below or to is :below { return :entered }

    tip = hull.highest(chord)
    if chord.side(tip) is not :above {
      return if from is :above and to is :above { :missed } else { :grazed }
    }

    if turn(leg.from, leg.to, tip) == turn(leg.from, leg.to, start) {
      start = tip
    } else {
      end = tip
    }
  }
}
