// A point's a * x + b * y, which may take 129 bits.

import ./line { Line, Offset, Point, slope_of }

// It's `2 * half`, or one more if it's odd.
pub type Score { half: i128, is_odd: Bool }

// The line's c makes no difference.
pub fn Score.of(line: Line, point: Point) -> Score {
  claim result.value() == slope_of(line).height(point)

  (x_term, y_term) = (line.a * point.x, line.b * point.y)
  odd_terms = x_term.floor_mod(2) + y_term.floor_mod(2)
  Score { half: x_term.floor_div(2) + y_term.floor_div(2) + odd_terms / 2, is_odd: odd_terms == 1 }
}

pub inline fn Score.is_below(self, other: Score) -> Bool {
  claim result == (@value() < other.value())

  @half < other.half or (@half == other.half and other.is_odd and not @is_odd)
}

// Returns none if it's beyond what a line's c may be.
pub fn Score.to_offset(self) -> Offset? {
  claim if result is some(c) { c == @value() } else { @value().abs() > i128.max_value() }

  even = try @half.checked_mul(2)
  Offset.of(even + i128(Int(@is_odd)))
}

pub spec fn Score.value(self) -> Int { 2 * @half + Int(@is_odd) }
