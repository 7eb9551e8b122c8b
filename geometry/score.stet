// A point's a * x + b * y, which may take 129 bits.

import ./line { Line, Offset, Point, slope_of }

// It's `2 * half`, or one more if it's odd.
pub type Score { half: i128, is_odd: Bool }

// The line's c makes no difference.
pub fn Score.of(line: Line, point: Point) -> Score {
  claim result.value() == slope_of(line).height(point)

  ((x_half, x_odd), (y_half, y_odd)) = (halved(line.a * point.x), halved(line.b * point.y))
  Score { half: x_half + y_half + Int(x_odd and y_odd), is_odd: x_odd != y_odd }
}

// Half of a term, rounded down, and whether the term is odd.
inline fn halved(term: i128) -> (i128, Bool) {
  claim 2 * result.0 + Int(result.1) == term and -(1 << 126) <= result.0 < 1 << 126

  (term.floor_div(2), term.floor_mod(2) == 1)
}

pub inline fn Score.is_below(self, other: Score) -> Bool {
  claim result == (@value() < other.value())

  @half < other.half or (@half == other.half and other.is_odd and not @is_odd)
}

// Returns none if it's beyond what a line's c may be.
pub fn Score.to_offset(self) -> Offset? {
  claim if result is some(c) { c == @value() } else { @value().abs() > i128.max_value() }

  even = try @half.checked_mul(2)
  Offset.of(even + i128(Int(@is_odd)))
}

pub spec fn Score.value(self) -> Int { 2 * @half + Int(@is_odd) }
