// Points and lines. Every answer is exact, for coordinates anywhere in Int's range.

pub data Point { x: Int, y: Int }

// Points are ordered by x and then by y, which also puts them in order along any line.
pub Point is Ordered

pub fn Point.new(x: Int, y: Int) -> Point { Point { x, y } }

// The difference of two Ints, which takes 65 bits.
pub type Coefficient = i128 where -0xffff_ffff_ffff_ffff <= it <= 0xffff_ffff_ffff_ffff

// Any i128 that can be negated.
pub type Offset = i128 where it >= -0x7fff_ffff_ffff_ffff_ffff_ffff_ffff_ffff

// The points where a * x + b * y == c.
pub data Line { a: Coefficient, b: Coefficient, c: Offset }

// Whether a * x + b * y is less than, equal to or greater than a line's c.
pub type Side = below | on | above

pub data SamePoint { point: Point }

SamePoint is Shown {
  fn text(self) -> Text {
    "a line needs two points, but both are ({@point.x}, {@point.y})"
  }
}

// Returns the line through two points. Its side `:above` is on the left of someone who walks from
// `from` to `to`, if y grows upward.
pub fn Line.through(from: Point, to: Point) -> Line fails SamePoint {
  claim fails == (from == to)
  claim if succeeds {
    every point: Point { result.height(point) == cross(from, to, point) }
  }

  if from == to { fail SamePoint { point: from } }
  joining(from, to)
}

// The same, except that two equal points give a line that every point is on.
pub fn joining(from: Point, to: Point) -> Line {
  claim every point: Point { result.height(point) == cross(from, to, point) }

  Line {
    a: i128(from.y) - to.y,
    b: i128(to.x) - from.x,
    c: i128(to.x) * from.y - i128(from.x) * to.y,
  }
}

pub fn Line.side(self, point: Point) -> Side {
  claim result == side_at(@height(point))
  claim never panics

  x_term = @a * point.x

  // A sum that overflows is further from zero than any c, and has the sign of both its terms.
  sum = x_term.checked_add(@b * point.y) else return compare(x_term, 0)
  compare(sum, @c)
}

// The same line, with its sides swapped.
pub fn Line.flipped(self) -> Line {
  claim every point: Point { result.height(point) == -@height(point) }

  Line { a: -@a, b: -@b, c: -@c }
}

// Whether a step from one point to another gains height over the line.
pub fn rises(line: Line, from: Point, to: Point) -> Bool {
  claim result == (line.height(to) > line.height(from))

  sign_of_products(line.a, i128(to.x) - from.x, line.b, i128(to.y) - from.y) is :above
}

// The side that `point` is on, of the line that joins `from` to `to`. A left turn is `:above`.
pub fn turn(from: Point, to: Point, point: Point) -> Side {
  claim result == side_at(cross(from, to, point))

  if is_modest(from) and is_modest(to) and is_modest(point) {
    return compare((to.x - from.x) * (point.y - from.y), (to.y - from.y) * (point.x - from.x))
  }

  (a, b) = (i128(from.y) - to.y, i128(to.x) - from.x)
  sign_of_products(a, i128(point.x) - from.x, b, i128(point.y) - from.y)
}

// The product of two differences of such coordinates fits in an Int.
fn is_modest(point: Point) -> Bool {
  -(1 << 30) <= point.x <= 1 << 30 and -(1 << 30) <= point.y <= 1 << 30
}

// Whether `second`'s direction is a left turn from `first`'s.
pub fn turns_left(first: Line, second: Line) -> Bool {
  claim result == (first.a * second.b > first.b * second.a)

  sign_of_products(first.a, second.b, -first.b, second.a) is :above
}

// Compares a * x + b * y with zero, though it may take 130 bits.
fn sign_of_products(a: Coefficient, x: Coefficient, b: Coefficient, y: Coefficient) -> Side {
  claim result == side_at(a * x + b * y)
  claim never panics

  if Short.of(x) is some(short_x) and Short.of(y) is some(short_y) {
    return compare(sum_of_products(a, short_x, b, short_y), 0)
  }

  // The sum is 4 * quarters + rest, and rest is less than 2^67 from zero.
  quarters = sum_of_products(a, Int(x / 4), b, Int(y / 4))
  rest = sum_of_products(a, Int(x % 4), b, Int(y % 4))
  if not (-0x2_0000_0000_0000_0000 < quarters < 0x2_0000_0000_0000_0000) {
    return compare(quarters, 0)
  }

  compare(4 * quarters + rest, 0)
}

// A number of 63 bits, so that two of its products with a Coefficient add up within an i128.
type Short = Int where -0x4000_0000_0000_0000 <= it <= 0x4000_0000_0000_0000

fn sum_of_products(a: Coefficient, x: Short, b: Coefficient, y: Short) -> i128 {
  product(a, x) + product(b, y)
}

fn product(a: Coefficient, x: Short) -> i128 {
  claim result == a * x and -(1 << 126) < result < 1 << 126

  a * x
}

fn compare(value: i128, limit: i128) -> Side {
  if value > limit { :above } else if value < limit { :below } else { :on }
}

// Claims are written in these terms, whose arithmetic has no limit.

pub spec fn Line.height(self, point: Point) -> Int { @a * point.x + @b * point.y - @c }

// Heights that are only compared with each other need no c, and may be as steep as they like.
pub spec data Slope { a: Int, b: Int }

pub spec fn Slope.height(self, point: Point) -> Int { @a * point.x + @b * point.y }
pub spec fn slope_of(line: Line) -> Slope { Slope { a: line.a, b: line.b } }

// Twice the area of a triangle, which is negative if its corners run clockwise.
pub spec fn cross(p: Point, q: Point, r: Point) -> Int {
  (q.x - p.x) * (r.y - p.y) - (q.y - p.y) * (r.x - p.x)
}

pub spec fn side_at(height: Int) -> Side {
  if height > 0 { :above } else if height < 0 { :below } else { :on }
}
