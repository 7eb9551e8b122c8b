import big { Integer }

fn big_score(line: Line, point: Point) -> Integer {
  Integer.from_i128(line.a).mul_int(point.x).add(Integer.from_i128(line.b).mul_int(point.y))
}

test "scores are ordered as big integers are" (line: Line, p: Point, q: Point) {
  is_below = big_score(line, p).sub(big_score(line, q)).sign() < 0
  expect Score.of(line, p).is_below(Score.of(line, q)) == is_below
}

test "a score is a line's c, unless it's too large" (line: Line, point: Point) {
  score = big_score(line, point)
  if Score.of(line, point).to_offset() is some(c) {
    expect score.sub(Integer.from_i128(c)).is_zero()
  } else {
    expect score.abs().sub(Integer.from_i128(i128.max_value())).sign() > 0
  }
}

test "the largest c is 2^127 - 1, in either direction" {
  sign = each(1, -1)
  line = Line { a: i128(sign) * 0xffff_ffff_ffff_ffff, b: sign, c: 0 }

  // The first term is 2^127 - 2^63 from zero.
  expect Score.of(line, Point(Int.min_value(), -Int.max_value())).to_offset()
    == -sign * i128.max_value()
  expect Score.of(line, Point(Int.min_value(), Int.min_value())).to_offset() is none
}
