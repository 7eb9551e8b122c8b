// Guesses the line that halves two clouds, in a few vector passes. Nothing here has to be right,
// since the caller checks a guess exactly, and has a slower way if it's wrong.
//
// Each round counts a cloud's points below a band around the last line, and in it. That says how
// far the line should move where it crosses that cloud, as in Newton's method. Once both bands are
// small and have the middle point, the rest is worked out on just their points.

import masks { bitmask_x16 }
import parallel

import ./cloud { Cloud, Marks, blocks_per_share, each_near }

const most_in_band = 32
const wanted_in_band = 21.0

data FloatPoint { x: F64, y: F64 }

// A line through `origin`. The direction is a unit vector, and heights are to its left.
data Heading { origin: FloatPoint, dx: F64, dy: F64 }

fn Heading.between(from: FloatPoint, to: FloatPoint) -> Heading {
  (dx, dy) = (to.x - from.x, to.y - from.y)
  scale = 1.0 / (dx * dx + dy * dy).sqrt()
  Heading { origin: from, dx: dx * scale, dy: dy * scale }
}

// Where the line is thought to cross one cloud, and how far its band reaches on each side.
data Aim { anchor: FloatPoint, reach: F64 }

pub type Guess { aims: [Aim; 2] }

// Starts with the line through the clouds' means.
pub fn Guess.new(first: Cloud, second: Cloud) -> Guess {
  spreads = [spread_of(first), spread_of(second)]
  heading = Heading.between(spreads[0].mean, spreads[1].mean)
  Guess { aims: [spreads[0].aim(heading, first.xs.size), spreads[1].aim(heading, second.xs.size)] }
}

data Spread { mean: FloatPoint, xx: F64, xy: F64, yy: F64 }

// The mean and the variances of a sample.
simd fn spread_of(cloud: Cloud) -> Spread {
  rows = min(cloud.xs.size / 16, 32)
  step = (cloud.xs.size - 16) / (rows - 1)

  // The squares of the largest offsets would overflow.
  (x0, y0, scale) = (cloud.xs[0], cloud.ys[0], F32(1.0 / 65_536.0))
  var sums = [[F32(0); 16]; 5]
  for row in 0..rows {
    (xs, ys) = (cloud.xs[row * step..row * step + 16], cloud.ys[row * step..row * step + 16])
    for k in 0..16 {
      (x, y) = (scale * (xs[k] - x0), scale * (ys[k] - y0))
      sums[0][k] += x
      sums[1][k] += y
      sums[2][k] += x * x
      sums[3][k] += x * y
      sums[4][k] += y * y
    }
  }

  weight = 65_536.0 / F64(16 * rows)
  (x, y) = (weight * sum_of(sums[0]), weight * sum_of(sums[1]))
  Spread {
    mean: FloatPoint { x: F64(x0) + x, y: F64(y0) + y },
    xx: 65_536.0 * weight * sum_of(sums[2]) - x * x,
    xy: 65_536.0 * weight * sum_of(sums[3]) - x * y,
    yy: 65_536.0 * weight * sum_of(sums[4]) - y * y,
  }
}

inline fn sum_of(row: [F32; 16]) -> F64 {
  var quarters = [F32(0); 4]
  for k in 0..4 {
    quarters[k] = (row[k] + row[k + 4]) + (row[k + 8] + row[k + 12])
  }

  F64((quarters[0] + quarters[1]) + (quarters[2] + quarters[3]))
}

// Evenly spread points reach 1.7 standard deviations from their mean.
fn Spread.aim(self, heading: Heading, size: Int) -> Aim {
  (dx, dy) = (heading.dx, heading.dy)
  deviation = (dy * dy * @xx - 2.0 * dx * dy * @xy + dx * dx * @yy).abs().sqrt()
  share = if size <= 256 { wanted_in_band / F64(size) } else { 0.2 }
  Aim { anchor: @mean, reach: 1.6 * deviation * share }
}

// Takes one round, and returns a point of each cloud if it has a line to propose. The marks are
// scratch space, with one for each block.
pub fn Guess.improve(
  edit self,
  first: Cloud,
  second: Cloud,
  edit first_marks: [Marks],
  edit second_marks: [Marks],
) -> (Int, Int)? {
  require first_marks.size == first.block_count() and second_marks.size == second.block_count()

  claim if result is some((p, q)) { 0 <= p < first.xs.size and 0 <= q < second.xs.size }

  heading = Heading.between(@aims[0].anchor, @aims[1].anchor)
  one = survey(first, heading, @aims[0].reach, edit first_marks)
  other = survey(second, heading, @aims[1].reach, edit second_marks)
  @aims = [one.next_aim(heading, @aims[0]), other.next_aim(heading, @aims[1])]
  if not (one.is_close() and other.is_close()) { return none }

  (p, q) = cut_bands(
    Band.new(first, first_marks, one.rank),
    Band.new(second, second_marks, other.rank),
    @aims[1].anchor,
  )
  @aims[0].anchor = FloatPoint { x: F64(first.xs[p]), y: F64(first.ys[p]) }
  @aims[1].anchor = FloatPoint { x: F64(second.xs[q]), y: F64(second.ys[q]) }
  (p, q)
}

// The band has `size` points, whose mean is `along` the line. The cloud's middle point would be the
// band's at `rank`, if the line were right.
data Survey { size: Int, rank: Int, along: F64 }

fn survey(cloud: Cloud, heading: Heading, reach: F64, edit marks: [Marks]) -> Survey {
  require marks.size == cloud.block_count()

  if marks.size <= blocks_per_share {
    return Survey.of([tally(cloud, 0, heading, reach, edit marks)], cloud)
  }

  bounds = List.filled_by(
    marks.size.ceil_div(blocks_per_share) + 1,
    part => min(part * blocks_per_share, marks.size),
  )
  tallies = parallel.map_parts(
    edit marks,
    bounds,
    (part, edit share) => tally(cloud, bounds[part], heading, reach, edit share),
  )
  Survey.of(tallies, cloud)
}

// `lengths` adds up how far along the line `seen` points of the band are. A few are seen twice.
data Tally { below: Int, size: Int, seen: Int, lengths: F64 }

inline fn Survey.of(tallies: [Tally], cloud: Cloud) -> Survey {
  var size = 0, rank = cloud.xs.size / 2, seen = 0
  for each in tallies {
    (size, rank, seen) = (size +% each.size, rank -% each.below, seen +% each.seen)
  }

  Survey { size, rank, along: tallies.sum(each => each.lengths) / F64(max(seen, 1)) }
}

simd fn tally(
  cloud: Cloud,
  first: Int,
  heading: Heading,
  reach: F64,
  edit marks: [Marks],
) -> Tally {
  require 0 <= first and first + marks.size <= cloud.block_count()

  (dx, dy, limit) = (F32(heading.dx), F32(heading.dy), F32(reach))
  height = F32(F64(dy) * heading.origin.x - F64(dx) * heading.origin.y)
  length = F32(-F64(dx) * heading.origin.x - F64(dy) * heading.origin.y)
  var below = 0, size = 0, seen = 0, lengths = [F32(0); 16]
  for block, edit each in marks {
    each = cloud.mark(first + block, (xs, ys) => {
      var heights = [F32(0); 16]
      for k in 0..16 {
        heights[k] = dx.mul_add(ys[k], (-dy).mul_add(xs[k], height))
        along = dx.mul_add(xs[k], dy.mul_add(ys[k], length))
        lengths[k] += if heights[k].abs() <= limit { along } else { 0.0 }
      }

      near = bitmask_x16(k => heights[k].abs() <= limit)
      seen += near.count_ones()
      (bitmask_x16(k => heights[k] < -limit), near)
    })

    below += each.below.count_ones()
    size += each.near.count_ones()
  }

  Tally { below, size, seen, lengths: sum_of(lengths) }
}

fn Survey.is_close(self) -> Bool { 0 < @size <= most_in_band and 1 <= @rank < @size - 1 }

fn Survey.next_aim(self, heading: Heading, last: Aim) -> Aim {
  if @size < 4 { return Aim { ..last, reach: 4.0 * last.reach } }

  spacing = 2.0 * last.reach / F64(@size)
  ranks = F64(@rank) + 0.5 - 0.5 * F64(@size)
  rise = spacing * ranks

  // The next band has to allow for chance, and for a density that varies.
  doubt = max(ranks.abs() - 0.5 * F64(@size), 0.0)
  wanted = if @size <= 100 {
    wanted_in_band + doubt
  } else {
    0.5 * ranks.abs() + 2.0 * F64(@size).sqrt()
  }

  Aim {
    anchor: FloatPoint {
      x: heading.origin.x + @along * heading.dx - rise * heading.dy,
      y: heading.origin.y + @along * heading.dy + rise * heading.dx,
    },
    reach: 0.5 * spacing * wanted,
  }
}

type BandSize = Size where it <= most_in_band

data Band {
  size: BandSize = 0,
  rank: Int,
  positions: [Int; most_in_band] = [0; most_in_band],
  xs: [F64; most_in_band] = [0.0; most_in_band],
  ys: [F64; most_in_band] = [0.0; most_in_band],
}

inline fn Band.new(cloud: Cloud, marks: [Marks], rank: Int) -> Band {
  claim every at in result.positions { 0 <= at < cloud.xs.size }

  var band = Band { rank }
  each_near(marks, cloud.xs.size, at => {
    if band.size == most_in_band { panic("a band has as many points as were counted") }
    band.positions[band.size] = at
    (band.xs[band.size], band.ys[band.size]) = (F64(cloud.xs[at]), F64(cloud.ys[at]))
    band.size += 1
  })

  band
}

// Takes the middle point of each band as seen from the other's, until that stops changing.
simd fn cut_bands(first: Band, second: Band, start: FloatPoint) -> (Int, Int) {
  claim first.positions.has(result.0) and second.positions.has(result.1)

  var p = first.middle_from(start.x, start.y, -1.0), q = 0
  for _ in 0..6 {
    q = second.middle_from(first.xs[p], first.ys[p], 1.0)
    next = first.middle_from(second.xs[q], second.ys[q], -1.0)
    if next == p { break }
    p = next
  }

  (first.positions[p], second.positions[q])
}

// The point that has `rank` others before it, as a ray from (x, y) turns left, or right if `turn`
// is negative. Points in line with it share a rank.
inline fn Band.middle_from(self, x: F64, y: F64, turn: F64) -> Int {
  var dx = [0.0; most_in_band], dy = [0.0; most_in_band], ranks = [0; most_in_band]
  for k in 0..most_in_band { (dx[k], dy[k]) = (@xs[k] - x, turn * (@ys[k] - y)) }
  for other in 0..@size {
    (other_dx, other_dy) = (@xs[other] - x, turn * (@ys[other] - y))
    for k in 0..most_in_band {
      ranks[k] = ranks[k] +% Int(other_dx * dy[k] > other_dy * dx[k])
    }
  }

  var best = 0
  for k in 0..most_in_band {
    best =
      max(best, if (k < @size) & (ranks[k] <= @rank) { ranks[k] *% most_in_band +% k } else { 0 })
  }

  best % most_in_band
}
