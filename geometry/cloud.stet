// Points as two lists of F32s, measured from some center, so that a vector holds sixteen of them.
// Each coordinate is within one rounding of the truth.

import masks { bitmask_x16 }

import ./line { Line, Point }

// Each pass over a cloud takes this many points at a time, and gives a bit for each.
pub const block_size = 64

// A pass over a large cloud is shared among cores, in parts of this many blocks.
pub const blocks_per_share = 1024

pub data Cloud { xs: [F32], ys: [F32] } where xs.size == ys.size and xs.size >= block_size

// The result never falls as `value` rises.
pub inline fn offset_from(center: Int, value: Int) -> F32 {
  if value.checked_sub(center) is some(offset) {
    F32(offset)
  } else {
    F32(F64(value) - F64(center))
  }
}

pub fn Cloud.block_count(self) -> Int { @xs.size.ceil_div(block_size) }

// Two bits for each point.
pub data Marks { below: u64, near: u64 }

// Tests a block's points, a row of sixteen at a time. A last block that's short is read as the last
// 64 points, so `test` may see some twice.
pub inline fn Cloud.mark(self, block: Int, test: fn([F32], [F32]) -> (u16, u16)) -> Marks {
  require 0 <= block < @block_count()

  start = min(block * block_size, @xs.size - block_size)
  (xs, ys) = (@xs[start..start + block_size], @ys[start..start + block_size])
  var below = u64(0), near = u64(0)
  for row in 0..4 {
    bits = test(xs[16 * row..16 * row + 16], ys[16 * row..16 * row + 16])
    below |= u64(bits.0) << (16 * row)
    near |= u64(bits.1) << (16 * row)
  }

  repeated = block * block_size - start
  Marks { below: below >> repeated, near: near >> repeated }
}

// Marks the points that are surely below a line, and those that are too near it to tell. The line
// passes through the true point that `x` and `y` stand for.
pub fn Cloud.sides(self, line: Line, x: F32, y: F32, edit marks: [Marks]) {
  require marks.size == @block_count()

  marks.parallel_chunks(
    blocks_per_share,
    (first, edit share) => @sides_from(first, line, x, y, edit share),
  )
}

simd fn Cloud.sides_from(self, first: Int, line: Line, x: F32, y: F32, edit marks: [Marks]) {
  require 0 <= first and first + marks.size <= @block_count()

  // The scale keeps the products in range. An estimate has at most seven roundings.
  (scale, error) = (1.0 / 4_294_967_296.0, F32(1.0 / 2_097_152.0))
  (a, b) = (F32(scale * F64(line.a)), F32(scale * F64(line.b)))
  c = F32(-(F64(a) * F64(x) + F64(b) * F64(y)))
  (x_error, y_error) = (error * a.abs(), error * b.abs())
  least_margin = x_error * x.abs() + y_error * y.abs()
  for block, edit each in marks {
    each = @mark(first + block, (xs, ys) => {
      var heights = [F32(0); 16], margins = [F32(0); 16]
      for k in 0..16 {
        heights[k] = a.mul_add(xs[k], b.mul_add(ys[k], c))
        margins[k] = x_error.mul_add(xs[k].abs(), y_error.mul_add(ys[k].abs(), least_margin))
      }

      (bitmask_x16(k => heights[k] < -margins[k]), bitmask_x16(k => heights[k].abs() <= margins[k]))
    })
  }
}

// Marks the points whose x is less than `limit`, and those whose x equals it.
pub simd fn Cloud.sides_of_column(self, limit: F32, edit marks: [Marks]) {
  require marks.size == @block_count()

  for block, edit each in marks {
    each =
      @mark(block, (xs, _) => (bitmask_x16(k => xs[k] < limit), bitmask_x16(k => xs[k] == limit)))
  }
}

// Calls `visit` with the position of each of `size` points that's marked as near.
pub inline fn each_near(marks: [Marks], size: Size, visit: fn(Int)) {
  for block, each in marks {
    var rest = each.near
    while rest != 0 {
      at = block * block_size + rest.trailing_zeros()
      if at >= size { panic("only a cloud's own points are marked") }
      visit(at)
      rest &= rest - 1
    }
  }
}
