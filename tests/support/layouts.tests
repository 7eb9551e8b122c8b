// Kinds of scatter plot, from the ordinary to the hostile.

import math { tau }
import random

import ../../geometry/line { Point }

pub type Plot =
  | clusters
  | tight
  | grid
  | ring
  | parabola
  | sliver
  | timestamps
  | far_apart
  | full_range

fn bell(spread: F64, edit rng: random.Rng) -> Int { (rng.normal() * spread).to_int_clamped() }

pub fn random_point(layout: Plot, edit rng: random.Rng) -> Point {
  x = rng.below(1_000_000_000)
  match layout {
    :clusters => {
      along = bell(1e5, edit rng)
      Point(500_000 + along, 200_000 * (x % 3) + along * (x % 3 - 1) + bell(2e4, edit rng))
    }
    :tight => Point(bell(300.0, edit rng), bell(8.0, edit rng))
    :grid => Point(x % 40, rng.below(40))
    :ring => {
      angle = tau * rng.float()
      Point((3e4 * angle.cos()).to_int_clamped(), (3e4 * angle.sin()).to_int_clamped())
    }
    :parabola => Point(x, x * x)
    :sliver => Point(x, x + rng.below(100))
    :timestamps => Point(1_800_000_000_000_000_000 + x, rng.below(100))
    :far_apart => Point(((x % 2) << 60) + rng.below(5000), rng.below(5000))
    :full_range => Point(Int.wrap(rng.next()), Int.wrap(rng.next()))
  }
}

// Corners are mostly the data's own points, so that some are always too close to call.
pub fn random_path(points: [Point], size: Size, edit rng: random.Rng) -> List<Point> {
  far = Point(Int.wrap(rng.next()) >> rng.below(32), Int.wrap(rng.next()) >> rng.below(32))
  path = rng.sample(points, size) + [far]
  if rng.below(2) == 0 { path } else { path.sorted() }
}
