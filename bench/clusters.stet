// A scatter plot of overlapping, slanted clusters, which several benchmarks index.

import random

import slant { Item, Point }

// An ellipse, whose long axis is turned by `tilt` radians.
pub data Oval { x: F64, y: F64, length: F64, width: F64, tilt: F64 }

const clusters = [
  Oval { x: 350e3, y: 400e3, length: 90e3, width: 30e3, tilt: 0.6 },
  Oval { x: 520e3, y: 480e3, length: 110e3, width: 25e3, tilt: -0.4 },
  Oval { x: 600e3, y: 620e3, length: 80e3, width: 40e3, tilt: 1.1 },
  Oval { x: 430e3, y: 600e3, length: 70e3, width: 15e3, tilt: 2.3 },
  Oval { x: 650e3, y: 380e3, length: 75e3, width: 35e3, tilt: 0.2 },
  Oval { x: 480e3, y: 330e3, length: 60e3, width: 20e3, tilt: 1.8 },
]

pub fn Oval.at(self, along: F64, across: F64) -> Point {
  (u, v) = (along * @length, across * @width)
  (cos, sin) = (@tilt.cos(), @tilt.sin())
  Point((@x + u * cos - v * sin).to_int_clamped(), (@y + u * sin + v * cos).to_int_clamped())
}

pub fn cluster_point(edit rng: random.Rng) -> Point {
  (along, across) = rng.normal32_pair()
  clusters[rng.below(clusters.size)].at(F64(along), F64(across))
}

// One item in a hundred shares the point of an earlier one.
pub fn scatter(size: Size, edit rng: random.Rng) -> List<Item<Int>> {
  var items = List<Item<Int>>()
  items.reserve_exact(size)
  for i in 0..size {
    point = if i % 100 == 99 { items[rng.below(i)].point } else { cluster_point(edit rng) }
    items.push(Item { point, value: 1 + rng.below(10_000) })
  }

  items
}
