// Indexes the scatter plot of clusters.stet, and asks it a mix of queries. It prints
// checksums of the answers and of the work, so that two builds can be compared, and logs the times.
// Its argument is the number of points, which is two million if it's left out.

import math { tau }
import random

import slant { Border, Index, Line, Point, Region, Work }

import ./arguments { requested_points }
import ./clusters { Oval, cluster_point, scatter }

table Kind   | queries: Int {
  half_plane | 8000
  split      | 2000
  triangle   | 4000
  polygon    | 4000
  hull       | 2000
}

fn add(a: Int, b: Int) -> Int { a + b }

// Goes once around an oval in the clusters. The radius drifts by up to `wobble` at each step.
fn outline(size: Size, wobble: F64, edit rng: random.Rng) -> List<Point> {
  center = cluster_point(edit rng)
  length = 30e3 + 150e3 * rng.float()
  width = length * (0.7 + 0.3 * rng.float())
  oval = Oval { x: F64(center.x), y: F64(center.y), length, width, tilt: tau * rng.float() }
  var radius = 1.0
  List.filled_by(size, i => {
    angle = tau * (F64(i) + 0.8 * rng.float()) / F64(size)
    radius += wobble * (2.0 * rng.float() - 1.0) + 0.1 * (1.0 - radius)
    oval.at(radius * angle.cos(), radius * angle.sin())
  })
}

fn points_for(kind: Kind, edit rng: random.Rng) -> List<Point> {
  match kind {
    :half_plane | :split => List.filled_by(2, _ => cluster_point(edit rng))
    :triangle => List.filled_by(3, _ => cluster_point(edit rng))
    :polygon => outline(rng.between(4, 12), 0.0, edit rng)
    :hull => outline(rng.between(50, 500), 0.01, edit rng)
  }
}

data Checksums { answers: u64 = 0, work: u64 = 0, opened: Int = 0, tested: Int = 0 }

fn mixed(hash: u64, number: Int) -> u64 { hash *% 1_000_003 +% u64.wrap(number) }

fn Checksums.add_answer(edit self, count: Int, total: Int?) {
  @answers = mixed(mixed(@answers, count), total else -1)
}

fn Checksums.add_work(edit self, work: Work) {
  @work = mixed(mixed(@work, work.accepted_groups), work.rejected_groups)
  @opened += work.opened_groups
  @tested += work.tested_points
}

fn ask(index: Index<Int>, kind: Kind, points: [Point], number: Int, edit sums: Checksums) {
  border: Border = if number / 2 % 2 == 0 { :open } else { :closed }
  region = match kind {
    :half_plane => Region.above(Line.through(points[0], points[1]), border)
    :triangle => Region.triangle(points[0], points[1], points[2], border)
    :polygon => Region.polygon(points, border)
    :hull => Region.hull_of(points, border)
    :split => {
      sides = index.split(Line.through(points[0], points[1]))
      for side in [sides.below, sides.on, sides.above] { sums.add_answer(side.count, side.total) }
      sums.add_work(sides.work)
      return
    }
  }

  if number % 2 == 0 {
    found = index.count(region)
    sums.add_answer(found.count, none)
    sums.add_work(found.work)
  } else {
    found = index.total(region)
    sums.add_answer(found.count, found.total)
    sums.add_work(found.work)
  }
}

fn main() -> u8 {
  size = requested_points(2_000_000) else return 2
  var rng = random.new(1)
  items = scatter(size, edit rng)
  start = Clock.monotonic()
  index = Index<Int>.new(items, add)
  var whole = Clock.monotonic() - start
  Log.line("build: {whole}")

  for kind in Kind.all {
    inputs = List.filled_by(kind.queries, _ => points_for(kind, edit rng))
    var sums = Checksums {}
    began = Clock.monotonic()
    for number, points in inputs { ask(index, kind, points, number, edit sums) }
    spent = Clock.monotonic() - began
    whole += spent
    Log.line("{kind.name}: {spent}, or {spent / kind.queries} each")
    Console.print("{kind.name}: {sums}")
  }

  Log.line("in all: {whole}")
  0
}
