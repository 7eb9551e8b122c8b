// Times the index against a full scan, on friendly and hostile layouts, and panics if they ever
// disagree. Its argument is the number of points.

import random

import slant { Index, Item, Line, Point, Region }

import ./arguments { requested_points }

type Layout = square | cloud | sliver | parabola | grid | full_range
type Kind = half_plane | triangle | hull

const query_count = 200
const scan_count = 5

fn add(a: Int, b: Int) -> Int { a + b }

fn random_point(layout: Layout, edit rng: random.Rng) -> Point {
  x = rng.below(1_000_000_000)
  match layout {
    :square => Point(x, rng.below(1_000_000_000))
    :cloud => Point(bell(edit rng), bell(edit rng))
    :sliver => Point(x, x + rng.below(100))
    :parabola => Point(x, x * x)  // Every point is a corner of every hull that it's in.
    :grid => Point(x % 500, rng.below(500))
    :full_range => Point(Int.wrap(rng.next()), Int.wrap(rng.next()))
  }
}

fn bell(edit rng: random.Rng) -> Int {
  (rng.normal() * 1e8).to_int() else panic("a normal draw is small")
}

// Regions go through the data's own points, so that their borders run where the points are.
fn random_region(kind: Kind, items: [Item<Int>], edit rng: random.Rng) -> Region {
  loop {
    points = rng.sample(items, 50).map(item => item.point)
    return match kind {
      :half_plane => Region.above(Line.through(points[0], points[1]), :closed)
      :triangle => Region.triangle(points[0], points[1], points[2], :open)
      :hull => Region.hull_of(points, :closed)
    } catch _ {
      continue
    }  // The points were in line, so draw others.
  }
}

fn time_queries(kind: Kind, index: Index<Int>, items: [Item<Int>], edit rng: random.Rng) {
  regions = List.filled_by(query_count, _ => random_region(kind, items, edit rng))
  start = Clock.monotonic()
  answers = regions.map(region => index.total(region))
  queried = Clock.monotonic()
  for i, region in regions[..scan_count] {
    total = items.sum(item => if region.has(item.point) { item.value } else { 0 })
    if total != (answers[i].total else 0) { panic("the index disagrees with a scan") }
  }

  scan_time = (Clock.monotonic() - queried) / scan_count
  opened = answers.sum(answer => answer.work.opened_groups) / query_count
  tested = answers.sum(answer => answer.work.tested_points) / query_count
  timing = "{(queried - start) / query_count} (a scan takes {scan_time})"
  Console.print("  {kind.name}: {timing}, {opened} groups opened, {tested} points tested")
}

fn main() -> u8 {
  size = requested_points(none, least: 100) else return 2
  var rng = random.new(1)
  for layout in Layout.all {
    items = List.filled_by(size, i => Item { point: random_point(layout, edit rng), value: i + 1 })
    start = Clock.monotonic()
    index = Index<Int>.new(items, add)
    Console.print("{layout.name}: built in {Clock.monotonic() - start}")
    for kind in Kind.all { time_queries(kind, index, items, edit rng) }
  }

  0
}
