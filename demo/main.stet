// A scatter plot of homes, with floor area across and price (in thousands) up. Each home's value is
// its rent, and one index answers a threshold, a split and a convex polygon.

import slant { Index, Item, Line, Point, Region }

data Rents { sum: Int, highest: Int }

fn combine(a: Rents, b: Rents) -> Rents {
  Rents { sum: a.sum + b.sum, highest: max(a.highest, b.highest) }
}

fn made_up_home(number: Int) -> Item<Rents> {
  area = 30 + number % 211
  price = 2 * area + number % 397
  rent = 8 * area + price
  Item { point: Point(area, price), value: Rents { sum: rent, highest: rent } }
}

fn describe(count: Int, total: Rents?) -> Text {
  rents = total else return "no homes"
  "{count} homes, mean rent {rents.sum / count}, highest {rents.highest}"
}

fn main() {
  index = Index<Rents>.new(List.filled_by(50_000, made_up_home), combine)

  // price <= rate * area is the same as -rate * area + price <= 0.
  for rate in 1..=3 {
    cheap = index.total(Region.below(Line { a: -rate, b: 1, c: 0 }, :closed))
    Console.print("At most {rate},000 a square meter: {describe(cheap.count, cheap.total)}")
  }

  trend = index.split(Line.through(Point(50, 300), Point(200, 600)))
  Console.print("Trend: {trend.below.count} below, {trend.on.count} on, {trend.above.count} above")

  corners = [Point(60, 200), Point(150, 380), Point(170, 600), Point(80, 450)]
  selected = index.total(Region.polygon(corners, :open))
  Console.print("Polygon: {describe(selected.count, selected.total)}")

  work = selected.work
  Console.print(
    "It took {work.accepted_groups} groups whole, and tested {work.tested_points} points"
  )
}
