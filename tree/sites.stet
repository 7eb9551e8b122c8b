// Combines the items that share a point, since no line can part them. The items stay where they
// are, and the rest of the build moves only their numbers.

import parallel

import ../geometry/line { Point }
import ./counts { add_counts }
import ./proofs/measure { Load, Measure }
import ./sum { Combiner, Sum }

pub data Item<T: Owned + Copy> { point: Point, value: T }

// All the items at one point.
pub data Site<T: Owned + Copy> { point: Point, count: Int, total: T } where count > 0

// A site's number. A u32 halves the memory that they take, and an Int serves any number of items.
pub trait Id: Plain {
  from_number(number: Int) -> Self
    claim result.number() == number

  number(self) -> Int
}

u32 is Id {
  fn from_number(number: Int) -> u32 {
    if not (0 <= number < 1 << 32) { panic("a u32 numbers the sites of up to 2^31 items") }
    u32(number)
  }

  fn number(self) -> Int { self }
}

Int is Id {
  fn from_number(number: Int) -> Int { number }
  fn number(self) -> Int { self }
}

// An item that's alone at its point is a site by itself, with its position as its number. The
// shared sites are numbered after all the items.
pub type Sites<T: Owned + Copy> { items: [Item<T>], shared: List<Site<Sum<T>>> }

pub inline fn Sites.point(self, number: Int) -> Point {
  claim result == @point_of(number)

  if 0 <= number < @items.size { @items[number].point } else { @shared_site(number).point }
}

pub inline fn Sites.count(self, number: Int) -> Int {
  claim result == @count_of(number)

  if 0 <= number < @items.size { 1 } else { @shared_site(number).count }
}

pub inline fn Sites.total(self, number: Int) -> Sum<T> {
  claim every combiner: Combiner<T> { not @are_made_by(combiner) or combiner.made(result) }
  claim every measure: Measure<T> {
    measure.of(@count_of(number), result) == @load_of(number, measure).amount
  }

  if 0 <= number < @items.size { Sum.new(@items[number].value) } else { @shared_site(number).total }
}

inline fn Sites.shared_site(self, number: Int) -> read Site<Sum<T>> {
  if not (@items.size <= number < @items.size + @shared.size) { panic("an id is a site's number") }
  @shared[number - @items.size]
}

// For reading the ids in order. Their items are all over the list, so this starts loading a later
// one.
pub inline fn Sites.number_at<T: Owned + Copy, I: Id>(self, ids: [I], at: Int) -> Int {
  require 0 <= at < ids.size

  if ids.get(at + 64) is some(later) { @items.prefetch(later.number()) }
  ids[at].number()
}

pub type ItemCount = Int where it > 0

pub fn Sites.largest_count(self) -> ItemCount {
  claim every number: Int { @count_of(number) <= result }

  @shared.max_by(site => site.count)?.count else 1
}

pub spec fn Sites.size(self) -> Int { @items.size + @shared.size }

pub spec fn Sites.point_of(self, number: Int) -> Point {
  @items.get(number)?.point else @shared.get(number - @items.size)?.point else Point(0, 0)
}

pub spec fn Sites.count_of(self, number: Int) -> Int {
  claim result >= 1

  @shared.get(number - @items.size)?.count else 1
}

pub spec fn Sites.load_of(self, number: Int, measure: Measure<T>) -> Load {
  claim result.point == @point_of(number)

  if @items.get(number) is some(item) { return load_of_item(item, measure) }
  site = @shared.get(number - @items.size) else return Load { point: Point(0, 0), amount: 0 }
  load_of_site(site, measure)
}

pub spec fn load_of_item<T: Owned + Copy>(item: Item<T>, measure: Measure<T>) -> Load {
  Load { point: item.point, amount: measure.of_one(item.value) }
}

spec fn load_of_site<T: Owned + Copy>(site: Site<Sum<T>>, measure: Measure<T>) -> Load {
  Load { point: site.point, amount: measure.of(site.count, site.total) }
}

// Whether, at each point, the sites with these numbers amount to what the items do.
pub spec fn Sites.stand_for<T: Owned + Copy, I: Id>(
  self,
  ids: [I],
  items: [Item<T>],
  measure: Measure<T>,
) -> Bool {
  every point: Point {
    ids.sum(id => @load_of(id.number(), measure).at(point))
      == items.sum(item => load_of_item(item, measure).at(point))
  }
}

pub spec fn Sites.are_made_by(self, combiner: Combiner<T>) -> Bool {
  every site in @shared { combiner.made(site.total) }
}

pub spec fn Sites.has_all<T: Owned + Copy, I: Id>(self, ids: [I]) -> Bool {
  every id in ids { 0 <= id.number() < @size() }
}

// Returns the sites, and the number of each.
pub fn find_sites<T: Owned + Copy, I: Id>(
  items: [Item<T>],
  combiner: Combiner<T>,
) -> (Sites<T>, List<I>) {
  require items.size > 0

  claim result.1.size > 0 and result.0.has_all(result.1) and result.0.are_made_by(combiner)
  claim every measure: Measure<T> { result.0.stand_for(result.1, items, measure) }

  buckets = sort_into_buckets(items)
  found =
    parallel.filled_by(buckets.count, bucket => merge(items, buckets.suspects(bucket), combiner))
  var all = Merged<T> {}
  for merged in take found {
    invariant all.is_right(items, combiner)

    all.positions.extend(merged.positions)
    all.sites.append(take merged.sites)
  }

  Merged { sites: shared, positions } = take all
  sites = Sites { items, shared }
  ids = numbers_without<T, I>(sites, positions)
  proof some_site_is_left(sites, ids, items)
  (sites, ids)
}

// The number of each item and each shared site, but for the items at some positions.
fn numbers_without<T: Owned + Copy, I: Id>(sites: Sites<T>, take positions: List<Int>) -> List<I> {
  proved require every at in positions { 0 <= at < sites.items.size }

  claim sites.has_all(result)
  claim every measure: Measure<T> {
    every point: Point {
      result.sum(id => sites.load_of(id.number(), measure).at(point))
          + amount_at(sites.items, old positions, measure, point)
        == sites.items.sum(item => load_of_item(item, measure).at(point))
          + sites.shared.sum(site => load_of_site(site, measure).at(point))
    }
  }

  var ids = parallel.filled_by(sites.items.size + sites.shared.size, at => I.from_number(at))
  spec all = ids
  proof all_numbers(sites, all)
  positions.sort()
  for i, at in reverse positions {
    invariant sites.has_all(ids)
    invariant every measure: Measure<T> {
      every point: Point {
        ids.sum(id => sites.load_of(id.number(), measure).at(point))
            + amount_at(sites.items, positions[i..], measure, point)
          == all.sum(id => sites.load_of(id.number(), measure).at(point))
      }
    }

    if not (0 <= at < ids.size) or ids.swap_remove(at).number() != at {
      panic("an item is in only one shared site")
    }
  }

  ids
}

proof fn some_site_is_left<T: Owned + Copy, I: Id>(sites: Sites<T>, ids: [I], items: [Item<T>]) {
  require items.size > 0, sites.stand_for(ids, items, :count)

  claim ids.size > 0

  point = items[0].point
  prove items[1..].sum(item => load_of_item(item, :count).at(point)) >= 0
}

proof fn all_numbers<T: Owned + Copy, I: Id>(sites: Sites<T>, ids: [I]) {
  require ids.size == sites.size(), every at in 0..ids.size { ids[at].number() == at }

  claim every measure: Measure<T> {
    every point: Point {
      ids.sum(id => sites.load_of(id.number(), measure).at(point))
        == sites.items.sum(item => load_of_item(item, measure).at(point))
          + sites.shared.sum(site => load_of_site(site, measure).at(point))
    }
  } by {
    prove ids.map(id => sites.load_of(id.number(), measure))
      == sites.items.map(item => load_of_item(item, measure))
        + sites.shared.map(site => load_of_site(site, measure))
    prove ids.sum(id => sites.load_of(id.number(), measure).at(point))
      == ids.map(id => sites.load_of(id.number(), measure)).sum(load => load.at(point))
  }
}

// Some shared sites, and the positions of all their items.
data Merged<T: Owned + Copy> { sites: List<Site<Sum<T>>> = [], positions: List<Int> = [] }

spec fn Merged.is_right(self, items: [Item<T>], combiner: Combiner<T>) -> Bool {
  (every site in @sites { combiner.made(site.total) })
    and (every at in @positions { 0 <= at < items.size })
    and every measure: Measure<T> {
      every point: Point {
        @sites.sum(site => load_of_site(site, measure).at(point))
          == amount_at(items, @positions, measure, point)
      }
    }
}

spec fn amount_at<T: Owned + Copy>(
  items: [Item<T>],
  positions: [Int],
  measure: Measure<T>,
  point: Point,
) -> Int {
  positions.sum(at => if items.get(at) is some(item) {
    load_of_item(item, measure).at(point)
  } else {
    0
  })
}

spec fn amount_in<T: Owned + Copy>(
  items: [Item<T>],
  run: [(Point, Int)],
  measure: Measure<T>,
) -> Int {
  run.sum(place => if items.get(place.1) is some(item) { measure.of_one(item.value) } else { 0 })
}

fn merge<T: Owned + Copy>(items: [Item<T>], suspects: [Int], combiner: Combiner<T>) -> Merged<T> {
  claim result.is_right(items, combiner)

  var merged = Merged<T> {}
  places =
    suspects.map(at => (items.get(at)?.point else panic("a mark is of an item"), at)).sorted()
  prove every place in places { items.get(place.1)?.point == place.0 }
  for run in places.chunks_by(place => place.0) {
    if run.size > 1 { merged.add(items, run, combiner) }
  }

  merged
}

// Adds a site for the items at one point, each of which comes with its position.
fn Merged.add(edit self, items: [Item<T>], run: [(Point, Int)], combiner: Combiner<T>) {
  require run.size > 0
  proved require @is_right(items, combiner)
  proved require every place in run { items.get(place.1)?.point == run[0].0 }

  claim @is_right(items, combiner)

  total = total_of(items, run, combiner)
  for i, place in run {
    invariant every at in @positions { 0 <= at < items.size }
    invariant every measure: Measure<T> {
      every point: Point {
        amount_at(items, @positions, measure, point)
          == amount_at(items, old @positions, measure, point)
            + if point == run[0].0 { amount_in(items, run[..i], measure) } else { 0 }
      }
    }

    @positions.push(place.1)
  }

  @sites.push(Site { point: run[0].0, count: run.size, total })
}

// Combines by halves, since adding one value at a time would go over the first once for each item.
// allow(deep-input): Each call halves the run, so they go at most 48 deep.
fn total_of<T: Owned + Copy>(
  items: [Item<T>],
  run: [(Point, Int)],
  combiner: Combiner<T>,
) -> Sum<T> {
  require run.size > 0
  proved require every place in run { 0 <= place.1 < items.size }

  claim combiner.made(result)
  claim every measure: Measure<T> {
    measure.of(run.size, result) == amount_in(items, run, measure)
  }

  decreases run.size

  if run.size == 1 { return Sum.new(items[run[0].1].value) }
  half = run.size / 2
  combiner.join(total_of(items, run[..half], combiner), total_of(items, run[half..], combiner))
}

// Items are hashed in chunks, and each chunk is sorted into buckets, so that one core can then
// check a whole bucket in its own cache.
const chunk_size = 1 << 15
const most_buckets = 256

// `offset` is an item's position in its chunk.
data Mark { hash: u32, offset: u32 }

// Where each bucket starts in a chunk's marks, and then where the last one ends.
type Starts = [Int; most_buckets + 1]

type BucketCount = Size where 1 <= it <= most_buckets

type Buckets { count: BucketCount, marks: List<Mark>, starts: List<Starts> }
  claim @starts.size == @marks.size.ceil_div(chunk_size)

fn hash_of(point: Point) -> u64 {
  mixed = (u64.wrap(point.x) *% 0x9e37_79b9_7f4a_7c15).rotate_left(32) +% u64.wrap(point.y)
  (mixed *% 0xd6e8_feb8_6659_fd93) ^ mixed.mul_high(0xd6e8_feb8_6659_fd93)
}

fn sort_into_buckets<T: Owned + Copy>(items: [Item<T>]) -> Buckets {
  require items.size > 0

  chunk_count = items.size.ceil_div(chunk_size)
  count = min(1 << u64(chunk_count - 1).bit_width(), most_buckets)
  var marks = List.filled(items.size, Mark { hash: 0, offset: 0 })
  var starts = List.filled(chunk_count, [0; most_buckets + 1])
  parallel.each_index(chunk_count, chunk => {
    starts[chunk] =
      mark(items.chunk_up_to(chunk, chunk_size), count, edit marks.chunk_up_to(chunk, chunk_size))
  })

  Buckets { count, marks, starts }
}

fn mark<T: Owned + Copy>(
  items: [Item<T>],
  bucket_count: BucketCount,
  edit marks: [Mark],
) -> Starts {
  require items.size <= chunk_size

  var starts = [0; most_buckets + 1]
  last = u64(bucket_count - 1)
  for item in items { starts[Int(hash_of(item.point) & last)] += 1 }
  for bucket in 0..bucket_count {
    starts[bucket + 1] = add_counts(starts[bucket + 1], starts[bucket])
  }

  for offset, item in items {
    hash = hash_of(item.point)
    edit start = starts[Int(hash & last)]
    start -= 1
    if not (0 <= start < marks.size) { panic("a bucket's marks are in its chunk") }
    marks[start] = Mark { hash: u32(hash >> 32), offset: u32(offset) }
  }

  starts
}

// The positions of a bucket's items whose hashes pick the same bit of a filter as another's. That
// includes all that share a point. Hostile points can only add to the ones that are then sorted.
fn Buckets.suspects(self, bucket: Int) -> List<Int> {
  proved require 0 <= bucket < @count

  var size = 0
  for chunk in 0..@starts.size { size += @marks_of(chunk, bucket).size }

  var filter = List.filled(1 << u64(size).bit_width(), u64(0)), repeated = List<u32>()
  last = filter.size - 1
  for chunk in 0..@starts.size {
    for each in @marks_of(chunk, bucket) {
      edit word = filter[Int(each.hash >> 6) & last]
      if word & bit_of(each.hash) != 0 { repeated.push(each.hash) }
      word |= bit_of(each.hash)
    }
  }

  var suspects = List<Int>()
  if repeated.is_empty() { return suspects }
  filter.fill(0)
  for hash in repeated { filter[Int(hash >> 6) & last] |= bit_of(hash) }
  for chunk in 0..@starts.size {
    for each in @marks_of(chunk, bucket) {
      if filter[Int(each.hash >> 6) & last] & bit_of(each.hash) != 0 {
        suspects.push(chunk * chunk_size + each.offset)
      }
    }
  }

  suspects
}

fn Buckets.marks_of(self, chunk: Int, bucket: Int) -> [Mark] {
  proved require 0 <= chunk < @starts.size and 0 <= bucket < @count

  claim result.size <= chunk_size

  marks = @marks.chunk_up_to(chunk, chunk_size)
  (start, end) = (@starts[chunk][bucket], @starts[chunk][bucket + 1])
  if not (0 <= start <= end <= marks.size) { panic("a bucket's marks are in its chunk") }
  marks[start..end]
}

inline fn bit_of(hash: u32) -> u64 { u64(1) << Int(hash & 63) }
