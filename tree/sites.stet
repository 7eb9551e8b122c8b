// Combines the items that share a point, since no line can part them. The items stay where they
// are, and the rest of the build moves only their numbers.

import parallel

import ../geometry/line { Point }

pub data Item<T: Owned + Copy> { point: Point, value: T }

// All the items at one point.
pub data Site<T: Owned + Copy> { point: Point, count: Int, total: T } where count > 0

// A site's number. A u32 halves the memory that they take, and an Int serves any number of items.
pub trait Id: Plain {
  from_number(number: Int) -> Self
  number(self) -> Int
}

u32 is Id {
  fn from_number(number: Int) -> u32 { u32(number) }
  fn number(self) -> Int { self }
}

Int is Id {
  fn from_number(number: Int) -> Int { number }
  fn number(self) -> Int { self }
}

// An item that's alone at its point is a site by itself, with its position as its number. The
// shared sites are numbered after all the items.
pub type Sites<T: Owned + Copy> { items: [Item<T>], shared: List<Site<T>> }

pub inline fn Sites.point(self, number: Int) -> Point {
  claim result == @point_of(number)

  if number < @items.size { @items[number].point } else { @shared[number - @items.size].point }
}

pub inline fn Sites.count(self, number: Int) -> Int {
  claim result == @count_of(number)

  if number < @items.size { 1 } else { @shared[number - @items.size].count }
}

pub inline fn Sites.total(self, number: Int) -> T {
  if number < @items.size { @items[number].value } else { @shared[number - @items.size].total }
}

// For reading the ids in order. Their items are all over the list, so this starts loading a later
// one.
pub inline fn Sites.number_at<T: Owned + Copy, I: Id>(self, ids: [I], at: Int) -> Int {
  if ids.get(at + 64) is some(later) { @items.prefetch(later.number()) }
  ids[at].number()
}

pub fn Sites.largest_count(self) -> Int {
  claim result >= 1 and every number: Int { @count_of(number) <= result }

  @shared.max_by(site => site.count)?.count else 1
}

pub spec fn Sites.size(self) -> Int { @items.size + @shared.size }

pub spec fn Sites.point_of(self, number: Int) -> Point {
  @items.get(number)?.point else @shared.get(number - @items.size)?.point else Point(0, 0)
}

pub spec fn Sites.count_of(self, number: Int) -> Int {
  claim result >= 1

  @shared.get(number - @items.size)?.count else 1
}

pub spec fn Sites.has_all<T: Owned + Copy, I: Id>(self, ids: [I]) -> Bool {
  every id in ids { 0 <= id.number() < @size() }
}

// Returns the sites, and the number of each.
pub fn find_sites<T: Owned + Copy, I: Id>(
  items: [Item<T>],
  combine: pure fn(take T, T) -> T,
) -> (Sites<T>, List<I>) {
  var shared = List<Site<T>>(), spare = List<Int>()
  buckets = sort_into_buckets(items)
  found =
    parallel.filled_by(buckets.count, bucket => merge(items, buckets.suspects(bucket), combine))
  var ids = parallel.filled_by(items.size, at => I.from_number(at))
  for merged in take found {
    for i, at in merged.firsts { ids[at] = I.from_number(items.size + shared.size + i) }
    spare.extend(merged.others)
    shared.append(take merged.sites)
  }

  spare.sort()
  for at in reverse spare { ids.swap_remove(at) }
  (Sites { items, shared }, ids)
}

// The position of each shared site's first item, and of all its others.
data Merged<T: Owned + Copy> {
  sites: List<Site<T>> = [],
  firsts: List<Int> = [],
  others: List<Int> = [],
}

fn merge<T: Owned + Copy>(
  items: [Item<T>],
  suspects: [Int],
  combine: fn(take T, T) -> T,
) -> Merged<T> {
  var merged = Merged<T> {}
  places = suspects.map(at => (items[at].point, at)).sorted()
  for run in places.chunks_by(place => place.0) {
    if run.size == 1 { continue }
    (point, first) = run[0]
    var total = items[first].value
    for (_, at) in run[1..] {
      total = combine(total, items[at].value)
      merged.others.push(at)
    }

    merged.sites.push(Site { point, count: run.size, total })
    merged.firsts.push(first)
  }

  merged
}

// Items are hashed in chunks, and each chunk is sorted into buckets, so that one core can then
// check a whole bucket in its own cache.
const chunk_size = 1 << 15
const most_buckets = 256

// `offset` is an item's position in its chunk.
data Mark { hash: u32, offset: u32 }

// `starts` has where each bucket starts in each chunk's marks.
type Buckets { count: Size, marks: List<Mark>, starts: List<List<Int>> }

fn hash_of(point: Point) -> u64 {
  mixed = (u64.wrap(point.x) *% 0x9e37_79b9_7f4a_7c15).rotate_left(32) +% u64.wrap(point.y)
  (mixed *% 0xd6e8_feb8_6659_fd93) ^ mixed.mul_high(0xd6e8_feb8_6659_fd93)
}

fn sort_into_buckets<T: Owned + Copy>(items: [Item<T>]) -> Buckets {
  chunk_count = items.size.ceil_div(chunk_size)
  count = min(1 << u64(chunk_count - 1).bit_width(), most_buckets)
  var marks = List.filled(items.size, Mark { hash: 0, offset: 0 })
  var starts = List.filled(chunk_count, List<Int>())
  parallel.each_index(chunk_count, chunk => {
    starts[chunk] =
      mark(items.chunk_up_to(chunk, chunk_size), count, edit marks.chunk_up_to(chunk, chunk_size))
  })

  Buckets { count, marks, starts }
}

fn mark<T: Owned + Copy>(items: [Item<T>], bucket_count: Int, edit marks: [Mark]) -> List<Int> {
  var starts = List.filled(bucket_count + 1, 0)
  last = u64(bucket_count - 1)
  for item in items { starts[Int(hash_of(item.point) & last)] += 1 }
  for bucket in 0..bucket_count { starts[bucket + 1] += starts[bucket] }
  for offset, item in items {
    hash = hash_of(item.point)
    edit start = starts[Int(hash & last)]
    start -= 1
    marks[start] = Mark { hash: u32(hash >> 32), offset: u32(offset) }
  }

  starts
}

// The positions of a bucket's items whose hashes pick the same bit of a filter as another's. That
// includes all that share a point. Hostile points can only add to the ones that are then sorted.
fn Buckets.suspects(self, bucket: Int) -> List<Int> {
  size = @starts.sum(starts => starts[bucket + 1] - starts[bucket])
  var filter = List.filled(1 << u64(size).bit_width(), u64(0)), repeated = List<u32>()
  last = filter.size - 1
  for chunk in 0..@starts.size {
    for each in @marks_of(chunk, bucket) {
      edit word = filter[Int(each.hash >> 6) & last]
      if word & bit_of(each.hash) != 0 { repeated.push(each.hash) }
      word |= bit_of(each.hash)
    }
  }

  var suspects = List<Int>()
  if repeated.is_empty() { return suspects }
  filter.fill(0)
  for hash in repeated { filter[Int(hash >> 6) & last] |= bit_of(hash) }
  for chunk in 0..@starts.size {
    for each in @marks_of(chunk, bucket) {
      if filter[Int(each.hash >> 6) & last] & bit_of(each.hash) != 0 {
        suspects.push(chunk * chunk_size + each.offset)
      }
    }
  }

  suspects
}

fn Buckets.marks_of(self, chunk: Int, bucket: Int) -> [Mark] {
  @marks[chunk * chunk_size..][@starts[chunk][bucket]..@starts[chunk][bucket + 1]]
}

inline fn bit_of(hash: u32) -> u64 { u64(1) << Int(hash & 63) }
