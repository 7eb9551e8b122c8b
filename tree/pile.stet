// Combines many values, each with others of about its own size. Adding them all to one total in
// turn would go over the first once for every other, if the caller's function copies both.

import ./sum { Combiner, Sum, times_in }

// This many values of one rank make one of the next. With more, a function that copies would go
// over each more often. With fewer, so would one that adds its second value to its first.
pub const rank_bits = 4
const rank_size = 1 << rank_bits

// The total of the `count` values of one rank that haven't yet made one of the next.
data Layer<T: Owned + Copy> { total: Sum<T>? = none, count: Int = 0 } where 0 <= count < rank_size

pub type Pile<T: Owned + Copy> { layers: List<Layer<T>> }

pub fn Pile.new() -> Pile<T> {
  claim every combiner: Combiner<T> { result.is_made_by(combiner) }
  claim every value: T { result.times(value) == 0 }

  Pile { layers: [] }
}

// `rank` says about how large the part is. Only speed depends on it.
pub inline fn Pile.add(edit self, part: Sum<T>, rank: Size, combiner: Combiner<T>) {
  claim if (old self).is_made_by(combiner) and combiner.made(part) { @is_made_by(combiner) }
  claim every value: T { @times(value) == (old self).times(value) + part.times(value) }

  var full = @put(part, rank, combiner), at = rank
  while full is some(total) {
    invariant if (old self).is_made_by(combiner) and combiner.made(part) {
      @is_made_by(combiner) and combiner.made_any(full)
    }

    invariant every value: T {
      @times(value) + times_in(full, value) == (old self).times(value) + part.times(value)
    }

    at += 1
    full = @put(total, at, combiner)
  }
}

// If that fills the layer, it empties it and returns its total.
inline fn Pile.put(edit self, part: Sum<T>, rank: Size, combiner: Combiner<T>) -> Sum<T>? {
  claim rank < @layers.size
  claim if (old self).is_made_by(combiner) and combiner.made(part) {
    @is_made_by(combiner) and combiner.made_any(result)
  }

  claim every value: T {
    @times(value) + times_in(result, value) == (old self).times(value) + part.times(value)
  }

  while @layers.size <= rank { @layers.push(Layer<T> {}) }
  edit layer = @layers[rank]
  combiner.add(edit layer.total, part)
  layer.count = (layer.count + 1) % rank_size
  if layer.count == 0 { layer.total.take() } else { none }
}

// Goes up from the lowest rank, so that the largest values are gone over the least.
pub fn Pile.total(take self, combiner: Combiner<T>) -> Sum<T>? {
  claim if (old self).is_made_by(combiner) { combiner.made_any(result) }
  claim every value: T { times_in(result, value) == (old self).times(value) }

  var total: Sum<T>? = none
  for layer in take @layers {
    larger = take layer.total else continue
    total = if total is some(smaller) { combiner.join(larger, smaller) } else { larger }
  }

  total
}

pub spec fn Pile.is_made_by(self, combiner: Combiner<T>) -> Bool {
  every layer in @layers { combiner.made_any(layer.total) }
}

// How many times a value went into it.
pub spec fn Pile.times(self, value: T) -> Int { @layers.sum(layer => times_in(layer.total, value)) }
