// A value, with a record for proofs of how it was put together. The record takes no space or time.

pub type Sum<T: Owned + Copy> { pub readonly value: T, pub readonly recipe: ProofOnly<Recipe<T>> }

// Which values were combined, in what order and grouping, and what each combination gave.
pub spec type Recipe<T: Owned + Copy> = one(T) | both(Recipe<T>, Recipe<T>, T)

// The caller's way to combine two values.
pub data Combiner<T: Owned + Copy> { combine: fn(take T, T) -> T }

pub inline fn Sum.new(take value: T) -> Sum<T> {
  claim every other: T { result.times(other) == Int(identical(other, old value)) }
  claim every combiner: Combiner<T> { combiner.made(result) }

  recipe: ProofOnly<Recipe<T>> = proof_only(Recipe<T>.one(value))
  Sum { value, recipe }
}

pub inline fn Sum.into_value(take self) -> T { take @value }

pub inline fn Combiner.join(self, take first: Sum<T>, second: Sum<T>) -> Sum<T> {
  claim every value: T {
    result.times(value) == (old first).times(value) + second.times(value)
  }

  claim if @made(old first) and @made(second) { @made(result) }

  spec before = first
  value = @apply(take first.value, second.value)
  recipe: ProofOnly<Recipe<T>> = proof_only(Recipe<T>.both(before.recipe, second.recipe, value))
  Sum { value, recipe }
}

pub inline fn Combiner.add(self, edit total: Sum<T>?, part: Sum<T>) {
  claim if @made_any(old total) and @made(part) { @made_any(total) }
  claim every value: T {
    times_in(total, value) == times_in(old total, value) + part.times(value)
  }

  total = if total.take() is some(so_far) { @join(so_far, part) } else { part }
}

pub inline fn Combiner.apply(self, take first: T, second: T) -> T { @combine(first, second) }

pub spec fn Recipe.outcome(self) -> T {
  match self {
    :one(value) | :both(_, _, value) => value
  }
}

// Each two values that were combined, and what they gave.
pub spec fn Recipe.steps(self) -> [(T, T, T)] {
  :both(first, second, value) = self else return []
  first.steps() + second.steps() + [(first.outcome(), second.outcome(), value)]
}

pub spec fn Combiner.follows(self, recipe: Recipe<T>) -> Bool {
  every step in recipe.steps() {
    @apply(step.0, step.1) returns _ and identical(@apply(step.0, step.1), step.2)
  }
}

pub spec fn Recipe.values(self) -> [T] {
  match self {
    :one(value) => [value]
    :both(first, second, _) => first.values() + second.values()
  }
}

// Whether a sum's value is what its recipe gives.
pub spec fn Combiner.made(self, sum: Sum<T>) -> Bool {
  opaque

  @follows(sum.recipe) and identical(sum.recipe.outcome(), sum.value)
}

pub spec fn Combiner.made_all(self, sums: [Sum<T>]) -> Bool {
  every sum in sums { @made(sum) }
}

pub spec fn Combiner.made_any(self, sum: Sum<T>?) -> Bool {
  if sum is some(each) { @made(each) } else { true }
}

// How many times a value went into it.
pub spec fn Sum.times(self, value: T) -> Int {
  opaque

  @recipe.values().count_of(value)
}

pub spec fn times_in<T: Owned + Copy>(sum: Sum<T>?, value: T) -> Int {
  if sum is some(each) { each.times(value) } else { 0 }
}

pub spec fn times_in_each<T: Owned + Copy>(sums: [Sum<T>], value: T) -> [Int] {
  sums.map(sum => sum.times(value))
}
