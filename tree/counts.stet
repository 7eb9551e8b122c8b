// Arithmetic on counts of items, points and groups. No list is long enough for one to overflow, but
// that isn't proved, so this is where it's checked.

pub inline fn add_counts(a: Int, b: Int) -> Int {
  claim result == a + b

  a.checked_add(b) else panic("a count fits in an Int")
}

pub inline fn subtract_counts(a: Int, b: Int) -> Int {
  claim result == a - b

  a.checked_sub(b) else panic("a count fits in an Int")
}
