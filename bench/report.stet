// Prints how long some work takes, and remembers whether any of it was over its limit.

// Work that's too slow is tried again for this long, since the machine may be busy.
const patience = 10s

pub type Report { is_slow: Bool }

pub fn Report.new() -> Report { Report { is_slow: false } }

pub fn Report.time<T: Owned, E>(
  edit self,
  name: Str,
  limit: Duration,
  work: fn() -> T fails E,
) -> T {
  began = Clock.monotonic()
  loop {
    start = Clock.monotonic()
    result = work()
    end = Clock.monotonic()
    if end - start < limit or end - began > patience {
      Console.print("{name}: {end - start}, where the limit is {limit}")
      @is_slow |= end - start >= limit
      return result
    }
  }
}

pub fn Report.exit_code(self) -> u8 {
  if @is_slow { 1 } else { 0 }
}
