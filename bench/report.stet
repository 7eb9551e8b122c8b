// Prints how long some work takes, and remembers whether any of it was over its limit.

// Work that's too slow is tried again for this long, since the machine may be busy.
const patience = 10s

pub type Report { is_slow: Bool }

pub fn Report.new() -> Report { Report { is_slow: false } }

pub fn Report.time<T: Owned, E>(
  edit self,
  name: Str,
  limit: Duration,
  work: fn() -> T fails E,
) -> T {
  began = Clock.monotonic()
  loop {
    start = Clock.monotonic()
    result = work()
    end = Clock.monotonic()
    if end - start < limit or end - began > patience {
      @add("{name}: {end - start}", end - start, limit)
      return result
    }
  }
}

// The times of many queries of one kind, and how many groups they opened in all.
pub data Samples { times: List<Duration> = [], opened_groups: Int = 0 }

pub fn Samples.time<T: Owned, E>(edit self, query: fn() -> T fails E) -> T {
  start = Clock.monotonic()
  result = query()
  @times.push(Clock.monotonic() - start)
  result
}

// The limit is on the median, so a few queries may be held up by a busy machine.
pub fn Report.add_typical(edit self, name: Str, limit: Duration, samples: Samples) {
  require samples.times.size > 0

  times = samples.times.sorted()
  (median, most) = (times[times.size / 2], times[times.size - 1])
  opened = samples.opened_groups / times.size
  @add("{name}: {median}, at most {most}, {opened} groups opened", median, limit)
}

fn Report.add(edit self, line: Str, time: Duration, limit: Duration) {
  Console.print("{line}, where the limit is {limit}")
  @is_slow |= time >= limit
}

pub fn Report.exit_code(self) -> u8 {
  if @is_slow { 1 } else { 0 }
}
