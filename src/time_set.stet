// A set of times that's cheap to copy and then add to, however large it is. A page is copied after
// each checkpoint, and one cow may have a million lifts.

// The times are in sorted runs, which copies share. Each run is at most half the one before it.
pub type TimeSet { runs: List<Frozen<List<Moment>>> = [] }
  claim every run in @runs { run.value.is_sorted() }

pub fn TimeSet.new() -> TimeSet { TimeSet {} }

pub fn TimeSet.of(times: [Moment]) -> TimeSet {
  claim every time: Moment { result.has(time) == times.has(time) }

  TimeSet { runs: [Frozen.of(times.sorted())] }
}

pub spec fn TimeSet.has(self, time: Moment) -> Bool {
  any run in @runs { run.value.has(time) }
}

pub fn TimeSet.add(edit self, time: Moment) {
  claim every other: Moment { @has(other) == (other == time or (old self).has(other)) }

  if @first_after(time - 1us) == time { return }

  var merged: List<Moment> = [time]
  while @runs.last() is some(run) and run.value.size <= merged.size {
    invariant every other: Moment {
      (@has(other) or merged.has(other)) == (other == time or (old self).has(other))
    }

    merged.extend(run.value)
    _ = @runs.pop()
  }

  merged.sort()
  @runs.push(Frozen.of(merged))
}

pub fn TimeSet.first_after(self, time: Moment) -> Moment? {
  claim if result is some(first) { @has(first) and first > time }
  claim every other: Moment {
    if @has(other) and other > time { result is some(first) and first <= other }
  }

  @runs.filter_map(run => first_in(run.value, time)).min()
}

pub fn TimeSet.last_up_to(self, time: Moment) -> Moment? {
  claim if result is some(last) { @has(last) and last <= time }
  claim every other: Moment {
    if @has(other) and other <= time { result is some(last) and other <= last }
  }

  @runs.filter_map(run => last_in(run.value, time)).max()
}

fn first_in(run: [Moment], after: Moment) -> Moment? {
  run.get(run.partition_point(time => time <= after))
}

fn last_in(run: [Moment], up_to: Moment) -> Moment? {
  run[..run.partition_point(time => time <= up_to)].last()
}
