import ./helpers { at }

test "it finds what a plain list would, and keeps each time once in few runs" (seconds: List<u8>) {
  var set = TimeSet()
  times = seconds.map(second => at(1s * second))
  for time in times + times { set.add(time) }

  for each_set in [set, TimeSet.of(times)] {
    for second in -1..=255 {
      limit = at(1s * second)
      expect each_set.first_after(limit) == times.filter(time => time > limit).min()
      expect each_set.last_up_to(limit) == times.filter(time => time <= limit).max()
    }
  }

  expect set.runs.sum(run => run.value.size) == Set.of(times).size and set.runs.size <= 8
}
