import ./helpers { at }

test "it finds what a plain list would, and keeps each time once in few runs" (seconds: List<u8>) {
  var set = TimeSet()
  times = seconds.map(second => at(1s * second))
  for time in times + times { set.add(time) }

  for second in -1..=255 {
    after = at(1s * second)
    expect set.first_after(after) == times.filter(time => time > after).min()
  }

  expect set.runs.sum(run => run.value.size) == Set.of(times).size and set.runs.size <= 8
}
