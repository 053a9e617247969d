test "a queue that's never idle drops the events that no run needs" {
  var runs = Runs<Int, Int>.new()
  _ = runs.begin(0, Clock.monotonic())
  for n in 1..1000 {
    _ = runs.begin(n, Clock.monotonic())
    runs.hear(n)
    runs.end(n - 1)
    expect runs.has_heard(n, n) and not runs.has_heard(n, n - 1)
    expect runs.events.last_report.map.size <= 4
  }
}

test "a long run keeps every event, until it ends" {
  var runs = Runs<Int, Int>.new()
  _ = runs.begin(0, Clock.monotonic())
  for n in 1..1000 {
    _ = runs.begin(n, Clock.monotonic())
    runs.hear(n)
    runs.end(n)
  }

  for n in 1..1000 { expect runs.has_heard(0, n) }
  runs.end(0)
  runs.hear(1)
  expect runs.events.is_empty()
}

test "a long run's events are dropped after it, even if no new kind is ever reported" {
  var runs = Runs<Int, Int>.new()
  _ = runs.begin(0, Clock.monotonic())
  for n in 0..1000 { runs.hear(n) }
  _ = runs.begin(1, Clock.monotonic())
  runs.end(0)
  runs.hear(7)
  expect runs.events.last_report.map.keys() == [7] and runs.events.kinds_since(0).keys() == [7]
}
