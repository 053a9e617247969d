test "a queue that's never idle forgets the events that no run needs" {
  var runs = Runs<Int, Int>.new()
  _ = runs.begin(0, Clock.monotonic())
  for n in 1..1000 {
    _ = runs.begin(n, Clock.monotonic())
    runs.hear(n)
    runs.end(n - 1)
    expect runs.has_heard(n, n) and not runs.has_heard(n, n - 1)
    expect runs.heard_below.size <= 4
  }
}

test "a long run keeps every event, until it ends" {
  var runs = Runs<Int, Int>.new()
  _ = runs.begin(0, Clock.monotonic())
  for n in 1..1000 {
    _ = runs.begin(n, Clock.monotonic())
    runs.hear(n)
    runs.end(n)
  }

  for n in 1..1000 { expect runs.has_heard(0, n) }
  runs.end(0)
  runs.hear(1)
  expect runs.heard_below.is_empty()
}
