test "only a kind's latest report counts, and dropping the older ones leaves nothing of them" {
  var log = EventLog<Text>.new()
  for kind in ["a", "b", "c", "a"] { log.add(kind) }
  expect log.kinds_since(0).keys() == ["b", "c", "a"]
  expect log.has_since(2, "a") and log.has_since(2, "c") and not log.has_since(2, "b")

  log.drop_before(3)
  expect log.last_report.map.keys() == ["a"] and log.by_report.map.values() == ["a"]
}
