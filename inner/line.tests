fn Line.pop_all(edit self, now: MonotonicTime) -> List<K> {
  var keys = List<K>()
  while @pop_due(now) is some((key, _)) { keys.push(key) }
  keys
}

test "keys leave by their time, and then in the order that they joined" {
  now = Clock.monotonic()
  var line = Line<Text, Int>.new()
  line.put("late", now + 2s, 0)
  line.put("b", now, 0)
  line.put("a", now, 0)
  line.put("early", now - 1s, 0)
  expect line.pop_all(now) == ["early", "b", "a"]
  expect line.first_due() == now + 2s
  expect line.pop_all(now + 2s) == ["late"]
  expect line.first_due() is none
}

test "a key that's put again has only its new place and note" {
  now = Clock.monotonic()
  var line = Line<Text, Int>.new()
  line.put("a", now + 5s, 1)
  expect not line.is_due("a", now)
  line.put("a", now, 2)
  expect line.is_due("a", now)
  expect line.pop_due(now) == ("a", 2)
  expect line.pop_due(now + 5s) is none
}
