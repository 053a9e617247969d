test "keys are listed in the order that they were parked, even after a removal" {
  var parking = Parking<Text, Int>.new()
  for key in ["a", "b", "c", "d"] { parking.add(key, [1], Clock.monotonic()) }
  parking.remove("a")
  expect parking.waiting_for(1) == ["b", "c", "d"]
  expect parking.waiting_for(2) == []
}

test "nothing is kept for a kind that no key waits for" {
  var parking = Parking<Text, Int>.new()
  parking.add("a", [1, 1, 2], Clock.monotonic())
  parking.add("b", [2, 3], Clock.monotonic())
  parking.remove("a")
  expect Set.of(parking.by_kind.map.keys()) == Set.of([2, 3])
  parking.remove("b")
  expect parking.by_kind.is_empty()
}
