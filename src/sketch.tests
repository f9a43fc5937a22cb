import splitmix

fn estimate_for(groups: Int) -> i128 {
  var sketch = Sketch.new()
  for _ in 0..2 {
    var hashes = List.filled_by(groups, group => splitmix.mix(u64(group)))
    sketch.add_all(edit hashes)
  }

  sketch.estimate()
}

test "a small number of groups is counted exactly, however often each appears" {
  groups = each(0, 1, 100, capacity)
  expect estimate_for(groups) == groups
}

test "a large number of groups is estimated to within 4%" {
  groups = each(capacity + 1, 20_000, 70_000, 300_000)
  expect (estimate_for(groups) - groups).abs() * 25 <= groups
}
