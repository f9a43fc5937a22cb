type SmallCode = Code where it < 4
type Limit = Int where 1 <= it <= 6

test "windows of any size give each group once, in order, with its whole count" (
  records: List<(SmallCode, SmallCode, u8)>,
  limit: Limit,
) {
  var expected = List<Group>()
  for a in 0..4 {
    for b in 0..4 {
      counts =
        records.filter(record => record.0 == a and record.1 == b).map(record => Int(record.2))
      if counts.size > 0 {
        expected.push(Group { key: [u32(a), u32(b)], count: counts.sum() })
      }
    }
  }

  var found = List<Group>()
  loop {
    var window = Window.new(found.last()?.key, limit)
    for (a, b, count) in records { window.add([a, b], count) }
    batch = window.finish()
    found.extend(batch.groups)
    expect batch.has_more == (found.size < expected.size)
    if not batch.has_more { break }
    expect batch.groups.size == limit
  }

  expect found == expected
}

test "a summary without columns has one group" {
  var window = Window.new(none, 1)
  for count in [2, 3] { window.add([], count) }
  expect window.finish() == Batch { groups: [Group { key: [], count: 5 }], has_more: false }
}

test "memory is bounded even if each record comes before all the others" {
  var window = Window.new(none, 10)
  for code in reverse 0..1000 {
    window.add([u32(code)], 1)
    expect window.counts.size <= 15
  }

  expect window.finish().groups == List.filled_by(10, code => Group { key: [u32(code)], count: 1 })
}
