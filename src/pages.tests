data Record { codes: List<Code>, count: Size }

const start = PageAddress { file: 7, number: 3 }

fn encoded(layout: Layout, records: [Record]) -> List<u8> {
  var writer = PageWriter.new(layout, start)
  for record in records { writer.add(record.codes, record.count) }
  writer.finish()
}

fn decoded(layout: Layout, file: [u8], total: Int, positions: [Int]) -> List<Record> {
  var records = List<Record>()
  for index in 0..file.size / page_size {
    page = file.chunk(index, page_size)
    expect is_intact(page, PageAddress { ..start, number: start.number + index })
    in_page = min(layout.records_per_page(), total - records.size)
    layout.read_page(page, in_page, positions, (codes, count) => {
      records.push(Record { codes: copy codes, count })
    })
  }

  records
}

test "records of every width read back" (drawn: List<(u8, u16, u32, Size)>) {
  layout = Layout.for_groups([1 << 8, 1 << 16, 1 << 24, 1 << 32], 1 << 56)
  records = drawn.map(((a, b, c, count)) => Record { codes: [a, b, c >> 8, c], count })
  file = encoded(layout, records)
  expect decoded(layout, file, records.size, [0, 1, 2, 3]) == records
  expect decoded(layout, file, records.size, [3, 1])
    == records.map(record => Record { ..record, codes: [record.codes[3], record.codes[1]] })
}

test "a file has exactly the pages that its records need" {
  layout = Layout.for_rows([256, 257])
  expect layout.records_per_page() == 1364
  (size, pages) = each((0, 0), (1, 1), (1364, 1), (1365, 2), (2728, 2), (2729, 3))
  records = List.filled_by(size, n => Record { codes: [u32(n % 256), u32(n % 257)], count: 1 })
  file = encoded(layout, records)
  expect layout.pages_for(size) == pages and file.size == pages * page_size
  expect decoded(layout, file, size, [0, 1]) == records
}

test "the widest record fits in a page" {
  expect Layout.for_groups(List.filled(max_columns, 1 << 32), 1 << 56).records_per_page() == 1
}

type FlippedBits = u8 where it > 0

test "a changed byte is noticed" (position: u16, change: FlippedBits) {
  var page = encoded(Layout.for_rows([9]), [Record { codes: [4], count: 1 }])
  page[Int(position) % page_size] ^= change
  expect not is_intact(page, start)
}

test "a page that's misplaced, cut short or blank is noticed" {
  page = encoded(Layout.for_rows([9]), [Record { codes: [4], count: 1 }])
  expect not is_intact(page, PageAddress { ..start, file: 8 })
  expect not is_intact(page, PageAddress { ..start, number: 4 })
  expect not is_intact(page[..100], start)
  expect not is_intact(List.filled(page_size, u8(0)), start)
}
