// The format of the base table's and the summaries' files.
//
// A file is a run of pages. A page holds records of one width, and ends with a checksum. A record
// is a code for each column, and then the number of rows that it stands for. Every page but the
// last is full, so a file's size follows from its number of records.
import crc
import ./groups { Group, codes_at }

pub const page_size = 4096
const checksum_size = 4
const room = page_size - checksum_size

// A record has to fit in a page, at 4 bytes for a code and 8 for the count.
pub const max_columns = 1000

// The upper limit is the most pages whose bytes an Int can count.
pub type Pages = Int where 0 <= it < 1 << 51

// Stands for one of a column's values.
pub type Code = u32

type CodeWidth = Int where 1 <= it <= 4
type CountWidth = Int where 0 <= it <= 8

// The bytes that each part of a record takes. If the count takes none, a record is a single row.
pub data Layout { code_widths: List<CodeWidth>, count_width: CountWidth }
  where code_widths.size <= max_columns, code_widths.size + count_width > 0

// A page's place. It's part of the checksum, so that a page in the wrong place counts as damaged.
pub data PageAddress { file: Int, number: Int }

// Says that `width` bytes can hold this number.
pub spec fn fits(number: Int, width: Int) -> Bool { width >= 0 and number < 1 << (8 * width) }

fn bytes_for(largest: Size) -> Int {
  claim 1 <= result <= 8 and fits(largest, result)

  max(largest.bit_width().ceil_div(8), 1)
}

// Says that each column's width holds its highest code.
pub spec fn codes_fit(value_counts: [Size], widths: [CodeWidth]) -> Bool {
  widths.size == value_counts.size
    and every at, values in value_counts { fits(values - 1, widths[at]) }
}

fn code_widths(value_counts: [Size]) -> List<CodeWidth> {
  claim codes_fit(value_counts, result)

  value_counts.map(values => CodeWidth(bytes_for(max(values - 1, 0))))
}

// `value_counts` says how long each column's list of values is.
pub fn Layout.for_rows(value_counts: [Size]) -> Layout {
  claim codes_fit(value_counts, result.code_widths)

  Layout { code_widths: code_widths(value_counts), count_width: 0 }
}

pub fn Layout.for_groups(value_counts: [Size], table_rows: Size) -> Layout {
  claim codes_fit(value_counts, result.code_widths) and fits(table_rows, result.count_width)

  Layout { code_widths: code_widths(value_counts), count_width: bytes_for(table_rows) }
}

fn Layout.record_width(self) -> Int { @code_widths.sum() + @count_width }

pub fn Layout.records_per_page(self) -> Int {
  claim result >= 1 and result * @record_width() <= room < (result + 1) * @record_width()

  room / @record_width()
}

pub fn Layout.pages_for(self, records: Size) -> Pages { records.ceil_div(@records_per_page()) }

fn checksum(address: PageAddress, contents: [u8]) -> u32 {
  place = concat([u64(address.file).le_bytes(), u64(address.number).le_bytes()])
  crc.crc32c(crc.crc32c(0, place), contents)
}

// The number in `width` bytes from `start`, if there are that many.
spec fn number_at(bytes: [u8], start: Int, width: Int) -> Int? {
  if not 0 <= start <= start + width <= bytes.size { return none }
  little_endian(bytes[start..start + width])
}

// Says that the bytes from `start` are this record. The writer and the reader both keep to this.
pub spec fn Layout.has_record(self, bytes: [u8], start: Int, record: Group) -> Bool {
  count = if @count_width == 0 {
    some(1)
  } else {
    number_at(bytes, start + @code_widths.sum(), @count_width)
  }

  count == record.count
    and record.key.size == @code_widths.size
    and every at, width in @code_widths {
      number_at(bytes, start + @code_widths[..at].sum(), width) == Int(record.key[at])
    }
}

spec fn Layout.page_has(self, page: [u8], records: [Group]) -> Bool {
  every at, record in records { @has_record(page, at * @record_width(), record) }
}

// Says that a file's pages have these records, in order, with every page but the last full.
pub spec fn Layout.file_has(self, file: [u8], records: [Group]) -> Bool {
  opaque

  per_page = @records_per_page()
  file.size == records.size.ceil_div(per_page) * page_size
    and every number in 0..file.size / page_size {
      @page_has(
        file[number * page_size..(number + 1) * page_size],
        records[number * per_page..min((number + 1) * per_page, records.size)],
      )
    }
}

fn put_number(edit out: List<u8>, number: Size, width: Int) {
  require bytes_for(number) <= width
  claim out.size == old out.size + width and (old out).is_prefix_of(out)
  claim number_at(out, old out.size, width) == number

  out.extend(u64(number).le_bytes()[..width])
}

fn Layout.put_record(self, edit page: List<u8>, codes: [Code], count: Size) {
  require codes.size == @code_widths.size, @count_width > 0 or count == 1
  claim page.size == old page.size + @record_width() and (old page).is_prefix_of(page)
  claim @has_record(page, old page.size, Group { key: codes, count })

  for at, width in @code_widths {
    invariant page.size == old page.size + @code_widths[..at].sum()
      and (old page).is_prefix_of(page)

    put_number(edit page, codes[at], width)
  }

  if @count_width > 0 { put_number(edit page, count, @count_width) }
}

// Fills out a page, and moves it to the end of `out`.
fn end_page(edit out: List<u8>, edit page: List<u8>, address: PageAddress) {
  proved require page.size <= room
  claim out.size == old out.size + page_size and page.is_empty()
  claim (old out).is_prefix_of(out) and (old page).is_prefix_of(out[old out.size..])
  claim is_intact(out[old out.size..], address)

  page.grow_to(room, 0)
  out.extend(page)
  out.put_le32(checksum(address, page))
  page.clear()
}

// Turns records into pages, starting at a given page of a file. `out` has the records in `ended`,
// and `page` has those in `latest`.
pub type PageWriter {
  pub readonly layout: Layout,
  next: PageAddress,
  page: List<u8> = [],
  out: List<u8> = [],
  ended: ProofOnly<List<Group>> = proof_only([]),
  latest: ProofOnly<List<Group>> = proof_only([]),
}
  claim @layout.file_has(@out, @ended)
    and @ended.size == @out.size / page_size * @layout.records_per_page()
  claim @layout.page_has(@page, @latest)
    and @page.size == @latest.size * @layout.record_width() <= room

pub spec fn PageWriter.records(self) -> [Group] { @ended + @latest }

pub fn PageWriter.new(take layout: Layout, first: PageAddress) -> PageWriter {
  claim result.layout == layout and result.records() == []

  PageWriter { layout, next: first }
}

pub fn PageWriter.add(edit self, codes: [Code], count: Size) {
  require codes.size == @layout.code_widths.size, @layout.count_width > 0 or count == 1
  claim @records() == (old self).records() + [Group { key: codes, count }]
    and @layout == old @layout

  if @page.size + @layout.record_width() > room {
    end_page(edit @out, edit @page, @next)
    proof page_joins(@layout, old @out, old @page, @out, @ended, @latest)
    @next.number += 1
    (@ended, @latest) = (proof_only(@ended + @latest), proof_only([]))
  }

  spec before = @page
  @layout.put_record(edit @page, codes, count)
  proof records_stay(@layout, before, @page, @latest)
  @latest = proof_only(@latest + [Group { key: codes, count }])
}

pub fn PageWriter.finish(take self) -> List<u8> {
  claim (old @layout).file_has(result, (old self).records())

  PageWriter { layout, next, page, out, ended, latest } = take self
  var file = out, last_page = page
  if not last_page.is_empty() {
    end_page(edit file, edit last_page, next)
    proof page_joins(layout, old @out, old @page, file, ended, latest)
  }

  file
}

// Records stay as they are when more bytes follow them.
proof fn records_stay(layout: Layout, page: [u8], longer: [u8], records: [Group]) {
  require layout.page_has(page, records), page.is_prefix_of(longer)
  claim layout.page_has(longer, records)
}

// A file of full pages that gains a page gains its records.
proof fn page_joins(
  layout: Layout,
  file: [u8],
  page: [u8],
  longer: [u8],
  ended: [Group],
  latest: [Group],
) {
  require layout.file_has(file, ended),
    ended.size == file.size / page_size * layout.records_per_page()
  require layout.page_has(page, latest), 0 < latest.size <= layout.records_per_page()
  require longer.size == file.size + page_size,
    file.is_prefix_of(longer),
    page.is_prefix_of(longer[file.size..])
  claim layout.file_has(longer, ended + latest)

  records_stay(layout, page, longer[file.size..], latest)
}

pub fn is_intact(page: [u8], address: PageAddress) -> Bool {
  page.size == page_size and page.load_le32(room) == checksum(address, page[..room])
}

// Where a code lies in its record.
data Field { offset: Int, mask: u32 }

fn Layout.field(self, position: Int) -> Field {
  mask = u32((1 << (8 * @code_widths[position])) - 1)
  Field { offset: @code_widths[..position].sum(), mask }
}

// The checksum follows the last record, so reading 4 bytes never leaves the page.
inline fn Field.read(self, page: [u8], start: Int) -> Code {
  claim every width in 1..5 {
    if @mask == (1 << (8 * width)) - 1 { result == number_at(page, start + @offset, width) }
  }

  page.load_le32(start + @offset) & @mask
}

// Claims can't name the calls of a closure, so they go through this.
inline fn hand_over<E>(codes: [Code], count: Size, visit: fn([Code], Size) fails E) {
  visit(codes, count)
}

// Calls `visit` for each of a page's first `records` records, with its count, and with its codes at
// the given `positions`.
pub fn Layout.read_page<E>(
  self,
  page: [u8],
  records: Int,
  positions: [Int],
  visit: fn([Code], Size) fails E,
) {
  require page.size == page_size, 0 <= records <= @records_per_page()

  // Each record is handed over once, in its turn, and as it was written.
  claim if succeeds { hand_over.calls.size == records }
  claim before hand_over(codes, count, _) {
    every written: Group {
      if @has_record(page, hand_over.calls.size * @record_width(), written) {
        codes == codes_at(written.key, positions) and count == written.count
      }
    }
  }

  fields = positions.map(position => @field(position))
  width = @record_width()
  var codes = List.filled(fields.size, Code(0))
  for record in 0..records {
    invariant hand_over.calls.size == record and codes.size == fields.size

    start = record * width
    for at, field in fields {
      invariant codes.size == fields.size
      invariant every done in 0..at {
        codes[done] == number_at(
          page,
          start + @code_widths[..positions[done]].sum(),
          @code_widths[positions[done]],
        )
      }

      codes[at] = field.read(page, start)
    }

    count_bytes = page[start + width - @count_width..start + width]
    hand_over(
      codes,
      if count_bytes.is_empty() { 1 } else { Size(count_bytes.load_le64_padded()) },
      visit,
    )
  }
}
