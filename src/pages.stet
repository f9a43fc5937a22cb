// The format of the base table's and the summaries' files.
//
// A file is a run of pages. A page holds records of one width, and ends with a checksum. A record
// is a code for each column, and then the number of rows that it stands for. Every page but the
// last is full, so a file's size follows from its number of records.
import crc

pub const page_size = 4096
const checksum_size = 4
const room = page_size - checksum_size

// A record has to fit in a page, at 4 bytes for a code and 8 for the count.
pub const max_columns = 1000

// The upper limit is the most pages whose bytes an Int can count.
pub type Pages = Int where 0 <= it < 1 << 51

// Stands for one of a column's values.
pub type Code = u32

type CodeWidth = Int where 1 <= it <= 4
type CountWidth = Int where 0 <= it <= 8

// The bytes that each part of a record takes. If the count takes none, a record is a single row.
pub data Layout { code_widths: List<CodeWidth>, count_width: CountWidth }
  where code_widths.size <= max_columns, code_widths.size + count_width > 0

// A page's place. It's part of the checksum, so that a page in the wrong place counts as damaged.
pub data PageAddress { file: Int, number: Int }

// Says that `width` bytes can hold this number.
pub spec fn fits(number: Int, width: Int) -> Bool { width >= 0 and number < 1 << (8 * width) }

fn bytes_for(largest: Size) -> Int {
  claim 1 <= result <= 8 and fits(largest, result)

  max(largest.bit_width().ceil_div(8), 1)
}

// Says that each column's width holds its highest code.
pub spec fn codes_fit(value_counts: [Size], widths: [CodeWidth]) -> Bool {
  widths.size == value_counts.size
    and every at, values in value_counts { fits(values - 1, widths[at]) }
}

fn code_widths(value_counts: [Size]) -> List<CodeWidth> {
  claim codes_fit(value_counts, result)

  value_counts.map(values => CodeWidth(bytes_for(max(values - 1, 0))))
}

// `value_counts` says how many different values each column has.
pub fn Layout.for_rows(value_counts: [Size]) -> Layout {
  claim codes_fit(value_counts, result.code_widths)

  Layout { code_widths: code_widths(value_counts), count_width: 0 }
}

pub fn Layout.for_groups(value_counts: [Size], table_rows: Size) -> Layout {
  claim codes_fit(value_counts, result.code_widths) and fits(table_rows, result.count_width)

  Layout { code_widths: code_widths(value_counts), count_width: bytes_for(table_rows) }
}

fn Layout.record_width(self) -> Int { @code_widths.sum() + @count_width }

pub fn Layout.records_per_page(self) -> Int { room / @record_width() }

pub fn Layout.pages_for(self, records: Size) -> Pages { records.ceil_div(@records_per_page()) }

fn checksum(address: PageAddress, contents: [u8]) -> u32 {
  place = concat([u64(address.file).le_bytes(), u64(address.number).le_bytes()])
  crc.crc32c(crc.crc32c(0, place), contents)
}

fn put_number(edit out: List<u8>, number: Size, width: Int) {
  require bytes_for(number) <= width

  out.extend(u64(number).le_bytes()[..width])
}

// Turns records into pages, starting at a given page of a file.
pub type PageWriter { layout: Layout, next: PageAddress, page: List<u8> = [], out: List<u8> = [] }

pub fn PageWriter.new(take layout: Layout, first: PageAddress) -> PageWriter {
  PageWriter { layout, next: first }
}

pub fn PageWriter.add(edit self, codes: [Code], count: Size) {
  require codes.size == @layout.code_widths.size, @layout.count_width > 0 or count == 1

  if @page.size + @layout.record_width() > room { @end_page() }
  for at, width in @layout.code_widths { put_number(edit @page, codes[at], width) }
  if @layout.count_width > 0 { put_number(edit @page, count, @layout.count_width) }
}

fn PageWriter.end_page(edit self) {
  @page.grow_to(room, 0)
  @out.extend(@page)
  @out.put_le32(checksum(@next, @page))
  @page.clear()
  @next.number += 1
}

pub fn PageWriter.finish(take self) -> List<u8> {
  if not @page.is_empty() { @end_page() }
  take @out
}

pub fn is_intact(page: [u8], address: PageAddress) -> Bool {
  page.size == page_size and page.load_le32(room) == checksum(address, page[..room])
}

// Where a code lies in its record.
data Field { offset: Int, mask: u32 }

fn Layout.field(self, position: Int) -> Field {
  mask = u32((1 << (8 * @code_widths[position])) - 1)
  Field { offset: @code_widths[..position].sum(), mask }
}

// Calls `visit` for each of a page's first `records` records, with its count, and with its codes at
// the given `positions`.
pub fn Layout.read_page<E>(
  self,
  page: [u8],
  records: Int,
  positions: [Int],
  visit: fn([Code], Size) fails E,
) {
  require page.size == page_size, 0 <= records <= @records_per_page()

  fields = positions.map(position => @field(position))
  width = @record_width()
  var codes = List.filled(fields.size, Code(0))
  for record in 0..records {
    start = record * width

    // The checksum follows the last record, so reading 4 bytes never leaves the page.
    for at, field in fields {
      codes[at] = page.load_le32(start + field.offset) & field.mask
    }

    count_bytes = page[start + width - @count_width..start + width]
    visit(codes, if count_bytes.is_empty() { 1 } else { Size(count_bytes.load_le64_padded()) })
  }
}
