// The summaries that are on disk, and the allowance that they share.
import bytes { Bytes }
import ./columns { Columns }
import ./files { PageFile }
import ./moves { Holdings }
import ./pages { Code, Pages }
import ./picking { Outline, SummaryPages }

// A summary's file has a record for each group, in the order of the groups' codes.
pub type Summary { pub readonly file: PageFile, pub readonly pages: SummaryPages }
  // The pages that count against the allowance are those that the file's records fill.
  claim (@pages - 1) * @file.layout.records_per_page()
    < @file.records
    <= @pages * @file.layout.records_per_page()

pub Summary is Bytes
pub Summary is Equal

pub fn Summary.new(take file: PageFile) -> Summary {
  claim result.file == file
    and result.pages == file.records.ceil_div(file.layout.records_per_page())

  Summary { file, pages: file.pages() }
}

pub fn Summary.outline(self) -> Outline { Outline { columns: @file.columns, pages: @pages } }

// A summary that has its groups up to `last_group`, and whose last page is full.
pub data HalfBuilt { summary: Summary, last_group: List<Code> }

pub type Shelf {
  pub readonly allowance: Pages = 0,
  pub readonly finished: List<Summary> = [],
  pub readonly half_built: HalfBuilt? = none,
}
  // Finished and half-built summaries together never exceed the allowance.
  claim @finished.sum(summary => summary.pages) + (@half_built?.summary.pages else 0) <= @allowance

  // No summary is kept twice.
  // allow(slow-guard): there are only as many as were picked, and each step compares them all too
  claim every at, summary in @finished {
    every earlier in 0..at { @finished[earlier].file.columns != summary.file.columns }
  }
  claim if @half_built is some(half) { not @has_finished(half.summary.file.columns) }

pub Shelf is Bytes

pub fn Shelf.new() -> Shelf { Shelf {} }

pub fn Shelf.finished_pages(self) -> Int { @finished.sum(summary => Int(summary.pages)) }

pub fn Shelf.used_pages(self) -> Int { @finished_pages() + (@half_built?.summary.pages else 0) }

// Returns the finished summaries and the half-built one.
pub fn Shelf.all(self) -> List<Summary> {
  if @half_built is some(half) { @finished + [half.summary] } else { @finished }
}

// Says that the finished and half-built summaries would fit in this allowance.
pub spec fn Shelf.fits_in(self, allowance: Int) -> Bool {
  @finished.sum(summary => summary.pages) + (@half_built?.summary.pages else 0) <= allowance
}

// Says that a build may take this many pages. It takes the place of what's half-built.
pub spec fn Shelf.has_room_for(self, pages: Int) -> Bool {
  @finished.sum(summary => summary.pages) + pages <= @allowance
}

pub spec fn Shelf.has_finished(self, columns: Columns) -> Bool {
  any summary in @finished { summary.file.columns == columns }
}

pub spec fn Shelf.can_reach(self, targets: [Outline]) -> Bool {
  moves.can_reach(@finished.map(summary => summary.outline()), targets, @allowance)
}

pub fn Shelf.holdings(self) -> Holdings {
  Holdings {
    finished: @finished.map(summary => summary.outline()),
    half_built: @half_built?.summary.file.columns,
  }
}

pub fn Shelf.set_allowance(edit self, allowance: Pages) {
  require @used_pages() <= allowance
  proved require @fits_in(allowance)

  @allowance = allowance
}

// Records a build's progress, in place of what was half-built.
pub fn Shelf.pause(edit self, take summary: Summary, take last_group: List<Code>) {
  require @finished_pages() + summary.pages <= @allowance
  proved require @has_room_for(summary.pages) and not @has_finished(summary.file.columns)

  @half_built = HalfBuilt { summary, last_group }
}

// Records the end of a build, in place of what was half-built.
pub fn Shelf.finish(edit self, take summary: Summary) {
  require @finished_pages() + summary.pages <= @allowance
  proved require @has_room_for(summary.pages) and not @has_finished(summary.file.columns)

  @half_built = none
  @finished.push(summary)
}

pub fn Shelf.remove(edit self, dropped: [Columns]) {
  @finished.retain(summary => not dropped.has(summary.file.columns))
  if @half_built is some(half) and dropped.has(half.summary.file.columns) { @half_built = none }
}

pub fn Shelf.clear(edit self) { self = Shelf { allowance: @allowance } }
