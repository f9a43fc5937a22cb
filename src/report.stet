// The text that the commands print for people.
import unicode
import ./building { Progress }
import ./catalog { Catalog, Source }
import ./columns { Columns }
import ./history { Shape, Times }
import ./picking { Outline, Pick }
import ./sizing { Candidates }

fn label(catalog: Catalog, columns: Columns) -> Text { "({catalog.names(columns).join(", ")})" }

pub fn sizes(catalog: Catalog, candidates: [Outline]) -> Text {
  if candidates.is_empty() { return "No summary would save any reading.\n" }
  var rows: List<List<Text>> = [["Summary", "Pages"]]
  for summary in candidates {
    rows.push([label(catalog, summary.columns), summary.pages.with_commas()])
  }

  unicode.format_table(rows, [:left, :right])
}

pub fn limit_warning(candidates: Candidates) -> Text {
  if not candidates.is_cut_short { return "" }
  "\nSome mixes of questions weren't sized, so a better summary may have been missed. "
    + "Raise --max-unions to size more.\n"
}

fn source_label(catalog: Catalog, source: Columns?) -> Text {
  if source is some(columns) { label(catalog, columns) } else { "the base table" }
}

pub fn explanation(catalog: Catalog, source: Source) -> Text {
  "Read {source.pages().with_noun("page")} of {source_label(catalog, source.summary)}."
}

fn steps_to_come(catalog: Catalog) -> Text {
  var text = ""
  for index, next in catalog.steps_to_come() {
    if index == 0 { text.add("\nSteps to come:\n") }
    action = match next.step {
      :build(target) =>
        "build {label(catalog, target.columns)} from {source_label(catalog, next.source)}"
      :drop(columns) => "drop {label(catalog, columns)}"
      :measure(columns) => "measure {label(catalog, columns)}"
      :choose => "drop the summaries that can't be kept, and go on to build any others"
    }

    text.add("  {index + 1}. {action}\n")
  }

  text
}

fn pick_table(catalog: Catalog, picks: [Pick]) -> Text {
  if picks.is_empty() {
    return "No summary that would save any reading fits in the allowance.\n"
  }

  var rows: List<List<Text>> = [["Pick", "Summary", "Pages", "Page reads saved", "Per page"]]
  for index, pick in picks {
    rows.push([
      "{index + 1}",
      label(catalog, pick.summary.columns),
      pick.summary.pages.with_commas(),
      pick.benefit.text().with_commas(),
      (F64(pick.benefit) / F64(pick.summary.pages)).to_fixed(1).with_commas(),
    ])
  }

  unicode.format_table(rows, [:right, :left, :right, :right, :right])
}

pub fn plan(catalog: Catalog, picks: [Pick]) -> Text {
  pick_table(catalog, picks) + steps_to_come(catalog)
}

pub fn progress(catalog: Catalog, progress: Progress) -> Text {
  match progress {
    :wrote(target, pages, source) => {
      share = "{pages.with_commas()} of about {target.pages.with_noun("page")}"
      "Wrote {share} of {label(catalog, target.columns)}, from {source_label(catalog, source)}.\n"
    }
    :finished(summary, source) => {
      size = summary.pages.with_noun("page")
      "Built {label(catalog, summary.columns)} from {source_label(catalog, source)}: {size}.\n"
    }
    :outgrew(target, pages) => {
      sizes = "{pages.with_noun("page")}, not {target.pages.with_commas()}"
      "Found that {label(catalog, target.columns)} needs {sizes}, and picked again.\n"
    }
    :measured(summary) =>
      "Found that {label(catalog, summary.columns)} needs {summary.pages.with_noun("page")}.\n"
    :dropped(summaries) => dropped(catalog, summaries)
  }
}

pub fn dropped(catalog: Catalog, summaries: [Columns]) -> Text {
  summaries.map(columns => "Dropped {label(catalog, columns)}.\n").join("")
}

pub fn loaded(rows: Int) -> Text { "Loaded {rows.with_noun("row")}.\n" }

pub fn removed(rows: Int) -> Text { "Removed {rows.with_noun("row")}.\n" }

pub fn renamed(rows: Int) -> Text { "Renamed {rows.with_noun("row")}.\n" }

pub fn up_to_date(summaries: Int) -> Text {
  if summaries == 0 { "" } else { "Summaries up to date: {summaries.with_commas()}\n" }
}

// A past question, and what it would read today.
data Served { shape: Shape, times: Times, summary: Columns?, pages: Int }

fn served(catalog: Catalog) -> List<Served> {
  catalog.history.entry_list().sorted_by(entry => -entry.value).map(entry => {
    source = catalog.source_for(entry.key.needs())
    Served { shape: entry.key, times: entry.value, summary: source.summary, pages: source.pages() }
  })
}

// Lists the past questions that `summary` answers, or the base table if that's none.
fn questions_served(catalog: Catalog, served: [Served], summary: Columns?) -> Text {
  var rows = List<List<Text>>()
  for entry in served {
    if entry.summary != summary { continue }
    words = entry.shape.words(catalog)
    question = if words.is_empty() { "(the total)" } else { words.join(" ") }
    rows.push(["", "{entry.times.with_commas()} x", question])
  }

  if rows.is_empty() { "  no past question\n" } else { unicode.format_table(rows, [:left, :right]) }
}

fn savings(catalog: Catalog, served: [Served]) -> Text {
  now = served.sum(entry => i128(entry.times) * entry.pages).text().with_commas()
  without = served.sum(entry => i128(entry.times) * catalog.base_pages()).text().with_commas()
  "Page reads: {now} to repeat the history, or {without} without summaries\n"
}

pub fn overview(catalog: Catalog) -> Text {
  shelf = catalog.shelf
  questions = served(catalog)
  table_size = "{catalog.rows().with_noun("row")} in {catalog.base_pages().with_noun("page")}"
  var text = "Base table: {table_size} {label(catalog, columns.all(catalog.columns.size))}\n"
  text.add(
    "Allowance:  {shelf.used_pages().with_commas()} of {shelf.allowance.with_noun("page")} used\n"
  )
  text.add(savings(catalog, questions))
  for summary in shelf.finished {
    size = "{summary.file.records.with_noun("group")} in {summary.pages.with_noun("page")}"
    text.add("\n{label(catalog, summary.file.columns)}, {size}, serves:\n")
    text.add(questions_served(catalog, questions, summary.file.columns))
  }

  if shelf.half_built is some(half) {
    name = label(catalog, half.summary.file.columns)
    text.add("\n{name} is half-built, with {half.summary.pages.with_noun("page")} so far.\n")
  }

  text.add("\nThe base table serves:\n{questions_served(catalog, questions, none)}")
  text + steps_to_come(catalog)
}
