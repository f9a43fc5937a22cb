// The text that the commands print for people.
import unicode
import ./building { Progress }
import ./catalog { Catalog, Source }
import ./columns { Columns }
import ./picking { Outline, Pick }

pub fn overview(catalog: Catalog) -> Text {
  names = catalog.columns.map(column => column.name).join(", ")
  size = "{catalog.rows().with_noun("row")} in {catalog.base_pages().with_noun("page")}"
  "Base table: {size} ({names})\n"
}

fn label(catalog: Catalog, columns: Columns) -> Text { "({catalog.names(columns).join(", ")})" }

pub fn sizes(catalog: Catalog, candidates: [Outline]) -> Text {
  if candidates.is_empty() { return "No summary would save any reading.\n" }
  var rows: List<List<Text>> = [["Summary", "Pages"]]
  for summary in candidates {
    rows.push([label(catalog, summary.columns), summary.pages.with_commas()])
  }

  unicode.format_table(rows, [:left, :right])
}

fn source_label(catalog: Catalog, source: Columns?) -> Text {
  if source is some(columns) { label(catalog, columns) } else { "the base table" }
}

pub fn explanation(catalog: Catalog, source: Source) -> Text {
  pages = source.files.sum(file => Int(file.pages()))
  "Read {pages.with_noun("page")} of {source_label(catalog, source.summary)}."
}

fn steps_to_come(catalog: Catalog) -> Text {
  var text = ""
  for index, next in catalog.steps_to_come() {
    if index == 0 { text.add("\nSteps to come:\n") }
    action = match next.step {
      :build(target) =>
        "build {label(catalog, target.columns)} from {source_label(catalog, next.source)}"
      :drop(columns) => "drop {label(catalog, columns)}"
    }

    text.add("  {index + 1}. {action}\n")
  }

  text
}

fn pick_table(catalog: Catalog, picks: [Pick]) -> Text {
  if picks.is_empty() {
    return "No summary that would save any reading fits in the allowance.\n"
  }

  var rows: List<List<Text>> = [["Pick", "Summary", "Pages", "Page reads saved", "Per page"]]
  for index, pick in picks {
    rows.push([
      "{index + 1}",
      label(catalog, pick.summary.columns),
      pick.summary.pages.with_commas(),
      pick.benefit.text().with_commas(),
      (F64(pick.benefit) / F64(pick.summary.pages)).to_fixed(1).with_commas(),
    ])
  }

  unicode.format_table(rows, [:right, :left, :right, :right, :right])
}

pub fn plan(catalog: Catalog, picks: [Pick]) -> Text {
  pick_table(catalog, picks) + steps_to_come(catalog)
}

pub fn progress(catalog: Catalog, progress: Progress) -> Text {
  match progress {
    :wrote(target, pages, source) => {
      share = "{pages.with_commas()} of about {target.pages.with_noun("page")}"
      "Wrote {share} of {label(catalog, target.columns)}, from {source_label(catalog, source)}.\n"
    }
    :finished(summary, source) => {
      size = summary.pages.with_noun("page")
      "Built {label(catalog, summary.columns)} from {source_label(catalog, source)}: {size}.\n"
    }
    :outgrew(target, pages) => {
      sizes = "{pages.with_noun("page")}, not {target.pages.with_commas()}"
      "Found that {label(catalog, target.columns)} needs {sizes}, and picked again.\n"
    }
    :dropped(columns) => "Dropped {label(catalog, columns)}.\n"
  }
}
