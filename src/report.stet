// The text that the commands print for people.
import unicode
import ./catalog { Catalog }
import ./columns { Columns }
import ./picking { Outline }

pub fn overview(catalog: Catalog) -> Text {
  names = catalog.columns.map(column => column.name).join(", ")
  size = "{catalog.rows().with_noun("row")} in {catalog.base_pages().with_noun("page")}"
  "Base table: {size} ({names})\n"
}

fn label(catalog: Catalog, columns: Columns) -> Text { "({catalog.names(columns).join(", ")})" }

pub fn sizes(catalog: Catalog, candidates: [Outline]) -> Text {
  if candidates.is_empty() { return "No summary would save any reading.\n" }
  var rows: List<List<Text>> = [["Summary", "Pages"]]
  for summary in candidates {
    rows.push([label(catalog, summary.columns), summary.pages.with_commas()])
  }

  unicode.format_table(rows, [:left, :right])
}
