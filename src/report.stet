// The text that the commands print for people.
import ./catalog { Catalog }

pub fn overview(catalog: Catalog) -> Text {
  names = catalog.columns.map(column => column.name).join(", ")
  size = "{catalog.rows().with_noun("row")} in {catalog.base_pages().with_noun("page")}"
  "Base table: {size} ({names})\n"
}
