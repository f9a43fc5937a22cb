// The text that the commands print for people.
import ./catalog { Catalog }

pub fn overview(catalog: Catalog) -> Text {
  "Columns: {catalog.columns.map(column => column.name).join(", ")}\n"
}
