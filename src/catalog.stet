// Everything that the store knows about its files. Saving the catalog is what commits a change.
import bytes { Bytes }
import crc
import ./pages { max_columns }
import ./problems { Refused }

pub data Column { name: Text }

pub data Catalog { columns: List<Column> }

pub Catalog is Bytes { is_saved = true }

// A question is written as `name` or `name=value`, so a name can't have an equals sign.
fn is_column_name(name: Str) -> Bool {
  not name.is_blank() and not name.has('=') and not name.chars.any(c => c.is_unsafe_to_print())
}

pub fn Catalog.new(names: [Text]) -> Catalog {
  if not 1 <= names.size <= max_columns {
    fail Refused { message: "a table needs from 1 to {max_columns} columns" }
  }

  for at, name in names {
    if not is_column_name(name) {
      fail Refused { message: "\"{name}\" can't be a column's name" }
    }

    if names[..at].has(name) {
      fail Refused { message: "the column \"{name}\" is named twice" }
    }
  }

  Catalog { columns: names.map(name => Column { name }) }
}

// Adds a checksum to the contents of a file that's written whole.
pub fn sealed(take contents: List<u8>) -> List<u8> {
  contents.put_le32(crc.crc32c(0, contents))
  contents
}

// Returns what was sealed, or none if it's damaged.
pub fn unsealed(file: [u8]) -> [u8]? {
  contents = try file.slice(0, file.size - 4)
  if file.le32(contents.size) == crc.crc32c(0, contents) { contents } else { none }
}
