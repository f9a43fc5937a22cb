// What the catalog records about each of the store's other files.
import ./columns { Columns }
import ./pages { Layout, Pages }

pub type FileKind = rows | values | summary

// A file is never changed once it's finished, and its number is never used for another.
pub data FileId { kind: FileKind, number: Size }

pub fn FileId.name(self) -> Text { "{@kind.name}-{@number}" }

// Returns none unless the store could have given a file this name.
pub fn FileId.from_name(name: Str) -> FileId? {
  (kind, number) = name.cut('-')
  id = FileId { kind: try FileKind.from_name(kind), number: try Size.of(try number?.to_int()) }
  if id.name() == name { id } else { none }
}

// Tells a file from another that takes its name later, whether or not it's damaged. It covers only
// the first page, since a power cut may still undo an interrupted step's later ones.
pub type Fingerprint = first_page(checksum: u32) | unreadable

// A part of the base table, or a summary.
pub data PageFile { id: FileId, columns: Columns, layout: Layout, records: Size }

pub fn PageFile.pages(self) -> Pages { @layout.pages_for(@records) }
