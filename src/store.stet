// The store's folder. No other module touches its files.
import bytes
import io
import ./catalog { Catalog, sealed, unsealed }
import ./problems { Damaged, Refused }

const catalog_name = "catalog"

// An open store. Commands that would change it wait until this is dropped.
pub type Store { folder: io.Folder, lock: io.Lock, pub readonly catalog: Catalog }

pub fn create(path: Path, catalog: Catalog) {
  folder = io.Folder.open_or_create(path)
  _lock = folder.lock()

  // An interrupted save leaves only a hidden file.
  if folder.list_names().any(name => not name.starts_with(".")) {
    fail Refused { message: "\"{folder.name}\" isn't empty" }
  }

  folder.save(catalog_name, sealed(bytes.encode(catalog)))
}

fn read_catalog(folder: io.Folder) -> Catalog {
  file = folder.read(catalog_name) catch io.Error { reason: :missing, .. } {
    fail Refused { message: "\"{folder.name}\" isn't a store; make one with `create`" }
  }

  contents = unsealed(file) else fail Damaged { file: folder.name_of(catalog_name) }
  bytes.try_decode<Catalog>(contents) else fail Damaged { file: folder.name_of(catalog_name) }
}

pub fn open_to_read(path: Path) -> Store {
  folder = io.Folder.open_to_read(path)
  lock = folder.lock(shared: true)
  catalog = read_catalog(folder)
  Store { folder, lock, catalog }
}
