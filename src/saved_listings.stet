// A folder's listing, as it's sent and saved.
import json { Json }
import zone { LocalTime }
import server/store
import ./names { Label, Name }
import ./old_rows { FileV1 }

pub data SavedListing { folder: Label, files: List<ListedFile> }

// A file or a subfolder. `taken_at` is what the camera's own clock showed.
pub data ListedFile {
  name: Name,
  camera: Label? = none,
  taken_at: LocalTime? = none,
  is_folder: Bool = false,
}

pub ListedFile is Json { omits_defaults = true }

pub ListedFile is store.Row {
  version = 2
  fn upgrade(take old: FileV1) -> ListedFile {
    ListedFile { name: old.name.text, camera: old.camera, taken_at: old.taken_at }
  }
}
