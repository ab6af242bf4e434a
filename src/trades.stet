// If a plan's files only trade names, a listing's names don't show whether it was made before or
// after the steps were run. Their cameras and times do.
import zone { LocalTime }
import ./checked_listings { File }
import ./names { FileName, key_of_camera }
import ./saved_listings { ListedFile }

// What a file is listed with.
pub data Capture { camera: Text?, taken_at: LocalTime? }

// The files that trade names in one folder, by the names that they have beforehand.
pub type Traded = Map<Text, Capture>

// `wanted` has each file's new name. It's empty unless those are just the names that the folder
// has.
pub fn traded_among(files: [File], wanted: [FileName]) -> Traded {
  require wanted.size == files.size
  spec is_trade = every name in wanted {
    any file in files { file.name.text == name.text }
  }

  claim every name, capture in result {
    is_trade and any at, file in files {
      file.name.text == name
        and wanted[at].text != name
        and capture == Capture { camera: file.camera, taken_at: file.taken_at }
    }
  }

  claim every at, file in files {
    if is_trade and wanted[at].text != file.name.text { result.has(file.name.text) }
  }

  var traded = Traded()
  had = Set.of(files.map(file => file.name.text))
  if not wanted.all(name => had.has(name.text)) { return traded }
  for at, File { name, camera, taken_at, .. } in files {
    if name.text != wanted[at].text { traded[name.text] = Capture { camera, taken_at } }
  }

  traded
}

// Cameras' keys can take seconds to work out, so that's done before other writers have to wait.
pub type CameraKeys { known: Map<Text, Text?> }
  claim every camera, key in @known { key == key_of_camera(camera) }

pub fn CameraKeys.new(cameras: [Text]) -> CameraKeys {
  var known = Map<Text, Text?>()
  for camera in cameras {
    if not known.has(camera) { known[camera] = key_of_camera(camera) }
  }

  CameraKeys { known }
}

// A camera that isn't known is in a listing that has just been replaced.
fn CameraKeys.get(self, camera: Text?) -> Text? {
  name = try camera
  @known.get(name) else key_of_camera(name)
}

// Returns the name of the first of those files that's now listed with another camera or time.
pub fn first_changed(traded: Traded, files: [ListedFile], keys: CameraKeys) -> Text? {
  claim (result is none) == every file in files {
    if traded.get(file.name) is some(was) {
      file.taken_at == was.taken_at and key_of_camera(file.camera) == key_of_camera(was.camera)
    }
  }

  for file in files {
    was = traded.get(file.name) else continue
    if file.taken_at != was.taken_at or keys.get(file.camera) != keys.get(was.camera) {
      return file.name
    }
  }

  none
}
