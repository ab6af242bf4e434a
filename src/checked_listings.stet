// Checks that a folder's listing can be planned, and works out its names' keys.
import zone { LocalTime }
import ./names { FileName, Label, Parts, folded, key_of_camera }
import ./saved_listings { SavedListing }

// A listed file or subfolder, with its name's key. It has no camera if that was only spaces.
pub data File { name: FileName, camera: Label?, taken_at: LocalTime?, is_folder: Bool }

// A subfolder has no base name or extension, whatever it's called, so it's never in a picture.
pub fn File.parts(self) -> Parts? {
  if @is_folder { none } else { names.split(@name.text) }
}

pub spec fn File.is_image(self) -> Bool { @parts() is some(parts) and parts.kind is not :notes }

// The keys of a base name and of any camera, by which files are matched with each other.
pub data Signature { base: Text, camera: Text? }

// Returns none for notes, and for an image that doesn't name its camera.
fn File.image_signature(self) -> Signature? {
  parts = try @parts()
  if parts.kind is :notes { return none }
  camera = try key_of_camera(@camera)
  Signature { base: @name.base_key(parts), camera }
}

// Two cameras can both write an IMG_0001. `base` is a key.
pub spec fn is_contested(files: [File], base: [u8]) -> Bool {
  any one in files {
    any other in files {
      one.image_signature() is some(a)
        and other.image_signature() is some(b)
        and a.base == base
        and b.base == base
        and a.camera != b.camera
    }
  }
}

// Then every file of that name has to say whose it is, since a guess could give one picture
// another's notes.
spec fn is_clear(files: [File], file: File) -> Bool {
  parts = file.parts() else return true
  not is_contested(files, folded(parts.base)) or any image in files {
    image.image_signature() is some(it)
      and it.base == folded(parts.base)
      and it.camera == key_of_camera(file.camera)
  }
}

spec fn have_distinct_names(files: [File]) -> Bool { files.all_distinct(file => file.name.key) }

// Everything that's in one folder. There's no way to make one that couldn't be planned.
// `contested` has the key of each base name that several cameras' images have.
pub type Listing {
  pub readonly folder: Label,
  pub readonly files: List<File>,
  pub readonly contested: Set<Text>,
}
  claim have_distinct_names(@files)
  claim every file in @files { is_clear(@files, file) }
  claim every base: Text { @contested.has(base) == is_contested(@files, base) }

pub type ListingError = same_name(Text, Text) | unclear_camera(Text)

// Fails if `pictures.group` couldn't tell what belongs together, or no plan could be undone safely.
pub fn Listing.new(take folder: Label, take files: List<File>) -> Listing {
  claim succeeds == (have_distinct_names(files) and every file in files { is_clear(files, file) })
  claim if succeeds { result.folder == folder and result.files == files }

  check_names(files)
  contested = contested_bases(files)
  check_cameras(files, contested)
  Listing { folder, files, contested }
}

// This compares all of the names, so it's too slow to call inside a change.
pub fn Listing.from_saved(saved: SavedListing) -> Listing {
  Listing(saved.folder, saved.files.map(file => File {
    name: FileName(file.name),
    camera: if names.unpadded(file.camera) is none { none } else { file.camera },
    taken_at: file.taken_at,
    is_folder: file.is_folder,
  }))
}

fn check_names(files: [File]) {
  claim succeeds == have_distinct_names(files)

  var seen = Map<Text, Size>()
  for at, File { name, .. } in files {
    invariant every done in 0..at { seen.get(files[done].name.key) == done }
    invariant every key, done in seen { done < at and files[done].name.key == key }

    if seen.get(name.key) is some(other) {
      fail ListingError.same_name(files[other].name.text, name.text)
    }

    seen[name.key] = at
  }
}

fn contested_bases(files: [File]) -> Set<Text> {
  claim every base: Text { result.has(base) == is_contested(files, base) }

  var first_camera = Map<Text, Text?>(), contested = Set<Text>()
  for at, file in files {
    invariant every base, camera in first_camera {
      any image in files {
        image.image_signature() is some(it) and it.base == base and it.camera == camera
      }
    }

    invariant every base in contested { is_contested(files, base) }
    invariant every done in 0..at {
      if files[done].image_signature() is some(it) {
        contested.has(it.base) or first_camera.get(it.base) == some(it.camera)
      }
    }

    Signature { base, camera } = file.image_signature() else continue
    if first_camera.get(base) is some(first) {
      if first != camera { contested.add(base) }
    } else {
      first_camera[base] = camera
    }
  }

  contested
}

fn check_cameras(files: [File], contested: Set<Text>) {
  proved require every base: Text { contested.has(base) == is_contested(files, base) }
  claim succeeds == every file in files { is_clear(files, file) }

  if contested.is_empty() { return }
  signatures = Set.of(files.filter_map(file => file.image_signature()))
  for at, file in files {
    invariant every done in 0..at { is_clear(files, files[done]) }

    File { name, camera, .. } = file
    base: Text = name.base_key(file.parts() else continue)
    if contested.has(base)
        and not signatures.has(Signature { base, camera: key_of_camera(camera) }) {
      fail ListingError.unclear_camera(name.text)
    }
  }
}
