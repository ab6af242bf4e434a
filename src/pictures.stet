// Finds which of a shoot's files are companions of one picture.
import json { Json }
import zone { LocalTime }
import ./names { FileName, folded, key_of, Parts }

// What a folder, a camera or a template is called.
pub type Label = Text
  where it.size <= 100 and names.is_name(it),
    "must be a name of 1 to 100 bytes, with no slash or control character"

// `taken_at` is what the camera's own clock showed.
pub data File is Json { name: FileName, camera: Label? = none, taken_at: LocalTime? = none }

// The keys of a file's base name and its camera.
type Signature = (Text, Text)

// Returns none for notes, and for an image that doesn't name its camera.
fn File.image_signature(self) -> Signature? {
  parts = try names.split(@name.text)
  if parts.kind is :notes { return none }
  (@name.base_key(parts), key_of(try @camera))
}

// Two cameras can both write an IMG_0001. `base` is a key.
pub spec fn is_contested(files: [File], base: [u8]) -> Bool {
  any one in files {
    any other in files {
      one.image_signature() is some(a)
        and other.image_signature() is some(b)
        and a.0 == base
        and b.0 == base
        and a.1 != b.1
    }
  }
}

// Then every file of that name has to say whose it is, since a guess could give one picture
// another's notes.
spec fn is_clear(files: [File], file: File) -> Bool {
  parts = names.split(file.name.text) else return true
  not is_contested(files, folded(parts.base))
    or (file.camera is some(camera) and any image in files {
      image.image_signature() is some(it) and it.0 == folded(parts.base) and it.1 == folded(camera)
    })
}

spec fn have_distinct_names(files: [File]) -> Bool { files.all_distinct(file => file.name.key) }

// Everything that's in one folder. There's no way to make or to read one that couldn't be planned.
pub type Listing {
  pub readonly folder: Label,
  pub readonly files: List<File>,
  contested: Set<Text>,
}
  claim have_distinct_names(@files)
  claim every file in @files { is_clear(@files, file) }
  claim every base: Text { @contested.has(base) == is_contested(@files, base) }

pub type ListingError = same_name(Text, Text) | unclear_camera(Text)

// Fails if `group` couldn't tell what belongs together, or no plan could be undone safely.
pub fn Listing.new(take folder: Label, take files: List<File>) -> Listing {
  claim succeeds == (have_distinct_names(files) and every file in files { is_clear(files, file) })
  claim if succeeds { result.folder == folder and result.files == files }

  check_names(files)
  contested = contested_bases(files)
  check_cameras(files, contested)
  Listing { folder, files, contested }
}

// A listing is saved as just this, and is checked again as it's read.
pub data SavedListing { folder: Label, files: List<File> }

pub Listing is Equal

pub Listing is StandIn {
  fn stand_in(self) -> SavedListing { SavedListing { folder: @folder, files: @files } }

  fn from_stand_in(take saved: SavedListing) -> Listing? {
    Listing(saved.folder, saved.files) catch _ { none }
  }
}

fn check_names(files: [File]) {
  claim succeeds == have_distinct_names(files)

  var seen = Map<Text, Size>()
  for at, File { name, .. } in files {
    invariant every done in 0..at { seen.get(files[done].name.key) == done }
    invariant every key, done in seen { done < at and files[done].name.key == key }

    if seen.get(name.key) is some(other) {
      fail ListingError.same_name(files[other].name.text, name.text)
    }

    seen[name.key] = at
  }
}

fn contested_bases(files: [File]) -> Set<Text> {
  claim every base: Text { result.has(base) == is_contested(files, base) }

  var first_camera = Map<Text, Text>(), contested = Set<Text>()
  for at, file in files {
    invariant every base, camera in first_camera {
      any image in files {
        image.image_signature() is some(it) and it.0 == base and it.1 == camera
      }
    }

    invariant every base in contested { is_contested(files, base) }
    invariant every done in 0..at {
      if files[done].image_signature() is some(it) {
        contested.has(it.0) or first_camera.get(it.0) == it.1
      }
    }

    (base, camera) = file.image_signature() else continue
    if first_camera.get(base) is some(first) {
      if first != camera { contested.add(base) }
    } else {
      first_camera[base] = camera
    }
  }

  contested
}

fn check_cameras(files: [File], contested: Set<Text>) {
  proved require every base: Text { contested.has(base) == is_contested(files, base) }
  claim succeeds == every file in files { is_clear(files, file) }

  if contested.is_empty() { return }
  signatures = Set.of(files.filter_map(file => file.image_signature()))
  for at, File { name, camera, .. } in files {
    invariant every done in 0..at { is_clear(files, files[done]) }

    base: Text = name.base_key(names.split(name.text) else continue)
    if contested.has(base) and not (camera is some(own) and signatures.has((base, key_of(own)))) {
      fail ListingError.unclear_camera(name.text)
    }
  }
}

// `base` is the base name that it has now.
pub data Picture { base: Text, camera: Text?, taken_at: LocalTime? }

// A file's part in a picture. `picture` is a position in `Grouping.pictures`.
pub data Membership { picture: Size, ending: Text }

// `memberships` has a list for each listing, with an item for each of its files.
pub data Grouping { pictures: List<Picture>, memberships: List<List<Membership?>> }

// A file that could belong to a picture, and where it's listed.
data Candidate { listing: Size, at: Size, file: File, parts: Parts }

fn Candidate.is_image(self) -> Bool { @parts.kind is not :notes }

fn camera_key(camera: Text?) -> Text? { camera.map(name => key_of(name)) }

// Divides one folder's files by base name, and by camera where several used that name.
fn companions_in(index: Size, listing: Listing) -> List<List<Candidate>> {
  var groups = Map<(Text, Text?), List<Candidate>>()
  for at, file in listing.files {
    parts = names.split(file.name.text) else continue
    base: Text = file.name.base_key(parts)
    camera = if listing.contested.has(base) { camera_key(file.camera) } else { none }
    groups.get_or_insert((base, camera), []).push(Candidate { listing: index, at, file, parts })
  }

  groups.values()
}

// Takes each fact from the most trusted file that has it.
fn describe(companions: [Candidate]) -> Picture {
  ranked = companions.sorted_by(one => (Int(one.parts.kind), one.file.name.key[..]))
  Picture {
    base: ranked[0].parts.base,
    camera: ranked.filter_map(one => one.file.camera).first(),
    taken_at: ranked.filter_map(one => one.file.taken_at).first(),
  }
}

// Groups in different folders, such as RAW and JPEG, are one picture if these are equal.
type Exposure = (Text, Text, Int)

fn exposure_of(picture: Picture) -> Exposure? {
  taken_at = try picture.taken_at
  second = taken_at.date.day_number() * 86_400 + taken_at.time.ms_since_midnight() / 1000
  (key_of(picture.base), camera_key(picture.camera) else "", second)
}

pub fn group(listings: [Listing]) -> Grouping {
  var groups = List<List<Candidate>>(), by_exposure = Map<Exposure, List<Candidate>>()
  for at, listing in listings {
    for companions in companions_in(at, listing) {
      if exposure_of(describe(companions)) is some(exposure) {
        by_exposure.get_or_insert(exposure, []).extend(companions)
      } else {
        groups.push(companions)
      }
    }
  }

  var pictures = List<Picture>()
  var memberships = listings.map(listing => List<Membership?>.filled(listing.files.size, none))
  for companions in by_exposure.values() + groups {
    if not companions.any(one => one.is_image()) { continue }
    for one in companions {
      memberships[one.listing][one.at] = Membership {
        picture: pictures.size,
        ending: one.parts.ending,
      }
    }

    pictures.push(describe(companions))
  }

  Grouping { pictures, memberships }
}
