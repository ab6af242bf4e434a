// Finds which of a shoot's files are companions of one picture.
import json { Json }
import zone { LocalTime }
import ./names { FileName, key_of, Parts }

// What a folder, a camera or a template is called.
pub type Label = Text
  where it.size <= 100 and names.is_name(it),
    "must be a name of 1 to 100 bytes, with no slash or control character"

// `taken_at` is what the camera's own clock showed.
pub data File is Json { name: FileName, camera: Label? = none, taken_at: LocalTime? = none }

// Everything that's in one folder.
pub data Listing { folder: Label, files: List<File> }

// `base` is the base name that it has now.
pub data Picture { base: Text, camera: Text?, taken_at: LocalTime? }

// A file's part in a picture. `picture` is a position in `Grouping.pictures`.
pub data Membership { picture: Size, ending: Text }

// `memberships` has a list for each listing, with an item for each of its files.
pub data Grouping { pictures: List<Picture>, memberships: List<List<Membership?>> }

pub type ListingError = same_name(Text, Text) | unclear_camera(Text)

// A file that could belong to a picture, and where it's listed.
data Candidate { listing: Size, at: Size, file: File, parts: Parts }

fn Candidate.is_image(self) -> Bool { @parts.kind is not :notes }

fn camera_key(camera: Text?) -> Text? { camera.map(name => key_of(name)) }

// Fails if `group` couldn't tell what belongs together, or no plan could be undone safely.
pub fn check_listing(listing: Listing) {
  var seen = Map<Text, Text>()
  for File { name, .. } in listing.files {
    if seen.get(name.key) is some(other) { fail ListingError.same_name(other, name.text) }
    seen[name.key] = name.text
  }

  _ = companions_in(0, listing.files)
}

// Divides one folder's files by base name, and then by camera.
fn companions_in(listing: Size, files: [File]) -> List<List<Candidate>> {
  var by_base = Map<Text, List<Candidate>>()
  for at, file in files {
    parts = names.split(file.name.text) else continue
    by_base.get_or_insert(key_of(parts.base), []).push(Candidate { listing, at, file, parts })
  }

  var groups = List<List<Candidate>>()
  for _, namesakes in by_base { groups.append(split_by_camera(namesakes)) }
  groups
}

// Two cameras can both write an IMG_0001. Then every file of that name has to say whose it is,
// since a guess could give one picture another's notes.
fn split_by_camera(namesakes: [Candidate]) -> List<List<Candidate>> {
  var by_camera = Map<Text, List<Candidate>>()
  for candidate in namesakes {
    if candidate.is_image() and camera_key(candidate.file.camera) is some(key) {
      by_camera[key] = []
    }
  }

  if by_camera.size <= 1 { return [copy namesakes] }

  for candidate in namesakes {
    unclear = ListingError.unclear_camera(candidate.file.name.text)
    key = camera_key(candidate.file.camera) else fail unclear
    edit companions = by_camera.get(key) else fail unclear
    companions.push(candidate)
  }

  by_camera.values()
}

// Takes each fact from the most trusted file that has it.
fn describe(companions: [Candidate]) -> Picture {
  ranked = companions.sorted_by(one => (Int(one.parts.kind), one.file.name.key[..]))
  Picture {
    base: ranked[0].parts.base,
    camera: ranked.filter_map(one => one.file.camera).first(),
    taken_at: ranked.filter_map(one => one.file.taken_at).first(),
  }
}

// Groups in different folders, such as RAW and JPEG, are one picture if these are equal.
type Exposure = (Text, Text, Int)

fn exposure_of(picture: Picture) -> Exposure? {
  taken_at = try picture.taken_at
  second = taken_at.date.day_number() * 86_400 + taken_at.time.ms_since_midnight() / 1000
  (key_of(picture.base), camera_key(picture.camera) else "", second)
}

pub fn group(listings: [Listing]) -> Grouping {
  var groups = List<List<Candidate>>(), by_exposure = Map<Exposure, List<Candidate>>()
  for at, listing in listings {
    for companions in companions_in(at, listing.files) {
      if exposure_of(describe(companions)) is some(exposure) {
        by_exposure.get_or_insert(exposure, []).extend(companions)
      } else {
        groups.push(companions)
      }
    }
  }

  var pictures = List<Picture>()
  var memberships = listings.map(listing => List<Membership?>.filled(listing.files.size, none))
  for companions in by_exposure.values() + groups {
    if not companions.any(one => one.is_image()) { continue }
    for one in companions {
      memberships[one.listing][one.at] = Membership {
        picture: pictures.size,
        ending: one.parts.ending,
      }
    }

    pictures.push(describe(companions))
  }

  Grouping { pictures, memberships }
}
