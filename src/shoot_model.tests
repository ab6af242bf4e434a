// Drawn shoots, and a slow model of NOTES.md that says what their pictures are. It uses none of the
// planner's code. There are few names, and they look like the new ones, so that they often collide.
import random
import unicode

pub type Pick = Int where 0 <= it <= 7
pub type Few = Int where 0 <= it <= 2

const old_bases: [Str; 8] = ["1", "2", "3", "lee", "lee-2", "e\u{301}", "a.b", "renaming-1"]

// Two raw files, two previews and then notes, in the order that they're trusted.
const endings: [Str; 8] = [".cr3", ".nef", ".jpeg", ".jpg", ".cr3.xmp", ".tmp", ".wav", ".xmp"]

// Times are milliseconds from a midnight, so a negative one is on the day before.
const times: [Int; 8] = [-3_600_000, -60_000, -1_000, -500, 0, 750, 60_000, 3_600_000]
const offsets: [Int; 8] = [0, 250, -750, 60_000, -60_000, 3_600_000, -3_600_000, 86_400_000]

// A file's time may be a little after its picture's, in the same second or the next.
const lags: [Int; 3] = [0, 250, 1_000]

// `spelling` is lower case, upper case, or lower case with each accent joined to its letter.
// One `mark` in eight makes it a subfolder. `padding` goes around its camera's name, or is all of
// it.
pub data DrawnFile {
  folder: Few,
  base: Pick,
  ending: Pick,
  spelling: Few,
  camera: Few?,
  time: Pick?,
  lag: Few,
  mark: Pick = 0,
  padding: Few = 0,
}

// `corrections` has an item for each camera, and `padding` goes around their names.
pub data DrawnShoot {
  files: List<DrawnFile>,
  corrections: [Pick?; 3],
  first_number: Pick,
  padding: Few = 0,
}

pub fn DrawnShoot.first(self) -> Int { [1, 0, 2, 3, 7, 9, 98, 999_999_999][@first_number] }

pub fn DrawnShoot.offset(self, camera: Few) -> Int? { offsets[try @corrections[camera]] }

pub fn camera_name(camera: Few) -> Text { "cam{camera}" }

pub fn padded(name: Str, padding: Few) -> Text {
  match padding {
    0 => name
    1 => "{name}  "
    else => " {name} "
  }
}

fn DrawnFile.spelled(self, text: Str) -> Text {
  match @spelling {
    0 => text
    1 => unicode.upper(text)
    else => unicode.nfc(text)
  }
}

pub fn DrawnFile.base_text(self) -> Text { @spelled(old_bases[@base]) }

pub fn DrawnFile.ending_text(self) -> Text { @spelled(endings[@ending]) }

pub fn DrawnFile.name(self) -> Text { @base_text() + @ending_text() }

fn DrawnFile.camera_text(self) -> Text? { padded(@spelled(camera_name(try @camera)), @padding) }

pub fn DrawnFile.listed_camera(self) -> Text? {
  if @camera is none and @padding != 0 { padded("", @padding) } else { @camera_text() }
}

pub fn DrawnFile.ms(self) -> Int? { times[try @time] + lags[@lag] }

pub fn DrawnFile.is_folder(self) -> Bool { @mark == 7 }

fn DrawnFile.is_image(self) -> Bool { @ending < 4 and not @is_folder() }

fn DrawnFile.is_raw(self) -> Bool { @ending < 2 }

fn DrawnFile.is_xmp(self) -> Bool { endings[@ending].ends_with(".xmp") }

pub fn DrawnFile.is_namesake(self, other: DrawnFile) -> Bool {
  @folder == other.folder and @base == other.base
}

pub fn DrawnFile.has_name_of(self, other: DrawnFile) -> Bool {
  @is_namesake(other) and @ending == other.ending
}

// The cameras that are named by the images of this file's base name, in its folder.
pub fn DrawnFile.rival_cameras(self, files: [DrawnFile]) -> Set<Few> {
  images = files.filter(other => other.is_namesake(self) and other.is_image())
  Set.of(images.filter_map(image => image.camera))
}

pub fn DrawnFile.is_unclear(self, files: [DrawnFile]) -> Bool {
  cameras = @rival_cameras(files)
  not @is_folder() and cameras.size > 1 and not (@camera is some(own) and cameras.has(own))
}

// Files that belong together, with the most trusted first. `joined` are loose ones from other
// folders, which say nothing about the picture.
pub data Companions { files: List<DrawnFile>, joined: List<DrawnFile> = [] }

pub fn Companions.with_joined(self) -> List<DrawnFile> { @files + @joined }

fn Companions.of(files: [DrawnFile]) -> Companions {
  Companions { files: files.sorted_by(file => (file.ending, file.folder)) }
}

pub fn Companions.camera(self) -> Few? { @files.filter_map(file => file.camera).first() }

pub fn Companions.camera_text(self) -> Text? {
  @files.filter_map(file => file.camera_text()).first()
}

// One of its files' endings under `standard_extensions`.
pub fn Companions.standard_ending(self, file: DrawnFile) -> Text {
  jpegs = @with_joined().filter(other => endings[other.ending] is ".jpeg" | ".jpg")
  is_crowded = jpegs.any(one => jpegs.count(other => other.folder == one.folder) > 1)
  if endings[file.ending] == ".jpeg" and not is_crowded { ".jpg" } else { endings[file.ending] }
}

pub fn Companions.ms(self) -> Int? { @files.filter_map(file => file.ms()).first() }

pub fn Companions.corrected_ms(self, shoot: DrawnShoot) -> Int? {
  shown = try @ms()
  shown + (shoot.offset(@camera() else return shown) else 0)
}

fn DrawnFile.companions_in_folder(self, files: [DrawnFile]) -> Companions {
  is_contested = @rival_cameras(files).size > 1
  Companions.of(files.filter(other => {
    other.is_namesake(self) and (not is_contested or other.camera == @camera)
  }))
}

pub fn groups_in_folders(listed: [DrawnFile]) -> List<Companions> {
  files = listed.filter(file => not file.is_folder())
  var groups = List<Companions>()
  for file in files { groups.push_unique(file.companions_in_folder(files)) }

  groups
}

pub fn Companions.is_loose(self) -> Bool {
  @files.all(file => not file.is_raw() and file.time is none)
    and @files.any(file => file.is_image() or file.is_xmp())
}

// The pictures that these files could belong to, if they're loose.
pub fn Companions.owners_among(self, found: [Companions]) -> List<Companions> {
  found.filter(picture => {
    picture.files[0].base == @files[0].base
      and picture.files.any(file => file.is_raw() or file.time is not none)
      and (@camera() is none or @camera() == picture.camera())
  })
}

pub fn pictures_of(listed: [DrawnFile]) -> List<Companions> {
  groups = groups_in_folders(listed)
  var found = List<Companions>()
  for group in groups {
    matching = groups.filter(other => other == group or is_same_exposure(other, group))
    picture = Companions.of(matching.flat_map(other => other.files))
    if picture.files.any(file => file.is_image()) { found.push_unique(picture) }
  }

  for loose in groups.filter(group => group.is_loose()) {
    [owner] = loose.owners_among(found) else continue
    found.retain(picture => picture != loose and picture != owner)
    found.push(Companions { ..owner, joined: owner.joined + loose.files })
  }

  found
}

fn is_same_exposure(a: Companions, b: Companions) -> Bool {
  a.files[0].base == b.files[0].base
    and a.camera() == b.camera()
    and a.ms() is some(one)
    and b.ms() is some(other)
    and one.floor_div(1_000) == other.floor_div(1_000)
}

// Files that are drawn one by one seldom match across folders, so this draws whole pictures, and
// then has some of their files stray or say less.
pub fn draw_shoot(seed: Int) -> DrawnShoot {
  var rng = random.new(seed), files = List<DrawnFile>()
  for _ in 0..rng.below(12) {
    (folder, base, camera, time) = (rng.below(3), rng.below(8), rng.below(3), rng.below(8))
    for _ in 0..=rng.below(4) {
      files.push(DrawnFile {
        folder: if rng.below(3) == 0 { rng.below(3) } else { folder },
        base,
        ending: rng.below(if rng.below(2) == 0 { 4 } else { 8 }),
        spelling: rng.below(3),
        camera: if rng.below(5) == 0 { none } else { camera },
        time: if rng.below(5) == 0 { none } else { time },
        lag: if rng.below(3) == 0 { rng.below(3) } else { 0 },
      })
    }
  }

  rng.shuffle(edit files)
  var corrections: [Pick?; 3] = [none, none, none]
  for edit correction in corrections {
    if rng.below(4) != 0 { correction = rng.below(8) }
  }

  first_number = rng.below(8)

  // Some files are listed with no time in another folder, and some of their names are used again.
  for _ in 0..rng.below(6) {
    like = rng.choice(files.filter(file => file.is_image())) else break
    files.push(DrawnFile {
      ..like,
      folder: (like.folder + 1) % 3,
      ending: 2 + rng.below(6),
      spelling: rng.below(3),
      camera: if rng.below(2) == 0 { none } else { like.camera },
      time: none,
    })

    if rng.below(3) != 0 {
      files.push(DrawnFile { ..like, folder: (like.folder + 2) % 3, camera: rng.below(3) })
    }
  }

  // Each subfolder looks like one of a picture's files, or like another camera's.
  for _ in 0..rng.below(3) {
    like = rng.choice(files) else break
    subfolder = DrawnFile { ..like, ending: rng.below(8), camera: rng.below(3), mark: 7 }
    files.insert(rng.below(files.size + 1), subfolder)
  }

  for edit file in files { file.padding = rng.below(3) }

  DrawnShoot { files, corrections, first_number, padding: rng.below(3) }
}
