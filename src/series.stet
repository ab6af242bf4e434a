// The names and numbers that a shoot's series of runs has used, which a new plan carries on from.
import sha256
import ./names { key_of }
import ./planner { NamedPicture }
import ./timeline { day_of }

// A series may have 900,000 pictures, whose keys wouldn't fit in a request's memory.
type Digest = [u8; 32]

// `highest` is none until it has a picture.
pub type Series {
  bases: Set<Digest> = Set(),
  highest: Int? = none,
  per_day: Map<Text, Int> = Map(),
  per_camera: Map<Digest, Int> = Map(),
}

pub fn Series.new() -> Series { Series {} }

pub fn Series.add(edit self, picture: NamedPicture) {
  @bases.add(sha256.sha256(key_of(picture.base)))
  @highest = max(@highest else picture.number, picture.number)
  @per_day.increment(day_of(picture.time))
  @per_camera.increment(sha256.sha256(key_of(picture.camera else "")))
}

pub fn Series.has_base(self, key: Str) -> Bool { @bases.has(sha256.sha256(key)) }

// Keys are slow to work out, and most plans have no series.
pub fn Series.gave(self, base: Str) -> Bool { not @bases.is_empty() and @has_base(key_of(base)) }

pub fn Series.next_number(self) -> Int? { (try @highest) + 1 }

pub fn Series.count_on_day(self, day: Str) -> Int { @per_day.get(day) else 0 }

pub fn Series.count_by_camera(self, key: Str) -> Int { @per_camera.get(sha256.sha256(key)) else 0 }
