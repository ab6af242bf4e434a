// The names and numbers that a shoot's series of runs has used, which a new plan carries on from.
import sha256
import ./names { folded, key_of, key_of_camera }
import ./saved_plans { NamedPicture }
import ./timeline { day_of }

// A series may have 900,000 pictures, whose keys wouldn't fit in a request's memory.
type Digest = [u8; 32]

pub type Series {
  pub readonly given: ProofOnly<List<NamedPicture>> = proof_only([]),
  bases: Set<Digest> = Set(),
  highest: Int? = none,
  per_day: Map<Text?, Int> = Map(),
  per_camera: Map<Digest?, Int> = Map(),
}
  claim every picture in @given {
    @bases.has(sha256.sha256_of(folded(picture.base)))
      and @highest is some(number)
      and picture.number <= number
  }

  claim every digest in @bases {
    any picture in @given { sha256.sha256_of(folded(picture.base)) == digest }
  }

  claim if @highest is some(number) {
    any picture in @given { picture.number == number }
  }

// None of its pictures has a base name of this key.
pub spec fn Series.lacks(self, key: [u8]) -> Bool {
  every picture in @given { folded(picture.base) != key }
}

// That's the same as not lacking it, unless two keys have one SHA-256 digest.
pub spec fn Series.has_digest_of(self, key: [u8]) -> Bool {
  any picture in @given {
    sha256.sha256_of(folded(picture.base)) == sha256.sha256_of(key)
  }
}

pub fn Series.new(pictures: [NamedPicture] = []) -> Series {
  claim result.given == pictures

  var series = Series {}
  for picture in pictures { series.add(picture) }

  series
}

pub fn Series.merge(edit self, other: Series) {
  claim @given == old @given + other.given

  for day, count in other.per_day { @per_day.get_or_insert(day, 0) += count }
  for camera, count in other.per_camera { @per_camera.get_or_insert(camera, 0) += count }
  @given = proof_only(@given + other.given)
  @bases.add_all(other.bases)
  if other.highest is some(number) { @highest = max(@highest else number, number) }
}

fn Series.add(edit self, picture: NamedPicture) {
  claim @given == old @given + [picture]

  @given = proof_only(@given + [picture])
  @bases.add(sha256.sha256(key_of(picture.base)))
  @highest = max(@highest else picture.number, picture.number)
  @per_day.increment(day_of(picture.time))
  @per_camera.increment(digest_of(key_of_camera(picture.camera)))
}

pub fn Series.has_base(self, key: Str) -> Bool {
  claim result or @lacks(key)

  @bases.has(sha256.sha256(key))
}

// Keys are slow to work out, and most plans have no series.
pub fn Series.gave(self, base: Str) -> Bool {
  claim result == @has_digest_of(folded(base))

  not @bases.is_empty() and @has_base(key_of(base))
}

pub fn Series.next_number(self) -> Int? {
  claim every picture in @given { result is some(next) and picture.number < next }
  claim if result is some(next) {
    any picture in @given { picture.number + 1 == next }
  }

  (try @highest) + 1
}

pub fn Series.count_on_day(self, day: Text?) -> Int { @per_day.get(day) else 0 }

pub fn Series.count_by_camera(self, key: Str?) -> Int { @per_camera.get(digest_of(key)) else 0 }

fn digest_of(camera_key: Str?) -> Digest? { sha256.sha256(try camera_key) }
