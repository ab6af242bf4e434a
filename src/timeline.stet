// Corrects the cameras' clocks, and then sorts and numbers the pictures.
import json { Json }
import zone { LocalTime }
import ./names { Label, key_of, key_of_camera }
import ./pictures { Picture }
import ./series { Series }
import ./templates { Count }

pub type Seconds = Decimal(3)

// No two times in the years 0 to 9999 are further apart than this.
pub type Offset = Seconds where -320_000_000_000 <= it <= 320_000_000_000

// The offset is added to the camera's times, so it's negative for a clock that's fast.
pub data Correction is Json { camera: Label, offset_seconds: Offset }

// A shoot's corrections, by the key of each camera's name.
pub type Corrections = Map<Text, Correction>

// Earlier releases could save several for one camera, with different padding. The first is used.
// One for only spaces is no camera's, so it's left out.
pub fn by_camera(clocks: [Correction]) -> Corrections {
  var corrections = Corrections()
  for clock in clocks {
    key = key_of_camera(clock.camera) else continue
    if not corrections.has(key) { corrections[key] = clock }
  }

  corrections
}

// Each camera's spellings count once, and so do all names of only spaces.
pub fn camera_count(clocks: [Correction]) -> Int {
  Set.of(clocks.map(clock => key_of_camera(clock.camera))).size
}

fn Correction.is_for(self, camera: Str) -> Bool { key_of_camera(@camera) == key_of_camera(camera) }

// The others keep their order, since it says which of them are used.
pub fn without_camera(clocks: [Correction], camera: Str) -> List<Correction> {
  clocks.filter(clock => not clock.is_for(camera))
}

// It replaces all of its camera's, and takes the place of the first.
pub fn with_correction(clocks: [Correction], new: Correction) -> List<Correction> {
  at = clocks.find_where(clock => clock.is_for(new.camera)) else clocks.size
  clocks[..at] + [new] + without_camera(clocks[at..], new.camera)
}

// Times have no zone, so this is only for comparing and subtracting them.
fn ms_of(at: LocalTime) -> Int {
  at.date.day_number() * 86_400_000 + at.time.ms_since_midnight()
}

// The correction for a camera that showed `camera_time` when it was really `true_time`.
pub fn offset_between(camera_time: LocalTime, true_time: LocalTime) -> Offset {
  claim ms_of(camera_time) + result.units == ms_of(true_time)

  Seconds.units(ms_of(true_time) - ms_of(camera_time))
}

// Holds the camera whose correction would put a picture outside the years 0 to 9999.
pub data TimeOutOfRange { camera: Text }

// The time is the picture's own, moved by exactly its camera's offset if it has one.
pub spec fn is_corrected(time: LocalTime?, picture: Picture, corrections: Corrections) -> Bool {
  shown = picture.taken_at else return time is none
  corrected = time else return false
  if key_of_camera(picture.camera) is some(key) and corrections.get(key) is some(found) {
    ms_of(corrected) == ms_of(shown) + found.offset_seconds.units
  } else {
    corrected == shown
  }
}

pub fn corrected_time(picture: Picture, corrections: Corrections) -> LocalTime? {
  claim if succeeds { is_corrected(result, picture, corrections) }

  taken_at = try picture.taken_at
  camera = picture.camera else return taken_at
  key = key_of_camera(camera) else return taken_at
  correction = corrections.get(key) else return taken_at
  taken_at.plus(Duration.from_ms(correction.offset_seconds.units))
    else fail TimeOutOfRange { camera }
}

// A picture with its corrected time. `picture` is its position in the list that was given.
pub data Shot { picture: Size, time: LocalTime?, camera_key: Text?, base_key: Text }

pub fn shots_of(pictures: [Picture], corrections: Corrections) -> List<Shot> {
  claim if succeeds { result.size == pictures.size }
  claim if succeeds {
    every at, shot in result {
      shot.picture == at and is_corrected(shot.time, pictures[at], corrections)
    }
  }

  List.filled_by(pictures.size, at => Shot {
    picture: at,
    time: corrected_time(pictures[at], corrections),
    camera_key: key_of_camera(pictures[at].camera),
    base_key: key_of(pictures[at].base),
  })
}

// Pictures with no time go last.
fn Shot.rank(self) -> Int {
  if @time is some(at) { ms_of(at) } else { Int.max_value() }
}

pub spec fn may_precede(earlier: LocalTime?, later: LocalTime?) -> Bool {
  if later is some(b) { earlier is some(a) and ms_of(a) <= ms_of(b) }
}

// Ties are common, since many cameras record whole seconds. Shorter names go first, so that IMG_9
// comes before IMG_10.
pub fn in_order(shots: [Shot]) -> List<Shot> {
  claim is_permutation(result, shots)
  claim every later in 0..result.size {
    every earlier in 0..later { may_precede(result[earlier].time, result[later].time) }
  }

  shots.sorted_by(shot => {
    camera: Str = shot.camera_key else ""  // So no camera comes before any other.
    (shot.rank(), camera, shot.base_key.size, shot.base_key[..])
  })
}

// There's just one shot of each of this many pictures.
pub spec fn has_each_once(shots: [Shot], count: Int) -> Bool {
  shots.size == count
    and shots.all_distinct(shot => shot.picture)
    and (every shot in shots { shot.picture < count })
    and every picture in 0..count {
      any shot in shots { shot.picture == picture }
    }
}

// Corrects the pictures' times, and sorts them by those.
pub fn arrange(pictures: [Picture], corrections: Corrections) -> List<Shot> {
  claim if succeeds { has_each_once(result, pictures.size) }
  claim if succeeds {
    every shot in result { is_corrected(shot.time, pictures[shot.picture], corrections) }
  }

  claim if succeeds {
    every later in 0..result.size {
      every earlier in 0..later { may_precede(result[earlier].time, result[later].time) }
    }
  }

  in_order(shots_of(pictures, corrections))
}

// Numbers the items of each group, counting up. `groups` names each item's, and `firsts` has the
// first number of that group. The items with none are a group too.
pub fn number_within(groups: [Text?], firsts: [Int]) -> List<Int> {
  require firsts.size == groups.size
  claim result.size == groups.size
  claim every at in 0..groups.size {
    result[at] == firsts[at] + groups[..at].count(other => other == groups[at])
  }

  var numbers = List<Int>(), seen = Map<Text?, Int>()
  for at, name in groups {
    invariant numbers.size == at
    invariant every one: Text? {
      (seen.get(one) else 0) == groups[..at].count(other => other == one)
    }

    invariant every done in 0..at {
      numbers[done] == firsts[done] + groups[..done].count(other => other == groups[done])
    }

    earlier = seen.get(name) else 0
    numbers.push(firsts[at] + earlier)
    seen[name] = earlier + 1
  }

  numbers
}

pub fn day_of(time: LocalTime?) -> Text? { time.map(at => "{at.date}") }

// Returns each shot's counts, as `templates.Facts` has them. The overall counter begins at `first`,
// and the others carry on from the series. Shots with no time count as one day, and those with no
// camera as one camera.
pub fn counts_of(ordered: [Shot], first: Int, series: Series) -> List<List<Count>> {
  claim result.size == ordered.size
  claim every at, counts in result { has_number(counts, first + at) }

  overall = count_within(List<Text?>.filled(ordered.size, none), ordered.map(_ => first))
  days = ordered.map(shot => day_of(shot.time))
  per_day = count_within(days, days.map(day => series.count_on_day(day) + 1))
  cameras = ordered.map(shot => shot.camera_key)
  per_camera = count_within(cameras, cameras.map(key => series.count_by_camera(key) + 1))
  List.filled_by(ordered.size, at => [overall[at], per_day[at], per_camera[at]])
}

// This is what `{counter}` shows.
pub spec fn has_number(counts: [Count], number: Int) -> Bool {
  counts.get(Int(templates.Counter.overall)) is some(count) and count.number == number
}

fn count_within(groups: [Text?], firsts: [Int]) -> List<Count> {
  require firsts.size == groups.size
  claim result.size == groups.size
  claim every at in 0..groups.size {
    result[at].number == firsts[at] + groups[..at].count(other => other == groups[at])
  }

  numbers = number_within(groups, firsts)
  highest = numbers.max() else return []
  numbers.map(number => Count { number, highest })
}
