import ./samples { clock, corrections, listing }

fn ordered(files: Str, offsets: Str = "") -> List<Shot> {
  arrange(pictures.group([listing("card", files)]).pictures, corrections(offsets))
}

fn order(files: Str, offsets: Str = "") -> Text {
  ordered(files, offsets).map(shot => shot.base_key).join(" ")
}

expect offset_between(clock("14:05:00"), clock("14:03:29.500")) == -90.5
expect offset_between(clock("0000-01-01T00:00"), clock("9999-12-31T23:59:59")) == 315_569_519_999

test "three cameras are interleaved by their corrected times" {
  files = "a1.jpg,A,14:00 a2.jpg,A,14:30 b1.jpg,B,15:10 c1.jpg,C,2000-01-01T00:20"
  expect order(files) == "c1 a1 a2 b1"

  reset = offset_between(clock("2000-01-01T00:00"), clock("14:00"))
  expect order(files, "b=-3600 C={reset}") == "a1 b1 c1 a2"
}

test "a tie goes by camera and then by name, and pictures with no time go last" {
  expect order("x.jpg i10.jpg,B,10:00 i9.jpg,B,10:00 z.jpg,A,10:00 late.jpg,A,9999-12-31T23:59")
    == "z i9 i10 late x"
}

test "a correction can change the date, but can't leave the calendar" {
  expect ordered("a.jpg,A,23:59:59", "A=1.5")[0].time == clock("2027-06-13T00:00:00.500")
  expect ordered("a.jpg,A,9999-12-31T23:59:59", "A=1") fails TimeOutOfRange { camera: "A" }
  expect ordered("a.jpg,A,10:00", "A=-320000000000") fails TimeOutOfRange { camera: "A" }
}

test "counters run overall, by corrected day and by camera" {
  shots = ordered("1.jpg,A,22:00 2.jpg,B,22:00 3.jpg,a,23:00 4.jpg,B,23:30 5.jpg", "B=3000")
  counts = counts_of(shots, 98, Series())
  expect counts.map(each => each.map(count => "{count.number}").join("/"))
    == ["98/1/1", "99/2/1", "100/3/2", "101/1/2", "102/1/1"]
  expect counts[0].map(count => count.highest) == [102, 3, 2]
  expect counts_of([], 1, Series()).is_empty()
}

type Spelling = Int where 0 <= it <= 5

// Three cameras, each spelled in two ways.
const spellings: [Str; 6] = ["A", "a ", "B", " B", "C ", "C  "]

test "a camera's first correction is used, until that camera's are replaced or deleted" (
  saved: List<Spelling>,
  edited: Spelling,
) {
  clocks = List.filled_by(saved.size, at => {
    Correction { camera: spellings[saved[at]], offset_seconds: Seconds.units(at) }
  })

  new = Correction { camera: spellings[edited], offset_seconds: -1 }
  (replaced, deleted) = (with_correction(clocks, new), without_camera(clocks, new.camera))
  for camera, key in ["a", "b", "c"] {
    first = saved.find_where(spelling => spelling / 2 == camera).map(at => clocks[at])
    is_edited = camera == edited / 2
    expect by_camera(clocks).get(key) == first
    expect by_camera(replaced).get(key) == if is_edited { some(new) } else { first }
    expect by_camera(deleted).get(key) == if is_edited { none } else { first }
  }

  expect deleted.size == saved.count(spelling => spelling / 2 != edited / 2)
  expect replaced.filter(clock => clock != new) == deleted
}
