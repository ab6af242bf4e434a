// Short ways to write test data.
import time
import zone { LocalTime }
import ./pictures { File, Listing }

// A time on 12 June 2027, such as "14:00", or a date and a time, such as "2027-06-13T00:30".
pub fn clock(text: Str) -> LocalTime {
  (day, rest) = text.cut('T')
  LocalTime {
    date: time.Date.parse(if rest is none { "2027-06-12" } else { day }) else panic("a bad date"),
    time: time.TimeOfDay.parse(rest else day) else panic("a bad time"),
  }
}

// Each word is a file, written as `name`, `name,camera` or `name,camera,time`.
pub fn listing(folder: Str, words: Str) -> Listing {
  files = words.words().map(word => {
    parts = word.split(',').list()
    File {
      name: parts[0],
      camera: if parts.get(1) is some(camera) and camera != "" { camera } else { none },
      taken_at: parts.get(2).map(text => clock(text)),
    }
  })

  Listing { folder, files }
}
