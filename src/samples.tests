// Short ways to write test data.
import json
import time
import zone { LocalTime }
import ./checked_listings { Listing }
import ./planner { Naming }
import ./saved_listings { ListedFile, SavedListing }
import ./saved_plans { Plan }
import ./series { Series }
import ./templates
import ./timeline { Correction, Corrections }

// A time on 12 June 2027, such as "14:00", or a date and a time, such as "2027-06-13T00:30".
pub fn clock(text: Str) -> LocalTime {
  (day, rest) = text.cut('T')
  LocalTime {
    date: time.Date.parse(if rest is none { "2027-06-12" } else { day }) else panic("a bad date"),
    time: time.TimeOfDay.parse(rest else day) else panic("a bad time"),
  }
}

// Each word is a file, written as `name`, `name,camera` or `name,camera,time`. A subfolder's name
// ends in a slash. Here and below, ~ in a camera's name is a space.
pub fn files(words: Str) -> List<ListedFile> {
  words.words().map(word => {
    parts = word.split(',').list()
    ListedFile {
      name: parts[0].trim_suffix("/"),
      camera: if parts.get(1) is some(camera) and camera != "" {
        camera.replace("~", " ")
      } else {
        none
      },
      taken_at: parts.get(2).map(text => clock(text)),
      is_folder: parts[0].ends_with("/"),
    }
  })
}

pub fn listing(folder: Str, words: Str) -> Listing {
  Listing.from_saved(SavedListing { folder, files: files(words) })
}

// Each word is a correction, written as `camera=seconds`.
pub fn corrections(words: Str) -> Corrections {
  timeline.by_camera(words.words().map(word => {
    (camera, seconds) = word.cut('=')
    offset_seconds = json.try_decode<timeline.Offset>(seconds else "") else panic("a bad offset")
    Correction { camera: camera.replace("~", " "), offset_seconds }
  }))
}

pub const numbered = `{client}_{counter}`

// The plan of a shoot whose client is Lee. `offsets` are written as for `corrections`.
pub fn planned(
  pattern: Str,
  listings: [Listing],
  offsets: Str = "",
  series: Series = Series(),
  first_number: Int = 1,
  standard_extensions: Bool = false,
) -> Plan {
  values = Map.of_pairs([(Text("client"), Text("Lee"))])
  naming = Naming { template: templates.parse(pattern), values, first_number }
  planner.make(listings, corrections(offsets), naming, series, standard_extensions).plan
}
