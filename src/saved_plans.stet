// A shoot's plan, as it's saved.
import json { Json }
import zone { LocalTime }
import ./renames { Step }
import ./trades { Traded }

// `pictures` are those that it names, in order. `kept` are the other pictures' files, and `skipped`
// are the files that are in none.
pub data Plan {
  folders: List<FolderPlan>,
  pictures: List<NamedPicture>,
  skipped: List<Place>,
  kept: List<Place> = [],
}

// `traded` is only for recording, and is empty in plans from earlier releases.
pub data FolderPlan { folder: Text, steps: List<Step>, traded: Traded = Map() }

// `base` is the new base name, and `time` is the corrected time.
pub data NamedPicture {
  number: Int,
  base: Text,
  camera: Text?,
  time: LocalTime?,
  files: List<Place>,
}

pub NamedPicture is Json { writes_null = true }

// A file as it's listed, before any renaming.
pub data Place is Json { folder: Text, name: Text }
