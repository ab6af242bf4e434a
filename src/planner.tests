import unicode
import ./samples { corrections, listing }

fn planned(pattern: Str, listings: [Listing], offsets: Str = "") -> Plan {
  values = Map.of_pairs([(Text("client"), Text("Lee"))])
  make(listings, corrections(offsets), Naming { template: templates.parse(pattern), values })
}

fn shown(plan: Plan) -> List<Text> {
  plan.folders.map(folder => folder.steps.map(step => "{step.from}>{step.to}").join(" "))
}

test "a wedding's pictures are numbered across folders, by corrected time" {
  first = listing("a", "I1.CR3,A,14:00 I1.JPG I1.CR3.xmp I2.CR3,A,14:20 .DS_Store")
  second = listing("b", "I1.NEF,B,15:10 i1.xmp")
  plan = planned(`{client}_{time:hhmm}_{counter:2}`, [first, second], "B=-3600")
  expect shown(plan) == [
    "I1.CR3>Lee_1400_01.CR3 I1.JPG>Lee_1400_01.JPG I1.CR3.xmp>Lee_1400_01.CR3.xmp"
      + " I2.CR3>Lee_1420_03.CR3",
    "I1.NEF>Lee_1410_02.NEF i1.xmp>Lee_1410_02.xmp",
  ]
  expect plan.skipped == [Place { folder: "a", name: ".DS_Store" }]
  expect plan.pictures.map(picture => (picture.number, picture.files.size))
    == [(1, 3), (2, 2), (3, 1)]
}

test "two pictures that trade numbers go through a temporary name" {
  expect shown(planned(`{counter:1}`, [listing("a", "1.jpg,A,11:00 2.jpg,A,10:00")]))
    == ["1.jpg>renaming-1.tmp 2.jpg>1.jpg renaming-1.tmp>2.jpg"]
}

test "a picture doesn't adopt stray notes, or another picture's base name" {
  expect shown(planned(`{client}`, [listing("a", "x.nef y.jpg LEE.xmp")]))
    == ["x.nef>Lee-2.nef y.jpg>Lee-3.jpg"]
}

test "names that are already right need no steps" {
  expect shown(planned(`{counter:1}`, [listing("a", "1.jpg 1.xmp 2.nef")])) == [""]
  expect planned(`{counter}`, []).pictures.is_empty()
}

test "a plan is refused if a name can't be made" {
  card = [listing("a", "x.jpg")]
  place = Place { folder: "a", name: "x.jpg" }
  expect planned(`{date|camera}`, card) fails :no_value(place, "date|camera")
  expect planned(` {venue|''}`, card) fails :empty_name(place)
  expect planned("n".repeat(252), card) fails :long_name(place)
  expect planned("n".repeat(251), card).folders[0].steps[0].to.text.size == 255
}

// The rest runs plans on a pretend disk, and judges them by the spec's words. There are few names,
// and they look like the new ones, so that they often collide.
type Pick = Int where 0 <= it <= 7

const old_bases: [Str; 8] = ["1", "2", "3", "lee", "lee-2", "é", "a.b", "renaming-1"]
const endings: [Str; 8] = [".cr3", ".nef", ".jpg", ".heic", ".xmp", ".cr3.xmp", ".wav", ".tmp"]
const patterns: [Str; 4] = [`{counter:1}`, `{client}`, `{original}`, `{camera_counter:1}`]

// A file's folder, and so its camera, is "a" or "b". Its base decides when it was taken.
data Drawn { in_b: Bool, base: Pick, ending: Pick, is_upper: Bool }

fn Drawn.name(self) -> Text {
  name = "{old_bases[@base]}{endings[@ending]}"
  if @is_upper { unicode.upper(name) } else { name }
}

fn Drawn.is_namesake(self, other: Drawn) -> Bool { @in_b == other.in_b and @base == other.base }

// Runs a step on the files of one folder. `disk` has each drawn file's name.
fn run(edit disk: List<Text>, files: [Drawn], in_b: Bool, step: Step) {
  here = List.filled_by(files.size, at => at).filter(at => files[at].in_b == in_b)
  expect not here.any(at => unicode.lower(disk[at]) == unicode.lower(step.to.text))
  source = here.first_where(at => disk[at] == step.from.text) else panic("there's no such file")
  disk[source] = step.to.text
}

test "any shoot's plan keeps the rules" (drawn: List<Drawn>, minutes: [Pick; 8], b_fast_by: Pick) {
  var files = List<Drawn>()
  for file in drawn {
    if not files.any(other => other.is_namesake(file) and other.ending == file.ending) {
      files.push(file)
    }
  }

  listings = ["a", "b"].map(folder => {
    here = files.filter(file => file.in_b == (folder == "b"))
    listing(folder, here.map(file => "{file.name()},{folder},10:0{minutes[file.base]}").join(" "))
  })

  pattern = each(patterns)
  plan = planned(pattern, listings, "b={-60 * b_fast_by}")

  original = files.map(file => file.name())
  var disk = copy original
  for folder in plan.folders {
    for step in folder.steps { run(edit disk, files, folder.folder == "b", step) }
  }

  in_picture = files.map(file => files.any(other => other.is_namesake(file) and other.ending < 4))
  new_bases = List.filled_by(files.size, at => {
    Text(disk[at][..disk[at].size - endings[files[at].ending].size])
  })

  times = files.map(file => minutes[file.base] - if file.in_b { b_fast_by } else { 0 })
  for i, file in files {
    if not in_picture[i] {
      expect disk[i] == original[i]
      continue
    }

    expect original[i].ends_with(disk[i][new_bases[i].size..])
    for j, other in files {
      if file.is_namesake(other) {
        expect new_bases[i] == new_bases[j]
      } else {
        expect unicode.lower(new_bases[i]) != unicode.lower(new_bases[j])
      }
    }
  }

  numbers = List.filled_by(files.size, at => {
    plan.pictures.first_where(picture => picture.base == new_bases[at])?.number
  })

  expect plan.pictures.map(picture => picture.number)
    == List.filled_by(plan.pictures.size, at => at + 1)
  for i in 0..files.size {
    expect (numbers[i] is not none) == in_picture[i]
    for j in 0..files.size {
      if numbers[i] is some(a) and numbers[j] is some(b) and times[i] < times[j] { expect a < b }
    }
  }

  for folder in plan.folders {
    for step in renames.undo(folder.steps) { run(edit disk, files, folder.folder == "b", step) }
  }

  expect disk == original
}
