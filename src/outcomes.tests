import ./samples

fn listed(words: Str) -> SavedListing { SavedListing { folder: "a", files: samples.files(words) } }

// The outcome of a plan that numbers the `planned` files.
fn numbering(planned: Str, direction: Direction) -> Outcome {
  of_plan(samples.planned(`{counter:1}`, [samples.listing("a", planned)]), direction)[0]
}

// What's listed after that plan, if `now` was listed before it.
fn recorded(planned: Str, direction: Direction, now: Str) -> SavedListing? {
  numbering(planned, direction).applied_to(listed(now))
}

test "entries take their new names, and keep their order, camera, time and mark" {
  planned = "x.cr3,A,10:00 x.xmp edits/ todo.txt"
  (before, after) =
    ("edits/ x.xmp,B todo.txt x.cr3,A,12:00", "edits/ 1.xmp,B todo.txt 1.cr3,A,12:00")
  expect recorded(planned, :run, before) == listed(after)
  expect recorded(planned, :undo, after) == listed(before)
  expect recorded("", each(Direction.all), "") == listed("")
}

test "an entry that's been marked as a subfolder since takes its new name, and keeps its mark" {
  expect recorded("x.jpg x.edits", :run, "x.jpg x.edits/") == listed("1.jpg 1.edits/")
  expect recorded("x.jpg x.edits", :undo, "1.jpg 1.edits/") == listed("x.jpg x.edits/")
}

test "names are followed through chains, rings and temporary names" {
  (before, after) = each(
    ("1.jpg,A,11:00 2.jpg,A,10:00", "2.jpg,A,11:00 1.jpg,A,10:00"),
    ("1.jpg,A,11:00 2.jpg,A,12:00 x.jpg,A,10:00", "2.jpg,A,11:00 3.jpg,A,12:00 1.jpg,A,10:00"),
    (
      "renaming-1.jpg renaming-1.tmp 1.jpg,A,11:00 2.jpg,A,10:00",
      "3.jpg 3.tmp 2.jpg,A,11:00 1.jpg,A,10:00",
    ),
  )

  expect recorded(before, :run, before) == listed(after)
  expect recorded(before, :undo, after) == listed(before)
}

test "a listing has to have exactly the names that are expected" {
  planned = "x.jpg todo.txt"
  for now in [
    "",
    "x.jpg",
    "x.jpg todo.txt y.jpg",
    "x.jpg TODO.txt",
    "X.jpg todo.txt",
    "1.jpg todo.txt",
  ] {
    expect recorded(planned, :run, now) is none
  }

  for now in ["1.jpg", "1.jpg todo.txt 1.xmp", "1.JPG todo.txt", planned] {
    expect recorded(planned, :undo, now) is none
  }
}

fn changed(planned: Str, direction: Direction, now: Str) -> Text? {
  keys = trades.CameraKeys(if each(true, false) { ["A", "B"] } else { [] })
  trades.first_changed(numbering(planned, direction).traded, listed(now).files, keys)
}

test "each file that trades its name has to have its camera and time, and no other does" {
  planned = "1.jpg,A,11:00 1.xmp 2.jpg,B,10:00 2.xmp 3.jpg,A,12:00 todo.txt"
  (now, file) = each<(Str, Text?)>(
    ("2.xmp 1.jpg,a,11:00:00.000 1.xmp 2.jpg,b,10:00 3.jpg,C,09:00 todo.txt,C", none),
    (planned.replace("A,11:00", "~A~,11:00").replace("1.xmp", "1.xmp,~"), none),
    (planned.replace("A,11:00", "B,11:00"), "1.jpg"),
    (planned.replace("A,11:00", ",11:00"), "1.jpg"),
    (planned.replace("B,10:00", "B,10:00:00.001"), "2.jpg"),
    (planned.replace("B,10:00", "B"), "2.jpg"),
    (planned.replace("2.xmp", "2.xmp,B"), "2.xmp"),
  )

  expect changed(planned, :run, now) == file
}

test "an undo of a ring expects each camera and time under the name that the run gave" {
  planned = "1.jpg,A,11:00 2.jpg,B,12:00 3.jpg,C,10:00"
  expect changed(planned, :undo, "2.jpg,A,11:00 3.jpg,B,12:00 1.jpg,C,10:00") is none
  expect changed(planned, :undo, "3.jpg,A,11:00 1.jpg,B,12:00 2.jpg,C,10:00") == "3.jpg"
}

test "cameras and times aren't compared if any of the folder's names is new" {
  other = each("x.jpg", "1.xmp")
  expect changed("1.jpg,A,11:00 2.jpg,B,10:00 {other}", :run, "1.jpg 2.jpg {other}") is none
}
