import ./planner { Naming }
import ./samples
import ./series { Series }
import ./templates

fn listed(words: Str) -> SavedListing { SavedListing { folder: "a", files: samples.files(words) } }

// What's listed after a plan that numbers the `planned` files, if `now` was listed before it.
fn recorded(planned: Str, direction: Direction, now: Str) -> SavedListing? {
  naming = Naming { template: templates.parse(`{counter:1}`), values: Map() }
  plan = planner.make([listed(planned).checked()], Map(), naming, Series()).plan
  of_plan(plan, direction)[0].applied_to(listed(now))
}

test "entries take their new names, and keep their order, camera, time and mark" {
  planned = "x.cr3,A,10:00 x.xmp edits/ todo.txt"
  (before, after) =
    ("edits/ x.xmp,B todo.txt x.cr3,A,12:00", "edits/ 1.xmp,B todo.txt 1.cr3,A,12:00")
  expect recorded(planned, :run, before) == listed(after)
  expect recorded(planned, :undo, after) == listed(before)
  expect recorded("", each(Direction.all), "") == listed("")
}

test "an entry that's been marked as a subfolder since takes its new name, and keeps its mark" {
  expect recorded("x.jpg x.edits", :run, "x.jpg x.edits/") == listed("1.jpg 1.edits/")
  expect recorded("x.jpg x.edits", :undo, "1.jpg 1.edits/") == listed("x.jpg x.edits/")
}

test "names are followed through chains, rings and temporary names" {
  (before, after) = each(
    ("1.jpg,A,11:00 2.jpg,A,10:00", "2.jpg,A,11:00 1.jpg,A,10:00"),
    ("1.jpg,A,11:00 2.jpg,A,12:00 x.jpg,A,10:00", "2.jpg,A,11:00 3.jpg,A,12:00 1.jpg,A,10:00"),
    (
      "renaming-1.jpg renaming-1.tmp 1.jpg,A,11:00 2.jpg,A,10:00",
      "3.jpg 3.tmp 2.jpg,A,11:00 1.jpg,A,10:00",
    ),
  )

  expect recorded(before, :run, before) == listed(after)
  expect recorded(before, :undo, after) == listed(before)
}

test "a listing has to have exactly the names that are expected" {
  planned = "x.jpg todo.txt"
  for now in [
    "",
    "x.jpg",
    "x.jpg todo.txt y.jpg",
    "x.jpg TODO.txt",
    "X.jpg todo.txt",
    "1.jpg todo.txt",
  ] {
    expect recorded(planned, :run, now) is none
  }

  for now in ["1.jpg", "1.jpg todo.txt 1.xmp", "1.JPG todo.txt", planned] {
    expect recorded(planned, :undo, now) is none
  }
}
