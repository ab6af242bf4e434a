// Programs keep their notes on a file under its whole name and one more extension. This draws such
// folders, and judges each plan by the names alone, without asking what a base name is.
import ./pretend_disk { caseless, has_name, is_named_after }
import ./samples { listing, planned }

type Pick = Int where 0 <= it <= 7

const stems: [Str; 8] = ["1", "2", "3", "1.5", "é", "É.2", "e\u{301}.2", "2-2"]
const extensions: [Str; 8] = [".jpg", ".CR3", ".mov", ".MOV", ".xmp", ".k25", ".bak", ".é"]

// Each file is named after an earlier one, or else after a stem.
data Drawn { parent: Pick?, stem: Pick, extension: Pick }

fn is_image(name: Str) -> Bool { name.ends_with(".jpg") or name.ends_with(".CR3") }

fn names_of(drawn: [Drawn]) -> List<Text> {
  var all = List<Text>()
  for Drawn { parent, stem, extension } in drawn.first_items(30) {
    front: Text = if parent is some(at) and at < all.size { all[at] } else { stems[stem] }
    name = front + extensions[extension]
    if not has_name(all, name) { all.push(name) }
  }

  all
}

test "a plan neither parts a file from its notes, nor gives it another's" (drawn: List<Drawn>) {
  before = names_of(drawn)
  plan = planned(each(`{counter:1}`, `{original}`, "2"), [listing("a", before.join(" "))])
  after = pretend_disk.run(before, plan.folders[0].steps)
  for notes, name in before {
    for file, other in before {
      // An image is a picture in its own right, and may have a better claim to the notes.
      if before.any(one => is_image(one) and is_named_after(one, other)) { continue }
      if is_named_after(name, other) { expect is_named_after(after[notes], after[file]) }
    }

    if after[notes] == name {
      for file, other in before {
        if is_named_after(name, after[file]) { expect is_named_after(name, other) }
      }
    }
  }
}

test "a subfolder is left alone, and the pictures are as they'd be without it" (
  drawn: List<Drawn>,
  marks: List<Pick>,
) {
  all = names_of(drawn)
  subfolders = marks.filter_map(at => copy all.get(at))
  pattern = each(`{counter:1}`, `{original}`, "2")
  marked = all.map(name => if subfolders.has(name) { "{name}/" } else { name })
  files = all.filter(name => not subfolders.has(name))
  plan = planned(pattern, [listing("a", marked.join(" "))])
  without = planned(pattern, [listing("a", files.join(" "))])
  expect plan.pictures.map(it => it.files) == without.pictures.map(it => it.files)

  for name in subfolders {
    expect plan.skipped.any(place => place.name == name)
    for step in plan.folders[0].steps {
      expect caseless(step.from) != caseless(name) and caseless(step.to) != caseless(name)
    }
  }
}
