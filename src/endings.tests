// Draws one picture whose files have many spellings in two folders, and judges its standard endings
// by the names alone.
import random
import ./pretend_disk { caseless, has_name, is_named_after }
import ./samples

const parts: List<Text> = ["JPG", "jpg", "JPEG", "Jpe", "TIF", "tiff", "TİF", "CR3"]

// What the name would be if no other file were in its way.
fn wished(name: Str) -> Text {
  var text = name.lower_ascii() + "."
  for (odd, usual) in [(".jpeg.", ".jpg."), (".jpe.", ".jpg."), (".tiff.", ".tif.")] {
    while text.contains(odd) { text = text.replace(odd, usual) }
  }

  text.trim_suffix(".")
}

fn kind(name: Str) -> Text { caseless(wished(name)).split('.').list()[1] }

fn draw_folder(edit rng: random.Rng) -> List<Text> {
  var all: List<Text> = ["x.NEF"]
  for _ in 0..rng.below(6) {
    var name = "x"
    for _ in 0..=rng.below(3) / 2 { name.add(".{parts[rng.below(parts.size)]}") }

    for one in [name, "{name}.XMP"] {
      if rng.below(3) != 0 and not has_name(all, one) { all.push(one) }
    }
  }

  all
}

fn renamed(folders: [List<Text>]) -> List<List<Text>> {
  listings = List.filled_by(folders.size, at => {
    samples.listing("{at}", folders[at].map(name => "{name},A,10:00").join(" "))
  })

  plan = samples.planned("x", listings, standard_extensions: true)
  List.filled_by(folders.size, at => pretend_disk.run(folders[at], plan.folders[at].steps))
}

test "endings are standard unless they clash, notes follow their image, and twice is like once" {
  var rng = random.new(each(0..500))
  folders = [draw_folder(edit rng), draw_folder(edit rng)]
  clashing = folders.flat_map(all => {
    all.filter(name => all.count(other => caseless(wished(other)) == caseless(wished(name))) > 1)
  })

  disk = renamed(folders)
  (before, after) = (folders[0] + folders[1], disk[0] + disk[1])
  for at, name in before {
    is_held = clashing.any(other => kind(other) == kind(name))
    expect after[at] == if is_held { name.lower_ascii() } else { wished(name) }
    for image, other in before {
      if is_named_after(name, other) { expect is_named_after(after[at], after[image]) }
    }
  }

  expect renamed(disk) == disk
}
