// Makes a whole shoot's plan, from its listings, its clock corrections and a template.
import json { Json }
import zone { LocalTime }
import ./bases
import ./names { FileName, folded, is_safe_base, key_of }
import ./pictures { File, Grouping, Listing, Membership, Picture, are_memberships_of }
import ./renames { Step, after, are_distinct, is_safe }
import ./templates { Facts, Template }
import ./timeline { Corrections, FirstNumber, Shot }

pub data Naming { template: Template, values: Map<Text, Text>, first_number: FirstNumber = 1 }

// A file as it's listed, before any renaming.
pub data Place is Json { folder: Text, name: Text }

// `base` is the new base name, and `time` is the corrected time.
pub data NamedPicture {
  number: Int,
  base: Text,
  camera: Text?,
  time: LocalTime?,
  files: List<Place>,
}

pub NamedPicture is Json { writes_null = true }

pub data FolderPlan { folder: Text, steps: List<Step> }

// `pictures` are in order, and `skipped` are the files that are in none.
pub data Plan { folders: List<FolderPlan>, pictures: List<NamedPicture>, skipped: List<Place> }

pub type PlanError = no_value(Place, placeholder: Text) | empty_name(Place) | long_name(Place)

pub fn make(listings: [Listing], corrections: Corrections, naming: Naming) -> Plan {
  claim if succeeds { result.folders.size == listings.size }
  claim if succeeds {
    every at in 0..listings.size { is_safe_for(listings[at], result.folders[at]) }
  }

  grouping = pictures.group(listings)
  (files_of, skipped) = places(listings, grouping)
  shots = timeline.arrange(grouping.pictures, corrections)
  counts = timeline.counts_of(shots, naming.first_number)
  wanted = wanted_bases(naming, grouping.pictures, files_of, shots, counts)
  given = bases.make_unique(wanted, reserved_bases(skipped))
  named = List.filled_by(shots.size, at => NamedPicture {
    number: counts[at][Int(templates.Counter.overall)].number,
    base: given[at].text,
    camera: grouping.pictures[shots[at].picture].camera,
    time: shots[at].time,
    files: files_of[shots[at].picture],
  })

  folders = plan_folders(listings, grouping, by_picture(given, shots))
  Plan { folders, pictures: named, skipped }
}

// These are just what `renames.undo_restores` needs.
spec fn is_safe_for(listing: Listing, plan: FolderPlan) -> Bool {
  plan.folder == listing.folder
    and are_distinct(names_in(listing))
    and is_safe(names_in(listing), plan.steps)
}

spec fn names_in(listing: Listing) -> [FileName] { listing.files.map(file => file.name) }

// Returns each picture's files, and those that are in none.
fn places(listings: [Listing], grouping: Grouping) -> (List<List<Place>>, List<Place>) {
  proved require grouping.is_of(listings)
  claim every index, listing in listings {
    every at, file in listing.files {
      if grouping.memberships[index][at] is none {
        any place in result.1 { place.name == file.name.text }
      }
    }
  }

  var files_of = List.filled(grouping.pictures.size, List<Place>()), skipped = List<Place>()
  for index, listing in listings {
    for at, membership in grouping.memberships[index] {
      place = Place { folder: listing.folder, name: listing.files[at].name.text }
      if membership is some(part) {
        files_of[part.picture].push(place)
      } else {
        skipped.push(place)
      }
    }
  }

  (files_of, skipped)
}

fn wanted_bases(
  naming: Naming,
  found: [Picture],
  files_of: [List<Place>],
  shots: [Shot],
  counts: [List<templates.Count>],
) -> List<Text> {
  claim if succeeds {
    result.size == shots.size and every base in result { is_safe_base(base) }
  }

  var wanted = List<Text>()
  for at, shot in shots {
    picture = found[shot.picture]
    facts = Facts {
      original: picture.base,
      camera: picture.camera,
      time: shot.time,
      counts: counts[at],
    }

    wanted.push(wanted_base(naming, facts, files_of[shot.picture][0]))
  }

  wanted
}

fn wanted_base(naming: Naming, facts: Facts, example: Place) -> Text {
  base = naming.template.render(naming.values, facts) catch templates.NoValue(missing) {
    fail PlanError.no_value(example, missing.placeholder)
  }

  if base == "" { fail PlanError.empty_name(example) }
  if base.size > names.max_name_size { fail PlanError.long_name(example) }
  base
}

// A picture mustn't take the base name of a file that stays, such as notes whose picture was
// deleted. Even if no name collided, those would then pass for its own.
fn reserved_bases(skipped: [Place]) -> Set<Text> {
  claim every place in skipped {
    every key: Text { result.has(key) or names.has_other_base(place.name, key) }
  }

  var reserved = Set.of(bases.device_names)
  for at, place in skipped {
    invariant every done in 0..at {
      every key: Text {
        reserved.has(key) or names.has_other_base(skipped[done].name, key)
      }
    }

    reserved.add(if names.split(place.name) is some(parts) { key_of(parts.base) } else { "" })
  }

  reserved
}

spec fn avoid_skipped(new_bases: [FileName], files: [File], memberships: [Membership?]) -> Bool {
  memberships.size == files.size and every at, file in files {
    if memberships[at] is none {
      every base in new_bases { names.has_other_base(file.name.text, base.key) }
    }
  }
}

spec fn are_new_bases(bases: [FileName]) -> Bool {
  are_distinct(bases) and every base in bases { is_safe_base(base.text) }
}

// Takes a base name for each shot, and returns one for each picture.
fn by_picture(given: [FileName], shots: [Shot]) -> List<FileName> {
  proved require timeline.has_each_once(shots, given.size) and are_new_bases(given)
  claim result.size == given.size and are_new_bases(result)
  claim every base in result { given.has(base) }
  claim every at, shot in shots { result[shot.picture] == given[at] }

  var new_bases = List.filled(given.size, FileName(""))
  for at, shot in shots {
    invariant every done in 0..at { new_bases[shots[done].picture] == given[done] }

    new_bases[shot.picture] = given[at]
  }

  new_bases
}

fn plan_folders(
  listings: [Listing],
  grouping: Grouping,
  new_bases: [FileName],
) -> List<FolderPlan> {
  proved require grouping.is_of(listings)
  proved require new_bases.size == grouping.pictures.size and are_new_bases(new_bases)
  proved require every at, listing in listings {
    avoid_skipped(new_bases, listing.files, grouping.memberships[at])
  }

  claim if succeeds { result.size == listings.size }
  claim if succeeds {
    every at, listing in listings {
      is_safe_for(listing, result[at])
        and are_renamed(
          listing.files,
          after(names_in(listing), result[at].steps),
          grouping.memberships[at],
          new_bases,
        )
    }
  }

  var folders = List<FolderPlan>()
  for at, listing in listings {
    invariant folders.size == at
    invariant every done in 0..at {
      is_safe_for(listings[done], folders[done])
        and are_renamed(
          listings[done].files,
          after(names_in(listings[done]), folders[done].steps),
          grouping.memberships[done],
          new_bases,
        )
    }

    wanted = wanted_names(listing, grouping.memberships[at], new_bases)
    proof new_names_differ(listing, wanted, grouping.memberships[at], grouping.pictures, new_bases)
    folders.push(plan_folder(listing, wanted))
  }

  folders
}

// Each of a picture's files has that picture's base name, and other files keep their names.
spec fn are_renamed(
  files: [File],
  new_names: [FileName],
  memberships: [Membership?],
  new_bases: [FileName],
) -> Bool {
  new_names.size == files.size and memberships.size == files.size and every at in 0..files.size {
    if memberships[at] is some(part) {
      part.picture < new_bases.size
        and new_names[at].text == new_bases[part.picture].text + part.ending
    } else {
      new_names[at] == files[at].name
    }
  }
}

fn wanted_names(
  listing: Listing,
  memberships: [Membership?],
  new_bases: [FileName],
) -> List<FileName> {
  require memberships.size == listing.files.size
  claim if succeeds { are_renamed(listing.files, result, memberships, new_bases) }

  var wanted = List<FileName>()
  for at, file in listing.files {
    invariant are_renamed(listing.files[..at], wanted, memberships[..at], new_bases)

    if memberships[at] is some(part) {
      name = new_bases[part.picture].text + part.ending
      if name.size > names.max_name_size {
        fail PlanError.long_name(Place { folder: listing.folder, name: file.name.text })
      }

      wanted.push(FileName(name))
    } else {
      wanted.push(file.name)
    }
  }

  wanted
}

fn plan_folder(listing: Listing, wanted: [FileName]) -> FolderPlan {
  proved require wanted.size == listing.files.size and are_distinct(wanted)
  claim is_safe_for(listing, result) and after(names_in(listing), result.steps) == wanted

  steps = renames.plan(listing.files.map(file => file.name), wanted) else names_collided()
  FolderPlan { folder: listing.folder, steps }
}

// A caller has to prove that it never gets here.
fn names_collided() -> never {
  proved require false

  panic("two names collided")
}

// Two pictures' files get different bases. One picture's had the same base, so their endings
// differ.
proof fn new_names_differ(
  listing: Listing,
  new_names: [FileName],
  memberships: [Membership?],
  found: [Picture],
  new_bases: [FileName],
) {
  require are_memberships_of(memberships, listing.files, found), are_new_bases(new_bases)
  require are_renamed(listing.files, new_names, memberships, new_bases)
  require avoid_skipped(new_bases, listing.files, memberships)
  claim are_distinct(new_names)

  prove every i in 0..new_names.size {
    every j in 0..new_names.size {
      if new_names[i].key == new_names[j].key { i == j }
    }
  } by {
    (one, other) = (listing.files[i].name, listing.files[j].name)
    if memberships[i] is some(a) and names.parts_of(one.text) is some(x) {
      if memberships[j] is some(b) and names.parts_of(other.text) is some(y) {
        names.parts_collide(
          new_bases[a.picture].text,
          a.ending,
          new_bases[b.picture].text,
          b.ending,
        )
        prove a.picture == b.picture
        names.key_splits_at_ending(x.base, x.ending)
        names.key_splits_at_ending(y.base, y.ending)
        prove one.key == other.key
      } else {
        names.other_bases_never_collide(new_bases[a.picture].text, one.text, a.ending, other.text)
      }
    } else if memberships[j] is some(b) {
      names.other_bases_never_collide(new_bases[b.picture].text, other.text, b.ending, one.text)
    }
  }
}
