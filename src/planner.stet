// Makes a whole shoot's plan, from its listings, its clock corrections and a template.
import json { Json }
import zone { LocalTime }
import ./bases
import ./names { FileName, key_of }
import ./pictures { Grouping, Listing, Membership }
import ./renames { Step, after, are_distinct, is_safe }
import ./templates { Facts, Template }
import ./timeline { Corrections, FirstNumber, Shot }

pub data Naming { template: Template, values: Map<Text, Text>, first_number: FirstNumber = 1 }

// A file as it's listed, before any renaming.
pub data Place is Json { folder: Text, name: Text }

// `base` is the new base name, and `time` is the corrected time.
pub data NamedPicture {
  number: Int,
  base: Text,
  camera: Text?,
  time: LocalTime?,
  files: List<Place>,
}

pub NamedPicture is Json { writes_null = true }

pub data FolderPlan { folder: Text, steps: List<Step> }

// `pictures` are in order, and `skipped` are the files that are in none.
pub data Plan { folders: List<FolderPlan>, pictures: List<NamedPicture>, skipped: List<Place> }

pub type PlanError = no_value(Place, placeholder: Text) | empty_name(Place) | long_name(Place)

pub fn make(listings: [Listing], corrections: Corrections, naming: Naming) -> Plan {
  claim if succeeds { result.folders.size == listings.size }
  claim if succeeds {
    every at in 0..listings.size { is_safe_for(listings[at], result.folders[at]) }
  }

  grouping = pictures.group(listings)
  (files_of, skipped) = places(listings, grouping)
  shots = timeline.in_order(timeline.shots_of(grouping.pictures, corrections))
  counts = timeline.counts_of(shots, naming.first_number)

  wanted = List.filled_by(shots.size, at => {
    picture = grouping.pictures[shots[at].picture]
    facts = Facts {
      original: picture.base,
      camera: picture.camera,
      time: shots[at].time,
      counts: counts[at],
    }

    wanted_base(naming, facts, files_of[shots[at].picture][0])
  })

  var named = List<NamedPicture>(), new_bases = List.filled(shots.size, Text(""))
  for at, base in bases.make_unique(wanted, reserved_bases(skipped)) {
    Shot { picture, time, .. } = shots[at]
    new_bases[picture] = base.text
    named.push(NamedPicture {
      number: counts[at][Int(templates.Counter.overall)].number,
      base: base.text,
      camera: grouping.pictures[picture].camera,
      time,
      files: files_of[picture],
    })
  }

  var folders = List<FolderPlan>()
  for at, listing in listings {
    invariant folders.size == at

    folders.push(plan_folder(listing, grouping.memberships[at], new_bases))
  }

  Plan { folders, pictures: named, skipped }
}

// These are just what `renames.undo_restores` needs.
spec fn is_safe_for(listing: Listing, plan: FolderPlan) -> Bool {
  plan.folder == listing.folder
    and are_distinct(names_in(listing))
    and is_safe(names_in(listing), plan.steps)
}

spec fn names_in(listing: Listing) -> [FileName] { listing.files.map(file => file.name) }

// Returns each picture's files, and those that are in none.
fn places(listings: [Listing], grouping: Grouping) -> (List<List<Place>>, List<Place>) {
  var files_of = List.filled(grouping.pictures.size, List<Place>()), skipped = List<Place>()
  for index, listing in listings {
    for at, membership in grouping.memberships[index] {
      place = Place { folder: listing.folder, name: listing.files[at].name.text }
      if membership is some(part) {
        files_of[part.picture].push(place)
      } else {
        skipped.push(place)
      }
    }
  }

  (files_of, skipped)
}

fn wanted_base(naming: Naming, facts: Facts, example: Place) -> Text {
  base = naming.template.render(naming.values, facts) catch templates.NoValue(missing) {
    fail PlanError.no_value(example, missing.placeholder)
  }

  if base == "" { fail PlanError.empty_name(example) }
  if base.size > names.max_name_size { fail PlanError.long_name(example) }
  base
}

// A picture mustn't take the base name of a file that stays, such as notes whose picture was
// deleted. Even if no name collided, those would then pass for its own.
fn reserved_bases(skipped: [Place]) -> Set<Text> {
  Set.of(
    bases.device_names + skipped.filter_map(place => key_of((try names.split(place.name)).base))
  )
}

fn plan_folder(listing: Listing, memberships: [Membership?], new_bases: [Text]) -> FolderPlan {
  require memberships.size == listing.files.size
  claim if succeeds { is_safe_for(listing, result) }

  // Each of a picture's files ends up with that picture's base name, and other files keep theirs.
  claim if succeeds {
    every at, file in after(names_in(listing), result.steps) {
      if memberships[at] is some(part) {
        file.text == new_bases[part.picture] + part.ending
      } else {
        file == listing.files[at].name
      }
    }
  }

  var wanted = List<FileName>()
  for at, file in listing.files {
    invariant wanted.size == at
    invariant every done in 0..at {
      if memberships[done] is some(part) {
        part.picture < new_bases.size and wanted[done].text == new_bases[part.picture] + part.ending
      } else {
        wanted[done] == listing.files[done].name
      }
    }

    if memberships[at] is some(part) {
      name = new_bases[part.picture] + part.ending
      if name.size > names.max_name_size {
        fail PlanError.long_name(Place { folder: listing.folder, name: file.name.text })
      }

      wanted.push(FileName(name))
    } else {
      wanted.push(file.name)
    }
  }

  steps = renames.plan(listing.files.map(file => file.name), wanted)
    else panic("a listing was checked when it was saved, and each picture has its own base name")
  FolderPlan { folder: listing.folder, steps }
}
