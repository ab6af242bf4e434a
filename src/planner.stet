// Makes a whole shoot's plan, from its listings, its clock corrections and a template. It finds the
// pictures, sets aside those that are kept, names the rest, and then orders each folder's steps.
import zone { LocalTime }
import ./bases
import ./checked_listings { File, Listing }
import ./endings { Endings }
import ./keeping { Division, Fate }
import ./names { FileName, folded, is_safe_base, key_of, texts_of }
import ./pictures { Grouping, Membership, Picture, are_memberships_of }
import ./renames { after, are_distinct, is_safe, never_collide }
import ./saved_plans { FolderPlan, NamedPicture, Place, Plan }
import ./series { Series }
import ./templates { Facts, Template }
import ./timeline { Corrections, Shot }
import ./trades

part specs/planner, lemmas/planner

// How pictures get their numbers and base names. `standard_extensions` is kept out of this so that
// `name_pictures` can't see it, which is how that's proved to change only the steps.
pub data Naming { template: Template, values: Map<Text, Text>, first_number: Int = 1 }

// `cameras` are those of all the shoot's pictures, including the kept ones.
pub data Draft { plan: Plan, cameras: List<Text> }

pub type PlanError =
  | no_value(Place, placeholder: Text)
  | empty_name(Place)
  | long_name(Place)
  | number_used(next_number: Int)

// `series` is empty for a plan that doesn't keep names.
pub fn make(
  listings: [Listing],
  corrections: Corrections,
  naming: Naming,
  series: Series,
  standard_extensions: Bool = false,
) -> Draft {
  spec found = keeping.divide(pictures.group(listings), series, listings)
  claim if succeeds { result.plan.folders.size == listings.size }
  claim if succeeds {
    every at in 0..listings.size { is_safe_for(listings[at], result.plan.folders[at]) }
  }

  // No step renames a subfolder, or renames anything onto its name.
  claim if succeeds {
    every at in 0..listings.size { spares_subfolders(listings[at], result.plan.folders[at]) }
  }

  // No two pictures have one base name, and none has that of a file that stays.
  claim if succeeds { has_unique_bases(result.plan) }

  // Numbers follow the corrected times, with none skipped or repeated.
  claim if succeeds { is_numbered_from(result.plan, naming.first_number) }

  // A base name is what the template gives for that number and time, with perhaps a -2 or the like.
  claim if succeeds {
    every picture in result.plan.pictures { is_named_by(picture, naming) }
  }

  // `pictures` has each picture once, and agrees with the names that the steps give.
  claim if succeeds {
    timeline.arrange(found.fresh.pictures, corrections) returns shots
      and describes(
        result.plan,
        listings,
        found,
        corrections,
        shots,
        Endings(standard_extensions, found.fresh.memberships),
      )
  }

  // No step touches a file of a picture whose base name the series gave.
  claim if succeeds {
    every at in 0..listings.size {
      spares_kept(
        listings[at],
        result.plan.folders[at],
        found.all.memberships[at],
        found.all.pictures,
        series,
      )
    }
  }

  // No picture gets a base name or a number that the series has used.
  claim if succeeds {
    every picture in result.plan.pictures {
      series.lacks(folded(picture.base))
        and every earlier in series.given { earlier.number < picture.number }
    }
  }

  // Only the steps depend on `standard_extensions`.
  claim if succeeds {
    name_pictures(listings, found, corrections, naming, series) returns named
      and result.plan.pictures == named.pictures
      and result.plan.skipped == named.skipped
      and result.plan.kept == named.kept
  }

  if series.next_number() is some(next) and naming.first_number < next {
    fail PlanError.number_used(next)
  }

  division = keeping.divide(pictures.group(listings), series, listings)
  named = name_pictures(listings, division, corrections, naming, series)
  new_endings = Endings(standard_extensions, division.fresh.memberships)
  folders = plan_folders(listings, division.fresh, named.new_bases, new_endings)
  cameras = division.all.pictures.filter_map(picture => picture.camera)
  plan = Plan { folders, pictures: named.pictures, skipped: named.skipped, kept: named.kept }
  Draft { plan, cameras }
}

// The first three are as a plan shows them. `new_bases` has the same base names as `pictures`, but
// in the order of the fresh pictures.
data Named {
  pictures: List<NamedPicture>,
  skipped: List<Place>,
  kept: List<Place>,
  new_bases: List<FileName>,
}

fn name_pictures(
  listings: [Listing],
  division: Division,
  corrections: Corrections,
  naming: Naming,
  series: Series,
) -> Named {
  proved require division.all.is_of(listings) and division.fresh.is_of(listings)

  grouping = division.fresh
  Places { files_of, skipped, kept } = places(listings, division)
  order = timeline.arrange(grouping.pictures, corrections)
  counts = timeline.counts_of(order, naming.first_number, series)
  wanted = wanted_bases(naming, grouping.pictures, files_of, order, counts)
  given = unique_bases(wanted, skipped + kept, series)
  named = List.filled_by(order.size, at => NamedPicture {
    number: counts[at][Int(templates.Counter.overall)].number,
    base: given[at].text,
    camera: grouping.pictures[order[at].picture].camera,
    time: order[at].time,
    files: files_of[order[at].picture],
  })

  Named { pictures: named, skipped, kept, new_bases: by_picture(given, order) }
}

// `files_of` has each fresh picture's.
data Places { files_of: List<List<Place>>, skipped: List<Place> = [], kept: List<Place> = [] }

fn places(listings: [Listing], division: Division) -> Places {
  proved require division.all.is_of(listings) and division.fresh.is_of(listings)
  claim every index, listing in listings {
    every at, file in listing.files {
      if division.fresh.memberships[index][at] is none {
        any place in result.skipped + result.kept { place.name == file.name.text }
      }
    }
  }

  claim result.files_of.size == division.fresh.pictures.size
  claim every picture, files in result.files_of {
    are_places_of(files, listings, division, :named(picture))
  }

  claim are_places_of(result.skipped, listings, division, :skipped)
  claim are_places_of(result.kept, listings, division, :kept)

  var found = Places { files_of: List.filled(division.fresh.pictures.size, List<Place>()) }
  for index, listing in listings {
    invariant found.are_sorted_out(listings, division)

    for at, file in listing.files {
      invariant every done in 0..index {
        every i, other in listings[done].files {
          found.has(division.fate_of(done, i), listings[done], other)
        }
      }

      invariant every done in 0..at {
        found.has(division.fate_of(index, done), listing, listing.files[done])
      }

      place = Place { folder: listing.folder, name: file.name.text }
      match division.fate_of(index, at) {
        :named(picture) => found.files_of[picture].push(place)
        :kept => found.kept.push(place)
        :skipped => found.skipped.push(place)
      }
    }
  }

  found
}

fn wanted_bases(
  naming: Naming,
  found: [Picture],
  files_of: [List<Place>],
  shots: [Shot],
  counts: [List<templates.Count>],
) -> List<Text> {
  proved require every at, its in counts { timeline.has_number(its, naming.first_number + at) }
  claim if succeeds {
    result.size == shots.size and every at, base in result {
      is_safe_base(base) and naming.gives(base, naming.first_number + at, shots[at].time)
    }
  }

  var wanted = List<Text>()
  for at, shot in shots {
    picture = found[shot.picture]
    facts = Facts {
      original: picture.base,
      camera: picture.camera,
      time: shot.time,
      counts: counts[at],
    }

    wanted.push(wanted_base(naming, facts, files_of[shot.picture][0]))
  }

  wanted
}

fn wanted_base(naming: Naming, facts: Facts, example: Place) -> Text {
  base = naming.template.render(naming.values, facts) catch templates.NoValue(missing) {
    fail PlanError.no_value(example, missing.placeholder)
  }

  if base == "" { fail PlanError.empty_name(example) }
  if base.size > names.max_name_size { fail PlanError.long_name(example) }
  base
}

fn unique_bases(wanted: [Text], staying: [Place], series: Series) -> List<FileName> {
  proved require every base in wanted { is_safe_base(base) }
  claim result.size == wanted.size and are_new_bases(result)
  claim every base in result { series.lacks(base.key) }
  claim every at, base in result { bases.is_version_of(base.text, wanted[at]) }
  claim every base in result {
    every place in staying { names.has_other_base(place.name, base.key) }
  }

  bases.make_unique(wanted, reserved_bases(staying), series)
}

// A picture mustn't take what comes before the first dot of a file that stays, such as notes whose
// picture was deleted. Even if no name collided, those would then pass for its own.
fn reserved_bases(staying: [Place]) -> Set<Text> {
  claim every place in staying {
    every key: Text { result.has(key) or names.has_other_base(place.name, key) }
  }

  var reserved = Set.of(bases.device_names)
  for at, place in staying {
    invariant every done in 0..at {
      every key: Text {
        reserved.has(key) or names.has_other_base(staying[done].name, key)
      }
    }

    (front, rest) = place.name.cut('.')
    if rest is not none { reserved.add(key_of(front)) }
  }

  reserved
}

// Takes a base name for each shot, and returns one for each picture.
fn by_picture(given: [FileName], shots: [Shot]) -> List<FileName> {
  proved require timeline.has_each_once(shots, given.size) and are_new_bases(given)
  claim result.size == given.size and are_new_bases(result)
  claim every base in result { given.has(base) }
  claim every at, shot in shots { result[shot.picture] == given[at] }

  var new_bases = List.filled(given.size, FileName(""))
  for at, shot in shots {
    invariant every done in 0..at { new_bases[shots[done].picture] == given[done] }

    new_bases[shot.picture] = given[at]
  }

  new_bases
}

fn plan_folders(
  listings: [Listing],
  grouping: Grouping,
  new_bases: [FileName],
  new_endings: Endings,
) -> List<FolderPlan> {
  proved require grouping.is_of(listings)
  proved require new_bases.size == grouping.pictures.size and are_new_bases(new_bases)
  proved require every at, listing in listings {
    avoid_staying(new_bases, listing.files, grouping.memberships[at])
      and new_endings.covers(grouping.memberships[at])
  }

  claim if succeeds { result.size == listings.size }
  claim if succeeds {
    every at, listing in listings {
      is_safe_for(listing, result[at])
        and spares_subfolders(listing, result[at])
        and spares_staying(listing, result[at], grouping.memberships[at])
        and are_renamed(
          listing.files,
          after(names_in(listing), result[at].steps),
          grouping.memberships[at],
          new_bases,
          new_endings,
        )
    }
  }

  var folders = List<FolderPlan>()
  for at, listing in listings {
    invariant folders.size == at

    wanted = wanted_names(listing, grouping.memberships[at], new_bases, new_endings)
    proof new_names_differ(
      listing,
      wanted,
      grouping.memberships[at],
      grouping.pictures,
      new_bases,
      new_endings,
    )
    folders.push(plan_folder(listing, wanted))
  }

  folders
}

fn wanted_names(
  listing: Listing,
  memberships: [Membership?],
  new_bases: [FileName],
  new_endings: Endings,
) -> List<FileName> {
  require memberships.size == listing.files.size
  claim if succeeds {
    are_renamed(listing.files, texts_of(result), memberships, new_bases, new_endings)
  }

  var wanted = List<FileName>()
  for at, file in listing.files {
    if memberships[at] is some(part) {
      name = new_bases[part.picture].text + new_endings.of(part)
      if name.size > names.max_name_size {
        fail PlanError.long_name(Place { folder: listing.folder, name: file.name.text })
      }

      wanted.push(FileName(name))
    } else {
      wanted.push(file.name)
    }
  }

  wanted
}

fn plan_folder(listing: Listing, wanted: [FileName]) -> FolderPlan {
  proved require wanted.size == listing.files.size and are_distinct(wanted)
  claim is_safe_for(listing, result) and after(names_in(listing), result.steps) == texts_of(wanted)
  claim every at, file in listing.files {
    if file.name.text == wanted[at].text { renames.leave_alone(result.steps, file.name.key) }
  }

  steps = renames.plan(listing.files.map(file => file.name), wanted) else names_collided()
  FolderPlan { folder: listing.folder, steps, traded: trades.traded_among(listing.files, wanted) }
}

// A caller has to prove that it never gets here.
fn names_collided() -> never {
  proved require false

  panic("two names collided")
}
