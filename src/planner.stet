// Makes a whole shoot's plan, from its listings, its clock corrections and a template.
import json { Json }
import zone { LocalTime }
import ./bases
import ./names { FileName, folded, is_safe_base, key_of, texts_of }
import ./pictures { File, Grouping, Listing, Membership, Picture, are_memberships_of }
import ./renames { Step, after, are_distinct, is_safe, never_collide }
import ./series { Series }
import ./templates { Facts, Template }
import ./timeline { Corrections, Shot }

pub data Naming { template: Template, values: Map<Text, Text>, first_number: Int = 1 }

// A file as it's listed, before any renaming.
pub data Place is Json { folder: Text, name: Text }

// `base` is the new base name, and `time` is the corrected time.
pub data NamedPicture {
  number: Int,
  base: Text,
  camera: Text?,
  time: LocalTime?,
  files: List<Place>,
}

pub NamedPicture is Json { writes_null = true }

pub data FolderPlan { folder: Text, steps: List<Step> }

// `pictures` are in order, and `skipped` are the files that are in none.
pub data Plan { folders: List<FolderPlan>, pictures: List<NamedPicture>, skipped: List<Place> }

pub type PlanError =
  | no_value(Place, placeholder: Text)
  | empty_name(Place)
  | long_name(Place)
  | number_used(next_number: Int)

// `series` is empty for a plan that doesn't keep names.
pub fn make(listings: [Listing], corrections: Corrections, naming: Naming, series: Series) -> Plan {
  spec found = pictures.group(listings)
  claim if succeeds { result.folders.size == listings.size }
  claim if succeeds {
    every at in 0..listings.size { is_safe_for(listings[at], result.folders[at]) }
  }

  // No step renames a subfolder, or renames anything onto its name.
  claim if succeeds {
    every at in 0..listings.size { spares_subfolders(listings[at], result.folders[at]) }
  }

  // No two pictures have one base name, and none has that of a skipped file.
  claim if succeeds { result.has_unique_bases() }

  // Numbers follow the corrected times, with none skipped or repeated.
  claim if succeeds { result.is_numbered_from(naming.first_number) }

  // A base name is what the template gives for that number and time, with perhaps a -2 or the like.
  claim if succeeds {
    every picture in result.pictures { picture.is_named_by(naming) }
  }

  // `pictures` has each picture once, and agrees with the names that the steps give.
  claim if succeeds {
    timeline.arrange(found.pictures, corrections) returns shots
      and result.describes(listings, found, corrections, shots)
  }

  if series.next_number() is some(next) and naming.first_number < next {
    fail PlanError.number_used(next)
  }

  grouping = pictures.group(listings)
  (files_of, skipped) = places(listings, grouping)
  order = timeline.arrange(grouping.pictures, corrections)
  counts = timeline.counts_of(order, naming.first_number, series)
  wanted = wanted_bases(naming, grouping.pictures, files_of, order, counts)
  given = unique_bases(wanted, skipped, series)
  named = List.filled_by(order.size, at => NamedPicture {
    number: counts[at][Int(templates.Counter.overall)].number,
    base: given[at].text,
    camera: grouping.pictures[order[at].picture].camera,
    time: order[at].time,
    files: files_of[order[at].picture],
  })

  folders = plan_folders(listings, grouping, by_picture(given, order))
  Plan { folders, pictures: named, skipped }
}

spec fn Plan.has_unique_bases(self) -> Bool {
  @pictures.all_distinct(picture => folded(picture.base)) and every picture in @pictures {
    is_safe_base(picture.base)
      and every place in @skipped { names.has_other_base(place.name, folded(picture.base)) }
  }
}

spec fn Plan.is_numbered_from(self, first: Int) -> Bool {
  every at, picture in @pictures {
    picture.number == first + at
      and every earlier in 0..at { timeline.may_precede(@pictures[earlier].time, picture.time) }
  }
}

spec fn NamedPicture.is_named_by(self, naming: Naming) -> Bool {
  any wanted: Text {
    bases.is_version_of(@base, wanted) and naming.gives(wanted, @number, @time)
  }
}

spec fn Naming.gives(self, base: Str, number: Int, time: LocalTime?) -> Bool {
  opaque

  any facts: Facts {
    timeline.has_number(facts.counts, number)
      and facts.time == time
      and @template.render(@values, facts) returns text
      and text == base
  }
}

// `shots` only says which of the grouping's pictures each of the plan's is.
spec fn Plan.describes(
  self,
  listings: [Listing],
  grouping: Grouping,
  corrections: Corrections,
  shots: [Shot],
) -> Bool {
  timeline.has_each_once(shots, grouping.pictures.size)
    and @pictures.size == shots.size
    and are_places_of(@skipped, listings, grouping, none)
    and (every at, picture in @pictures {
      grouping.pictures.get(shots[at].picture) is some(source)
        and picture.camera == source.camera
        and timeline.is_corrected(picture.time, source, corrections)
        and are_places_of(picture.files, listings, grouping, shots[at].picture)
    })
    and @folders.size == listings.size
    and grouping.memberships.size == listings.size
    and every index, listing in listings {
      have_names_of(
        @pictures,
        shots,
        listing.files,
        after(names_in(listing), @folders[index].steps),
        grouping.memberships[index],
      )
    }
}

// Each of a picture's files ends up with its `base` and their own ending. The rest stay as they
// are.
spec fn have_names_of(
  named: [NamedPicture],
  shots: [Shot],
  files: [File],
  new_names: [Text],
  memberships: [Membership?],
) -> Bool {
  named.size == shots.size
    and new_names.size == files.size
    and memberships.size == files.size
    and every at, file in files {
      if memberships[at] is some(part) {
        names.has_ending(file.name.text, part.ending) and every rank, shot in shots {
          if shot.picture == part.picture { new_names[at] == named[rank].base + part.ending }
        }
      } else {
        new_names[at] == file.name.text
      }
    }
}

spec fn Place.is_of(self, listing: Listing, file: File) -> Bool {
  @folder == listing.folder and @name == file.name.text
}

// It's where a file of this picture is listed, or with none, a file that's in no picture.
spec fn Place.belongs_to(self, listings: [Listing], grouping: Grouping, picture: Int?) -> Bool {
  any index, listing in listings {
    any at, file in listing.files {
      grouping.picture_of(index, at) == picture and @is_of(listing, file)
    }
  }
}

// These are all of those files, and no others.
spec fn are_places_of(
  places: [Place],
  listings: [Listing],
  grouping: Grouping,
  picture: Int?,
) -> Bool {
  opaque

  (every place in places { place.belongs_to(listings, grouping, picture) })
    and every index, listing in listings {
      every at, file in listing.files {
        if grouping.picture_of(index, at) == picture {
          any place in places { place.is_of(listing, file) }
        }
      }
    }
}

// These are just what `renames.undo_restores` needs.
spec fn is_safe_for(listing: Listing, plan: FolderPlan) -> Bool {
  plan.folder == listing.folder
    and never_collide(names_in(listing))
    and is_safe(names_in(listing), plan.steps)
}

spec fn spares_subfolders(listing: Listing, plan: FolderPlan) -> Bool {
  every file in listing.files {
    if file.is_folder { renames.leave_alone(plan.steps, file.name.key) }
  }
}

spec fn names_in(listing: Listing) -> [Text] { listing.files.map(file => file.name.text) }

// Returns each picture's files, and those that are in none.
fn places(listings: [Listing], grouping: Grouping) -> (List<List<Place>>, List<Place>) {
  proved require grouping.is_of(listings)
  claim every index, listing in listings {
    every at, file in listing.files {
      if grouping.memberships[index][at] is none {
        any place in result.1 { place.name == file.name.text }
      }
    }
  }

  claim result.0.size == grouping.pictures.size
  claim every picture, files in result.0 { are_places_of(files, listings, grouping, picture) }
  claim are_places_of(result.1, listings, grouping, none)

  var files_of = List.filled(grouping.pictures.size, List<Place>()), skipped = List<Place>()
  for index, listing in listings {
    invariant are_sorted_out(files_of, skipped, listings, grouping)

    for at, file in listing.files {
      invariant every done in 0..index {
        every i, other in listings[done].files {
          is_recorded(files_of, skipped, grouping.picture_of(done, i), listings[done], other)
        }
      }

      invariant every done in 0..at {
        is_recorded(
          files_of,
          skipped,
          grouping.picture_of(index, done),
          listing,
          listing.files[done],
        )
      }

      place = Place { folder: listing.folder, name: file.name.text }
      prove place.belongs_to(listings, grouping, grouping.picture_of(index, at))
      if grouping.memberships[index][at] is some(part) {
        files_of[part.picture].push(place)
      } else {
        skipped.push(place)
      }
    }
  }

  (files_of, skipped)
}

spec fn are_sorted_out(
  files_of: [List<Place>],
  skipped: [Place],
  listings: [Listing],
  grouping: Grouping,
) -> Bool {
  files_of.size == grouping.pictures.size
    and (every place in skipped { place.belongs_to(listings, grouping, none) })
    and every picture, files in files_of {
      every place in files { place.belongs_to(listings, grouping, picture) }
    }
}

spec fn is_recorded(
  files_of: [List<Place>],
  skipped: [Place],
  picture: Int?,
  listing: Listing,
  file: File,
) -> Bool {
  if picture is some(at) {
    0 <= at < files_of.size and any place in files_of[at] { place.is_of(listing, file) }
  } else {
    any place in skipped { place.is_of(listing, file) }
  }
}

fn wanted_bases(
  naming: Naming,
  found: [Picture],
  files_of: [List<Place>],
  shots: [Shot],
  counts: [List<templates.Count>],
) -> List<Text> {
  proved require every at, its in counts { timeline.has_number(its, naming.first_number + at) }
  claim if succeeds {
    result.size == shots.size and every at, base in result {
      is_safe_base(base) and naming.gives(base, naming.first_number + at, shots[at].time)
    }
  }

  var wanted = List<Text>()
  for at, shot in shots {
    picture = found[shot.picture]
    facts = Facts {
      original: picture.base,
      camera: picture.camera,
      time: shot.time,
      counts: counts[at],
    }

    wanted.push(wanted_base(naming, facts, files_of[shot.picture][0]))
  }

  wanted
}

fn wanted_base(naming: Naming, facts: Facts, example: Place) -> Text {
  base = naming.template.render(naming.values, facts) catch templates.NoValue(missing) {
    fail PlanError.no_value(example, missing.placeholder)
  }

  if base == "" { fail PlanError.empty_name(example) }
  if base.size > names.max_name_size { fail PlanError.long_name(example) }
  base
}

fn unique_bases(wanted: [Text], skipped: [Place], series: Series) -> List<FileName> {
  proved require every base in wanted { is_safe_base(base) }
  claim result.size == wanted.size and are_new_bases(result)
  claim every at, base in result { bases.is_version_of(base.text, wanted[at]) }
  claim every base in result {
    every place in skipped { names.has_other_base(place.name, base.key) }
  }

  bases.make_unique(wanted, reserved_bases(skipped), series)
}

// A picture mustn't take what comes before the first dot of a file that stays, such as notes whose
// picture was deleted. Even if no name collided, those would then pass for its own.
fn reserved_bases(skipped: [Place]) -> Set<Text> {
  claim every place in skipped {
    every key: Text { result.has(key) or names.has_other_base(place.name, key) }
  }

  var reserved = Set.of(bases.device_names)
  for at, place in skipped {
    invariant every done in 0..at {
      every key: Text {
        reserved.has(key) or names.has_other_base(skipped[done].name, key)
      }
    }

    (front, rest) = place.name.cut('.')
    if rest is not none { reserved.add(key_of(front)) }
  }

  reserved
}

spec fn avoid_skipped(new_bases: [FileName], files: [File], memberships: [Membership?]) -> Bool {
  memberships.size == files.size and every at, file in files {
    if memberships[at] is none {
      every base in new_bases { names.has_other_base(file.name.text, base.key) }
    }
  }
}

spec fn are_new_bases(bases: [FileName]) -> Bool {
  are_distinct(bases) and every base in bases { is_safe_base(base.text) }
}

// Takes a base name for each shot, and returns one for each picture.
fn by_picture(given: [FileName], shots: [Shot]) -> List<FileName> {
  proved require timeline.has_each_once(shots, given.size) and are_new_bases(given)
  claim result.size == given.size and are_new_bases(result)
  claim every base in result { given.has(base) }
  claim every at, shot in shots { result[shot.picture] == given[at] }

  var new_bases = List.filled(given.size, FileName(""))
  for at, shot in shots {
    invariant every done in 0..at { new_bases[shots[done].picture] == given[done] }

    new_bases[shot.picture] = given[at]
  }

  new_bases
}

fn plan_folders(
  listings: [Listing],
  grouping: Grouping,
  new_bases: [FileName],
) -> List<FolderPlan> {
  proved require grouping.is_of(listings)
  proved require new_bases.size == grouping.pictures.size and are_new_bases(new_bases)
  proved require every at, listing in listings {
    avoid_skipped(new_bases, listing.files, grouping.memberships[at])
  }

  claim if succeeds { result.size == listings.size }
  claim if succeeds {
    every at, listing in listings {
      is_safe_for(listing, result[at])
        and spares_subfolders(listing, result[at])
        and are_renamed(
          listing.files,
          after(names_in(listing), result[at].steps),
          grouping.memberships[at],
          new_bases,
        )
    }
  }

  var folders = List<FolderPlan>()
  for at, listing in listings {
    invariant folders.size == at

    wanted = wanted_names(listing, grouping.memberships[at], new_bases)
    proof new_names_differ(listing, wanted, grouping.memberships[at], grouping.pictures, new_bases)
    folders.push(plan_folder(listing, wanted))
  }

  folders
}

// Each of a picture's files has that picture's base name, and other files keep their names.
spec fn are_renamed(
  files: [File],
  new_names: [Text],
  memberships: [Membership?],
  new_bases: [FileName],
) -> Bool {
  new_names.size == files.size and memberships.size == files.size and every at in 0..files.size {
    if memberships[at] is some(part) {
      part.picture < new_bases.size and new_names[at] == new_bases[part.picture].text + part.ending
    } else {
      new_names[at] == files[at].name.text
    }
  }
}

fn wanted_names(
  listing: Listing,
  memberships: [Membership?],
  new_bases: [FileName],
) -> List<FileName> {
  require memberships.size == listing.files.size
  claim if succeeds {
    are_renamed(listing.files, texts_of(result), memberships, new_bases)
  }

  var wanted = List<FileName>()
  for at, file in listing.files {
    if memberships[at] is some(part) {
      name = new_bases[part.picture].text + part.ending
      if name.size > names.max_name_size {
        fail PlanError.long_name(Place { folder: listing.folder, name: file.name.text })
      }

      wanted.push(FileName(name))
    } else {
      wanted.push(file.name)
    }
  }

  wanted
}

fn plan_folder(listing: Listing, wanted: [FileName]) -> FolderPlan {
  proved require wanted.size == listing.files.size and are_distinct(wanted)
  claim is_safe_for(listing, result) and after(names_in(listing), result.steps) == texts_of(wanted)
  claim every at, file in listing.files {
    if file.name.text == wanted[at].text { renames.leave_alone(result.steps, file.name.key) }
  }

  steps = renames.plan(listing.files.map(file => file.name), wanted) else names_collided()
  FolderPlan { folder: listing.folder, steps }
}

// A caller has to prove that it never gets here.
fn names_collided() -> never {
  proved require false

  panic("two names collided")
}

// Two pictures' files get different bases. One picture's had the same base, so their endings
// differ.
proof fn new_names_differ(
  listing: Listing,
  new_names: [FileName],
  memberships: [Membership?],
  found: [Picture],
  new_bases: [FileName],
) {
  require are_memberships_of(memberships, listing.files, found), are_new_bases(new_bases)
  require are_renamed(listing.files, texts_of(new_names), memberships, new_bases)
  require avoid_skipped(new_bases, listing.files, memberships)
  claim are_distinct(new_names)

  prove every i in 0..new_names.size {
    every j in 0..new_names.size {
      if new_names[i].key == new_names[j].key { i == j }
    }
  } by {
    (one, other) = (listing.files[i].name, listing.files[j].name)
    if memberships[i] is some(a) {
      if memberships[j] is some(b) {
        names.parts_collide(
          new_bases[a.picture].text,
          a.ending,
          new_bases[b.picture].text,
          b.ending,
        )
        names.key_splits_at_ending(one.text.bytes[..one.text.size - a.ending.size], a.ending)
        names.key_splits_at_ending(other.text.bytes[..other.text.size - b.ending.size], b.ending)

        // So their old names collided too, which a listing rules out.
        prove one.key == other.key
      } else {
        names.other_bases_never_collide(new_bases[a.picture].text, a.ending, other.text)
      }
    } else if memberships[j] is some(b) {
      names.other_bases_never_collide(new_bases[b.picture].text, b.ending, one.text)
    }
  }
}
