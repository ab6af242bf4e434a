// Runs drawn shoots' plans on a pretend disk, and judges them by the spec's words and the model.
import zone { LocalTime }
import ./checked_listings { Listing }
import ./outcomes
import ./pretend_disk { caseless }
import ./renames { Step }
import ./samples
import ./saved_listings { ListedFile, SavedListing }
import ./saved_plans { NamedPicture, Place, Plan }
import ./series { Series }
import ./shoot_model {
  Companions, DrawnFile, DrawnShoot, Few, camera_name, draw_shoot, groups_in_folders, padded,
  pictures_of,
}
import ./timeline
import ./trades { CameraKeys }

const folders: [Few; 3] = [0, 1, 2]
const day_ms = 86_400_000

table Scheme     | pattern: Str {
  counter        | `{counter:1}`
  client         | `{client}`
  original       | `{original}`
  camera_counter | `{camera_counter:1}`
  dated          | `{date:DD|'undated'}_{day_counter:1}_{camera|client}`
}

fn day_of(ms: Int) -> Int { 13 + ms.floor_div(day_ms) }

fn time_at(ms: Int) -> LocalTime {
  rest = ms.floor_mod(day_ms)
  parts = [rest / 3_600_000, rest / 60_000 % 60, rest / 1_000 % 60].map(part => part.zero_pad(2))
  samples.clock("2027-06-{day_of(ms)}T{parts.join(":")}.{(rest % 1_000).zero_pad(3)}")
}

fn place_of(file: DrawnFile) -> Place { Place { folder: "{file.folder}", name: file.name() } }

// `disk` has each drawn file's name.
fn saved(files: [DrawnFile], disk: [Text]) -> List<SavedListing> {
  folders.map(folder => {
    here = List.filled_by(files.size, at => at).filter(at => files[at].folder == folder)
    SavedListing {
      folder: "{folder}",
      files: here.map(at => ListedFile {
        name: disk[at],
        camera: files[at].listed_camera(),
        taken_at: files[at].ms().map(time_at),
        is_folder: files[at].is_folder(),
      }),
    }
  })
}

fn listed(files: [DrawnFile]) -> List<Listing> {
  saved(files, files.map(file => file.name())).map(Listing.from_saved)
}

// Takes out the files that a listing has to be refused for, and sees that it is.
fn accepted(drawn: [DrawnFile]) -> List<DrawnFile> {
  var distinct = List<DrawnFile>()
  for file in drawn {
    if not distinct.any(other => other.has_name_of(file)) { distinct.push(file) }
  }

  clear = distinct.filter(file => not file.is_unclear(distinct))
  for file in drawn {
    if clear.has(file) { continue }
    if clear.any(other => other.has_name_of(file)) {
      expect listed(clear + [file]) fails :same_name(_, file.name())
    } else if distinct.has(file) {
      expect listed(clear + [file]) fails :unclear_camera(file.name())
    }
  }

  clear
}

// Here and below, `earlier` has the series' pictures, as their plans show them.
fn first_number(shoot: DrawnShoot, earlier: [NamedPicture]) -> Int {
  (earlier.map(picture => picture.number + 1) + [shoot.first()]).max() else panic("it isn't empty")
}

fn is_kept(picture: Companions, earlier: [NamedPicture]) -> Bool {
  earlier.any(given => caseless(given.base) == caseless(picture.files[0].base_text()))
}

fn planned(
  shoot: DrawnShoot,
  scheme: Scheme,
  earlier: [NamedPicture],
  standard_extensions: Bool = false,
) -> Plan {
  var series = Series()
  for pictures in earlier.chunks(3) { series.merge(Series(pictures)) }

  offsets = [0, 1, 2].filter_map(camera => {
    name = padded(camera_name(camera), shoot.padding).replace(" ", "~")
    "{name}={timeline.Seconds.units(try shoot.offset(camera))}"
  })

  samples.planned(
    scheme.pattern,
    listed(shoot.files),
    offsets.join(" "),
    series,
    first_number(shoot, earlier),
    standard_extensions,
  )
}

// Returns the model's pictures that aren't kept, in the plan's order.
fn check_pictures(shoot: DrawnShoot, earlier: [NamedPicture], plan: Plan) -> List<Companions> {
  var left = pictures_of(shoot.files), ordered = List<Companions>()
  strays = shoot.files.filter(file => not left.any(picture => picture.with_joined().has(file)))
  expect plan.skipped == strays.sorted_by(file => file.folder).map(place_of)

  kept = left.filter(picture => is_kept(picture, earlier)).flat_map(it => it.with_joined())
  expect plan.kept
    == shoot.files.filter(file => kept.has(file)).sorted_by(file => file.folder).map(place_of)
  left.retain(picture => not is_kept(picture, earlier))

  for at, named in plan.pictures {
    found = left.find_where(picture => {
      picture.with_joined().size == named.files.size
        and picture.with_joined().all(file => named.files.has(place_of(file)))
    })

    picture = left.remove(found else panic("these files aren't a picture"))
    expect named.number == first_number(shoot, earlier) + at
    expect named.camera == picture.camera_text()
    expect named.time == picture.corrected_ms(shoot).map(time_at)
    ordered.push(picture)
  }

  expect left.is_empty()
  ranks = ordered.map(picture => {
    (ms, base) = (picture.corrected_ms(shoot), caseless(picture.files[0].base_text()))
    (ms else Int.max_value(), picture.camera().map(camera_name) else "", base.size, base)
  })

  expect ranks.is_sorted()
  ordered
}

// The number of one item among those of its group, padded as the largest of those groups needs.
// `earlier` has the groups of the series' pictures.
fn counter<T: Equal + Copy>(earlier: [T], groups: [T], at: Int, first: Int) -> Text {
  all = earlier + groups
  highest = first - 1 + (groups.map(one => all.count(other => other == one)).max() else 0)
  (first + all[..earlier.size + at].count(other => other == groups[at])).zero_pad("{highest}".size)
}

fn check_bases(
  shoot: DrawnShoot,
  scheme: Scheme,
  earlier: [NamedPicture],
  ordered: [Companions],
  plan: Plan,
) {
  strays = shoot.files.filter(file => plan.skipped.has(place_of(file)))
  var taken = strays.map(file => caseless(file.base_text().cut('.').0))
    + earlier.map(picture => caseless(picture.base))
  days = ordered.map(picture => picture.corrected_ms(shoot).map(day_of) else -1)
  earlier_days = earlier.map(picture => picture.time.map(at => Int(at.date.day)) else -1)
  cameras = ordered.map(picture => picture.camera().map(camera_name))
  earlier_cameras = earlier.map(picture => picture.camera.map(camera => caseless(camera.trim())))
  for at, picture in ordered {
    wanted: Text = match scheme {
      :counter => counter([], ordered.map(_ => 0), at, first_number(shoot, earlier))
      :client => "Lee"
      :original => picture.files[0].base_text().replace(".", "_")
      :camera_counter => counter(earlier_cameras, cameras, at, 1)
      :dated => {
        date: Text = if days[at] < 0 { "undated" } else { "{days[at]}" }
        "{date}_{counter(earlier_days, days, at, 1)}_{(picture.camera_text() else "Lee").trim()}"
      }
    }

    var base = copy wanted, suffix = 1
    while taken.has(caseless(base)) {
      suffix += 1
      base = "{wanted}-{suffix}"
    }

    expect plan.pictures[at].base == base
    taken.push(caseless(base))
  }
}

// Runs the steps of one folder. `disk` has each drawn file's name, in all of the folders.
fn run_in(folder: Str, steps: [Step], files: [DrawnFile], edit disk: List<Text>) {
  here = List.filled_by(files.size, at => at).filter(at => "{files[at].folder}" == folder)
  for at in here {
    if files[at].is_folder() { expect steps.all(step => step.from != disk[at]) }
  }

  for i, name in pretend_disk.run(here.map(at => disk[at]), steps) { disk[here[i]] = name }
}

// Recording has to agree with the pretend disk.
fn check_recording(plan: Plan, before: [SavedListing], after: [SavedListing]) {
  (ran, undone) = (outcomes.of_plan(plan, :run), outcomes.of_plan(plan, :undo))
  for at, listing in before {
    expect ran[at].applied_to(listing) == after[at]
    expect undone[at].applied_to(after[at]) == listing
    expect trades.first_changed(ran[at].traded, listing.files, CameraKeys([])) is none
    expect trades.first_changed(undone[at].traded, after[at].files, CameraKeys([])) is none
  }
}

fn check_steps(files: [DrawnFile], ordered: [Companions], plan: Plan, is_standard: Bool) {
  original = files.map(file => file.name())
  var disk = copy original
  for it in plan.folders { run_in(it.folder, it.steps, files, edit disk) }

  owners = files.map(file => ordered.find_where(picture => picture.with_joined().has(file)))
  new_endings = List.filled_by(files.size, at => {
    if is_standard and owners[at] is some(owner) {
      ordered[owner].standard_ending(files[at])
    } else {
      files[at].ending_text()
    }
  })

  new_bases = List.filled_by(files.size, at => caseless(disk[at].trim_suffix(new_endings[at])))
  for i, file in files {
    if owners[i] is some(owner) {
      expect disk[i] == plan.pictures[owner].base + new_endings[i]
      for j in 0..files.size {
        expect (new_bases[i] == new_bases[j]) == (owners[i] == owners[j])
      }
    } else {
      expect disk[i] == original[i]
    }
  }

  check_recording(plan, saved(files, original), saved(files, disk))
  for it in plan.folders { run_in(it.folder, renames.undo(it.steps), files, edit disk) }

  expect disk == original
}

// Each shoot's plan keeps the names of those before it, as if it had replaced their listings.
fn check_plans(series: [DrawnShoot]) {
  shoots = series.map(drawn => DrawnShoot { ..drawn, files: accepted(drawn.files) })
  for scheme in Scheme.all {
    var earlier = List<NamedPicture>()
    for shoot in shoots {
      plan = planned(shoot, scheme, earlier)
      ordered = check_pictures(shoot, earlier, plan)
      check_bases(shoot, scheme, earlier, ordered, plan)
      check_steps(shoot.files, ordered, plan, is_standard: false)

      standard = planned(shoot, scheme, earlier, standard_extensions: true)
      expect Plan { ..standard, folders: plan.folders } == plan
      check_steps(shoot.files, ordered, standard, is_standard: true)
      earlier.extend(plan.pictures)
    }
  }
}

test "any shoot's plan keeps the rules, and so does a later one" (
  shoot: DrawnShoot,
  later: DrawnShoot,
) {
  check_plans([shoot, later])
}

const seeds = 300

test "the plans of shoots that are drawn a picture at a time keep the rules" {
  seed = each(0..seeds)
  check_plans([0, 1, 2].map(later => draw_shoot(seed + later)))
}

test "padding cameras' names never changes a plan's steps" {
  drawn = draw_shoot(each(0..seeds))
  shoot = DrawnShoot { ..drawn, files: accepted(drawn.files) }
  plain = DrawnShoot {
    ..shoot,
    files: shoot.files.map(it => DrawnFile { ..it, padding: 0 }),
    padding: 0,
  }

  for scheme in Scheme.all {
    expect planned(shoot, scheme, []).folders.map(it => it.steps)
      == planned(plain, scheme, []).folders.map(it => it.steps)
  }
}

test "at least a tenth of those series both keep and name pictures, by most schemes" {
  scheme = each(Scheme.counter, Scheme.client, Scheme.original, Scheme.camera_counter)
  shoots = List.filled_by(seeds + 1, seed => {
    drawn = draw_shoot(seed)
    DrawnShoot { ..drawn, files: accepted(drawn.files) }
  })

  later = List.filled_by(
    seeds,
    at => planned(shoots[at + 1], scheme, planned(shoots[at], scheme, []).pictures),
  )
  expect later.count(plan => not plan.kept.is_empty() and not plan.pictures.is_empty())
    >= seeds / 10
}

type Oddity =
  | across_folders
  | two_cameras_one_name
  | unclear_camera
  | no_time
  | no_camera
  | corrected_to_next_day
  | corrected_to_day_before
  | tie
  | other_first_number
  | subfolder_named_like_a_picture
  | loose_with_one_owner
  | loose_with_several_owners
  | loose_with_no_owner
  | loose_settled_by_camera
  | respelled_ending
  | clashing_endings
  | padded_unevenly
  | camera_of_spaces

fn has_oddity(drawn: DrawnShoot, files: [DrawnFile], found: [Companions], oddity: Oddity) -> Bool {
  moves = found.filter_map(it => day_of(try it.corrected_ms(drawn)) - day_of(try it.ms()))
  times = found.filter_map(it => it.corrected_ms(drawn))
  loose = groups_in_folders(files).filter(it => it.is_loose())
  new_jpeg_endings = found.flat_map(it => {
    jpegs = it.with_joined().filter(file => caseless(file.ending_text()) == ".jpeg")
    jpegs.map(file => it.standard_ending(file))
  })

  match oddity {
    :across_folders => found.any(it => it.files.any(file => file.folder != it.files[0].folder))
    :two_cameras_one_name => files.any(file => file.rival_cameras(files).size > 1)
    :unclear_camera => drawn.files.any(file => file.is_unclear(files))
    :no_time => found.any(it => it.ms() is none)
    :no_camera => found.any(it => it.camera() is none)
    :corrected_to_next_day => moves.has(1)
    :corrected_to_day_before => moves.has(-1)
    :tie => Set.of(times).size < times.size
    :other_first_number => drawn.first() != 1 and not found.is_empty()
    :subfolder_named_like_a_picture => files.any(file => {
      file.is_folder() and found.any(it => it.files.any(other => other.is_namesake(file)))
    })
    :loose_with_one_owner => found.any(it => not it.joined.is_empty())
    :loose_with_several_owners => loose.any(it => it.owners_among(found).size > 1)
    :loose_with_no_owner => loose.any(it => it.owners_among(found).is_empty())
    :loose_settled_by_camera => loose.any(it => {
      unnamed = Companions { files: it.files.map(file => DrawnFile { ..file, camera: none }) }
      it.owners_among(found).size == 1 and unnamed.owners_among(found).size > 1
    })
    :respelled_ending => new_jpeg_endings.has(".jpg")
    :clashing_endings => new_jpeg_endings.has(".jpeg")
    :padded_unevenly => found.any(it => {
      Set.of(it.files.filter(file => file.camera is not none).map(file => file.padding)).size > 1
    })
    :camera_of_spaces => found.any(it => it.camera() is none and it.files[0].padding != 0)
  }
}

test "each odd case is in at least a tenth of those shoots" {
  var seen = List<Oddity>()
  for seed in 0..seeds {
    drawn = draw_shoot(seed)
    files = accepted(drawn.files)
    found = pictures_of(files)
    seen.append(Oddity.all.filter(oddity => has_oddity(drawn, files, found, oddity)))
  }

  expect Oddity.all.filter(oddity => seen.count(one => one == oddity) < seeds / 10) == []
}
