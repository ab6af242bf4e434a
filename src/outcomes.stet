// What running a plan, or its undo, does to the listings of its folders.
import ./names { folded, key_of }
import ./renames { Step, after, backward, is_safe, name_after, never_collide }
import ./saved_listings { ListedFile, SavedListing }
import ./saved_plans { FolderPlan, Place, Plan }
import ./trades { CameraKeys, Traded }

pub type Direction = run | undo

// `new_names` has every name that the folder has beforehand, and what that's called afterward.
// `traded` has the cameras and times to expect there, if its files only trade names.
pub data Outcome { folder: Text, new_names: Map<Text, Text>, traded: Traded }

// Returns the outcome in each of the plan's folders.
pub fn of_plan(plan: Plan, direction: Direction) -> List<Outcome> {
  planned = planned_names(plan)
  plan.folders.map(it => Outcome(it, planned.get(it.folder) else [], direction))
}

// A plan shows every name that it was made from, so it needs no copy of its listings. This returns
// them by folder.
fn planned_names(plan: Plan) -> Map<Text, List<Text>> {
  places: List<Place> = plan.pictures.flat_map(picture => picture.files) + plan.skipped + plan.kept
  var planned = Map<Text, List<Text>>()
  for place in places { planned.get_or_insert(place.folder, []).push(place.name) }

  planned
}

// Here and below, `planned` has the names that the folder's plan was made from.
fn Outcome.new(plan: FolderPlan, planned: [Text], direction: Direction) -> Outcome {
  by_run = new_names_of(planned, plan.steps)
  match direction {
    :run => Outcome { folder: plan.folder, new_names: by_run, traded: plan.traded }
    :undo => Outcome {
      folder: plan.folder,
      new_names: new_names_of(by_run.values(), renames.undo(plan.steps)),
      traded: traded_afterward(plan.traded, by_run),
    }
  }
}

// What each of the listed names is after the steps.
fn new_names_of(listed: [Text], steps: [Step]) -> Map<Text, Text> {
  claim every name: Text {
    result.get(name) == if listed.has(name) { some(name_after(name, steps)) } else { none }
  }

  claim if never_collide(listed) {
    result.values() == listed.map(name => name_after(name, steps))
  }

  // Going from the last step to the first, it's already known where each step's new name ends up.
  var ends = Map<Text, Text>()
  for at, step in reverse steps {
    invariant every name: Text { (ends.get(name) else name) == name_after(name, steps[at..]) }

    end: Text = ends.get(step.to) else step.to
    ends[step.from] = end
  }

  var new_names = Map<Text, Text>()
  for at, name in listed {
    invariant every one: Text {
      new_names.get(one) == if listed[..at].has(one) { some(name_after(one, steps)) } else { none }
    }

    invariant if never_collide(listed) {
      new_names.values() == listed[..at].map(one => name_after(one, steps))
    }

    new_names[name] = ends.get(name) else name
  }

  new_names
}

// The same files, by their new names.
fn traded_afterward(traded: Traded, new_names: Map<Text, Text>) -> Traded {
  claim every name, capture in result {
    any before, was in traded { new_names.get(before) == name and was == capture }
  }

  var renamed = Traded()
  for name, capture in traded {
    renamed[new_names.get(name) else panic("a plan shows each file that it renames")] = capture
  }

  renamed
}

// Returns none unless the listing has just the names that this expects. No listing has a name
// twice.
pub fn Outcome.applied_to(self, listing: SavedListing) -> SavedListing? {
  claim (result is not none)
    == (listing.files.size == @new_names.size
      and every file in listing.files { @new_names.has(file.name) })

  // Entries keep their order, camera, time and mark.
  claim if result is some(renamed) {
    renamed.folder == listing.folder
      and renamed.files.size == listing.files.size
      and every at, file in renamed.files {
        @new_names.get(listing.files[at].name) == file.name
          and ListedFile { ..file, name: listing.files[at].name } == listing.files[at]
      }
  }

  if listing.files.size != @new_names.size { return none }

  var files = List<ListedFile>()
  for file in listing.files {
    files.push(ListedFile { ..file, name: try @new_names.get(file.name) })
  }

  SavedListing { ..listing, files }
}

// The entries that have come since a plan's run, and that its undo would rename onto. `listings`
// are all of the shoot's.
pub fn undo_blockers(plan: Plan, listings: [SavedListing]) -> List<Place> {
  // A folder may have been listed again under another spelling.
  by_folder = listings.group_by(listing => key_of(listing.folder))
  planned = planned_names(plan)
  var blockers = List<Place>()
  for it in plan.folders {
    for listing in by_folder.get(key_of(it.folder)) else [] {
      listed = listing.files.map(file => Text(file.name))
      in_way = in_way_of_undo(it, planned.get(it.folder) else [], listed)
      blockers.append(in_way.map(name => Place { folder: listing.folder, name }))
    }
  }

  blockers
}

fn in_way_of_undo(plan: FolderPlan, planned: [Text], listed: [Text]) -> List<Text> {
  left_by_run = Set.of(new_names_of(planned, plan.steps).values())
  in_way_of(renames.undo(plan.steps), left_by_run, listed)
}

// The listed names that aren't expected, and that one of the steps renames onto.
fn in_way_of(steps: [Step], expected: Set<Text>, listed: [Text]) -> List<Text> {
  claim every name: Text {
    result.has(name)
      == (listed.has(name) and not expected.has(name) and not never_onto(steps, name))
  }

  unexpected = listed.filter(name => not expected.has(name))

  // Keys are slow to work out, and most folders are as their run left them.
  if unexpected.is_empty() { return [] }
  targets = Set.of(steps.map(step => key_of(step.to)))
  unexpected.filter(name => targets.has(key_of(name)))
}

spec fn never_onto(steps: [Step], name: Text) -> Bool {
  every step in steps { folded(step.to) != folded(name) }
}

// If nothing is in an undo's way, none of its steps renames onto a name in use, whatever has come
// or gone since the run.
pub proof fn unblocked_undo_is_safe(listed: [Text], planned: [Text], plan: FolderPlan) {
  require never_collide(planned), is_safe(planned, plan.steps)
  claim if in_way_of_undo(plan, planned, listed) returns in_way and in_way.is_empty() {
    overwrites_nothing(listed, backward(plan.steps))
  }

  renames.undo_restores(planned, plan.steps)
  renames.each_goes_its_own_way(planned, plan.steps)
  if every name in listed {
    after(planned, plan.steps).has(name) or never_onto(backward(plan.steps), name)
  } {
    others_stay_clear(listed, after(planned, plan.steps), backward(plan.steps))
  }
}

// No file has a step's new name when its turn comes. A step whose file has gone does nothing.
spec fn overwrites_nothing(files: [Text], steps: [Step]) -> Bool {
  every at, step in steps {
    every file in after(files, steps[..at]) { folded(file) != folded(step.to) }
  }
}

proof fn others_stay_clear(listed: [Text], expected: [Text], steps: [Step]) {
  require is_safe(expected, steps)
  require every name in listed { expected.has(name) or never_onto(steps, name) }
  claim overwrites_nothing(listed, steps)
  claim every file in after(listed, steps) {
    after(expected, steps).has(file) or (listed.has(file) and not expected.has(file))
  }

  if not steps.is_empty() {
    earlier = steps[..steps.size - 1]
    others_stay_clear(listed, expected, earlier)
  }
}

// Once a run has been recorded, its undo can be, and that gives the listing back exactly. The
// planner proves what this requires, of the names that it was given.
pub proof fn undo_gives_back(
  listing: SavedListing,
  planned: [Text],
  plan: FolderPlan,
  keys: CameraKeys,
) {
  require never_collide(planned), is_safe(planned, plan.steps)
  claim if Outcome(plan, planned, :run) returns run
      and Outcome(plan, planned, :undo) returns undo
      and run.applied_to(listing) returns some(ran)
      and undo.applied_to(ran) returns undone {
    undone == listing
      and if trades.first_changed(run.traded, listing.files, keys) is none {
        trades.first_changed(undo.traded, ran.files, keys) is none
      }
  }

  renames.undo_restores(planned, plan.steps)
  renames.stays_distinct(planned, plan.steps)
  renames.each_goes_its_own_way(planned, plan.steps)
}
