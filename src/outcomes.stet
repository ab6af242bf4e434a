// What running a plan, or its undo, does to the listings of its folders.
import ./names { key_of }
import ./pictures { ListedFile, SavedListing }
import ./planner { FolderPlan, Place, Plan }
import ./renames { Step, after, backward, is_safe, name_after, never_collide }
import ./trades { Traded }

pub type Direction = run | undo

// `new_names` has every name that the folder has beforehand, and what that's called afterward.
pub data Outcome { folder: Text, new_names: Map<Text, Text>, traded: Traded = Map() }

pub fn Outcome.new(folder: Str, listed: [Text], steps: [Step]) -> Outcome {
  claim every name: Text {
    result.new_names.get(name)
      == if listed.has(name) { some(name_after(name, steps)) } else { none }
  }

  claim if never_collide(listed) {
    result.new_names.values() == listed.map(name => name_after(name, steps))
  }

  // Going from the last step to the first, it's already known where each step's new name ends up.
  var ends = Map<Text, Text>()
  for at, step in reverse steps {
    invariant every name: Text { (ends.get(name) else name) == name_after(name, steps[at..]) }

    end: Text = ends.get(step.to) else step.to
    ends[step.from] = end
  }

  var new_names = Map<Text, Text>()
  for at, name in listed {
    invariant every one: Text {
      new_names.get(one) == if listed[..at].has(one) { some(name_after(one, steps)) } else { none }
    }

    invariant if never_collide(listed) {
      new_names.values() == listed[..at].map(one => name_after(one, steps))
    }

    new_names[name] = ends.get(name) else name
  }

  Outcome { folder, new_names }
}

fn outcome_in(plan: FolderPlan, planned: [Text], direction: Direction) -> Outcome {
  run = Outcome(plan.folder, planned, plan.steps)
  match direction {
    :run => Outcome { ..run, traded: plan.traded }
    :undo => Outcome {
      ..Outcome(plan.folder, run.new_names.values(), renames.undo(plan.steps)),
      traded: Map.of_pairs(plan.traded.map((name, capture) => {
        (run.new_names.get(name) else panic("a plan shows each file that it renames"), capture)
      })),
    }
  }
}

// A plan shows every name that it was made from, so it needs no copy of its listings.
pub fn of_plan(plan: Plan, direction: Direction) -> List<Outcome> {
  places: List<Place> = plan.pictures.flat_map(picture => picture.files) + plan.skipped + plan.kept
  var planned = Map<Text, List<Text>>()
  for place in places { planned.get_or_insert(place.folder, []).push(place.name) }

  plan.folders.map(it => outcome_in(it, planned.get(it.folder) else [], direction))
}

// Returns none unless the listing has just the names that this expects. No listing has a name
// twice.
pub fn Outcome.applied_to(self, listing: SavedListing) -> SavedListing? {
  claim (result is not none)
    == (listing.files.size == @new_names.size
      and every file in listing.files { @new_names.has(file.name) })

  // Entries keep their order, camera, time and mark.
  claim if result is some(renamed) {
    renamed.folder == listing.folder
      and renamed.files.size == listing.files.size
      and every at, file in renamed.files {
        @new_names.get(listing.files[at].name) == file.name
          and ListedFile { ..file, name: listing.files[at].name } == listing.files[at]
      }
  }

  if listing.files.size != @new_names.size { return none }

  var files = List<ListedFile>()
  for file in listing.files {
    files.push(ListedFile { ..file, name: try @new_names.get(file.name) })
  }

  SavedListing { ..listing, files }
}

// The entries that have come since a plan's run, and that its undo would rename onto. `listings`
// are all of the shoot's.
pub fn undo_blockers(plan: Plan, listings: [SavedListing]) -> List<Place> {
  // A folder may have been listed again under another spelling.
  by_folder = listings.group_by(listing => key_of(listing.folder))
  var blockers = List<Place>()
  for at, outcome in of_plan(plan, :undo) {
    for listing in by_folder.get(key_of(outcome.folder)) else [] {
      listed = listing.files.map(file => Text(file.name))
      in_way = outcome.in_way_of(renames.undo(plan.folders[at].steps), listed)
      blockers.append(in_way.map(name => Place { folder: listing.folder, name }))
    }
  }

  blockers
}

// The names that this doesn't expect, and that one of the steps renames onto.
fn Outcome.in_way_of(self, steps: [Step], listed: [Text]) -> List<Text> {
  unexpected = listed.filter(name => not @new_names.has(name))

  // Keys are slow to work out, and most folders are as their run left them.
  if unexpected.is_empty() { return [] }
  targets = Set.of(steps.map(step => key_of(step.to)))
  unexpected.filter(name => targets.has(key_of(name)))
}

// Once a run has been recorded, its undo can be, and that gives the listing back exactly. The
// planner proves what this requires, of the names that it was given.
pub proof fn undo_gives_back(listing: SavedListing, planned: [Text], plan: FolderPlan) {
  require never_collide(planned), is_safe(planned, plan.steps)
  claim if outcome_in(plan, planned, :run) returns run
      and outcome_in(plan, planned, :undo) returns undo
      and run.applied_to(listing) returns some(ran)
      and undo.applied_to(ran) returns undone {
    undone == listing
  }

  renames.undo_restores(planned, plan.steps)
  renames.stays_distinct(planned, plan.steps)
  renames.each_goes_its_own_way(planned, plan.steps)
}
