// What running a plan, or its undo, does to the listings of its folders.
import ./pictures { ListedFile, SavedListing }
import ./planner { Place, Plan }
import ./renames { Step }

pub type Direction = run | undo

// `new_names` has every name that the folder has beforehand, and what that's called afterward.
pub data Outcome { folder: Text, new_names: Map<Text, Text> }

pub fn Outcome.new(folder: Str, listed: [Text], steps: [Step]) -> Outcome {
  // Going from the last step to the first, it's already known where each step's new name ends up.
  var ends = Map<Text, Text>()
  for step in reverse steps {
    end: Text = ends.get(step.to) else step.to
    ends[step.from] = end
  }

  var new_names = Map<Text, Text>()
  for name in listed { new_names[name] = ends.get(name) else name }

  Outcome { folder, new_names }
}

fn outcome_in(folder: Str, planned: [Text], steps: [Step], direction: Direction) -> Outcome {
  run = Outcome(folder, planned, steps)
  match direction {
    :run => run
    :undo => Outcome(folder, run.new_names.values(), renames.undo(steps))
  }
}

// A plan shows every name that it was made from, so it needs no copy of its listings.
pub fn of_plan(plan: Plan, direction: Direction) -> List<Outcome> {
  places: List<Place> = plan.pictures.flat_map(picture => picture.files) + plan.skipped + plan.kept
  var planned = Map<Text, List<Text>>()
  for place in places { planned.get_or_insert(place.folder, []).push(place.name) }

  plan.folders.map(it => outcome_in(it.folder, planned.get(it.folder) else [], it.steps, direction))
}

// Returns none unless the listing has just the names that this expects. No listing has a name
// twice.
pub fn Outcome.applied_to(self, listing: SavedListing) -> SavedListing? {
  if listing.files.size != @new_names.size { return none }

  var files = List<ListedFile>()
  for file in listing.files {
    files.push(ListedFile { ..file, name: try @new_names.get(file.name) })
  }

  SavedListing { ..listing, files }
}
