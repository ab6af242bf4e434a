// The routes that record that a plan, or its undo, has been run.
import error
import server/http { Request, Response, SignedIn }
import server/rate
import server/verbs { Verbs }
import ./access
import ./listings
import ./outcomes { Direction, Outcome }
import ./plans
import ./refusals
import ./retries
import ./saved_listings { SavedListing }
import ./state { database, PlanRecord, Shoot }
import ./trades { CameraKeys }

pub fn add_routes(edit router: http.Router<Text>) {
  router.with(listings.bulk, group => {
    group.write("POST /studios/:studio/shoots/:shoot/plans/:plan/run", run)
    group.write("POST /studios/:studio/shoots/:shoot/plans/:plan/undo", undo)
  })
}

fn run(caller: SignedIn<Text>, request: Request, studio: Str, shoot: Str, plan: Str) -> Response {
  record(caller, request, studio, shoot, plan, :run)
}

fn undo(caller: SignedIn<Text>, request: Request, studio: Str, shoot: Str, plan: Str) -> Response {
  record(caller, request, studio, shoot, plan, :undo)
}

// A saved plan never changes, so its steps are followed before the change, and other writers don't
// wait for that. Whatever can change is checked inside it.
fn record(
  caller: SignedIn<Text>,
  request: Request,
  studio: Str,
  shoot: Str,
  plan: Str,
  direction: Direction,
) -> Response {
  expected = prepare(caller, request, studio, shoot, plan, direction) catch refusal {
    return retries.refuse_unless_retry(caller, request, refusal)
  }

  database.write(request, caller, (state, tx) => {
    viewer = access.writer_for(state, tx, studio, :assistant)
    saved = viewer.plan_record(state, shoot, plan)
    var row = viewer.shoot(state, shoot)
    take_turn(edit row, plan, saved, direction)
    for outcome in expected.outcomes {
      check_file_count(row, outcome)
      listed = viewer.listing(state, shoot, outcome.folder)
      renamed = outcome.applied_to(listed) else fail other_names(outcome)
      check_trades(listed, outcome, expected.camera_keys)
      state.save_listing(studio, shoot, renamed)
    }

    state.save_shoot(studio, shoot, row)
    http.json_of(200, plans.summarize(plan, saved, viewer.shoot(state, shoot)))
  })
}

// What recording works out before its change. `outcomes` has one for each of the plan's folders.
data Expected { outcomes: List<Outcome>, camera_keys: CameraKeys }

fn prepare(
  caller: SignedIn<Text>,
  request: Request,
  studio: Str,
  shoot: Str,
  plan: Str,
  direction: Direction,
) -> Expected {
  claim if succeeds {
    any rate.enforce(_, _, counted) returned _ {
      counted == result.outcomes.sum(outcome => outcome.new_names.size)
        and every outcome in result.outcomes { outcome.new_names.size <= counted }
    }
  }

  found = database.read(request, state => {
    outcomes.of_plan(access.viewer_for(state, caller, studio).plan(state, shoot, plan), direction)
  })

  rate.enforce(listings.listed_files, caller.id, found.sum(outcome => outcome.new_names.size))
  Expected { outcomes: found, camera_keys: camera_keys(caller, request, studio, shoot, found) }
}

// The keys of the cameras that recording may have to compare.
fn camera_keys(
  caller: SignedIn<Text>,
  request: Request,
  studio: Str,
  shoot: Str,
  expected: [Outcome],
) -> CameraKeys {
  if expected.all(outcome => outcome.traded.is_empty()) { return CameraKeys([]) }

  listed = database.read(request, state => {
    all = access.viewer_for(state, caller, studio).listings(state, shoot)
    all.flat_map(listing => listing.files.filter_map(file => Text(try file.camera)))
  })

  planned = expected.flat_map(outcome => outcome.traded.filter_map((_, capture) => capture.camera))
  request.compute(() => CameraKeys(listed + planned))
}

// Puts the plan's run in force, or ends it.
fn take_turn(edit row: Shoot, plan: Str, saved: PlanRecord, direction: Direction) {
  match direction {
    :run => {
      if row.is_run(plan) { fail out_of_step("This plan's run is already in force.") }

      // Each run only ever follows the one that its plan names, so the earlier ones match too.
      if row.latest_run() != saved.follows {
        fail out_of_step("The runs in force aren't the same as when this plan was made.")
      }

      row.runs.push(plan)
    }
    :undo => {
      if not row.is_run(plan) { fail out_of_step("This plan has no run in force.") }
      if row.latest_run() != plan { fail out_of_step("A later run has to be undone first.") }
      _ = row.runs.pop()
    }
  }
}

// This comes before the listing is read, so that a small plan can't hold up other writers with a
// large one.
fn check_file_count(row: Shoot, outcome: Outcome) {
  file_count = row.file_counts.get(outcome.folder)
    else fail out_of_step("One of the plan's folders is no longer listed.", [
      ("folder", outcome.folder),
    ])

  if file_count != outcome.new_names.size { fail other_names(outcome) }
}

fn check_trades(listed: SavedListing, outcome: Outcome, keys: CameraKeys) {
  if trades.first_changed(outcome.traded, listed.files, keys) is some(file) {
    fail out_of_step(
      "Files trade names here, and one has another camera or time. List them as before the steps.",
      [("folder", outcome.folder), ("file", file)],
    )
  }
}

fn other_names(outcome: Outcome) -> error.Error {
  out_of_step(
    "A folder's names aren't those that the plan was made from, or for an undo, that its run left.",
    [("folder", outcome.folder)],
  )
}

fn out_of_step(message: Literal, details: [(Text, Text)] = []) -> error.Error {
  refusals.new(409, "out_of_step", message, details)
}
