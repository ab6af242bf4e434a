// The routes for rename plans.
import error
import format
import json { Json }
import server/http { Created, Reply, Request, Response, SignedIn }
import server/private_rows { Private }
import server/rate
import server/verbs { Verbs }
import ./access { Viewer }
import ./listings
import ./names { key_of_camera }
import ./outcomes
import ./paging { Page }
import ./planner { Draft, Naming, PlanError }
import ./refusals
import ./renames { Step }
import ./retries
import ./saved_listings { SavedListing }
import ./saved_plans { NamedPicture, Place, Plan }
import ./series { Series }
import ./state { database, PlanRecord, SavedTemplate, Shoot, State }
import ./timeline

pub fn add_routes(edit router: http.Router<Text>) {
  router.read("GET /studios/:studio/shoots/:shoot/plans", list)
  router.with(listings.bulk, group => {
    // The longest series, with the slowest names to compare, takes most of a minute to read.
    group.with(http.Options { time_limit: 3m }, slow => {
      slow.write("POST /studios/:studio/shoots/:shoot/plans", create)
    })

    group.read("GET /studios/:studio/shoots/:shoot/plans/:plan", show)
    group.write("DELETE /studios/:studio/shoots/:shoot/plans/:plan", delete)
  })
}

pub data Summary {
  id: Text,
  created_at: Moment,
  template: Text,
  pattern: Text,
  picture_count: Int,
  step_count: Int,
  unused_clocks: List<Text>,
  is_stale: Bool,
  is_run: Bool,
}

pub Summary is Json

pub fn summarize(id: Str, record: PlanRecord, row: Shoot) -> Summary {
  PlanRecord { created_at, template, pattern, picture_count, step_count, unused_clocks, .. } =
    record
  Summary {
    id,
    created_at,
    template,
    pattern,
    picture_count,
    step_count,
    unused_clocks,
    is_stale: record.revision != row.revision,
    is_run: row.is_run(id),
  }
}

type FirstNumber = Int where 0 <= it <= 999_999_999
data NewPlan { template: Text, first_number: FirstNumber? = none, keep_names: Bool = false }
NewPlan is Json { null_is_none = false }

// A plan's request is tiny, but its work and its size go by the shoot's files. This allows a member
// 100 plans of the largest shoot.
const planned_files = rate.Rate { name: "planned_files", n: 3_000_000, per: 24h }

// The plan is made before the change, so that other writers don't wait for it. If the shoot is
// edited meanwhile, the plan is saved as stale.
fn create(
  caller: SignedIn<Text>,
  request: Request,
  studio: Str,
  shoot: Str,
  new: NewPlan,
) -> Response {
  (record, contents) = prepare(caller, request, studio, shoot, new) catch refusal {
    return retries.refuse_unless_retry(caller, request, refusal)
  }

  database.write(request, caller, (state, tx) => {
    row = access.writer_for(state, tx, studio, :assistant).shoot(state, shoot)
    id = tx.new_id()
    state.plans.insert((studio, shoot, id), Private(studio, record))
    state.plan_contents.insert((studio, shoot, id), Private(studio, contents))
    Created(summarize(id, record, row)).respond()
  })
}

fn prepare(
  caller: SignedIn<Text>,
  request: Request,
  studio: Str,
  shoot: Str,
  new: NewPlan,
) -> (PlanRecord, Plan) {
  now = Clock.now()
  sources = database.read(request, state => {
    sources_for(state, access.viewer_for(state, caller, studio), shoot, new)
  })

  rate.enforce(planned_files, caller.id, sources.listings.sum(listing => listing.files.size))

  // A plan may be 50 MB, and the store ends a read that goes on for seconds, so each gets its own.
  var series = Series()
  for plan in sources.series {
    series.merge(database.read(request, state => {
      given_by(state, access.viewer_for(state, caller, studio), shoot, plan)
    }))
  }

  request.compute(() => draft(sources, series, new, now))
}

// What a plan is made from. `series` has the ids of the plans whose names it keeps.
data Sources {
  row: Shoot,
  template: SavedTemplate,
  listings: List<SavedListing>,
  series: List<Text>,
}

fn sources_for(state: State, viewer: Viewer, shoot: Str, new: NewPlan) -> Sources {
  // A plan that's asked to keep names always carries on from the latest run in force.
  claim if succeeds and new.keep_names {
    result.row.latest_run() is some(latest) and result.series.has(latest)
  }

  row = viewer.shoot(state, shoot)
  templates = viewer.templates(state)
  saved = templates.get(new.template)
    else fail error.new(422, "The studio has no such template.", code: "unknown_template")
  if row.file_counts.is_empty() {
    fail error.new(422, "This shoot has no listing yet.", code: "no_listing")
  }

  series = if new.keep_names { series_of(state, viewer, shoot, row) } else { [] }
  Sources { row, template: saved, listings: viewer.listings(state, shoot), series }
}

const max_series_runs = 30

// The series is the latest run in force that didn't keep names and those after it. It's all of them
// if the first kept names, which earlier releases allowed.
fn series_of(state: State, viewer: Viewer, shoot: Str, row: Shoot) -> List<Text> {
  claim if succeeds { result.size > 0 and row.latest_run() == result[0] }

  if row.runs.is_empty() {
    fail error.conflict(
      "No run is in force, so there are no names to keep. Record the run first.",
      code: "no_run",
    )
  }

  var runs = List<Text>()
  for plan in reverse row.runs {
    runs.push(plan)
    if runs.size == max_series_runs {
      fail error.conflict("A series has at most {max_series_runs} runs.", code: "too_many")
    }

    if not viewer.plan_record(state, shoot, plan).keeps_names { break }
  }

  runs
}

fn given_by(state: State, viewer: Viewer, shoot: Str, plan: Str) -> Series {
  _ = viewer.shoot(state, shoot)
  saved = viewer.plan(state, shoot, plan) catch error.Error { status: 404, .. } {
    fail error.conflict(
      "A run was undone and its plan deleted while this one was made.",
      code: "out_of_step",
    )
  }

  Series(saved.pictures)
}

fn draft(sources: Sources, series: Series, new: NewPlan, now: Moment) -> (PlanRecord, Plan) {
  (row, saved) = (sources.row, sources.template)
  folders = sources.listings.map(listings.checked)
  first_number: Int = new.first_number else series.next_number() else 1
  naming = Naming { template: saved.parsed(), values: row.values, first_number }
  Draft { plan: contents, cameras } = planner.make(
    folders,
    timeline.by_camera(row.clocks),
    naming,
    series,
    saved.standard_extensions,
  ) catch failure {
    fail match failure {
      PlanError(problem) => refusal_for(problem)
      timeline.TimeOutOfRange(late) => refusals.new(
        422,
        "time_out_of_range",
        "This camera's correction puts a picture outside the years 0 to 9999.",
        [("camera", late.camera)],
      )
    }
  }

  record = PlanRecord {
    created_at: now,
    template: new.template,
    pattern: saved.pattern,
    revision: row.revision,
    picture_count: contents.pictures.size,
    step_count: contents.folders.sum(folder => folder.steps.size),
    unused_clocks: unused_clocks(row, cameras),
    follows: row.latest_run(),
    keeps_names: new.keep_names,
  }

  (record, contents)
}

// A correction that no picture uses most likely has its camera misspelled.
fn unused_clocks(row: Shoot, cameras: [Text]) -> List<Text> {
  used = Set.of(cameras.map(camera => key_of_camera(camera)))
  row.clocks
    .filter(clock => not used.has(key_of_camera(clock.camera)))
    .map(clock => Text(clock.camera))
}

fn refusal_for(problem: PlanError) -> error.Error {
  match problem {
    :no_value(place, placeholder) => refusals.new(
      422,
      "no_value",
      "A placeholder has no value for this file, and no fallback that does.",
      details_of(place) + [("placeholder", placeholder)],
    )
    :empty_name(place) =>
      refusals.new(422, "empty_name", "This file's new name would be empty.", details_of(place))
    :long_name(place) =>
      refusals.new(422, "long_name", "This file's new name is over 255 bytes.", details_of(place))
    :number_used(next) => refusals.new(
      422,
      "number_used",
      "A plan that keeps names has to start after the highest number that's been given.",
      [("next_number", "{next}")],
    )
  }
}

fn details_of(place: Place) -> List<(Text, Text)> {
  [("folder", place.folder), ("file", place.name)]
}

fn list(
  caller: SignedIn<Text>,
  request: Request,
  studio: Str,
  shoot: Str,
  wanted: paging.Wanted,
) -> Page<Summary> {
  database.read(request, state => {
    viewer = access.viewer_for(state, caller, studio)
    row = viewer.shoot(state, shoot)
    rows = state.plans.all().under((studio, shoot)).reversed()
    Page.of(rows.page(wanted.from, wanted.limit, ((_, _, id), stored) => {
      summarize(id, viewer.read(stored), row)
    }))
  })
}

data FolderView is Json { folder: Text, steps: [Step], undo: List<Step> }

data PlanView {
  summary: format.Flat<Summary>,
  folders: List<FolderView>,
  pictures: [NamedPicture],
  skipped: [Place],
  kept: [Place],
  undo_blocked_by: List<Place>?,
}

PlanView is Json { writes_null = true }

fn show(caller: SignedIn<Text>, request: Request, studio: Str, shoot: Str, plan: Str) -> Response {
  (summary, saved, listed) = database.read(request, state => {
    viewer = access.viewer_for(state, caller, studio)
    found = summarize(plan, viewer.plan_record(state, shoot, plan), viewer.shoot(state, shoot))
    now_listed = if found.is_run { viewer.listings(state, shoot) } else { [] }
    (found, viewer.plan(state, shoot, plan), now_listed)
  })

  // Comparing names can take seconds, which is too long for a read of the store.
  request.compute(() => http.json_of(200, PlanView {
    summary: format.Flat(summary),
    folders: saved.folders.map(it => {
      FolderView { folder: it.folder, steps: it.steps, undo: renames.undo(it.steps) }
    }),
    pictures: saved.pictures,
    skipped: saved.skipped,
    kept: saved.kept,
    undo_blocked_by: if summary.is_run { outcomes.undo_blockers(saved, listed) } else { none },
  }))
}

fn delete(
  caller: SignedIn<Text>,
  request: Request,
  studio: Str,
  shoot: Str,
  plan: Str,
) -> Response {
  database.write(request, caller, (state, tx) => {
    viewer = access.writer_for(state, tx, studio, :owner)
    _ = viewer.plan_record(state, shoot, plan)
    if viewer.shoot(state, shoot).is_run(plan) {
      fail error.conflict(
        "This plan's run is in force, so its undo has to be kept.",
        code: "is_run",
      )
    }

    state.plans.remove((studio, shoot, plan))
    state.plan_contents.remove((studio, shoot, plan))
    http.empty(204)
  })
}
