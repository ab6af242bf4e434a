// The routes for shoots and their clock corrections.
import error
import json { Json }
import zone { LocalTime }
import server/http { Created, Reply, Request, Response, SignedIn }
import server/jobs
import server/verbs { Verbs }
import ./access { Viewer }
import ./listings { ListingSummary }
import ./paging { Page }
import ./refusals
import ./state { database, Shoot, State, Title }
import ./timeline { Correction, Offset }

const max_clocks = 100

pub fn add_routes(edit router: http.Router<Text>) {
  router.write("POST /studios/:studio/shoots", create)
  router.read("GET /studios/:studio/shoots", list)
  router.read("GET /studios/:studio/shoots/:shoot", show)
  router.write("PUT /studios/:studio/shoots/:shoot", update)
  router.write("DELETE /studios/:studio/shoots/:shoot", delete)
  router.write("PUT /studios/:studio/shoots/:shoot/clocks/:camera", put_clock)
  router.write("DELETE /studios/:studio/shoots/:shoot/clocks/:camera", delete_clock)
  router.background(() => jobs.when_due(database, s => s.sweeps.times(it => it.due), State.sweep))
}

data Details is Json { title: Title, fields: Map<Text, Title> = Map() }

fn checked_values(details: Details, state: State, viewer: Viewer) -> Map<Text, Text> {
  fields = viewer.fields(state)
  for name, _ in details.fields {
    if not fields.has(name) { fail refusals.unknown_field(name) }
  }

  for name, field in fields {
    if field.required and not details.fields.has(name) {
      fail refusals.new(422, "missing_field", "This field is required.", [("field", name)])
    }
  }

  Map.of_pairs(details.fields.map((name, value) => (name, Text(value))))
}

data ShootView is Json {
  id: Text,
  title: Text,
  fields: Map<Text, Text>,
  clocks: List<Correction>,
  listings: List<ListingSummary>,
}

fn view(id: Str, row: Shoot) -> ShootView {
  ShootView {
    id,
    title: row.title,
    fields: row.values,
    clocks: row.clocks,
    listings: row.file_counts.map((folder, file_count) => ListingSummary { folder, file_count }),
  }
}

fn create(caller: SignedIn<Text>, request: Request, studio: Str, details: Details) -> Response {
  database.write(request, caller, (state, tx) => {
    viewer = access.writer_for(state, tx, studio, :assistant)
    row = Shoot { title: details.title, values: checked_values(details, state, viewer) }
    id = tx.new_id()
    state.save_shoot(studio, id, row)
    Created(view(id, row)).respond()
  })
}

data ShootSummary is Json { id: Text, title: Text }

fn list(
  caller: SignedIn<Text>,
  request: Request,
  studio: Str,
  wanted: paging.Wanted,
) -> Page<ShootSummary> {
  database.read(request, state => {
    viewer = access.viewer_for(state, caller, studio)
    rows = state.shoots.all().under(studio).reversed()
    Page.of(rows.page(wanted.from, wanted.limit, ((_, id), stored) => {
      ShootSummary { id, title: viewer.read(stored).title }
    }))
  })
}

fn show(caller: SignedIn<Text>, request: Request, studio: Str, shoot: Str) -> ShootView {
  database.read(request, state => {
    view(shoot, access.viewer_for(state, caller, studio).shoot(state, shoot))
  })
}

fn update(
  caller: SignedIn<Text>,
  request: Request,
  studio: Str,
  shoot: Str,
  details: Details,
) -> Response {
  database.write(request, caller, (state, tx) => {
    viewer = access.writer_for(state, tx, studio, :assistant)
    var row = viewer.shoot(state, shoot)
    row.title = details.title
    row.values = checked_values(details, state, viewer)
    state.save_shoot(studio, shoot, row)
    http.json_of(200, view(shoot, row))
  })
}

fn delete(caller: SignedIn<Text>, request: Request, studio: Str, shoot: Str) -> Response {
  database.write(request, caller, (state, tx) => {
    _ = access.writer_for(state, tx, studio, :owner).shoot(state, shoot)
    state.remove_shoot(studio, shoot, tx.now)
    http.empty(204)
  })
}

// The two times usually come from a picture of a clock that's right.
data NewClock is Json {
  offset_seconds: Offset? = none,
  camera_time: LocalTime? = none,
  true_time: LocalTime? = none,
}

fn NewClock.offset(self) -> Offset {
  match (@offset_seconds, @camera_time, @true_time) {
    (some(offset), none, none) => offset
    (none, some(shown), some(actual)) => timeline.offset_between(shown, actual)
    else => fail error.bad_request("Send either offset_seconds, or camera_time and true_time.")
  }
}

fn put_clock(
  caller: SignedIn<Text>,
  request: Request,
  studio: Str,
  shoot: Str,
  camera: Str,
  new: NewClock,
) -> Response {
  correction = Correction { camera: refusals.label("camera", camera), offset_seconds: new.offset() }
  database.write(request, caller, (state, tx) => {
    var row = access.writer_for(state, tx, studio, :assistant).shoot(state, shoot)
    row.clocks = timeline.with_correction(row.clocks, correction)
    if timeline.camera_count(row.clocks) > max_clocks {
      fail error.conflict("This shoot has too many clock corrections.", code: "too_many")
    }

    state.save_shoot(studio, shoot, row)
    http.json_of(200, correction)
  })
}

fn delete_clock(
  caller: SignedIn<Text>,
  request: Request,
  studio: Str,
  shoot: Str,
  camera: Str,
) -> Response {
  database.write(request, caller, (state, tx) => {
    var row = access.writer_for(state, tx, studio, :assistant).shoot(state, shoot)
    others = timeline.without_camera(row.clocks, camera)
    if others.size == row.clocks.size { fail error.not_found() }
    row.clocks = others
    state.save_shoot(studio, shoot, row)
    http.empty(204)
  })
}
