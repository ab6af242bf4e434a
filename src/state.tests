// These tests break each rule in `State.rules` on purpose. The routes never do, so nothing else
// would notice if a rule were weakened or removed.
import ./saved_plans { FolderPlan }

// Ann owns the studio "s", where Bo and Di assist. It has the shoot "0", with the plan "p".
fn sample_state() -> State {
  var state = State {}
  state.studios.insert("s", Studio { name: "Light", owner: "ann", assistants: ["bo", "di"] })
  add_shoots(edit state, 1)
  add_plan(edit state, "p")
  state
}

fn is_allowed(user_id: Str, make_edit: fn(edit State)) -> Bool {
  before = sample_state()
  var after = copy before, tx = saved_state.fake_tx(user_id, Moment.epoch())
  make_edit(edit after)
  saved_state.run_rules(before, after, edit tx)
  tx.broken_rule is none
}

fn add_studios(edit state: State, owner: Str, count: Int) {
  for i in 0..count {
    state.studios.insert("{owner}{i}", Studio { name: "More", owner })
  }
}

test "only its owner changes a studio" {
  expect is_allowed("ann", state => state.studios.remove("s"))
  expect not is_allowed("bo", state => state.studios.remove("s"))
  expect not is_allowed("bo", state => state.studios.put("s", Studio { name: "Mine", owner: "bo" }))
  expect not is_allowed("bo", state => add_studios(edit state, "ann", 1))
}

fn set_assistants(edit state: State, take assistants: List<Text>) {
  state.studios.put("s", Studio { name: "Light", owner: "ann", assistants })
}

test "an assistant may leave, but can't add or dismiss anyone" {
  expect is_allowed("bo", state => set_assistants(edit state, ["di"]))
  expect not is_allowed("bo", state => set_assistants(edit state, ["bo"]))
  expect not is_allowed("cy", state => set_assistants(edit state, ["bo", "di", "cy"]))
}

test "someone who is invited may add themselves, and nobody else" {
  (studio, now) = (Studio { name: "Light", owner: "ann" }, Moment.epoch())
  invited = Studio { ..studio, invitation: Invitation("code", now + 1h) }
  joiner = each("cy", "di")
  var before = State {}, after = State {}, tx = saved_state.fake_tx("cy", now)
  before.studios.put("s", invited)
  after.studios.put("s", invited.joined_by(joiner))
  saved_state.run_rules(before, after, edit tx)
  expect (tx.broken_rule is none) == (joiner == "cy")
}

test "a studio has at most 100 assistants" {
  expect is_allowed("ann", state => set_assistants(edit state, List.filled_by(100, i => "{i}")))
  expect not is_allowed("ann", state => set_assistants(edit state, List.filled_by(101, i => "{i}")))
}

test "a member owns at most 10 studios" {
  expect is_allowed("ann", state => add_studios(edit state, "ann", 9))
  expect not is_allowed("ann", state => add_studios(edit state, "ann", 10))
}

fn add_fields(edit state: State, count: Int) {
  field = Private("s", Field { label: "Client", required: false })
  for i in 0..count { state.fields.put(("s", "f{i}"), field) }
}

fn add_templates(edit state: State, count: Int) {
  template = Private("s", SavedTemplate { pattern: `{counter}` })
  for i in 0..count { state.templates.put(("s", "t{i}"), template) }
}

test "only the owner defines fields and templates, up to the quotas" {
  expect is_allowed("ann", state => add_fields(edit state, 50))
  expect not is_allowed("ann", state => add_fields(edit state, 51))
  expect not is_allowed("bo", state => add_fields(edit state, 1))
  expect is_allowed("ann", state => add_templates(edit state, 100))
  expect not is_allowed("ann", state => add_templates(edit state, 101))
  expect not is_allowed("bo", state => add_templates(edit state, 1))
}

fn add_shoots(edit state: State, count: Int) {
  for i in 0..count {
    state.save_shoot("s", "{i}", Shoot { title: "Lee", values: Map() })
  }
}

test "a studio's people edit up to 2,000 shoots, and its owner deletes them" {
  expect is_allowed("bo", state => add_shoots(edit state, 2_000))
  expect not is_allowed("bo", state => add_shoots(edit state, 2_001))
  expect not is_allowed("cy", state => add_shoots(edit state, 2))
  expect is_allowed("ann", state => state.shoots.remove(("s", "0")))
  expect not is_allowed(each("bo", ""), state => state.shoots.remove(("s", "0")))
}

fn add_listing(edit state: State, shoot: Str, folder: Str = "a") {
  listing = SavedListing { folder, files: [] }
  state.listings.put(("s", shoot, folder), Private("s", listing))
}

test "only a studio's people list files, and only for a shoot that exists" {
  expect is_allowed("bo", state => add_listing(edit state, "0"))
  expect not is_allowed("cy", state => add_listing(edit state, "0"))
  expect not is_allowed("bo", state => add_listing(edit state, "1"))
}

fn put_record(edit state: State, id: Str, pattern: Str = "a") {
  record = PlanRecord {
    created_at: Moment.epoch(),
    template: "t",
    pattern,
    revision: 1,
    picture_count: 0,
    step_count: 0,
    unused_clocks: [],
  }

  state.plans.put(("s", "0", id), Private("s", record))
}

fn put_contents(edit state: State, id: Str, folder: Str = "a") {
  plan = Plan { folders: [FolderPlan { folder, steps: [] }], pictures: [], skipped: [] }
  state.plan_contents.put(("s", "0", id), Private("s", plan))
}

fn add_plan(edit state: State, id: Str) {
  put_record(edit state, id)
  put_contents(edit state, id)
}

test "a saved plan never changes, and only the owner deletes it" {
  expect is_allowed("bo", state => add_plan(edit state, "q"))
  expect not is_allowed("cy", state => add_plan(edit state, "q"))
  expect not is_allowed("ann", state => put_record(edit state, "p", "other"))
  expect not is_allowed("ann", state => put_contents(edit state, "p", "other"))

  member = each("ann", "bo", "")
  expect is_allowed(member, state => state.plans.remove(("s", "0", "p"))) == (member == "ann")
  expect is_allowed(member, state => state.plan_contents.clear()) == (member == "ann")
}

test "a studio has at most 5,000 plans" {
  expect is_allowed("bo", state => for i in 1..5_000 { put_record(edit state, "{i}") })
  expect not is_allowed("bo", state => for i in 1..5_001 { put_record(edit state, "{i}") })
}

test "sweeping removes a deleted shoot's rows, and no other's" {
  var state = sample_state(), tx = saved_state.fake_tx("", Moment.epoch())
  for (shoot, folder) in [("0", "a"), ("0", "b"), ("01", "a")] {
    add_listing(edit state, shoot, folder)
  }

  state.remove_shoot("s", "0", tx.now)
  while state.sweeps.size() > 0 {
    before = copy state
    state.sweep(edit tx, ("s", "0"))
    saved_state.run_rules(before, state, edit tx)
  }

  expect tx.broken_rule is none
  expect state.listings.all().keys() == [("s", "01", "a")]
  expect state.plans.size() == 0 and state.plan_contents.size() == 0
}

test "a removed member's studios are deleted, and nobody else's are" {
  var state = sample_state(), tx = saved_state.fake_tx("ann", Moment.epoch())
  add_studios(edit state, "cy", 1)
  add_fields(edit state, 1)
  add_templates(edit state, 1)
  add_shoots(edit state, 2 * sweep_size + 1)
  state.save_shoot("cy0", "0", Shoot { title: "Kim", values: Map() })
  state.remove_member(edit tx, "ann")

  var job = saved_state.fake_tx("", Moment.epoch())
  while state.studio_sweeps.size() > 0 {
    before = copy state
    state.sweep_studio(edit job, "s")
    saved_state.run_rules(before, state, edit job)
  }

  expect job.broken_rule is none
  expect state.sweeps.count_under("s") == 2 * sweep_size + 1
  expect state.fields.size() == 0 and state.templates.size() == 0
  expect state.shoots.all().keys() == [("cy0", "0")]
  expect state.studios.all().keys() == ["cy0"]
}

test "a shoot from an earlier release keeps its corrections, whatever their keys were" {
  clock = Correction { camera: "İz", offset_seconds: 5 }
  corrections = Map.of_pairs([(Text("i\u{307}z"), clock)])
  shoot = Shoot.upgrade(ShootV1 { title: "Lee", values: Map(), corrections, revision: 3 })
  expect timeline.by_camera(shoot.clocks).get("iz") == clock and shoot.revision == 3
}

test "the sweeps leave nothing of a deleted studio" {
  var state = sample_state(), job = saved_state.fake_tx("", Moment.epoch())
  add_fields(edit state, 1)
  add_templates(edit state, 1)
  add_listing(edit state, "0")
  for i in 0..2 * sweep_size { put_record(edit state, "{i}") }

  state.remove_studio("s", job.now)
  while state.studio_sweeps.has("s") { state.sweep_studio(edit job, "s") }
  while state.sweeps.has(("s", "0")) { state.sweep(edit job, ("s", "0")) }
  expect state.studios.size() + state.fields.size() + state.templates.size() == 0
  expect state.shoots.size() + state.listings.size() + state.sweeps.size() == 0
  expect state.plans.size() + state.plan_contents.size() == 0
}
