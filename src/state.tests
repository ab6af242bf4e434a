// These tests break each rule in `State.rules` on purpose. The routes never do, so nothing else
// would notice if a rule were weakened or removed.

// Ann owns the studio "s".
fn sample_state() -> State {
  var state = State {}
  state.studios.insert("s", Studio { name: "Light", owner: "ann" })
  state
}

fn is_allowed(user_id: Str, make_edit: fn(edit State)) -> Bool {
  before = sample_state()
  var after = copy before, tx = saved_state.fake_tx(user_id, Moment.epoch())
  make_edit(edit after)
  saved_state.run_rules(before, after, edit tx)
  tx.broken_rule is none
}

fn add_studios(edit state: State, owner: Str, count: Int) {
  for i in 0..count {
    state.studios.insert("{owner}{i}", Studio { name: "More", owner })
  }
}

test "only its owner changes a studio" {
  expect is_allowed("ann", state => state.studios.remove("s"))
  expect not is_allowed("bo", state => state.studios.remove("s"))
  expect not is_allowed("bo", state => state.studios.put("s", Studio { name: "Mine", owner: "bo" }))
  expect not is_allowed("bo", state => add_studios(edit state, "ann", 1))
}

test "a member owns at most 10 studios" {
  expect is_allowed("ann", state => add_studios(edit state, "ann", 9))
  expect not is_allowed("ann", state => add_studios(edit state, "ann", 10))
}

test "a removed member's studios are deleted, and nobody else's are" {
  var state = sample_state(), tx = saved_state.fake_tx("ann", Moment.epoch())
  add_studios(edit state, "cy", 1)
  state.remove_member(edit tx, "ann")
  expect state.studios.all().keys() == ["cy0"]
}
