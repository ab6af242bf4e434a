// Starts the server on what earlier builds saved. Each has one member with a shoot, and a plan from
// the template {client}_{counter}. old_release is from the last build without subfolders or loose
// files, and before_runs from the last that couldn't record runs. before_trades is from the last
// that recorded by names alone and told padded cameras apart, and has three shoots.
import exec
import io
import json
import web
import ./support/studio { Plan, Shoot, log_in, start }

const old_release = embed "old_release/data/"
const before_runs = embed "before_runs/data/"
const before_trades = embed "before_trades/data/"

// What those builds sent for their plans.
const old_release_plan: [u8] = embed "old_release/plan.json"
const before_runs_plan: [u8] = embed "before_runs/plan.json"

const listings: List<(Text, Text)> = [
  ("jpg", `{"files":[{"name":"I1.JPG"}]}`),
  ("xmp", `{"files":[{"name":"I1.xmp"},{"name":"I1.xmp.bak"}]}`),
  (
    "raw",
    `{"files":[{"name":"I1.CR3","camera":"R5","taken_at":"2027-06-12T10:00:00"},`
      + `{"name":"I2.CR3","camera":"R5","taken_at":"2027-06-12T10:01:00"}]}`,
  ),
]

fn first_id(api: web.Client, path: Url) -> Text {
  json.parse(api.request(path, web.Request {}).body).at("items").item(0).at("id").text()
}

fn newest_plan(shoot: Shoot) -> Text {
  first_id(shoot.api, "/studios/{shoot.studio}/shoots/{shoot.id}/plans")
}

fn check_new_plan(plan: Plan) {
  steps =
    plan.folders.flat_map(it => it.steps.map(step => Text("{it.folder}/{step.from}>{step.to}")))
  expected = "jpg/I1.JPG>Lee_0001.JPG raw/I1.CR3>Lee_0001.CR3 raw/I2.CR3>Lee_0002.CR3"
    + " xmp/I1.xmp>Lee_0001.xmp xmp/I1.xmp.bak>Lee_0001.xmp.bak"
  if steps.join(" ") != expected or plan.picture_count != 2 or not plan.skipped.is_empty() {
    panic("a new plan doesn't join the loose files")
  }
}

// Runs `check` on the newest shoot in this data.
fn with_old_data<E>(folder: Literal, files: [(Str, [u8])], check: fn(Shoot) fails E) {
  io.make_folders("{folder}")
  for (name, bytes) in files { io.save("{folder}/{name}", bytes) }

  var server = start([exec.EnvVar { name: "DATA", value: "{folder}" }])
  api = log_in("ann")
  studio = first_id(api, "/studios")
  id = first_id(api, "/studios/{studio}/shoots")
  check(Shoot { api, studio, id })
  _ = exec.stop(server, :kill, 0s)
}

// `sent` is what the earlier build sent for the plan, which lacks the fields that came later.
fn check_old_plan(shoot: Shoot, plan: Str, sent: [u8]) {
  front = sent[..sent.size - 1].replace(`"is_stale":false`, `"is_stale":false,"is_run":false`)
  expected = concat([front, `,"kept":[],"undo_blocked_by":null}`])
  if shoot.call("GET", "plans", plan) != expected { panic("a saved plan has changed") }
}

fn check_loose_files(shoot: Shoot) {
  plan = newest_plan(shoot)
  for (folder, body) in listings {
    if shoot.call("GET", "listings", folder) != body.bytes { panic("a saved listing has changed") }
  }

  check_new_plan(shoot.plan(shoot.make_plan()))
  check_old_plan(shoot, plan, old_release_plan)
}

fn check_run(shoot: Shoot) {
  plan = newest_plan(shoot)
  check_old_plan(shoot, plan, before_runs_plan)
  shoot.record(plan, "run")
  renamed = `{"files":[{"name":"Lee_0001.CR3","camera":"R5","taken_at":"2027-06-12T10:00:00"},`
    + `{"name":"Lee_0001.xmp"},{"name":"Lee_0002.CR3","camera":"R5","taken_at":"2027-06-12T11:00:00"},`
    + `{"name":"edits","is_folder":true}]}`
  if shoot.call("GET", "listings", "a") != renamed.bytes { panic("an old plan's run is wrong") }
}

// A template that was saved before there were standard extensions doesn't have them, until it's
// saved with them.
fn check_template(shoot: Shoot) {
  if has_standard_extensions(shoot) { panic("an old template has standard extensions") }
  body = `{"pattern":"{client}_{counter}","standard_extensions":true}`
  request = web.Request { method: "PUT", body: :json(body) }
  _ = shoot.api.request("/studios/{shoot.studio}/templates/t", request)
}

fn check_restart(shoot: Shoot) {
  if not has_standard_extensions(shoot) { panic("a template lost its standard extensions") }
  check_old_plan(shoot, newest_plan(shoot), before_runs_plan)
}

fn has_standard_extensions(shoot: Shoot) -> Bool {
  listed = json.parse(shoot.api.request("/studios/{shoot.studio}/templates", web.Request {}).body)
  listed.at("items").item(0).at("standard_extensions").bool()
}

// Another of the studio's shoots.
fn titled(shoot: Shoot, title: Str) -> Shoot {
  all = json.parse(shoot.api.request("/studios/{shoot.studio}/shoots", web.Request {}).body)
  for item in all.at("items").items() {
    if item.at("title").text() == title { return Shoot { ..shoot, id: item.at("id").text() } }
  }

  panic("a shoot is lost")
}

// Its plan swaps Lee_0001.JPG and Lee_0002.JPG, and is recorded whatever they're listed with.
fn check_swap(newest: Shoot) {
  shoot = titled(newest, "swap")
  plan = newest_plan(shoot)
  for what in ["run", "undo"] { shoot.record(plan, what) }

  bare = `{"files":[{"name":"Lee_0001.JPG"},{"name":"Lee_0002.JPG"}]}`
  _ = shoot.call("PUT", "listings", "a", bare)
  for what in ["run", "undo"] { shoot.record(plan, what) }
}

fn first_time(shoot: Shoot) -> Text? { shoot.plan(shoot.make_plan()).pictures[0].time }

fn corrected_cameras(shoot: Shoot) -> List<Text> {
  shown = shoot.api.request("/studios/{shoot.studio}/shoots/{shoot.id}", web.Request {})
  json.parse(shown.body).at("clocks").items().map(clock => clock.at("camera").text())
}

// It has I1.CR3 ("R5 ", 10:00), and corrections of 3600 for "R5" and then 60 for "R5 ".
fn check_padded_clocks(newest: Shoot) {
  shoot = titled(newest, "clocks")
  if first_time(shoot) != "2027-06-12T11:00:00" { panic("the first correction isn't used") }
  _ = shoot.call("PUT", "clocks", " r5", `{"offset_seconds":120}`)
  if corrected_cameras(shoot) != [" r5"] { panic("a correction didn't replace every spelling") }
  if first_time(shoot) != "2027-06-12T10:02:00" { panic("a new correction isn't used") }
  _ = shoot.call("DELETE", "clocks", "R5")
  if not corrected_cameras(shoot).is_empty() { panic("a correction wasn't deleted") }
}

fn check_deleted_clocks(newest: Shoot) {
  shoot = titled(newest, "clocks")
  _ = shoot.call("PUT", "clocks", "Z8", `{"offset_seconds":1}`)
  if corrected_cameras(shoot) != ["R5", "R5 ", "Z8"] { panic("a camera lost a correction") }
  _ = shoot.call("DELETE", "clocks", "R5 ")
  if corrected_cameras(shoot) != ["Z8"] { panic("a spelling wasn't deleted") }
}

// Its only run kept names, and numbered a picture from "R5 " and one from "  ".
fn check_padded_series(shoot: Shoot) {
  body = `{"pattern":"{counter:1}_{camera_counter:1}"}`
  request = web.Request { method: "PUT", body: :json(body) }
  _ = shoot.api.request("/studios/{shoot.studio}/templates/t", request)
  _ = shoot.call(
    "PUT",
    "listings",
    "b",
    `{"files":[{"name":"A.JPG"},{"name":"B.JPG","camera":"R5"}]}`,
  )
  plan = shoot.plan(shoot.make_plan(keep_names: true))
  if plan.pictures.map(picture => picture.base) != ["3_2", "4_2"] {
    panic("a padded camera's count didn't carry on")
  }
}

fn main() {
  with_old_data("old_release", old_release, check_loose_files)
  with_old_data("before_runs", before_runs, check_run)
  with_old_data("templates", before_runs, check_template)
  with_old_data("templates", [], check_restart)  // This starts again on what that left.
  with_old_data("swap", before_trades, check_swap)
  with_old_data("clocks", before_trades, check_padded_clocks)
  with_old_data("deleted_clocks", before_trades, check_deleted_clocks)
  with_old_data("series", before_trades, check_padded_series)
}
