// Starts the server on what the last build without subfolders or loose files saved. That's one
// member with one shoot, its three listings, and a plan from the template {client}_{counter}.
import io
import json { Json }
import web
import ./support/studio { Shoot, log_in, start }

const old_data = embed "old_release/data/"

// What that build sent for the plan.
const old_plan: [u8] = embed "old_release/plan.json"

// That, with the fields that have been added since.
fn old_plan_today() -> List<u8> {
  old_plan.replace(`"is_stale":false`, `"is_stale":false,"is_run":false`)
}

const listings: List<(Text, Text)> = [
  ("jpg", `{"files":[{"name":"I1.JPG"}]}`),
  ("xmp", `{"files":[{"name":"I1.xmp"},{"name":"I1.xmp.bak"}]}`),
  (
    "raw",
    `{"files":[{"name":"I1.CR3","camera":"R5","taken_at":"2027-06-12T10:00:00"},`
      + `{"name":"I2.CR3","camera":"R5","taken_at":"2027-06-12T10:01:00"}]}`,
  ),
]

data Step is Json { from: Text, to: Text }
data Folder is Json { folder: Text, steps: List<Step> }
data Plan is Json { picture_count: Int, folders: List<Folder>, skipped: List<json.RawJson> }

fn first_id(api: web.Client, path: Url) -> Text {
  json.parse(api.request(path, web.Request {}).body).at("items").item(0).at("id").text()
}

fn check_new_plan(plan: Plan) {
  steps =
    plan.folders.flat_map(it => it.steps.map(step => Text("{it.folder}/{step.from}>{step.to}")))
  expected = "jpg/I1.JPG>Lee_0001.JPG raw/I1.CR3>Lee_0001.CR3 raw/I2.CR3>Lee_0002.CR3"
    + " xmp/I1.xmp>Lee_0001.xmp xmp/I1.xmp.bak>Lee_0001.xmp.bak"
  if steps.join(" ") != expected or plan.picture_count != 2 or not plan.skipped.is_empty() {
    panic("a new plan doesn't join the loose files")
  }
}

fn main() {
  io.make_folders("data")
  for (name, bytes) in old_data { io.save("data/{name}", bytes) }

  server = start()
  api = log_in("ann")
  studio = first_id(api, "/studios")
  id = first_id(api, "/studios/{studio}/shoots")
  saved = first_id(api, "/studios/{studio}/shoots/{id}/plans")
  shoot = Shoot { api, studio, id }
  for (folder, body) in listings {
    if shoot.call("GET", "listings", folder) != body.bytes { panic("a saved listing has changed") }
  }

  check_new_plan(json.decode<Plan>(shoot.call("GET", "plans", shoot.make_plan())))
  if shoot.call("GET", "plans", saved) != old_plan_today() { panic("a saved plan has changed") }
  _ = take server
}
