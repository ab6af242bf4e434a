// Whatever one studio saves within its quotas, the server has room for another's wedding.
import exec
import json
import tasks
import web
import ./support/studio { File, Files, Shoot, join, new_shoot, start }

fn put(shoot: Shoot, kind: Str, name: Str, body: Str) {
  request = web.Request { method: "PUT", body: :json(body) }
  _ = shoot.api.request("/studios/{shoot.studio}/{kind}/{name}", request)
}

// Makes the most fields, templates and shoots, with the longest texts.
fn fill_with_shoots(first: Shoot) {
  title = "📷".repeat(200)
  var values = json.object()
  for i in 0..50 {
    put(first, "fields", "f{i.zero_pad(39)}", json.object().put("label", title).finish())
    values = values.put("f{i.zero_pad(39)}", title)
  }

  template = json.object().put("pattern", "a".repeat(500)).finish()
  for i in 1..100 { put(first, "templates", i.zero_pad(100), template) }

  details = json.object().put("title", title).object("fields", values).finish()
  _ = tasks.map_index(1_999, max_tasks: 16, _ => {
    first.api.post("/studios/{first.studio}/shoots", :json(details)).status
  })
}

// A plan's summary names each correction that it didn't use.
fn fill_with_plans(shoot: Shoot) {
  for i in 0..100 {
    _ = shoot.call("PUT", "clocks", i.zero_pad(100), `{"offset_seconds":1}`)
  }

  _ = shoot.call("PUT", "listings", "card", `{"files":[]}`)
  _ = tasks.map_index(5_000, max_tasks: 16, _ => shoot.make_plan())
}

fn plan_wedding(api: web.Client) {
  shoot = new_shoot(api, `{counter}`)
  files = List.filled_by(9_000, i => File { name: "IMG_{i}.CR3" })
  _ = shoot.call("PUT", "listings", "card", json.encode(Files { files }))
  _ = shoot.make_plan()
}

fn main() {
  // One studio is to this much memory as a member's ten are to the gigabyte that README.md asks
  // for.
  server = start([exec.EnvVar { name: "STET_MEMORY", value: "100M" }])
  (ann, bo) = (join("ann"), join("bo"))
  shoot = new_shoot(ann, "a".repeat(500))
  fill_with_shoots(shoot)
  fill_with_plans(shoot)
  plan_wedding(bo)

  // Nor is it too much to delete.
  _ = ann.request("/studios/{shoot.studio}", web.Request { method: "DELETE" })
  plan_wedding(bo)
  _ = take server
}
