// Whatever one studio saves within its quotas, the server has room for another's wedding.
import exec
import json
import tasks
import web
import ./support/studio { File, Files, Shoot, join, new_shoot, start }

// A plan's summary names each correction that it didn't use.
fn fill_with_plans(shoot: Shoot) {
  for i in 0..100 {
    _ = shoot.call("PUT", "clocks", i.zero_pad(100), `{"offset_seconds":1}`)
  }

  _ = shoot.call("PUT", "listings", "card", `{"files":[]}`)
  _ = tasks.map_index(5_000, max_tasks: 16, _ => shoot.make_plan())
}

fn plan_wedding(api: web.Client) {
  shoot = new_shoot(api, `{counter}`)
  files = List.filled_by(9_000, i => File { name: "IMG_{i}.CR3" })
  _ = shoot.call("PUT", "listings", "card", json.encode(Files { files }))
  _ = shoot.make_plan()
}

fn main() {
  // One studio is to this much memory as a member's ten are to the gigabyte that README.md asks
  // for.
  server = start([exec.EnvVar { name: "STET_MEMORY", value: "100M" }])
  (ann, bo) = (join("ann"), join("bo"))
  fill_with_plans(new_shoot(ann, "a".repeat(500)))
  plan_wedding(bo)
  _ = take server
}
