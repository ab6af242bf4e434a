// A plan's request is a few bytes and the plan may be 40 MB, so a member can't make them endlessly.
import json
import web
import ./support/studio { File, Files, Shoot, join, max_files, new_shoot, start }

fn largest_shoot(api: web.Client) -> Shoot {
  shoot = new_shoot(api, `{counter}`)
  files = List.filled_by(max_files, i => File { name: "{i}" })
  _ = shoot.call("PUT", "listings", "card", json.encode(Files { files }))
  shoot
}

fn plan_status(shoot: Shoot) -> Int {
  request = web.Request { method: "POST", body: :json(`{"template":"t"}`) }
  sent = shoot.api.send("/studios/{shoot.studio}/shoots/{shoot.id}/plans", request)
  sent.status() else panic("the server didn't answer")
}

fn main() {
  server = start()
  (ann, bo) = (join("ann"), join("bo"))
  shoot = largest_shoot(ann)
  for _ in 0..100 { _ = shoot.make_plan() }
  if plan_status(shoot) != 429 { panic("a member planned too many files") }
  if plan_status(largest_shoot(ann)) != 429 { panic("a new studio got around the limit") }
  if plan_status(largest_shoot(bo)) != 201 { panic("one member used up another's limit") }
  _ = take server
}
