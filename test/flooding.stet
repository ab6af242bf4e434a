// A listing may be 20 MB, and so may the plan for a request of a few bytes, so a member can't save
// either of them endlessly.
import json
import web
import ./support/studio { File, Files, Shoot, join, max_files, new_shoot, start }

fn largest_listing(prefix: Str = "") -> Text {
  json.encode(Files { files: List.filled_by(max_files, i => File { name: "{prefix}{i}" }) })
}

fn largest_shoot(api: web.Client) -> Shoot {
  shoot = new_shoot(api, `{counter}`)
  _ = shoot.call("PUT", "listings", "card", largest_listing())
  shoot
}

fn plan_status(shoot: Shoot) -> Int {
  request = web.Request { method: "POST", body: :json(`{"template":"t"}`) }
  sent = shoot.api.send("/studios/{shoot.studio}/shoots/{shoot.id}/plans", request)
  sent.status() else panic("the server didn't answer")
}

fn listing_status(shoot: Shoot, body: Str) -> Int {
  request = web.Request { method: "PUT", body: :json(body) }
  sent = shoot.api.send("/studios/{shoot.studio}/shoots/{shoot.id}/listings/card", request)
  sent.status() else panic("the server didn't answer")
}

fn flood_with_plans(ann: web.Client, bo: web.Client) {
  shoot = largest_shoot(ann)
  for _ in 0..100 { _ = shoot.make_plan() }
  if plan_status(shoot) != 429 { panic("a member planned too many files") }
  if plan_status(largest_shoot(ann)) != 429 { panic("a new studio got around the limit") }
  if plan_status(largest_shoot(bo)) != 201 { panic("one member used up another's limit") }
}

fn flood_with_listings(cy: web.Client, bo: web.Client) {
  (shoot, body) = (new_shoot(cy, `{counter}`), largest_listing())
  for _ in 0..100 {
    if listing_status(shoot, body) != 200 { panic("a listing within the limit was refused") }
  }

  if listing_status(shoot, largest_listing("x")) != 429 { panic("a member listed too many files") }
  if shoot.call("GET", "listings", "card") != body.bytes { panic("a refused listing was saved") }
  if plan_status(shoot) != 201 { panic("listings used up the limit on plans") }
  _ = shoot.call("DELETE", "listings", "card")
  _ = largest_shoot(bo)
}

fn main() {
  server = start()
  (ann, bo, cy) = (join("ann"), join("bo"), join("cy"))
  flood_with_plans(ann, bo)
  flood_with_listings(cy, bo)
  _ = take server
}
