// Every studio's writes wait while one change runs, so no names may make a change slow.
import json
import tasks
import web
import ./support/studio { File, Files, Shoot, join, max_files, new_shoot, start }

fn time_of<E>(work: fn() fails E) -> Duration fails E {
  began = Clock.monotonic()
  work()
  Clock.monotonic() - began
}

// Files that trade names in pairs. Each has a camera of its own, whose name is slow to compare.
fn list_pairs(shoot: Shoot, letter: Str) {
  files = List.filled_by(max_files, i => File {
    name: "{(i + 1).zero_pad(5)}.jpg",
    camera: "{(i ^ 1).zero_pad(5)}{letter}{"ΐ".repeat(47)}",
  })

  _ = shoot.call("PUT", "listings", "card", json.encode(Files { files }))
}

// Recording has to compare the cameras, but not while another studio waits.
fn record_trade(shoot: Shoot, other: Shoot) {
  list_pairs(shoot, "a")
  plan = shoot.make_plan()
  list_pairs(shoot, "A")

  // One task records, and the other writes until that's done.
  times = tasks.map_index(2, task => {
    if task == 0 { return time_of(() => shoot.record(plan, "run")) }
    var longest = 0s
    while not json.parse(
      shoot.api.request("/studios/{shoot.studio}/shoots/{shoot.id}/plans", web.Request {}).body
    )
        .at("items")
        .item(0)
        .at("is_run")
        .bool() {
      longest = max(longest, time_of(() => {
        _ = other.call("PUT", "clocks", "a", `{"offset_seconds":1}`)
      }))
    }

    longest
  })

  if times[1] > times[0] / 2 {
    panic("a write waited {times[1]}, and recording took {times[0]}")
  }
}

fn main() {
  server = start()
  shoot = new_shoot(join("ann"), `{counter}`)

  // These are the slowest names to compare. ſ is a kind of s, so each ending is a raw file's, and
  // two cameras share a base name, so every file's camera has to be checked.
  files = List.filled_by(8_000, i => File {
    name: "{i}{".ſrf".repeat(49)}",
    camera: "ΐ".repeat(50),
  }) + [File { name: "a.jpg", camera: "a" }, File { name: "a.nef", camera: "b" }]

  // Planning has to compare them, so it shows how long that takes on this machine.
  _ = shoot.call("PUT", "listings", "card", json.encode(Files { files }))
  planning = time_of(() => { _ = shoot.make_plan() })
  plan = shoot.make_plan()
  recording = time_of(() => shoot.record(plan, "run"))
  if recording > planning / 2 {
    panic("recording a run took {recording}, and planning {planning}")
  }

  deleting = time_of(() => { _ = shoot.call("DELETE", "listings", "card") })
  if deleting > planning / 4 {
    panic("deleting a listing took {deleting}, and planning {planning}")
  }

  record_trade(new_shoot(shoot.api, `{counter}`), new_shoot(join("bo"), `{counter}`))
  _ = take server
}
