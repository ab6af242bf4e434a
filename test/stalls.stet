// Every studio's writes wait while one change runs, so no names may make a change slow.
import json
import ./support/studio { File, Files, join, new_shoot, start }

fn time_of<E>(work: fn() fails E) -> Duration fails E {
  began = Clock.monotonic()
  work()
  Clock.monotonic() - began
}

fn main() {
  server = start()
  shoot = new_shoot(join("ann"), `{counter}`)

  // These are the slowest names to compare. ſ is a kind of s, so each ending is a raw file's, and
  // two cameras share a base name, so every file's camera has to be checked.
  files = List.filled_by(8_000, i => File {
    name: "{i}{".ſrf".repeat(49)}",
    camera: "ΐ".repeat(50),
  }) + [File { name: "a.jpg", camera: "a" }, File { name: "a.nef", camera: "b" }]

  // Planning has to compare them, so it shows how long that takes on this machine.
  _ = shoot.call("PUT", "listings", "card", json.encode(Files { files }))
  planning = time_of(() => { _ = shoot.make_plan() })
  plan = shoot.make_plan()
  recording = time_of(() => shoot.record(plan, "run"))
  if recording > planning / 2 {
    panic("recording a run took {recording}, and planning {planning}")
  }

  deleting = time_of(() => { _ = shoot.call("DELETE", "listings", "card") })
  if deleting > planning / 4 {
    panic("deleting a listing took {deleting}, and planning {planning}")
  }

  _ = take server
}
