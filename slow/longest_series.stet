// Builds the longest series: 30 runs, each of the most pictures, with the longest names and a
// camera for each. It takes a few minutes. Run it as the scripts in test/ are run, in an empty
// folder with PROGRAM, PORT and URL set.
import exec
import json
import web
import ../test/support/studio { File, Files, Picture, join, max_files, new_shoot, start }

fn main() {
  server = start([exec.EnvVar { name: "STET_MEMORY", value: "1G" }])

  // Every picture wants one name, so each plan also has to pass all of the series' suffixes.
  wanted = "a".repeat(244)
  shoot = new_shoot(join("ann"), wanted)
  for run in 0..30 {
    files = List.filled_by(max_files, i => File {
      name: "{"b".repeat(246)}{i.zero_pad(5)}.jpg",
      camera: (run * max_files + i).zero_pad(6).pad_start(100, 'c'),
    })

    _ = shoot.call("PUT", "listings", "f".repeat(100), json.encode(Files { files }))
    id = shoot.make_plan(keep_names: run > 0)
    shoot.record(id, "run")

    number = (run + 1) * max_files
    last = shoot.plan(id).pictures.last()
    if last != some(Picture { number, base: "{wanted}-{number}" }) {
      panic("a plan didn't carry on")
    }
  }

  request = web.Request { method: "POST", body: :json(`{"template":"t","keep_names":true}`) }
  sent = shoot.api.send("/studios/{shoot.studio}/shoots/{shoot.id}/plans", request)
  if sent.status() != some(409) { panic("a series took too many runs") }
  _ = take server
}
