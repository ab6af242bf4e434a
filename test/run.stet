// Checks the built server on real sockets and files. It's run in an empty folder, with the
// program's path in PROGRAM, a free port in PORT, and its address in URL.
import exec
import io
import json
import unix
import web
import ./support/studio { File, Files, Shoot, Step, join, max_files, new_shoot, start }

const cameras: [Str; 3] = ["a", "b", "c"]
const pictures_per_camera = 1_000

fn clock_at(second: Int) -> Text {
  parts = [second / 3600, second / 60 % 60, second % 60].map(part => part.zero_pad(2))
  "2027-06-12T{parts.join(":")}"
}

// Each file holds its own first name, which says when it was taken.
fn write_card(camera: Str) {
  io.make_folders("cards/{camera}")
  for number in 0..pictures_per_camera {
    for extension in ["CR3", "JPG", "CR3.xmp"] {
      name = "IMG_{number.zero_pad(4)}.{extension}"
      if Fs.write("cards/{camera}/{name}", name) is not :done { panic("a file wasn't written") }
    }
  }
}

fn submit_cards(shoot: Shoot) {
  for camera in cameras {
    files = io.list_names("cards/{camera}").map(name => {
      number = io.read_text("cards/{camera}/{name}")[4..8].to_int() else panic("a file is damaged")
      File { name, camera, taken_at: clock_at(36_000 + number * 10) }
    })

    _ = shoot.call("PUT", "listings", camera, json.encode(Files { files }))
  }
}

fn run_steps(folder: Str, steps: [Step]) {
  for Step { from, to } in steps {
    if io.exists("cards/{folder}/{to}") { panic("a step renames onto a name in use") }
    io.rename("cards/{folder}/{from}", "cards/{folder}/{to}", durable: false)
  }
}

fn expect_file(camera: Str, name: Str, first_name: Str) {
  if io.read_text("cards/{camera}/{name}") != first_name { panic("a file has the wrong name") }
}

// Records what was just run, after which the listings have to agree with the disk.
fn record(shoot: Shoot, id: Str, what: Str) {
  shoot.record(id, what)
  for camera in cameras {
    listed = json.decode<Files>(shoot.call("GET", "listings", camera)).files.map(file => file.name)
    if listed.sorted() != io.list_names("cards/{camera}").map(name => Text(name)).sorted() {
      panic("a listing doesn't agree with its folder")
    }
  }
}

// Renames a wedding, and again once a clock is corrected. Returns the two plans' ids.
fn rename_wedding(shoot: Shoot) -> List<Text> {
  for camera in cameras { write_card(camera) }

  var ids = List<Text>()
  for (offset, first_of_b) in [(0, "0002"), (25, "0007")] {
    submit_cards(shoot)
    _ = shoot.call("PUT", "clocks", "b", json.object().put("offset_seconds", offset).finish())
    id = shoot.make_plan()
    for folder in shoot.plan(id).folders { run_steps(folder.folder, folder.steps) }
    record(shoot, id, "run")
    for ending in ["CR3", "JPG", "CR3.xmp"] {
      expect_file("b", "20270612_{first_of_b}.{ending}", "IMG_0000.{ending}")
    }

    ids.push(id)
  }

  ids
}

fn undo_wedding(shoot: Shoot, plan_ids: [Text]) {
  for id in reverse plan_ids {
    if shoot.plan(id).undo_blocked_by?.size != 0 { panic("a safe undo is blocked") }
    for folder in shoot.plan(id).folders { run_steps(folder.folder, folder.undo) }
    record(shoot, id, "undo")
  }

  for camera in cameras {
    names = io.list_names("cards/{camera}")
    if names.size != 3 * pictures_per_camera { panic("a file is lost") }
    for name in names { expect_file(camera, name, name) }
  }
}

// The most files, with the longest names, each of which changes only in case and so takes two
// steps.
fn plan_largest_shoot(api: web.Client) {
  shoot = new_shoot(api, "É".repeat(123) + `{counter:5}`)
  files = List.filled_by(max_files, i => File {
    name: "{"é".repeat(123)}{(i + 1).zero_pad(5)}.jpg",
    camera: "c".repeat(100),
    taken_at: clock_at(i),
  })

  (folder, listing) = ("f".repeat(100), json.encode(Files { files }))
  _ = shoot.call("PUT", "listings", folder, listing)
  id = shoot.make_plan()
  if shoot.plan(id).folders[0].undo.size != 2 * max_files { panic("the largest plan is wrong") }

  shoot.record(id, "run")
  later = shoot.plan(shoot.make_plan(keep_names: true))
  if later.kept.size != max_files { panic("the largest plan's names weren't kept") }

  // Every old name comes back.
  left = shoot.call("GET", "listings", folder).into_text() else panic("a listing isn't text")
  _ = shoot.call("PUT", "listings", folder, listing)
  if shoot.plan(id).undo_blocked_by?.size != max_files { panic("an undo's blockers are missed") }

  _ = shoot.call("PUT", "listings", folder, left)
  shoot.record(id, "undo")
  if shoot.call("GET", "listings", folder) != listing.bytes { panic("the undo changed a listing") }
  _ = shoot.call("DELETE", "plans", id)

  one_more = json.encode(Files { files: files[..1] })
  sent = api.send("/studios/{shoot.studio}/shoots/{shoot.id}/listings/more", web.Request {
    method: "PUT",
    body: :json(one_more),
  })

  if sent.status() != some(409) { panic("a shoot took too many files") }
}

// The most files, with the longest names and cameras, all of which trade names in one ring.
fn trade_largest_shoot(api: web.Client) {
  shoot = new_shoot(api, "a".repeat(246) + `{counter:5}`)
  files = List.filled_by(max_files, i => File {
    name: "{"a".repeat(246)}{(i + 1).zero_pad(5)}.jpg",
    camera: i.zero_pad(100),
    taken_at: clock_at((i + 1) % max_files),
  })

  (folder, listing) = ("f".repeat(100), json.encode(Files { files }))
  _ = shoot.call("PUT", "listings", folder, listing)
  id = shoot.make_plan()
  if shoot.plan(id).folders[0].steps.size != max_files + 1 { panic("the largest ring is wrong") }

  for what in ["run", "undo"] { shoot.record(id, what) }
  if shoot.call("GET", "listings", folder) != listing.bytes { panic("the undo changed a listing") }
}

// The most files, with the most parts in their endings. Every other picture's endings clash.
fn standardize_largest_shoot(api: web.Client) {
  shoot = new_shoot(api, `{original}`, standard_extensions: true)
  endings: [(Str, Str); 4] = [("JPEG", "jpg"), ("NEF", "nef"), ("JPEG", "jpeg"), ("JPG", "jpg")]
  files = List.filled_by(max_files, i => File {
    name: "{(i / 2).zero_pad(6)}{".JPE".repeat(61)}.{endings[i % 4].0}",
  })

  _ = shoot.call("PUT", "listings", "card", json.encode(Files { files }))
  shoot.record(shoot.make_plan(), "run")
  expected = List.filled_by(max_files, i => {
    inner: Str = if i % 4 < 2 { ".jpg" } else { ".jpe" }
    File { name: "{(i / 2).zero_pad(6)}{inner.repeat(61)}.{endings[i % 4].1}" }
  })

  if json.decode<Files>(shoot.call("GET", "listings", "card")).files != expected {
    panic("the largest shoot has the wrong endings")
  }
}

fn main() {
  var server = start()
  api = join("ann")
  shoot = new_shoot(api, `{date}_{counter}`)
  plan_ids = rename_wedding(shoot)

  // The plans are really on the disk.
  _ = exec.stop(server, :kill, 0s)
  server = start()
  undo_wedding(shoot, plan_ids)

  plan_largest_shoot(api)
  trade_largest_shoot(api)
  standardize_largest_shoot(api)

  // On Windows, :term is a kill.
  stopped = exec.stop(server, :term, 30s)
  if stopped is not :exited(0) and Process.system() is not :windows {
    panic("the server didn't stop cleanly")
  }
}
