// Starts the built server for a script, and calls it as a studio would.
import exec
import json { Json }
import settings
import web

pub const max_files = 30_000

data Joined is Json { token: Text }
data Made is Json { id: Text }
pub data File is Json { name: Text, camera: Text? = none, taken_at: Text? = none }
pub data Files is Json { files: List<File> }

// A plan, as the server sends it.
pub data Plan is Json {
  picture_count: Int,
  folders: List<Folder>,
  pictures: List<Picture>,
  skipped: List<json.RawJson>,
  kept: List<json.RawJson>,
  undo_blocked_by: List<json.RawJson>?,
}

pub data Folder is Json { folder: Text, steps: List<Step>, undo: List<Step> }
pub data Step is Json { from: Text, to: Text }
pub data Picture is Json { number: Int, base: Text, time: Text? = none }

// Starts the server, and waits until it says that it's ready.
pub fn start(take variables: List<exec.EnvVar> = []) -> exec.Child {
  program = settings.program("PROGRAM") else panic("PROGRAM isn't set")
  options = exec.Start {
    output: :pipe,
    error: :inherit,
    settings: variables,
    overrides: exec.any_environment(),
  }

  :started(server) = exec.start(program, options) else panic("the server didn't start")
  if Exec.stream(server, :output)?.next() is none { panic("the server didn't start") }
  server
}

// Returns a client that's signed in as a new member.
pub fn join(name: Str) -> web.Client { sign_in("/join", name) }

pub fn log_in(name: Str) -> web.Client { sign_in("/login", name) }

fn sign_in(path: Url, name: Str) -> web.Client {
  url = settings.url("URL") else panic("URL isn't set")
  var api = web.Client { site: web.site(url), timeout: 60s }
  body = json.object().put("name", name).put("password", "a long password").finish()
  api.auth = web.bearer_from_secret(api.post_json<Joined>(path, body).token, url)
  api
}

pub data Shoot { api: web.Client, studio: Text, id: Text }

// Opens a studio with one shoot, and with this pattern as its template "t".
pub fn new_shoot(api: web.Client, pattern: Str, standard_extensions: Bool = false) -> Shoot {
  studio = api.post_json<Made>("/studios", `{"name":"Light"}`).id
  body =
    json.object().put("pattern", pattern).put("standard_extensions", standard_extensions).finish()
  _ = api.request("/studios/{studio}/templates/t", web.Request { method: "PUT", body: :json(body) })
  Shoot { api, studio, id: api.post_json<Made>("/studios/{studio}/shoots", `{"title":"Lee"}`).id }
}

pub fn Shoot.call(self, method: Str, kind: Str, name: Str, body: Str = "") -> List<u8> {
  request = web.Request {
    method,
    body: if body == "" { :empty } else { :json(body) },
    max_body: 128 << 20,
  }

  @api.request("/studios/{@studio}/shoots/{@id}/{kind}/{name}", request).body
}

// `what` is "run" or "undo".
pub fn Shoot.record(self, plan: Str, what: Str) {
  _ = @api.post("/studios/{@studio}/shoots/{@id}/plans/{plan}/{what}", :empty)
}

pub fn Shoot.make_plan(self, keep_names: Bool = false) -> Text {
  body = json.object().put("template", "t").put("keep_names", keep_names).finish()
  @api.post_json<Made>("/studios/{@studio}/shoots/{@id}/plans", body).id
}

pub fn Shoot.plan(self, id: Str) -> Plan { json.decode<Plan>(@call("GET", "plans", id)) }
