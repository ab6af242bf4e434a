// The calls that scenes make on the server. Studios, shoots and plans are known by their paths.
import json { Json }
import server/scenarios { Reply, TestClient, anonymous, as_user }
import ../renames { Step }
import ../samples
import ../saved_plans { Place }

pub fn object(key: Str, value: Str) -> Text { json.object().put(key, value).finish() }

pub fn sign_up(name: Str) -> TestClient {
  as_user(name).with_login(anonymous().post("/join", "name={name}&password={name}+password", :form))
}

pub fn log_in(name: Str) -> TestClient {
  as_user(name)
    .with_login(anonymous().post("/login", "name={name}&password={name}+password", :form))
}

// `path` is the studio's.
pub data Team { owner: TestClient, assistant: TestClient, assistant_id: Text, path: Text }

pub fn open_studio(name: Str = "ann") -> Team {
  (owner, assistant) = (sign_up(name), sign_up("{name}helper"))
  path = "/studios/{owner.post("/studios", object("name", "{name} studio")).text_at("id")}"
  Team { owner, assistant, assistant_id: hire(owner, path, assistant), path }
}

// Returns the body that accepts the invitation.
pub fn invite(owner: TestClient, path: Str) -> Text {
  object("code", owner.post("{path}/invitation", "").text_at("code"))
}

// Returns the new assistant's id.
pub fn hire(owner: TestClient, path: Str, assistant: TestClient) -> Text {
  expect assistant.post("{path}/assistants", invite(owner, path)).status() == 201
  studio = owner.get(path)
  studio.text_at("people.{studio.int_at("people.size") - 1}.id")
}

// Defines the fields client and venue, and the template "wedding".
pub fn define_scheme(team: Team) {
  Team { owner, path, .. } = team
  expect owner.put("{path}/fields/client", `{"label":"Client","required":true}`).status() == 200
  expect owner.put("{path}/fields/venue", `{"label":"Venue"}`).status() == 200
  _ = set_template(team, `{date|'undated'}_{venue|client}_{counter:2}`)
}

data TemplateRequest is Json { pattern: Text, standard_extensions: Bool? }

// Saves the template "wedding". Here and in `request_plan`, an option that's none isn't sent.
pub fn set_template(team: Team, pattern: Str, standard_extensions: Bool? = none) -> Reply {
  body = json.encode(TemplateRequest { pattern, standard_extensions })
  saved = team.owner.put("{team.path}/templates/wedding", body)
  expect saved.status() == 200
  saved
}

// Defines the scheme, and returns the path of a new shoot.
pub fn add_shoot(team: Team, client: Str = "Lee") -> Text {
  define_scheme(team)
  fields = json.object().put("client", client)
  body = json.object().put("title", "{client} wedding").object("fields", fields).finish()
  "{team.path}/shoots/{team.assistant.post("{team.path}/shoots", body).text_at("id")}"
}

// `files` are written as for `samples.files`.
pub fn submit(client: TestClient, shoot: Str, folder: Str, files: Str) -> Reply {
  body = json.object().put("files", samples.files(files)).finish()
  client.put("{shoot}/listings/{folder}", body)
}

pub fn is_listed(client: TestClient, shoot: Str, folder: Str, files: Str) -> Bool {
  client.get("{shoot}/listings/{folder}").json_at("files") == json.encode(samples.files(files))
}

data PlanRequest is Json { template: Text, first_number: Int?, keep_names: Bool? }

pub fn request_plan(
  client: TestClient,
  shoot: Str,
  first_number: Int? = none,
  keep_names: Bool? = none,
) -> Reply {
  body = json.encode(PlanRequest { template: "wedding", first_number, keep_names })
  client.post("{shoot}/plans", body)
}

// Returns the new plan's path.
pub fn add_plan(
  client: TestClient,
  shoot: Str,
  first_number: Int? = none,
  keep_names: Bool? = none,
) -> Text {
  "{shoot}/plans/{request_plan(client, shoot, first_number, keep_names).text_at("id")}"
}

pub fn run_plan(client: TestClient, plan: Str) -> Reply { client.post("{plan}/run", "") }

pub fn undo_plan(client: TestClient, plan: Str) -> Reply { client.post("{plan}/undo", "") }

pub fn is_out_of_step(reply: Reply, why: Str) -> Bool {
  reply.status() == 409
    and reply.text_at("error") == "out_of_step"
    and reply.text_at("message").contains(why)
}

pub data ShownFolder is Json { folder: Text, steps: List<Step>, undo: List<Step> }

pub data ShownPlan is Json {
  folders: List<ShownFolder>,
  kept: List<Place>,
  skipped: List<Place>,
  undo_blocked_by: List<Place>? = none,
}

pub fn read_plan(client: TestClient, plan: Str) -> ShownPlan {
  json.decode<ShownPlan>(client.get(plan).body)
}

pub fn steps_of(client: TestClient, plan: Str) -> Text {
  steps = read_plan(client, plan).folders.flat_map(folder => folder.steps)
  steps.map(step => "{step.from}>{step.to}").sorted().join(" ")
}

pub fn paths_of(places: [Place]) -> Text {
  places.map(place => "{place.folder}/{place.name}").join(" ")
}
