// A scene runs the real server on a simulated network, disk and clock. These try all of its routes,
// and each feature's scenes are in scenes/.
import server/access_test { Customer }
import server/request_search
import server/scenarios { anonymous }
import server/two_worlds
import ./samples { numbered }
import ./scenes/calls {
  Team, add_plan, add_shoot, hire, log_in, object, open_studio, request_plan, run_plan,
  set_template, sign_up, submit,
}

pub fn with_server(scenario: fn()) { scenarios.run(main, scenario) }

// A customer is one studio. The tests that use this find each route by themselves.
fn set_up_customer(name: Str) -> Customer {
  team = open_studio(name)
  Team { owner, assistant, path, .. } = team
  shoot = add_shoot(team, name)
  _ = owner.put("{path}/fields/unused", object("label", "{name} unused"))
  _ = owner.delete("{path}/fields/unused")
  _ = assistant.put("{shoot}/clocks/{name}spare", `{"offset_seconds":60}`)
  details = `{"title":"NAME","fields":{"client":"NAME","venue":"NAME hall"}}`.replace("NAME", name)
  _ = assistant.post("{path}/shoots", details)
  _ = assistant.put(shoot, details)
  times = `{"camera_time":"2027-06-12T14:05","true_time":"2027-06-12T14:03"}`
  _ = assistant.put("{shoot}/clocks/{name}cam", times)
  _ = submit(assistant, shoot, "{name}card", "{name}.jpg,{name}cam,14:00 {name}.xmp")
  _ = run_plan(assistant, add_plan(assistant, shoot))
  _ = set_template(team, numbered, standard_extensions: true)
  _ = request_plan(assistant, shoot, keep_names: true)
  (spare, session) = (sign_up("{name}spare"), log_in(name))
  spare_id = hire(owner, path, spare)
  Customer {
    people: [owner, assistant, spare],
    leavers: [
      (spare, owner.new_request("DELETE", "{path}/assistants/{spare_id}", "")),
      (session, session.new_request("POST", "/logout", "")),
    ],
  }
}

test "nobody outside the studio can tell that it has a shoot" with scenarios {
  set_time_limit(5m)
  two_worlds.run(with_server, worlds => {
    (team, outsider) = (open_studio("ann"), open_studio("bo").owner)
    _ = worlds.secretly(
      owner: team.owner,
      outsiders: [outsider, anonymous()],
      () => team.owner.post("{team.path}/shoots", `{"title":"Secret wedding"}`),
    )
  })
}

// Every word of the scene is tried in every part of a path, so it has as few as it can.
test "nobody outside the studio can tell what it has listed or planned" with scenarios {
  set_time_limit(5m)
  two_worlds.run(with_server, worlds => {
    (owner, outsider) = (sign_up("ann"), sign_up("bo"))
    path = "/studios/{owner.post("/studios", `{"name":"wedding"}`).text_at("id")}"
    shoot = "{path}/shoots/{owner.post("{path}/shoots", `{"title":"wedding"}`).text_at("id")}"
    _ = worlds.secretly(owner: owner, outsiders: [outsider], () => {
      expect owner.put("{path}/templates/wedding", `{"pattern":"wedding"}`).status() == 200
      expect owner.put("{shoot}/clocks/wedding", `{"offset_seconds":1}`).status() == 200
      expect submit(owner, shoot, "wedding", "1.jpg").status() == 200
      request_plan(owner, shoot)
    })
  })
}

test "each route keeps studios apart" with scenarios {
  set_time_limit(5m)

  // An invitation is meant to work for whoever is given its code.
  access_test.run(with_server, set_up_customer, [
    :shared_input("POST /studios/:studio/assistants", "code"),
  ])
}

test "no sequence of requests breaks a rule" (seed: request_search.Seed) with scenarios {
  set_time_limit(5m)
  request_search.run(with_server, seed, set_up_customer)
}
