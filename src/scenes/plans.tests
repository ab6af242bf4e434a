// Making, reading and deleting plans.
import tasks
import server/scenarios { Reply, kill, start }
import ../main { with_server }
import ./calls {
  Team, add_plan, add_shoot, open_studio, read_plan, request_plan, set_template, submit,
}
import ./weddings { Wedding, new_wedding }

// Each way to edit what a plan was made from. Most leave nothing that could be planned.
table Edit    | makes_stale: Bool {
  template    | false
  no_template | false
  details     | true
  listing     | true
  new_listing | true
  no_listing  | true
  clock       | true
  no_clock    | true
}

fn Edit.send(self, team: Team, shoot: Str) -> Reply {
  Team { owner, path, .. } = team
  match self {
    :template => set_template(team, `{venue}`)
    :no_template => owner.delete("{path}/templates/wedding")
    :details =>
      owner.put(shoot, `{"title":"T","fields":{"client":"NAME"}}`.replace("NAME", "é".repeat(200)))
    :listing => submit(owner, shoot, "a", "1.jpg 1.{"x".repeat(250)}")
    :new_listing => submit(owner, shoot, "b", "2.jpg 2.{"x".repeat(250)}")
    :no_listing => owner.delete("{shoot}/listings/a")
    :clock => owner.put("{shoot}/clocks/A", `{"offset_seconds":300000000000}`)
    :no_clock => owner.delete("{shoot}/clocks/A")
  }
}

test "a plan has its steps and their undo, and outlasts what it was made from" with scenarios {
  with_server(() => {
    team = open_studio()
    Team { owner, assistant, path, .. } = team
    shoot = add_shoot(team)
    _ = submit(assistant, shoot, "a", "1.CR3,A,14:00 1.xmp todo.txt")
    _ = submit(assistant, shoot, "b", "1.jpg,B,14:50 scan.tif")
    _ = assistant.put("{shoot}/clocks/B", `{"offset_seconds":-3600}`)
    _ = assistant.put("{shoot}/clocks/typo", `{"offset_seconds":5}`)

    made = request_plan(assistant, shoot, first_number: 7)
    expect made.status() == 201 and made.int_at("picture_count") == 3
    expect made.int_at("step_count") == 4 and made.json_at("unused_clocks") == `["typo"]`

    plan = "{shoot}/plans/{made.text_at("id")}"
    first = assistant.get(plan)
    expect first.json_at("is_stale") == "false"
    expect first.json_at("folders.0")
      == `{"folder":"a","steps":[`
        + `{"from":"1.CR3","to":"20270612_Lee_08.CR3"},{"from":"1.xmp","to":"20270612_Lee_08.xmp"}],`
        + `"undo":[`
        + `{"from":"20270612_Lee_08.xmp","to":"1.xmp"},{"from":"20270612_Lee_08.CR3","to":"1.CR3"}]}`
    expect first.text_at("folders.1.steps.1.to") == "undated_Lee_09.tif"
    expect first.json_at("pictures.0")
      == `{"number":7,"base":"20270612_Lee_07","camera":"B",`
        + `"time":"2027-06-12T13:50:00","files":[{"folder":"b","name":"1.jpg"}]}`
    expect first.json_at("skipped") == `[{"folder":"a","name":"todo.txt"}]`

    _ = submit(assistant, shoot, "a", "other.jpg")
    expect owner.delete("{path}/templates/wedding").status() == 204
    kill()
    start([])
    expect assistant.get(plan).json_at("folders") == first.json_at("folders")
    expect assistant.get("{shoot}/plans").json_at("items.0.is_stale") == "true"

    expect assistant.delete(plan).status() == 403
    expect owner.delete(plan).status() == 204
    expect owner.get(plan).status() == 404
  })
}

test "a plan's folders, and its last ties, go by the bytes of the folders' names" with scenarios {
  with_server(() => {
    Wedding { team, shoot, .. } = new_wedding(card: "01.jpg")
    _ = submit(team.owner, shoot, "B", "01.jpg")
    folders = read_plan(team.owner, add_plan(team.owner, shoot)).folders
    expect folders.map(it => "{it.folder}/{it.steps[0].to}") == ["B/Lee_0001.jpg", "a/Lee_0002.jpg"]
  })
}

test "plans are listed newest first, up to 200 at a time" with scenarios {
  with_server(() => {
    Wedding { team, shoot, plan: first } = new_wedding()
    (owner, path) = (team.owner, "{shoot}/plans")
    (second, third) = (add_plan(owner, shoot), add_plan(owner, shoot))
    page = owner.get("{path}?limit=2")
    expect page.int_at("items.size") == 2
    expect [0, 1].map(at => "{path}/{page.text_at("items.{at}.id")}") == [third, second]

    rest = owner.get("{path}?limit=2&from={page.text_at("next")}")
    expect rest.int_at("items.size") == 1 and "{path}/{rest.text_at("items.0.id")}" == first
    expect rest.json_at("next") == "null"
    expect [200, 0, 201].map(limit => owner.get("{path}?limit={limit}").status()) == [200, 400, 400]
  })
}

test "a plan that can't be made is refused with the reason" with scenarios {
  with_server(() => {
    team = open_studio()
    (owner, shoot) = (team.owner, add_shoot(team))
    expect request_plan(owner, shoot).text_at("error") == "no_listing"

    _ = submit(owner, shoot, "a", "1.jpg,A,14:00")
    expect owner.post("{shoot}/plans", `{"template":"x"}`).text_at("error") == "unknown_template"
    for (pattern, code) in [(`{venue}`, "no_value"), (`{''}`, "empty_name")] {
      _ = set_template(team, pattern)
      refused = request_plan(owner, shoot)
      expect refused.text_at("error") == code and refused.text_at("details.file") == "1.jpg"
    }

    _ = owner.put("{shoot}/clocks/A", `{"offset_seconds":300000000000}`)
    expect request_plan(owner, shoot).text_at("error") == "time_out_of_range"
  })
}

test "a plan that races a new listing is stale unless it has the new files" with scenarios {
  with_server(() => {
    team = open_studio()
    shoot = add_shoot(team)
    _ = submit(team.owner, shoot, "a", "old.jpg")
    replies = simulate(only: [], () => tasks.map_index(2, i => match i {
      0 => request_plan(team.owner, shoot)
      else => submit(team.assistant, shoot, "a", "new.jpg")
    }))

    plan = team.owner.get("{shoot}/plans/{replies[0].text_at("id")}")
    expect plan.json_at("is_stale") == "{plan.text_at("folders.0.steps.0.from") == "old.jpg"}"
  })
}

test "after any edit, a retry gets the plan that was saved, which says if it's stale"
    with scenarios {
  with_server(() => {
    team = open_studio()
    shoot = add_shoot(team)
    _ = submit(team.owner, shoot, "a", "1.jpg,A,14:00")
    _ = team.owner.put("{shoot}/clocks/A", `{"offset_seconds":1}`)
    client = team.assistant.with_header("idempotency-key", "k")
    first = request_plan(client, shoot)

    change = each(Edit.all)
    expect change.send(team, shoot).status() is 200 | 204
    retry = request_plan(client, shoot)
    expect retry.status() == 201 and retry.body == first.body

    plans = team.owner.get("{shoot}/plans")
    expect plans.int_at("items.size") == 1
    expect plans.json_at("items.0.is_stale") == "{change.makes_stale}"
  })
}

// This runs many times, with a crash, a power loss or a disk fault at each write and sync in turn.
test "whatever fails, an acknowledged plan is kept whole and a retry doesn't save it twice"
    with scenarios {
  set_time_limit(2m)
  with_server(() => {
    team = open_studio()
    shoot = add_shoot(team)
    _ = submit(team.owner, shoot, "a", "1.jpg")
    clients = ["k1", "k2"].map(key => team.assistant.with_header("idempotency-key", key))
    replies = simulate(() => tasks.map_index(2, i => request_plan(clients[i], shoot)))

    for i, reply in replies {
      id = request_plan(clients[i], shoot).text_at("id")
      if reply.end is :status(201) { expect reply.text_at("id") == id }
      expect team.owner.get("{shoot}/plans/{id}").text_at("folders.0.undo.0.to") == "1.jpg"
    }

    expect team.owner.get("{shoot}/plans").int_at("items.size") == 2
  })
}
