// Accounts, studios and their people.
import server/scenarios { anonymous, day, kill, start, wait }
import ../main { with_server }
import ./calls {
  Team, add_plan, add_shoot, hire, invite, open_studio, request_plan, sign_up, submit,
}

test "a member opens a studio" with scenarios {
  with_server(() => {
    ann = sign_up("ann")
    expect ann.post("/studios", `{"name":"Light"}`).text_at("name") == "Light"
    expect ann.post("/studios", `{"name":" "}`).status() == 400
    expect anonymous().post("/studios", `{"name":"Light"}`).status() == 401
  })
}

test "an owner invites and dismisses assistants" with scenarios {
  with_server(() => {
    Team { owner, assistant, assistant_id, path } = open_studio()
    expect assistant.get("/studios").text_at("items.0.role") == "assistant"
    expect assistant.get(path).text_at("people.0.name") == "ann"
    expect assistant.post("{path}/invitation", "").status() == 403
    expect assistant.delete(path).status() == 403

    cy = hire(owner, path, sign_up("cy"))
    expect assistant.delete("{path}/assistants/{cy}").status() == 403
    expect owner.delete("{path}/assistants/{cy}").status() == 204
    expect assistant.delete("{path}/assistants/{assistant_id}").status() == 204
    expect assistant.get(path).status() == 404
    expect owner.get(path).int_at("people.size") == 1
  })
}

test "an invitation ends after a week, when it's replaced, or when anyone leaves" with scenarios {
  with_server(() => {
    Team { owner, assistant, assistant_id, path } = open_studio()
    acceptance = invite(owner, path)
    expect assistant.post("{path}/assistants", acceptance).status() == 409

    match each(0..3) {
      0 => wait(day * 7)
      1 => _ = invite(owner, path)
      else => expect owner.delete("{path}/assistants/{assistant_id}").status() == 204
    }

    expect sign_up("cy").post("{path}/assistants", acceptance).status() == 404
  })
}

test "a dismissed assistant's retry doesn't show the plan" with scenarios {
  with_server(() => {
    team = open_studio()
    shoot = add_shoot(team)
    _ = submit(team.owner, shoot, "a", "1.jpg")
    client = team.assistant.with_header("idempotency-key", "k")
    id = request_plan(client, shoot).text_at("id")

    expect team.owner.delete("{team.path}/assistants/{team.assistant_id}").status() == 204
    retry = request_plan(client, shoot)
    expect retry.status() == 409 and not retry.contains(id)
  })
}

test "an assistant who deletes their account leaves the studio" with scenarios {
  with_server(() => {
    team = open_studio()
    expect team.assistant.delete("/me").status() == 204
    wait(1m)
    expect team.owner.get(team.path).int_at("people.size") == 1
    expect team.owner.delete("{team.path}/assistants/{team.assistant_id}").status() == 404
  })
}

test "an old session needs the password to delete the account" with scenarios {
  with_server(() => {
    ann = sign_up("ann")
    wait(day)
    expect ann.delete("/me").status() == 403
    expect ann.call("DELETE", "/me", `{"password":"ann password"}`).status() == 204
  })
}

test "a deleted studio is gone, even if the server stops at once" with scenarios {
  with_server(() => {
    team = open_studio()
    shoot = add_shoot(team)
    _ = submit(team.owner, shoot, "a", "1.jpg")
    plan = add_plan(team.owner, shoot)

    expect team.owner.delete(each(team.path, "/me")).status() == 204
    kill()
    start([])
    wait(1m)
    for path in [team.path, shoot, "{shoot}/listings/a", plan] {
      expect team.assistant.get(path).status() == 404
    }
  })
}
