// The daily limit on listing and recording. test/flooding.stet has the one on planning.
import tasks
import server/rate { Rates }
import server/scenarios { day, wait }
import ../main { with_server }
import ./calls {
  Team, add_shoot, is_listed, open_studio, request_plan, run_plan, submit, undo_plan,
}
import ./weddings { Wedding, first_card, new_wedding }

// Uses up the assistant's daily limit on listing, but for this many files. The test has to provide
// `Rates`, or the server would keep counts of its own.
fn leave_room_for(team: Team, files: Int) {
  limit = rate.Rate { name: "listed_files", n: 3_000_000, per: 24h }
  expect rate.spend(limit, team.assistant_id, limit.n - files)
}

test "a listing past the daily limit changes nothing, wherever it's sent"
    with scenarios, Rates = rate.Meter.new() {
  with_server(() => {
    team = open_studio()
    (assistant, shoot) = (team.assistant, add_shoot(team))
    leave_room_for(team, 3)
    expect submit(assistant, shoot, "a", "1.jpg extras/").status() == 200
    expect request_plan(assistant, shoot).status() == 201

    own = "/studios/{assistant.post("/studios", `{"name":"Own"}`).text_at("id")}"
    elsewhere = "{own}/shoots/{assistant.post("{own}/shoots", `{"title":"T"}`).text_at("id")}"
    (target, folder) = each((shoot, "a"), (shoot, "b"), (elsewhere, "a"))
    seen = [target, "{shoot}/listings/a", "{shoot}/plans"]
    before = seen.map(path => assistant.get(path).body)

    refused = submit(assistant, target, folder, "2.jpg 3.jpg")
    expect refused.status() == 429 and refused.header("retry-after") != ""
    expect seen.map(path => assistant.get(path).body) == before
    expect submit(assistant, target, folder, "2.jpg").status() == 200
    expect submit(team.owner, shoot, "a", "2.jpg 3.jpg").status() == 200
  })
}

test "listed files count for 24 hours, whatever becomes of the listing"
    with scenarios, Rates = rate.Meter.new() {
  with_server(() => {
    team = open_studio()
    (assistant, shoot) = (team.assistant, add_shoot(team))
    leave_room_for(team, 2)
    match each(0..4) {
      0 => expect submit(assistant, shoot, "a", "x.jpg X.JPG").status() == 422
      1 => for _ in 0..2 {
        client = assistant.with_header("idempotency-key", "k")
        expect submit(client, shoot, "a", "1.jpg").status() == 200
      }
      2 => for files in ["1.jpg 2.jpg", ""] {
        expect submit(assistant, shoot, "a", files).status() == 200
      }
      else => {
        expect submit(assistant, shoot, "a", "1.jpg 2.jpg").status() == 200
        expect assistant.delete("{shoot}/listings/a").status() == 204
      }
    }

    wait(day - 1m)
    expect submit(assistant, shoot, "a", "3.jpg").status() == 429
    wait(2m)
    expect submit(assistant, shoot, "a", "3.jpg").status() == 200
  })
}

test "a retry past the daily limit gets the first reply" with scenarios, Rates = rate.Meter.new() {
  with_server(() => {
    team = open_studio()
    shoot = add_shoot(team)
    leave_room_for(team, 1)
    client = team.assistant.with_header("idempotency-key", "k")
    first = submit(client, shoot, "a", "1.jpg")
    retry = submit(client, shoot, "a", "1.jpg")
    expect retry.status() == 200 and retry.body == first.body
    expect submit(team.assistant, shoot, "a", "1.jpg").status() == 429
  })
}

test "listings that are sent at the same time don't pass the daily limit"
    with scenarios, Rates = rate.Meter.new() {
  with_server(() => {
    team = open_studio()
    shoot = add_shoot(team)
    leave_room_for(team, 2)
    statuses = simulate(only: [], () => tasks.map_index(3, i => {
      submit(team.assistant, shoot, "f{i}", "1.jpg").status()
    }))

    expect statuses.sorted() == [200, 200, 429]
    expect team.owner.get(shoot).int_at("listings.size") == 2
  })
}

test "recording counts all of a plan's files toward the daily limit, even if it's out of step"
    with scenarios, Rates = rate.Meter.new() {
  with_server(() => {
    Wedding { team, shoot, plan } = new_wedding()
    assistant = team.assistant
    leave_room_for(team, 3 * 4 + 3)
    expect undo_plan(assistant, plan).status() == 409
    expect run_plan(assistant, plan).status() == 200
    client = assistant.with_header("idempotency-key", "k")
    first = undo_plan(client, plan)
    expect first.status() == 200

    expect run_plan(assistant, plan).status() == 429
    expect is_listed(assistant, shoot, "a", first_card)
    expect undo_plan(client, plan).body == first.body
    expect submit(assistant, shoot, "b", "1.jpg 2.jpg 3.jpg").status() == 200
    expect submit(assistant, shoot, "c", "1.jpg").status() == 429
    expect run_plan(team.owner, plan).status() == 200
  })
}
