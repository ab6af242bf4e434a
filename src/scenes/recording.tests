// Recording that a plan, or its undo, has been run.
import json
import random
import tasks
import server/scenarios { kill, start }
import ../main { with_server }
import ../pretend_disk
import ../samples
import ../saved_listings { ListedFile }
import ./calls {
  Team, add_plan, is_listed, is_out_of_step, read_plan, run_plan, sign_up, submit, undo_plan,
}
import ./weddings {
  Wedding, after_swap, before_swap, first_card, first_card_renamed, new_wedding, swapped_wedding,
}

// Pictures that are already numbered, but in any order, so that their plan often trades names.
fn draw_numbered(edit rng: random.Rng) -> List<ListedFile> {
  var files = samples.files("todo.txt")
  (cameras, times) = (["", "R5", "Z8"], ["", ",10:00", ",10:00:00.250", ",11:00"])
  for number in 1..=2 + rng.below(3) {
    files.append(samples.files("{number}.jpg,{cameras[rng.below(3)]}{times[rng.below(4)]}"))
    if rng.below(8) == 0 { files.append(samples.files("{number}.xmp")) }
  }

  files
}

test "a recorded run renames the listing, and is in force until its undo is recorded"
    with scenarios {
  with_server(() => {
    Wedding { team, shoot, plan } = new_wedding()
    Team { owner, assistant, .. } = team
    (other, steps) = (add_plan(owner, shoot), owner.get(plan).json_at("folders"))
    ran = run_plan(assistant, plan)
    expect ran.status() == 200 and ran.json_at("is_run") == "true"
    expect is_listed(owner, shoot, "a", first_card_renamed)

    both = owner.get("{shoot}/plans")
    expect both.json_at("items.1") == ran.body and both.json_at("items.0.is_run") == "false"
    expect [plan, other].all(it => owner.get(it).json_at("is_stale") == "true")
    expect is_out_of_step(run_plan(owner, plan), "already in force")
    expect is_out_of_step(run_plan(owner, other), "aren't the same")
    expect is_out_of_step(undo_plan(owner, other), "no run in force")
    kept = owner.delete(plan)
    expect kept.status() == 409 and kept.text_at("error") == "is_run"
    expect assistant.delete(plan).status() == 403

    kill()
    start([])
    undone = undo_plan(assistant, plan)
    expect undone.status() == 200 and undone.json_at("is_run") == "false"
    expect is_listed(owner, shoot, "a", first_card)
    expect owner.get(plan).json_at("folders") == steps
    expect owner.delete(plan).status() == 204
    expect run_plan(owner, other).status() == 200
    expect owner.delete(shoot).status() == 204
    expect undo_plan(owner, other).status() == 404
  })
}

test "a stale plan's run is recorded, but not an undo once its folder has other names"
    with scenarios {
  with_server(() => {
    Wedding { team, shoot, plan } = new_wedding()
    owner = team.owner
    _ = owner.put("{shoot}/clocks/R5", `{"offset_seconds":60}`)
    _ = submit(owner, shoot, "b", "D1.NEF")
    expect run_plan(sign_up("bo"), plan).status() == 404
    expect run_plan(owner, plan).status() == 200
    expect is_listed(owner, shoot, "b", "D1.NEF")

    _ = submit(owner, shoot, "a", "{first_card_renamed} Lee_0002.xmp")
    _ = add_plan(owner, shoot)
    seen = [shoot, "{shoot}/listings/a", "{shoot}/plans"]
    before = seen.map(path => owner.get(path).body)
    expect is_out_of_step(undo_plan(owner, plan), "names")
    expect seen.map(path => owner.get(path).body) == before
  })
}

test "recording needs each folder's exact names, in any order, and changes all or none"
    with scenarios {
  with_server(() => {
    Wedding { team, shoot, .. } = new_wedding()
    owner = team.owner
    _ = submit(owner, shoot, "b", "D1.NEF,Z8,12:00 todo.txt")
    plan = add_plan(owner, shoot)
    for files in ["D1.NEF", "D1.NEF TODO.txt", "D1.NEF todo.txt D2.NEF"] {
      _ = submit(owner, shoot, "b", files)
      refused = run_plan(owner, plan)
      expect is_out_of_step(refused, "names") and refused.text_at("details.folder") == "b"
    }

    _ = owner.delete("{shoot}/listings/b")
    expect is_out_of_step(run_plan(owner, plan), "no longer listed")
    expect is_listed(owner, shoot, "a", first_card)

    _ = submit(owner, shoot, "b", "todo.txt D1.NEF,X,09:00")
    expect run_plan(owner, plan).status() == 200
    expect is_listed(owner, shoot, "b", "todo.txt Lee_0003.NEF,X,09:00")
  })
}

// These plans have no steps, so only the runs in force can tell them apart.
test "runs are undone last first, and a plan only follows the runs that it was made after"
    with scenarios {
  with_server(() => {
    Wedding { team, shoot, plan: first } = new_wedding(`{original}`)
    (owner, rival) = (team.owner, add_plan(team.owner, shoot))
    _ = run_plan(owner, first)
    second = add_plan(owner, shoot)
    expect run_plan(owner, second).json_at("is_stale") == "true"
    expect is_out_of_step(undo_plan(owner, first), "later run")
    expect owner.delete(first).text_at("error") == "is_run"

    third = add_plan(owner, shoot)
    expect undo_plan(owner, second).status() == 200
    expect owner.get(third).json_at("is_stale") == "true"
    expect undo_plan(owner, first).status() == 200
    expect is_out_of_step(run_plan(owner, second), "aren't the same")
    expect run_plan(owner, rival).status() == 200
    expect is_out_of_step(run_plan(owner, second), "aren't the same")
    expect undo_plan(owner, rival).status() == 200
    expect [first, second, third].map(plan => run_plan(owner, plan).status()) == [200, 200, 200]
  })
}

test "files that trade names are only recorded if they're listed with their own cameras and times"
    with scenarios {
  with_server(() => {
    Wedding { team, shoot, plan } = swapped_wedding()
    owner = team.owner
    _ = submit(owner, shoot, "a", "Lee_0001.JPG,Z8,10:30 Lee_0002.JPG,R5,10:00")
    seen = [shoot, "{shoot}/listings/a", "{shoot}/plans"]
    before = seen.map(path => owner.get(path).body)
    refused = run_plan(owner, plan)
    expect is_out_of_step(refused, "camera or time")
    expect refused.json_at("details") == `{"folder":"a","file":"Lee_0001.JPG"}`
    expect seen.map(path => owner.get(path).body) == before

    _ = submit(owner, shoot, "a", "Lee_0002.JPG,z8,10:30 Lee_0001.JPG,R5,10:00")
    kill()
    start([])
    expect run_plan(owner, plan).status() == 200
    expect is_listed(owner, shoot, "a", "Lee_0001.JPG,z8,10:30 Lee_0002.JPG,R5,10:00")

    _ = submit(owner, shoot, "a", before_swap)
    expect is_out_of_step(undo_plan(owner, plan), "camera or time")
    _ = submit(owner, shoot, "a", after_swap)
    expect undo_plan(owner, plan).status() == 200
    expect is_listed(owner, shoot, "a", before_swap)
  })
}

test "a folder whose names change is recorded whatever its times are" with scenarios {
  with_server(() => {
    Wedding { team, shoot, plan } = new_wedding(card: "I1.CR3,R5,10:00")
    _ = submit(team.owner, shoot, "a", "I1.CR3,R5,10:05")
    expect run_plan(team.owner, plan).status() == 200
    expect is_listed(team.owner, shoot, "a", "Lee_0001.CR3,R5,10:05")
  })
}

test "whenever a folder is listed, recording leaves each picture its own camera and time"
    with scenarios {
  with_server(() => {
    Wedding { team, shoot, .. } = new_wedding(`{counter:1}`)
    (owner, path) = (team.owner, "{shoot}/listings/a")
    var rng = random.new(each(0..4)), trading_rounds = 0
    for _ in 0..20 {
      before = draw_numbered(edit rng)
      _ = owner.put(path, json.object().put("files", before).finish())
      plan = add_plan(owner, shoot)
      old_names = before.map(file => Text(file.name))
      new_names = pretend_disk.run(old_names, read_plan(owner, plan).folders[0].steps)
      after = List.filled_by(before.size, at => ListedFile { ..before[at], name: new_names[at] })
      if new_names != old_names and new_names.sorted() == old_names.sorted() { trading_rounds += 1 }

      for (what, from, to) in [("run", before, after), ("undo", after, before)] {
        // The steps have been run, and the folder is listed as it now is.
        _ = owner.put(path, json.object().put("files", to).finish())
        if owner.post("{plan}/{what}", "").status() != 200 {
          _ = owner.put(path, json.object().put("files", from).finish())
          expect owner.post("{plan}/{what}", "").status() == 200
        }

        listed = json.decode<List<ListedFile>>(owner.get(path).json_at("files"))
        expect listed.sorted_by(file => file.name[..]) == to.sorted_by(file => file.name[..])
      }
    }

    expect trading_rounds >= 5
  })
}

test "of two runs, a deletion and a new listing at the same time, only those that agree are saved"
    with scenarios {
  with_server(() => {
    Wedding { team, shoot, plan } = new_wedding()
    Team { owner, assistant, .. } = team
    rival = each(0..4)
    other = add_plan(owner, shoot, first_number: 5)
    statuses = simulate(only: [], () => tasks.map_index(2, i => match (i, rival) {
      (0, _) => run_plan(assistant, plan).status()
      (_, 0) => run_plan(owner, other).status()
      (_, 1) => owner.delete(plan).status()
      (_, 2) => submit(owner, shoot, "a", "new.jpg").status()
      else => owner.put("{shoot}/clocks/R5", `{"offset_seconds":1}`).status()
    }))

    left: Text = match (rival, statuses[0], statuses[1]) {
      (0 | 1, 200, 409) | (3, 200, 200) => first_card_renamed
      (0, 409, 200) => first_card_renamed.replace("0001", "0005").replace("0002", "0006")
      (1, 404, 204) => first_card
      (2, 200 | 409, 200) => "new.jpg"
      else => panic("no order of the two gives those replies")
    }

    expect is_listed(owner, shoot, "a", left)
    expect owner.get(plan).contains(`"is_run":true`) == (statuses[0] == 200)
  })
}

test "whatever fails, recording changes all of a plan's listings or none, and a retry finishes it"
    with scenarios {
  set_time_limit(2m)
  with_server(() => {
    Wedding { team, shoot, .. } = new_wedding()
    owner = team.owner
    _ = submit(owner, shoot, "b", "D1.NEF")
    plan = add_plan(owner, shoot)
    is_undo = each(false, true)
    if is_undo { _ = run_plan(owner, plan) }

    client = team.assistant.with_header("idempotency-key", "k")
    path = if is_undo { "{plan}/undo" } else { "{plan}/run" }
    reply = simulate(() => client.post(path, ""))
    is_run = owner.get(plan).json_at("is_run") == "true"
    if reply.end is :status(200) { expect is_run != is_undo }
    expect is_listed(owner, shoot, "a", if is_run { first_card_renamed } else { first_card })
    expect is_listed(owner, shoot, "b", if is_run { "Lee_0003.NEF" } else { "D1.NEF" })
    expect client.post(path, "").json_at("is_run") == "{not is_undo}"
  })
}
