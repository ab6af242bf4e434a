// These tests run the real server on a simulated network, disk and clock.
import json
import random
import tasks
import unicode
import server/access_test { Customer }
import server/request_search
import server/scenarios { Reply, TestClient, anonymous, kill, start }
import server/two_worlds
import ./pictures { ListedFile }
import ./planner { Place }
import ./pretend_disk
import ./samples { numbered }
import ./scenes/calls {
  ShownFolder, Team, add_plan, add_shoot, hire, is_listed, is_out_of_step, log_in, object,
  open_studio, paths_of, read_plan, request_plan, run_plan, set_template, sign_up, steps_of, submit,
  undo_plan,
}
import ./scenes/weddings {
  Wedding, after_swap, before_swap, delivered, first_card, first_card_renamed, new_wedding,
  swapped_wedding,
}

pub fn with_server(scenario: fn()) { scenarios.run(main, scenario) }

test "a recorded run renames the listing, and is in force until its undo is recorded"
    with scenarios {
  with_server(() => {
    Wedding { team, shoot, plan } = new_wedding()
    Team { owner, assistant, .. } = team
    (other, steps) = (add_plan(owner, shoot), owner.get(plan).json_at("folders"))
    ran = run_plan(assistant, plan)
    expect ran.status() == 200 and ran.json_at("is_run") == "true"
    expect is_listed(owner, shoot, "a", first_card_renamed)

    both = owner.get("{shoot}/plans")
    expect both.json_at("items.1") == ran.body and both.json_at("items.0.is_run") == "false"
    expect [plan, other].all(it => owner.get(it).json_at("is_stale") == "true")
    expect is_out_of_step(run_plan(owner, plan), "already in force")
    expect is_out_of_step(run_plan(owner, other), "aren't the same")
    expect is_out_of_step(undo_plan(owner, other), "no run in force")
    kept = owner.delete(plan)
    expect kept.status() == 409 and kept.text_at("error") == "is_run"
    expect assistant.delete(plan).status() == 403

    kill()
    start([])
    undone = undo_plan(assistant, plan)
    expect undone.status() == 200 and undone.json_at("is_run") == "false"
    expect is_listed(owner, shoot, "a", first_card)
    expect owner.get(plan).json_at("folders") == steps
    expect owner.delete(plan).status() == 204
    expect run_plan(owner, other).status() == 200
    expect owner.delete(shoot).status() == 204
    expect undo_plan(owner, other).status() == 404
  })
}

test "a stale plan's run is recorded, but not an undo once its folder has other names"
    with scenarios {
  with_server(() => {
    Wedding { team, shoot, plan } = new_wedding()
    owner = team.owner
    _ = owner.put("{shoot}/clocks/R5", `{"offset_seconds":60}`)
    _ = submit(owner, shoot, "b", "D1.NEF")
    expect run_plan(sign_up("bo"), plan).status() == 404
    expect run_plan(owner, plan).status() == 200
    expect is_listed(owner, shoot, "b", "D1.NEF")

    _ = submit(owner, shoot, "a", "{first_card_renamed} Lee_0002.xmp")
    _ = add_plan(owner, shoot)
    seen = [shoot, "{shoot}/listings/a", "{shoot}/plans"]
    before = seen.map(path => owner.get(path).body)
    expect is_out_of_step(undo_plan(owner, plan), "names")
    expect seen.map(path => owner.get(path).body) == before
  })
}

test "recording needs each folder's exact names, in any order, and changes all or none"
    with scenarios {
  with_server(() => {
    Wedding { team, shoot, .. } = new_wedding()
    owner = team.owner
    _ = submit(owner, shoot, "b", "D1.NEF,Z8,12:00 todo.txt")
    plan = add_plan(owner, shoot)
    for files in ["D1.NEF", "D1.NEF TODO.txt", "D1.NEF todo.txt D2.NEF"] {
      _ = submit(owner, shoot, "b", files)
      refused = run_plan(owner, plan)
      expect is_out_of_step(refused, "names") and refused.text_at("details.folder") == "b"
    }

    _ = owner.delete("{shoot}/listings/b")
    expect is_out_of_step(run_plan(owner, plan), "no longer listed")
    expect is_listed(owner, shoot, "a", first_card)

    _ = submit(owner, shoot, "b", "todo.txt D1.NEF,X,09:00")
    expect run_plan(owner, plan).status() == 200
    expect is_listed(owner, shoot, "b", "todo.txt Lee_0003.NEF,X,09:00")
  })
}

// These plans have no steps, so only the runs in force can tell them apart.
test "runs are undone last first, and a plan only follows the runs that it was made after"
    with scenarios {
  with_server(() => {
    Wedding { team, shoot, plan: first } = new_wedding(`{original}`)
    (owner, rival) = (team.owner, add_plan(team.owner, shoot))
    _ = run_plan(owner, first)
    second = add_plan(owner, shoot)
    expect run_plan(owner, second).json_at("is_stale") == "true"
    expect is_out_of_step(undo_plan(owner, first), "later run")
    expect owner.delete(first).text_at("error") == "is_run"

    third = add_plan(owner, shoot)
    expect undo_plan(owner, second).status() == 200
    expect owner.get(third).json_at("is_stale") == "true"
    expect undo_plan(owner, first).status() == 200
    expect is_out_of_step(run_plan(owner, second), "aren't the same")
    expect run_plan(owner, rival).status() == 200
    expect is_out_of_step(run_plan(owner, second), "aren't the same")
    expect undo_plan(owner, rival).status() == 200
    expect [first, second, third].map(plan => run_plan(owner, plan).status()) == [200, 200, 200]
  })
}

test "of two runs, a deletion and a new listing at the same time, only those that agree are saved"
    with scenarios {
  with_server(() => {
    Wedding { team, shoot, plan } = new_wedding()
    Team { owner, assistant, .. } = team
    rival = each(0..4)
    other = add_plan(owner, shoot, first_number: 5)
    statuses = simulate(only: [], () => tasks.map_index(2, i => match (i, rival) {
      (0, _) => run_plan(assistant, plan).status()
      (_, 0) => run_plan(owner, other).status()
      (_, 1) => owner.delete(plan).status()
      (_, 2) => submit(owner, shoot, "a", "new.jpg").status()
      else => owner.put("{shoot}/clocks/R5", `{"offset_seconds":1}`).status()
    }))

    left: Text = match (rival, statuses[0], statuses[1]) {
      (0 | 1, 200, 409) | (3, 200, 200) => first_card_renamed
      (0, 409, 200) => first_card_renamed.replace("0001", "0005").replace("0002", "0006")
      (1, 404, 204) => first_card
      (2, 200 | 409, 200) => "new.jpg"
      else => panic("no order of the two gives those replies")
    }

    expect is_listed(owner, shoot, "a", left)
    expect owner.get(plan).contains(`"is_run":true`) == (statuses[0] == 200)
  })
}

test "whatever fails, recording changes all of a plan's listings or none, and a retry finishes it"
    with scenarios {
  set_time_limit(2m)
  with_server(() => {
    Wedding { team, shoot, .. } = new_wedding()
    owner = team.owner
    _ = submit(owner, shoot, "b", "D1.NEF")
    plan = add_plan(owner, shoot)
    is_undo = each(false, true)
    if is_undo { _ = run_plan(owner, plan) }

    client = team.assistant.with_header("idempotency-key", "k")
    path = if is_undo { "{plan}/undo" } else { "{plan}/run" }
    reply = simulate(() => client.post(path, ""))
    is_run = owner.get(plan).json_at("is_run") == "true"
    if reply.end is :status(200) { expect is_run != is_undo }
    expect is_listed(owner, shoot, "a", if is_run { first_card_renamed } else { first_card })
    expect is_listed(owner, shoot, "b", if is_run { "Lee_0003.NEF" } else { "D1.NEF" })
    expect client.post(path, "").json_at("is_run") == "{not is_undo}"
  })
}

fn undo_blockers(client: TestClient, plan: Str) -> Text {
  paths_of(json.decode<List<Place>>(client.get(plan).json_at("undo_blocked_by")))
}

test "a plan whose run is in force shows the later entries that its undo would overwrite"
    with scenarios {
  with_server(() => {
    Wedding { team, shoot, plan } = new_wedding(card: "IMG_0001.CR3,R5,10:00 IMG_0002.CR3,R5,11:00")
    owner = team.owner
    folders = owner.get(plan).json_at("folders")
    expect owner.get(plan).json_at("undo_blocked_by") == "null"
    expect not run_plan(owner, plan).contains("undo_blocked_by")
    expect undo_blockers(owner, plan) == ""

    left = "Lee_0001.CR3,R5,10:00 Lee_0002.CR3,R5,11:00"
    _ = submit(owner, shoot, "a", "{left} IMG_0003.CR3 img_0002.cr3/ IMG_0001.CR3,R6,12:00")
    _ = submit(owner, shoot, "b", "IMG_0001.CR3")
    expect undo_blockers(team.assistant, plan) == "a/img_0002.cr3 a/IMG_0001.CR3"
    expect owner.get(plan).json_at("folders") == folders
    expect not owner.get("{shoot}/plans").contains("undo_blocked_by")

    _ = submit(owner, shoot, "a", left)
    expect undo_blockers(owner, plan) == ""
    expect undo_plan(owner, plan).status() == 200
    expect owner.get(plan).json_at("undo_blocked_by") == "null"
  })
}

test "an undo is blocked by a file with its temporary name, but not by those that it moves"
    with scenarios {
  with_server(() => {
    Wedding { team, shoot, plan } = swapped_wedding()
    owner = team.owner
    expect run_plan(owner, plan).status() == 200
    expect undo_blockers(owner, plan) == ""
    _ = submit(owner, shoot, "a", "{after_swap} renaming-1.tmp")
    expect undo_blockers(owner, plan) == "a/renaming-1.tmp"
    _ = owner.delete("{shoot}/listings/a")
    expect undo_blockers(owner, plan) == ""
  })
}

test "an undo is blocked in a folder that's been listed again under another spelling"
    with scenarios {
  with_server(() => {
    Wedding { team, shoot, plan } = delivered()
    _ = team.owner.delete("{shoot}/listings/a")
    _ = submit(team.owner, shoot, "A", "{first_card_renamed} I2.CR3")
    expect undo_blockers(team.owner, plan) == "A/I2.CR3"
  })
}

test "files that trade names are only recorded if they're listed with their own cameras and times"
    with scenarios {
  with_server(() => {
    Wedding { team, shoot, plan } = swapped_wedding()
    owner = team.owner
    _ = submit(owner, shoot, "a", "Lee_0001.JPG,Z8,10:30 Lee_0002.JPG,R5,10:00")
    seen = [shoot, "{shoot}/listings/a", "{shoot}/plans"]
    before = seen.map(path => owner.get(path).body)
    refused = run_plan(owner, plan)
    expect is_out_of_step(refused, "camera or time")
    expect refused.json_at("details") == `{"folder":"a","file":"Lee_0001.JPG"}`
    expect seen.map(path => owner.get(path).body) == before

    _ = submit(owner, shoot, "a", "Lee_0002.JPG,z8,10:30 Lee_0001.JPG,R5,10:00")
    kill()
    start([])
    expect run_plan(owner, plan).status() == 200
    expect is_listed(owner, shoot, "a", "Lee_0001.JPG,z8,10:30 Lee_0002.JPG,R5,10:00")

    _ = submit(owner, shoot, "a", before_swap)
    expect is_out_of_step(undo_plan(owner, plan), "camera or time")
    _ = submit(owner, shoot, "a", after_swap)
    expect undo_plan(owner, plan).status() == 200
    expect is_listed(owner, shoot, "a", before_swap)
  })
}

test "a folder whose names change is recorded whatever its times are" with scenarios {
  with_server(() => {
    Wedding { team, shoot, plan } = new_wedding(card: "I1.CR3,R5,10:00")
    _ = submit(team.owner, shoot, "a", "I1.CR3,R5,10:05")
    expect run_plan(team.owner, plan).status() == 200
    expect is_listed(team.owner, shoot, "a", "Lee_0001.CR3,R5,10:05")
  })
}

// Adds names that look like the new and the temporary ones, in any spelling, and shuffles them all.
fn with_drawn_names(edit rng: random.Rng, take names: List<Text>) -> List<Text> {
  for name in "1.jpg 2.jpg 3.jpg 1.xmp é.jpg é.xmp renaming-1.tmp todo.txt".words() {
    spellings: List<Text> = [name, name, unicode.upper(name), unicode.nfd(name)]
    if rng.below(2) == 0 and not pretend_disk.has_name(names, name) {
      names.push(spellings[rng.below(4)])
    }
  }

  rng.shuffle(edit names)
  names
}

test "whatever has come or gone since a run, its plan shows just what's in its undo's way"
    with scenarios {
  with_server(() => {
    Wedding { team, shoot, .. } = new_wedding(`{counter:1}`)
    owner = team.owner
    var rng = random.new(each(0..4)), blocked_rounds = 0
    for _ in 0..25 {
      listed = List.filled_by(2, _ => with_drawn_names(edit rng, []))
      for at, folder in ["a", "b"] {
        files = listed[at].map(name => "{name},R5,1{rng.below(10)}:00")
        expect submit(owner, shoot, folder, files.join(" ")).status() == 200
      }

      plan = add_plan(owner, shoot)
      expect run_plan(owner, plan).status() == 200
      var in_the_way = List<Place>()
      for at, ShownFolder { folder, steps, undo } in read_plan(owner, plan).folders {
        left = pretend_disk.run(listed[at], steps).filter(_ => rng.below(4) != 0)
        now = if rng.below(2) == 0 { left } else { with_drawn_names(edit rng, left) }
        expect submit(owner, shoot, folder, now.join(" ")).status() == 200
        overwritten = pretend_disk.force(now, undo).overwritten
        in_the_way.append(overwritten.map(name => Place { folder, name }))
      }

      expect (read_plan(owner, plan).undo_blocked_by else []) == in_the_way
      if not in_the_way.is_empty() { blocked_rounds += 1 }
    }

    expect 5 <= blocked_rounds <= 20
  })
}

// Pictures that are already numbered, but in any order, so that their plan often trades names.
fn draw_numbered(edit rng: random.Rng) -> List<ListedFile> {
  var files = samples.files("todo.txt")
  (cameras, times) = (["", "R5", "Z8"], ["", ",10:00", ",10:00:00.250", ",11:00"])
  for number in 1..=2 + rng.below(3) {
    files.append(samples.files("{number}.jpg,{cameras[rng.below(3)]}{times[rng.below(4)]}"))
    if rng.below(8) == 0 { files.append(samples.files("{number}.xmp")) }
  }

  files
}

test "whenever a folder is listed, recording leaves each picture its own camera and time"
    with scenarios {
  with_server(() => {
    Wedding { team, shoot, .. } = new_wedding(`{counter:1}`)
    (owner, path) = (team.owner, "{shoot}/listings/a")
    var rng = random.new(each(0..4)), trading_rounds = 0
    for _ in 0..20 {
      before = draw_numbered(edit rng)
      _ = owner.put(path, json.object().put("files", before).finish())
      plan = add_plan(owner, shoot)
      old_names = before.map(file => Text(file.name))
      new_names = pretend_disk.run(old_names, read_plan(owner, plan).folders[0].steps)
      after = List.filled_by(before.size, at => ListedFile { ..before[at], name: new_names[at] })
      if new_names != old_names and new_names.sorted() == old_names.sorted() { trading_rounds += 1 }

      for (what, from, to) in [("run", before, after), ("undo", after, before)] {
        // The steps have been run, and the folder is listed as it now is.
        _ = owner.put(path, json.object().put("files", to).finish())
        if owner.post("{plan}/{what}", "").status() != 200 {
          _ = owner.put(path, json.object().put("files", from).finish())
          expect owner.post("{plan}/{what}", "").status() == 200
        }

        listed = json.decode<List<ListedFile>>(owner.get(path).json_at("files"))
        expect listed.sorted_by(file => file.name[..]) == to.sorted_by(file => file.name[..])
      }
    }

    expect trading_rounds >= 5
  })
}

const late_card = "D1.NEF,Z8,10:30 D2.NEF,Z8,09:00"

test "a plan that keeps names numbers a late card after the delivered pictures" with scenarios {
  with_server(() => {
    Wedding { team, shoot, .. } = delivered()
    owner = team.owner
    _ = submit(owner, shoot, "b", late_card)
    plan = add_plan(owner, shoot, keep_names: true)
    expect steps_of(owner, plan) == "D1.NEF>Lee_0004.NEF D2.NEF>Lee_0003.NEF"
    expect owner.get(plan).int_at("picture_count") == 2
    expect paths_of(read_plan(owner, plan).kept) == "a/Lee_0001.CR3 a/Lee_0001.xmp a/Lee_0002.CR3"
    expect paths_of(read_plan(owner, plan).skipped) == "a/edits"

    expect steps_of(owner, add_plan(owner, shoot, first_number: 10, keep_names: true))
      == "D1.NEF>Lee_0011.NEF D2.NEF>Lee_0010.NEF"
    expect request_plan(owner, shoot, first_number: 3, keep_names: true).status() == 201
    expect owner.post("{shoot}/plans", `{"template":"wedding","first_number":null}`).status() == 400
    for number in 0..=2 {
      refused = request_plan(owner, shoot, first_number: number, keep_names: true)
      expect refused.status() == 422 and refused.text_at("error") == "number_used"
    }

    afresh = add_plan(owner, shoot, keep_names: each<Bool?>(none, false))
    expect owner.get(afresh).json_at("kept") == "[]"
    expect steps_of(owner, afresh)
      == "D1.NEF>Lee_0003.NEF D2.NEF>Lee_0001.NEF Lee_0001.CR3>Lee_0002.CR3"
        + " Lee_0001.xmp>Lee_0002.xmp Lee_0002.CR3>Lee_0004.CR3"
  })
}

test "a series outlasts its listings, and starts again at a run that doesn't keep names"
    with scenarios {
  with_server(() => {
    Wedding { team, shoot, plan } = delivered()
    owner = team.owner
    _ = submit(owner, shoot, "b", late_card)
    expect run_plan(owner, add_plan(owner, shoot, keep_names: true)).status() == 200
    expect is_out_of_step(undo_plan(owner, plan), "later run")

    _ = owner.delete("{shoot}/listings/b")
    _ = submit(owner, shoot, "c", "E1.JPG,X,08:00")
    expect steps_of(owner, add_plan(owner, shoot, keep_names: true)) == "E1.JPG>Lee_0005.JPG"

    afresh = add_plan(owner, shoot)
    expect run_plan(owner, afresh).status() == 200
    expect [0, 1, 2].map(at => owner.get(afresh).int_at("pictures.{at}.number")) == [1, 2, 3]
    _ = submit(owner, shoot, "d", "F1.JPG")
    expect steps_of(owner, add_plan(owner, shoot, keep_names: true)) == "F1.JPG>Lee_0004.JPG"

    // Undoing that run brings the earlier series back.
    expect undo_plan(owner, afresh).status() == 200
    expect steps_of(owner, add_plan(owner, shoot, keep_names: true))
      == "E1.JPG>Lee_0005.JPG F1.JPG>Lee_0006.JPG"
  })
}

test "a kept picture's files keep their names wherever they are, and its camera counts"
    with scenarios {
  with_server(() => {
    Wedding { team, shoot, .. } = delivered()
    owner = team.owner
    _ = owner.put("{shoot}/clocks/R5", `{"offset_seconds":60}`)
    _ = submit(owner, shoot, "a", "Lee_0001.CR3,R5,10:00 Lee_0001.xmp edits/")
    _ = submit(owner, shoot, "picks", "lee_0001.JPG")
    _ = submit(owner, shoot, "video", "Lee_0001.MP4")
    _ = submit(owner, shoot, "b", "D1.NEF,Z8,10:30")
    plan = add_plan(owner, shoot, keep_names: true)
    expect steps_of(owner, plan) == "D1.NEF>Lee_0003.NEF"
    expect paths_of(read_plan(owner, plan).kept)
      == "a/Lee_0001.CR3 a/Lee_0001.xmp picks/lee_0001.JPG"
    expect paths_of(read_plan(owner, plan).skipped) == "a/edits video/Lee_0001.MP4"
    expect owner.get(plan).json_at("unused_clocks") == "[]"
  })
}

test "the counters by day and by camera carry on from the series" with scenarios {
  with_server(() => {
    Wedding { team, shoot, plan } = delivered(`{date}_{day_counter:1}_{camera_counter:1}`)
    owner = team.owner
    expect steps_of(owner, plan)
      == "I1.CR3>20270612_1_1.CR3 I1.xmp>20270612_1_1.xmp I2.CR3>20270612_2_2.CR3"
    _ = submit(owner, shoot, "b", "I3.CR3,r5,09:00 D1.NEF,Z8,12:00 D2.NEF,Z8,2027-06-13T10:00")
    expect steps_of(owner, add_plan(owner, shoot, keep_names: true))
      == "D1.NEF>20270612_4_1.NEF D2.NEF>20270613_1_2.NEF I3.CR3>20270612_3_3.CR3"
  })
}

test "a picture that wants one of the series' names gets the next free suffix" with scenarios {
  with_server(() => {
    Wedding { team, shoot, plan } = delivered(`{client}`)
    owner = team.owner
    expect steps_of(owner, plan) == "I1.CR3>Lee.CR3 I1.xmp>Lee.xmp I2.CR3>Lee-2.CR3"
    _ = submit(owner, shoot, "a", "Lee.CR3,R5,10:00 Lee.xmp edits/")
    _ = submit(owner, shoot, "b", "D1.NEF,Z8,09:00")
    late = add_plan(owner, shoot, keep_names: true)
    expect steps_of(owner, late) == "D1.NEF>Lee-3.NEF"
    expect owner.get(late).int_at("pictures.0.number") == 3
  })
}

fn is_no_run(reply: Reply) -> Bool { reply.status() == 409 and reply.text_at("error") == "no_run" }

test "an undone run has no names to keep, and a new series may begin at any first number"
    with scenarios {
  with_server(() => {
    Wedding { team, shoot, plan } = delivered()
    owner = team.owner
    _ = undo_plan(owner, plan)
    expect is_no_run(request_plan(owner, shoot, keep_names: true))

    (first, next) = each((0, "0002"), (999_999_999, "1000000001"))
    _ = run_plan(owner, add_plan(owner, shoot, first_number: first))
    _ = submit(owner, shoot, "b", "D1.NEF")
    expect steps_of(owner, add_plan(owner, shoot, keep_names: true)) == "D1.NEF>Lee_{next}.NEF"
  })
}

test "names can't be kept until a run is recorded, even one with no steps" with scenarios {
  with_server(() => {
    card = "Lee_0001.CR3,R5,10:00 D1.NEF,Z8,09:00"
    Wedding { team, shoot, .. } = new_wedding(card: card)
    owner = team.owner
    saved = owner.get("{shoot}/plans").body
    refused = request_plan(owner, shoot, keep_names: true)
    expect is_no_run(refused) and refused.text_at("message").contains("Record the run first")
    expect owner.get("{shoot}/plans").body == saved

    _ = submit(owner, shoot, "a", "Lee_0001.CR3,R5,10:00")
    expect run_plan(owner, add_plan(owner, shoot)).int_at("step_count") == 0
    _ = submit(owner, shoot, "a", card)
    expect steps_of(owner, add_plan(owner, shoot, keep_names: true)) == "D1.NEF>Lee_0002.NEF"
  })
}

test "a series of 30 runs can't be added to, but a new one can begin" with scenarios {
  with_server(() => {
    Wedding { team, shoot, .. } = delivered()
    owner = team.owner
    added = List.filled_by(29, _ => {
      plan = add_plan(owner, shoot, keep_names: true)
      expect run_plan(owner, plan).int_at("picture_count") == 0
      plan
    })

    refused = request_plan(owner, shoot, keep_names: true)
    expect refused.status() == 409 and refused.text_at("error") == "too_many"
    freed = if each(true, false) {
      undo_plan(owner, added[28])
    } else {
      run_plan(owner, add_plan(owner, shoot))
    }

    expect freed.status() == 200
    _ = submit(owner, shoot, "b", "D1.NEF")
    expect steps_of(owner, add_plan(owner, shoot, keep_names: true)) == "D1.NEF>Lee_0003.NEF"
  })
}

test "a plan that races a run can only be run if it kept that run's names" with scenarios {
  with_server(() => {
    Wedding { team, shoot, plan: empty } = new_wedding(card: "")
    has_earlier_run = each(false, true)
    if has_earlier_run { _ = run_plan(team.owner, empty) }
    _ = submit(team.owner, shoot, "a", first_card)
    plan = add_plan(team.owner, shoot)
    replies = simulate(only: [], () => tasks.map_index(2, i => match i {
      0 => request_plan(team.owner, shoot, keep_names: true)
      else => run_plan(team.assistant, plan)
    }))

    expect is_listed(team.owner, shoot, "a", first_card_renamed)
    if not has_earlier_run and is_no_run(replies[0]) { return }
    late = "{shoot}/plans/{replies[0].text_at("id")}"
    saw_run = team.owner.get(late).int_at("kept.size") == 3
    expect saw_run or has_earlier_run
    expect team.owner.get(late).json_at("is_stale") == "{not saw_run}"
    expect run_plan(team.owner, late).status() == if saw_run { 200 } else { 409 }
    expect is_listed(team.owner, shoot, "a", first_card_renamed)
  })
}

test "a plan that races the deletion of a run's plan is made from all of its series or refused"
    with scenarios {
  with_server(() => {
    Wedding { team, shoot, plan } = delivered()
    replies = simulate(only: [], () => tasks.map_index(2, i => {
      if i == 0 { return request_plan(team.assistant, shoot, keep_names: true) }
      _ = undo_plan(team.owner, plan)
      team.owner.delete(plan)
    }))

    expect replies[1].status() == 204
    if is_out_of_step(replies[0], "deleted") or is_no_run(replies[0]) { return }
    late = team.owner.get("{shoot}/plans/{replies[0].text_at("id")}")
    expect late.json_at("is_stale") == "true" and late.int_at("kept.size") == 3
  })
}

test "nobody outside the studio can tell that it has a shoot" with scenarios {
  set_time_limit(5m)
  two_worlds.run(with_server, worlds => {
    (team, outsider) = (open_studio("ann"), open_studio("bo").owner)
    _ = worlds.secretly(
      owner: team.owner,
      outsiders: [outsider, anonymous()],
      () => team.owner.post("{team.path}/shoots", `{"title":"Secret wedding"}`),
    )
  })
}

// Every word of the scene is tried in every part of a path, so it has as few as it can.
test "nobody outside the studio can tell what it has listed or planned" with scenarios {
  set_time_limit(5m)
  two_worlds.run(with_server, worlds => {
    (owner, outsider) = (sign_up("ann"), sign_up("bo"))
    path = "/studios/{owner.post("/studios", `{"name":"wedding"}`).text_at("id")}"
    shoot = "{path}/shoots/{owner.post("{path}/shoots", `{"title":"wedding"}`).text_at("id")}"
    _ = worlds.secretly(owner: owner, outsiders: [outsider], () => {
      expect owner.put("{path}/templates/wedding", `{"pattern":"wedding"}`).status() == 200
      expect owner.put("{shoot}/clocks/wedding", `{"offset_seconds":1}`).status() == 200
      expect submit(owner, shoot, "wedding", "1.jpg").status() == 200
      request_plan(owner, shoot)
    })
  })
}

// A customer is one studio. The next two tests find each route by themselves.
fn set_up_customer(name: Str) -> Customer {
  team = open_studio(name)
  Team { owner, assistant, path, .. } = team
  shoot = add_shoot(team, name)
  _ = owner.put("{path}/fields/unused", object("label", "{name} unused"))
  _ = owner.delete("{path}/fields/unused")
  _ = assistant.put("{shoot}/clocks/{name}spare", `{"offset_seconds":60}`)
  details = `{"title":"NAME","fields":{"client":"NAME","venue":"NAME hall"}}`.replace("NAME", name)
  _ = assistant.post("{path}/shoots", details)
  _ = assistant.put(shoot, details)
  times = `{"camera_time":"2027-06-12T14:05","true_time":"2027-06-12T14:03"}`
  _ = assistant.put("{shoot}/clocks/{name}cam", times)
  _ = submit(assistant, shoot, "{name}card", "{name}.jpg,{name}cam,14:00 {name}.xmp")
  _ = run_plan(assistant, add_plan(assistant, shoot))
  _ = set_template(team, numbered, standard_extensions: true)
  _ = request_plan(assistant, shoot, keep_names: true)
  (spare, session) = (sign_up("{name}spare"), log_in(name))
  spare_id = hire(owner, path, spare)
  Customer {
    people: [owner, assistant, spare],
    leavers: [
      (spare, owner.new_request("DELETE", "{path}/assistants/{spare_id}", "")),
      (session, session.new_request("POST", "/logout", "")),
    ],
  }
}

test "each route keeps studios apart" with scenarios {
  set_time_limit(5m)

  // An invitation is meant to work for whoever is given its code.
  access_test.run(with_server, set_up_customer, [
    :shared_input("POST /studios/:studio/assistants", "code"),
  ])
}

test "no sequence of requests breaks a rule" (seed: request_search.Seed) with scenarios {
  set_time_limit(5m)
  request_search.run(with_server, seed, set_up_customer)
}
