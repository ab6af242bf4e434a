// A plan's `undo_blocked_by`.
import json
import random
import unicode
import server/scenarios { TestClient }
import ../main { with_server }
import ../pretend_disk
import ../saved_plans { Place }
import ./calls {
  ShownFolder, add_plan, paths_of, read_plan, run_plan, set_template, submit, undo_plan,
}
import ./weddings {
  Wedding, after_swap, delivered, first_card_renamed, new_wedding, swapped_wedding,
}

fn undo_blockers(client: TestClient, plan: Str) -> Text {
  paths_of(json.decode<List<Place>>(client.get(plan).json_at("undo_blocked_by")))
}

// Adds names that look like the new and the temporary ones, in any spelling, and shuffles them all.
fn with_drawn_names(edit rng: random.Rng, take names: List<Text>) -> List<Text> {
  for name in "1.jpg 2.jpg 3.jpg 1.xmp é.jpg é.xmp renaming-1.tmp todo.txt".words() {
    spellings: List<Text> = [name, name, unicode.upper(name), unicode.nfd(name)]
    if rng.below(2) == 0 and not pretend_disk.has_name(names, name) {
      names.push(spellings[rng.below(4)])
    }
  }

  rng.shuffle(edit names)
  names
}

test "a plan whose run is in force shows the later entries that its undo would overwrite"
    with scenarios {
  with_server(() => {
    Wedding { team, shoot, plan } = new_wedding(card: "IMG_0001.CR3,R5,10:00 IMG_0002.CR3,R5,11:00")
    owner = team.owner
    folders = owner.get(plan).json_at("folders")
    expect owner.get(plan).json_at("undo_blocked_by") == "null"
    expect not run_plan(owner, plan).contains("undo_blocked_by")
    expect undo_blockers(owner, plan) == ""

    left = "Lee_0001.CR3,R5,10:00 Lee_0002.CR3,R5,11:00"
    _ = submit(owner, shoot, "a", "{left} IMG_0003.CR3 img_0002.cr3/ IMG_0001.CR3,R6,12:00")
    _ = submit(owner, shoot, "b", "IMG_0001.CR3")
    expect undo_blockers(team.assistant, plan) == "a/img_0002.cr3 a/IMG_0001.CR3"
    expect owner.get(plan).json_at("folders") == folders
    expect not owner.get("{shoot}/plans").contains("undo_blocked_by")

    _ = submit(owner, shoot, "a", left)
    expect undo_blockers(owner, plan) == ""
    expect undo_plan(owner, plan).status() == 200
    expect owner.get(plan).json_at("undo_blocked_by") == "null"
  })
}

test "an undo is blocked by a file with its temporary name, but not by those that it moves"
    with scenarios {
  with_server(() => {
    Wedding { team, shoot, plan } = swapped_wedding()
    owner = team.owner
    expect run_plan(owner, plan).status() == 200
    expect undo_blockers(owner, plan) == ""
    _ = submit(owner, shoot, "a", "{after_swap} renaming-1.tmp")
    expect undo_blockers(owner, plan) == "a/renaming-1.tmp"
    _ = owner.delete("{shoot}/listings/a")
    expect undo_blockers(owner, plan) == ""
  })
}

test "an undo is blocked in a folder that's been listed again under another spelling"
    with scenarios {
  with_server(() => {
    Wedding { team, shoot, plan } = delivered()
    _ = team.owner.delete("{shoot}/listings/a")
    _ = submit(team.owner, shoot, "A", "{first_card_renamed} I2.CR3")
    expect undo_blockers(team.owner, plan) == "A/I2.CR3"
  })
}

test "an undo is blocked by what a later run left, until that run is undone" with scenarios {
  with_server(() => {
    Wedding { team, shoot, plan: first } = new_wedding(card: "I1.CR3,R5,10:00")
    owner = team.owner
    expect run_plan(owner, first).status() == 200
    _ = set_template(team, "I1")
    second = add_plan(owner, shoot)
    expect run_plan(owner, second).status() == 200
    expect undo_blockers(owner, first) == "a/I1.CR3" and undo_blockers(owner, second) == ""

    expect undo_plan(owner, second).status() == 200
    expect undo_blockers(owner, first) == ""
    expect owner.get(second).json_at("undo_blocked_by") == "null"
  })
}

test "whatever has come or gone since a run, its plan shows just what's in its undo's way"
    with scenarios {
  with_server(() => {
    Wedding { team, shoot, .. } = new_wedding(`{counter:1}`)
    owner = team.owner
    var rng = random.new(each(0..4)), blocked_rounds = 0
    for _ in 0..25 {
      listed = List.filled_by(2, _ => with_drawn_names(edit rng, []))
      for at, folder in ["a", "b"] {
        files = listed[at].map(name => "{name},R5,1{rng.below(10)}:00")
        expect submit(owner, shoot, folder, files.join(" ")).status() == 200
      }

      plan = add_plan(owner, shoot)
      expect run_plan(owner, plan).status() == 200
      var in_the_way = List<Place>()
      for at, ShownFolder { folder, steps, undo } in read_plan(owner, plan).folders {
        left = pretend_disk.run(listed[at], steps).filter(_ => rng.below(4) != 0)
        now = if rng.below(2) == 0 { left } else { with_drawn_names(edit rng, left) }
        expect submit(owner, shoot, folder, now.join(" ")).status() == 200
        overwritten = pretend_disk.force(now, undo).overwritten
        in_the_way.append(overwritten.map(name => Place { folder, name }))
      }

      expect (read_plan(owner, plan).undo_blocked_by else []) == in_the_way
      if not in_the_way.is_empty() { blocked_rounds += 1 }
    }

    expect 5 <= blocked_rounds <= 20
  })
}
