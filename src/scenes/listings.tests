// Listings, and the subfolders and odd names that they may have.
import tasks
import server/scenarios { kill, start }
import ../main { with_server }
import ../samples { numbered }
import ./calls {
  add_plan, add_shoot, open_studio, paths_of, read_plan, run_plan, set_template, steps_of, submit,
}
import ./weddings { Wedding, new_wedding }

test "a listing is saved, replaced and deleted" with scenarios {
  with_server(() => {
    team = open_studio()
    (assistant, shoot) = (team.assistant, add_shoot(team))
    expect submit(assistant, shoot, "a", "1.jpg 2.jpg").int_at("file_count") == 2
    expect submit(assistant, shoot, "a", "3.jpg,R5,14:00").status() == 200

    kill()
    start([])
    expect assistant.get(shoot).json_at("listings") == `[{"folder":"a","file_count":1}]`
    expect assistant.get("{shoot}/listings/a").body
      == `{"files":[{"name":"3.jpg","camera":"R5","taken_at":"2027-06-12T14:00:00"}]}`
    expect assistant.delete("{shoot}/listings/a").status() == 204
    expect assistant.get("{shoot}/listings/a").status() == 404

    expect submit(assistant, shoot, "b", "1.jpg").status() == 200
    expect team.owner.delete(shoot).status() == 204
    expect assistant.get("{shoot}/listings/b").status() == 404
  })
}

test "a listing that couldn't be planned safely is refused" with scenarios {
  with_server(() => {
    team = open_studio()
    (assistant, shoot) = (team.assistant, add_shoot(team))
    expect submit(assistant, shoot, "a", "x.jpg X.JPG").json_at("details")
      == `{"folder":"a","file":"X.JPG","other":"x.jpg"}`
    expect submit(assistant, shoot, "a", "x.jpg,A x.nef,B x.xmp").text_at("error")
      == "unclear_camera"
    with_path = `{"files":[{"name":"ok.jpg"},{"name":"../x.jpg"}]}`
    expect assistant.put("{shoot}/listings/a", with_path).text_at("field") == "files[1].name"
    expect submit(assistant, shoot, "a", "x.jpg").status() == 200
    expect submit(assistant, shoot, "A", "y.jpg").text_at("error") == "same_folder"

    statuses = List.filled_by(100, i => submit(assistant, shoot, "f{i}", "").status())
    expect statuses == List.filled(99, 200) + [409]
  })
}

test "listings and corrections that are sent at the same time are all kept" with scenarios {
  with_server(() => {
    team = open_studio()
    shoot = add_shoot(team)
    statuses = simulate(only: [], () => tasks.map_index(3, i => match i {
      0 => submit(team.owner, shoot, "a", "1.jpg").status()
      1 => submit(team.assistant, shoot, "b", "1.jpg").status()
      else => team.assistant.put("{shoot}/clocks/R5", `{"offset_seconds":1}`).status()
    }))

    saved = team.owner.get(shoot)
    expect statuses == [200, 200, 200]
    expect saved.int_at("listings.size") == 2 and saved.int_at("clocks.size") == 1
  })
}

test "a file that's listed with only a date was taken at midnight" with scenarios {
  with_server(() => {
    Wedding { team, shoot, .. } = new_wedding(`{counter}_{time}`)
    (owner, path) = (team.owner, "{shoot}/listings/a")
    body = `{"files":[{"name":"I1.CR3","camera":"R5","taken_at":"2027-06-12T10:00:00"},`
      + `{"name":"I2.CR3","camera":"R5","taken_at":"2027-06-12"}]}`
    expect owner.put(path, body).status() == 200
    expect owner.get(path).text_at("files.1.taken_at") == "2027-06-12T00:00:00"
    expect steps_of(owner, add_plan(owner, shoot))
      == "I1.CR3>0002_100000.CR3 I2.CR3>0001_000000.CR3"
  })
}

test "a marked subfolder keeps its name, and its mark" with scenarios {
  with_server(() => {
    team = open_studio()
    shoot = add_shoot(team)
    body = `{"files":[{"name":"01.jpg","camera":"R5","taken_at":"2027-06-12T10:00:00"},`
      + `{"name":"01. Ceremony","is_folder":true},{"name":"02.RAW","is_folder":true}]}`
    sent = body.replace(`"R5"`, each(`"R5"`, `"R5","is_folder":false`))
    expect team.owner.put("{shoot}/listings/top", sent).status() == 200
    expect team.owner.get("{shoot}/listings/top").body == body
    expect team.owner.get(shoot).int_at("listings.0.file_count") == 3

    for (pattern, base) in [(numbered, "Lee"), (`{date}_{counter}`, "20270612")] {
      _ = set_template(team, pattern)
      plan = team.owner.get(add_plan(team.owner, shoot))
      expect plan.json_at("folders.0.steps")
        == `[{"from":"01.jpg","to":"BASE_0001.jpg"}]`.replace("BASE", base)
      expect plan.json_at("skipped")
        == `[{"folder":"top","name":"01. Ceremony"},{"folder":"top","name":"02.RAW"}]`
    }
  })
}

test "a subfolder's name is in use" with scenarios {
  with_server(() => {
    team = open_studio()
    shoot = add_shoot(team)
    body = `{"files":[{"name":"x.jpg","camera":"R5","taken_at":"2027-06-12T10:00:00"},`
      + `{"name":"lee_0001.JPG","is_folder":true}]}`
    expect team.owner.put("{shoot}/listings/top", body).status() == 200
    _ = set_template(team, numbered)
    expect team.owner.get(add_plan(team.owner, shoot)).json_at("folders.0.steps")
      == `[{"from":"x.jpg","to":"Lee_0001-2.jpg"}]`

    clash = `{"files":[{"name":"raw"},{"name":"RAW","is_folder":true}]}`
    expect team.owner.put("{shoot}/listings/top", clash).text_at("error") == "same_name"
  })
}

test "a Mac folder's icon is listed and stays, but no other name has a control character"
    with scenarios {
  with_server(() => {
    Wedding { team, shoot, .. } = new_wedding()
    (owner, path) = (team.owner, "{shoot}/listings/a")
    body = `{"files":[{"name":"I1.CR3","camera":"R5","taken_at":"2027-06-12T10:00:00"},`
      + `{"name":"Icon\r"}]}`
    expect owner.put(path, body).status() == 200 and owner.get(path).body == body
    plan = add_plan(owner, shoot)
    expect steps_of(owner, plan) == "I1.CR3>Lee_0001.CR3"
    expect paths_of(read_plan(owner, plan).skipped) == "a/Icon\r"
    expect run_plan(owner, plan).status() == 200
    expect owner.get(path).body == body.replace("I1", "Lee_0001")

    for name in [`I1\r.JPG`, `Icon\n`] {
      expect owner.put(path, body.replace(`Icon\r`, name)).status() == 400
    }

    expect owner.put(path, body.replace("R5", `Icon\r`)).status() == 400
    expect owner.put("{shoot}/listings/Icon%0D", body).status() == 400
  })
}
