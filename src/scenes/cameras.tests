// Clock corrections, and the names of cameras.
import json
import server/scenarios
import ../main { with_server }
import ./calls { add_plan, add_shoot, is_listed, open_studio, request_plan, steps_of, submit }
import ./weddings { Wedding, new_wedding }

test "a clock is corrected by an offset, or by a pair of times" with scenarios {
  with_server(() => {
    team = open_studio()
    (assistant, shoot) = (team.assistant, add_shoot(team))
    expect assistant.put("{shoot}/clocks/r5", `{"offset_seconds":12}`).status() == 200

    pair = `{"camera_time":"2027-06-12T14:05:00","true_time":"2027-06-12T14:03:29.5"}`
    expect assistant.put("{shoot}/clocks/R5", pair).status() == 200
    expect assistant.get(shoot).json_at("clocks") == `[{"camera":"R5","offset_seconds":-90.500}]`

    for bad in [`{}`, `{"true_time":"2027-06-12T14:00"}`, `{"offset_seconds":999999999999}`] {
      expect assistant.put("{shoot}/clocks/R5", bad).status() == 400
    }

    expect assistant.delete("{shoot}/clocks/r5").status() == 204
    expect assistant.delete("{shoot}/clocks/r5").status() == 404

    statuses = List.filled_by(101, i => assistant.put("{shoot}/clocks/c{i}", pair).status())
    expect statuses == List.filled(100, 200) + [409]
  })
}

test "corrections stay in the order that their cameras were first corrected" with scenarios {
  with_server(() => {
    Wedding { team, shoot, .. } = new_wedding(card: "I1.CR3,R5,10:00")
    owner = team.owner
    for at, camera in ["R5", "Z8", "X1", "z8"] {
      _ = owner.put("{shoot}/clocks/{camera}", json.object().put("offset_seconds", at + 1).finish())
    }

    others = `{"camera":"z8","offset_seconds":4.000},{"camera":"X1","offset_seconds":3.000}]`
    expect owner.get(shoot).json_at("clocks") == `[{"camera":"R5","offset_seconds":1.000},` + others
    expect owner.delete("{shoot}/clocks/R5").status() == 204
    expect owner.get(shoot).json_at("clocks") == "[" + others
    expect request_plan(owner, shoot).json_at("unused_clocks") == `["z8","X1"]`
  })
}

test "spaces at either end of a camera's name are ignored, but are read back" with scenarios {
  with_server(() => {
    card = "I1.CR3,R5,10:00 I1.JPG,R5~~,10:00 I1.TIF,~~,10:00 I1.xmp D1.ORF,~E-M1~,10:30"
    Wedding { team, shoot, .. } = new_wedding(`{camera}_{counter}`, "")
    owner = team.owner
    expect submit(owner, shoot, "a", card).status() == 200
    _ = submit(owner, shoot, "b", "D1.JPG,E-M1,10:30")
    _ = owner.put("{shoot}/clocks/e-m1", `{"offset_seconds":-3600}`)
    plan = add_plan(owner, shoot)
    expect owner.get(plan).int_at("picture_count") == 2
    expect steps_of(owner, plan)
      == "D1.JPG>E-M1_0001.JPG D1.ORF>E-M1_0001.ORF I1.CR3>R5_0002.CR3 I1.JPG>R5_0002.JPG"
        + " I1.TIF>R5_0002.TIF I1.xmp>R5_0002.xmp"
    expect owner.get(plan).json_at("unused_clocks") == "[]"
    expect is_listed(owner, shoot, "a", card)
  })
}

test "only plain spaces are padding, and they count toward a camera's 100 bytes" with scenarios {
  with_server(() => {
    Wedding { team, shoot, plan } = new_wedding(card: "I1.CR3,R5,10:00 I1.JPG,R5\u{a0},10:00")
    owner = team.owner
    expect steps_of(owner, plan) == "I1.CR3>Lee_0001.CR3 I1.JPG>Lee_0002.JPG"
    for (padding, status) in [(" ", 200), ("  ", 400)] {
      file = json.object().put("name", "I1.CR3").put("camera", "c".repeat(99) + padding)
      body = json.object().put("files", [file.finish_raw()]).finish()
      expect owner.put("{shoot}/listings/a", body).status() == status
    }
  })
}

test "a correction is saved and deleted with any padding, and one for only spaces is unused"
    with scenarios {
  with_server(() => {
    Wedding { team, shoot, .. } = new_wedding(card: "I1.CR3,R5,10:00 I2.CR3,~,11:00")
    owner = team.owner
    for camera in ["R5", "%20", "%20r5%20"] {
      expect owner.put("{shoot}/clocks/{camera}", `{"offset_seconds":60}`).status() == 200
    }

    expect owner.get(shoot).int_at("clocks.size") == 2
    plan = owner.get(add_plan(owner, shoot))
    expect plan.json_at("unused_clocks") == `[" "]` and plan.json_at("pictures.1.camera") == "null"
    expect [0, 1].map(at => plan.text_at("pictures.{at}.time"))
      == ["2027-06-12T10:01:00", "2027-06-12T11:00:00"]
    expect owner.delete("{shoot}/clocks/R5%20%20").status() == 204
    expect owner.delete("{shoot}/clocks/R5").status() == 404
  })
}

test "corrections for only spaces replace each other, and count once toward the limit"
    with scenarios {
  with_server(() => {
    team = open_studio()
    (owner, shoot) = (team.owner, add_shoot(team))
    cameras = List.filled_by(99, i => Text("c{i}")) + ["%20", "%20%20", "c99"]
    statuses = cameras.map(it => owner.put("{shoot}/clocks/{it}", `{"offset_seconds":1}`).status())
    expect statuses == List.filled(101, 200) + [409]
    expect owner.get(shoot).int_at("clocks.size") == 100
    expect owner.delete("{shoot}/clocks/%20%20%20").status() == 204
  })
}
