// Plans that keep names, and carry on from a series of runs.
import tasks
import server/scenarios { Reply }
import ../main { with_server }
import ./calls {
  add_plan, is_listed, is_out_of_step, paths_of, read_plan, request_plan, run_plan, steps_of,
  submit, undo_plan,
}
import ./weddings { Wedding, delivered, first_card, first_card_renamed, new_wedding }

const late_card = "D1.NEF,Z8,10:30 D2.NEF,Z8,09:00"

fn is_no_run(reply: Reply) -> Bool { reply.status() == 409 and reply.text_at("error") == "no_run" }

test "a plan that keeps names numbers a late card after the delivered pictures" with scenarios {
  with_server(() => {
    Wedding { team, shoot, .. } = delivered()
    owner = team.owner
    _ = submit(owner, shoot, "b", late_card)
    plan = add_plan(owner, shoot, keep_names: true)
    expect steps_of(owner, plan) == "D1.NEF>Lee_0004.NEF D2.NEF>Lee_0003.NEF"
    expect owner.get(plan).int_at("picture_count") == 2
    expect paths_of(read_plan(owner, plan).kept) == "a/Lee_0001.CR3 a/Lee_0001.xmp a/Lee_0002.CR3"
    expect paths_of(read_plan(owner, plan).skipped) == "a/edits"

    expect steps_of(owner, add_plan(owner, shoot, first_number: 10, keep_names: true))
      == "D1.NEF>Lee_0011.NEF D2.NEF>Lee_0010.NEF"
    expect request_plan(owner, shoot, first_number: 3, keep_names: true).status() == 201
    expect owner.post("{shoot}/plans", `{"template":"wedding","first_number":null}`).status() == 400
    for number in 0..=2 {
      refused = request_plan(owner, shoot, first_number: number, keep_names: true)
      expect refused.status() == 422 and refused.text_at("error") == "number_used"
    }

    afresh = add_plan(owner, shoot, keep_names: each<Bool?>(none, false))
    expect owner.get(afresh).json_at("kept") == "[]"
    expect steps_of(owner, afresh)
      == "D1.NEF>Lee_0003.NEF D2.NEF>Lee_0001.NEF Lee_0001.CR3>Lee_0002.CR3"
        + " Lee_0001.xmp>Lee_0002.xmp Lee_0002.CR3>Lee_0004.CR3"
  })
}

test "a series outlasts its listings, and starts again at a run that doesn't keep names"
    with scenarios {
  with_server(() => {
    Wedding { team, shoot, plan } = delivered()
    owner = team.owner
    _ = submit(owner, shoot, "b", late_card)
    expect run_plan(owner, add_plan(owner, shoot, keep_names: true)).status() == 200
    expect is_out_of_step(undo_plan(owner, plan), "later run")

    _ = owner.delete("{shoot}/listings/b")
    _ = submit(owner, shoot, "c", "E1.JPG,X,08:00")
    expect steps_of(owner, add_plan(owner, shoot, keep_names: true)) == "E1.JPG>Lee_0005.JPG"

    afresh = add_plan(owner, shoot)
    expect run_plan(owner, afresh).status() == 200
    expect [0, 1, 2].map(at => owner.get(afresh).int_at("pictures.{at}.number")) == [1, 2, 3]
    _ = submit(owner, shoot, "d", "F1.JPG")
    expect steps_of(owner, add_plan(owner, shoot, keep_names: true)) == "F1.JPG>Lee_0004.JPG"

    // Undoing that run brings the earlier series back.
    expect undo_plan(owner, afresh).status() == 200
    expect steps_of(owner, add_plan(owner, shoot, keep_names: true))
      == "E1.JPG>Lee_0005.JPG F1.JPG>Lee_0006.JPG"
  })
}

test "a kept picture's files keep their names wherever they are, and its camera counts"
    with scenarios {
  with_server(() => {
    Wedding { team, shoot, .. } = delivered()
    owner = team.owner
    _ = owner.put("{shoot}/clocks/R5", `{"offset_seconds":60}`)
    _ = submit(owner, shoot, "a", "Lee_0001.CR3,R5,10:00 Lee_0001.xmp edits/")
    _ = submit(owner, shoot, "picks", "lee_0001.JPG")
    _ = submit(owner, shoot, "video", "Lee_0001.MP4")
    _ = submit(owner, shoot, "b", "D1.NEF,Z8,10:30")
    plan = add_plan(owner, shoot, keep_names: true)
    expect steps_of(owner, plan) == "D1.NEF>Lee_0003.NEF"
    expect paths_of(read_plan(owner, plan).kept)
      == "a/Lee_0001.CR3 a/Lee_0001.xmp picks/lee_0001.JPG"
    expect paths_of(read_plan(owner, plan).skipped) == "a/edits video/Lee_0001.MP4"
    expect owner.get(plan).json_at("unused_clocks") == "[]"
  })
}

test "the counters by day and by camera carry on from the series" with scenarios {
  with_server(() => {
    Wedding { team, shoot, plan } = delivered(`{date}_{day_counter:1}_{camera_counter:1}`)
    owner = team.owner
    expect steps_of(owner, plan)
      == "I1.CR3>20270612_1_1.CR3 I1.xmp>20270612_1_1.xmp I2.CR3>20270612_2_2.CR3"
    _ = submit(owner, shoot, "b", "I3.CR3,r5,09:00 D1.NEF,Z8,12:00 D2.NEF,Z8,2027-06-13T10:00")
    expect steps_of(owner, add_plan(owner, shoot, keep_names: true))
      == "D1.NEF>20270612_4_1.NEF D2.NEF>20270613_1_2.NEF I3.CR3>20270612_3_3.CR3"
  })
}

test "a picture that wants one of the series' names gets the next free suffix" with scenarios {
  with_server(() => {
    Wedding { team, shoot, plan } = delivered(`{client}`)
    owner = team.owner
    expect steps_of(owner, plan) == "I1.CR3>Lee.CR3 I1.xmp>Lee.xmp I2.CR3>Lee-2.CR3"
    _ = submit(owner, shoot, "a", "Lee.CR3,R5,10:00 Lee.xmp edits/")
    _ = submit(owner, shoot, "b", "D1.NEF,Z8,09:00")
    late = add_plan(owner, shoot, keep_names: true)
    expect steps_of(owner, late) == "D1.NEF>Lee-3.NEF"
    expect owner.get(late).int_at("pictures.0.number") == 3
  })
}

test "an undone run has no names to keep, and a new series may begin at any first number"
    with scenarios {
  with_server(() => {
    Wedding { team, shoot, plan } = delivered()
    owner = team.owner
    _ = undo_plan(owner, plan)
    expect is_no_run(request_plan(owner, shoot, keep_names: true))

    (first, next) = each((0, "0002"), (999_999_999, "1000000001"))
    _ = run_plan(owner, add_plan(owner, shoot, first_number: first))
    _ = submit(owner, shoot, "b", "D1.NEF")
    expect steps_of(owner, add_plan(owner, shoot, keep_names: true)) == "D1.NEF>Lee_{next}.NEF"
  })
}

test "names can't be kept until a run is recorded, even one with no steps" with scenarios {
  with_server(() => {
    card = "Lee_0001.CR3,R5,10:00 D1.NEF,Z8,09:00"
    Wedding { team, shoot, .. } = new_wedding(card: card)
    owner = team.owner
    saved = owner.get("{shoot}/plans").body
    refused = request_plan(owner, shoot, keep_names: true)
    expect is_no_run(refused) and refused.text_at("message").contains("Record the run first")
    expect owner.get("{shoot}/plans").body == saved

    _ = submit(owner, shoot, "a", "Lee_0001.CR3,R5,10:00")
    expect run_plan(owner, add_plan(owner, shoot)).int_at("step_count") == 0
    _ = submit(owner, shoot, "a", card)
    expect steps_of(owner, add_plan(owner, shoot, keep_names: true)) == "D1.NEF>Lee_0002.NEF"
  })
}

test "a series of 30 runs can't be added to, but a new one can begin" with scenarios {
  with_server(() => {
    Wedding { team, shoot, .. } = delivered()
    owner = team.owner
    added = List.filled_by(29, _ => {
      plan = add_plan(owner, shoot, keep_names: true)
      expect run_plan(owner, plan).int_at("picture_count") == 0
      plan
    })

    refused = request_plan(owner, shoot, keep_names: true)
    expect refused.status() == 409 and refused.text_at("error") == "too_many"
    freed = if each(true, false) {
      undo_plan(owner, added[28])
    } else {
      run_plan(owner, add_plan(owner, shoot))
    }

    expect freed.status() == 200
    _ = submit(owner, shoot, "b", "D1.NEF")
    expect steps_of(owner, add_plan(owner, shoot, keep_names: true)) == "D1.NEF>Lee_0003.NEF"
  })
}

test "a plan that races a run can only be run if it kept that run's names" with scenarios {
  with_server(() => {
    Wedding { team, shoot, plan: empty } = new_wedding(card: "")
    has_earlier_run = each(false, true)
    if has_earlier_run { _ = run_plan(team.owner, empty) }
    _ = submit(team.owner, shoot, "a", first_card)
    plan = add_plan(team.owner, shoot)
    replies = simulate(only: [], () => tasks.map_index(2, i => match i {
      0 => request_plan(team.owner, shoot, keep_names: true)
      else => run_plan(team.assistant, plan)
    }))

    expect is_listed(team.owner, shoot, "a", first_card_renamed)
    if not has_earlier_run and is_no_run(replies[0]) { return }
    late = "{shoot}/plans/{replies[0].text_at("id")}"
    saw_run = team.owner.get(late).int_at("kept.size") == 3
    expect saw_run or has_earlier_run
    expect team.owner.get(late).json_at("is_stale") == "{not saw_run}"
    expect run_plan(team.owner, late).status() == if saw_run { 200 } else { 409 }
    expect is_listed(team.owner, shoot, "a", first_card_renamed)
  })
}

test "a plan that races the deletion of a run's plan is made from all of its series or refused"
    with scenarios {
  with_server(() => {
    Wedding { team, shoot, plan } = delivered()
    replies = simulate(only: [], () => tasks.map_index(2, i => {
      if i == 0 { return request_plan(team.assistant, shoot, keep_names: true) }
      _ = undo_plan(team.owner, plan)
      team.owner.delete(plan)
    }))

    expect replies[1].status() == 204
    if is_out_of_step(replies[0], "deleted") or is_no_run(replies[0]) { return }
    late = team.owner.get("{shoot}/plans/{replies[0].text_at("id")}")
    expect late.json_at("is_stale") == "true" and late.int_at("kept.size") == 3
  })
}
