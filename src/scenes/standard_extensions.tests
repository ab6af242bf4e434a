// Templates that give files standard endings.
import json
import server/scenarios { kill, start }
import ../main { with_server }
import ../samples { numbered }
import ./calls {
  Team, add_plan, define_scheme, is_listed, open_studio, paths_of, read_plan, run_plan,
  set_template, steps_of, submit, undo_plan,
}
import ./weddings { Wedding, delivered, first_card_renamed, new_wedding }

test "a template shows whether it has standard extensions, and only the owner sets that"
    with scenarios {
  with_server(() => {
    team = open_studio()
    Team { owner, assistant, .. } = team
    define_scheme(team)
    (all, path) = ("{team.path}/templates", "{team.path}/templates/wedding")
    for value in [`"yes"`, `"true"`, "1", "null"] {
      body = json.object().put("pattern", numbered).raw("standard_extensions", value).finish()
      expect owner.put(path, body).status() == 400
    }

    expect assistant.put(path, `{"pattern":"a","standard_extensions":true}`).status() == 403
    expect assistant.get(all).json_at("items.0.standard_extensions") == "false"

    is_standard = each(true, false)
    saved = set_template(team, numbered, standard_extensions: is_standard)
    expect saved.json_at("standard_extensions") == "{is_standard}"
    kill()
    start([])
    expect assistant.get(all).json_at("items.0") == saved.body
  })
}

test "a plan with standard extensions is recorded and undone, whatever becomes of its template"
    with scenarios {
  with_server(() => {
    card = "I1.CR3,R5,10:00 I1.JPEG I1.CR3.XMP I1.WAV D1.TIFF,Z8,09:00 D1.TIFF.pp3"
    Wedding { team, shoot, plan } = new_wedding(card: card, standard_extensions: true)
    owner = team.owner
    expect steps_of(owner, plan)
      == "D1.TIFF.pp3>Lee_0001.tif.pp3 D1.TIFF>Lee_0001.tif I1.CR3.XMP>Lee_0002.cr3.xmp"
        + " I1.CR3>Lee_0002.cr3 I1.JPEG>Lee_0002.jpg I1.WAV>Lee_0002.wav"

    folders = owner.get(plan).json_at("folders")
    expect run_plan(owner, plan).int_at("step_count") == 6
    renamed = "Lee_0002.cr3,R5,10:00 Lee_0002.jpg Lee_0002.cr3.xmp Lee_0002.wav"
      + " Lee_0001.tif,Z8,09:00 Lee_0001.tif.pp3"
    expect is_listed(owner, shoot, "a", renamed)

    plain = set_template(team, numbered)
    expect plain.json_at("standard_extensions") == "false"
    expect owner.get(plan).json_at("folders") == folders
    expect undo_plan(owner, plan).status() == 200
    expect is_listed(owner, shoot, "a", card)
    expect steps_of(owner, add_plan(owner, shoot))
      == "D1.TIFF.pp3>Lee_0001.TIFF.pp3 D1.TIFF>Lee_0001.TIFF I1.CR3.XMP>Lee_0002.CR3.XMP"
        + " I1.CR3>Lee_0002.CR3 I1.JPEG>Lee_0002.JPEG I1.WAV>Lee_0002.WAV"
  })
}

test "skipped files don't get standard extensions" with scenarios {
  with_server(() => {
    card = "I1.JPE,R5,10:00 I1.MOV I1.MOV.XMP M2.MP4 Notes.TXT Old.JPEG/"
    Wedding { team, plan, .. } = new_wedding(card: card, standard_extensions: true)
    expect steps_of(team.owner, plan)
      == "I1.JPE>Lee_0001.jpg I1.MOV.XMP>Lee_0001.mov.xmp I1.MOV>Lee_0001.mov"
    expect paths_of(read_plan(team.owner, plan).skipped) == "a/M2.MP4 a/Notes.TXT a/Old.JPEG"
  })
}

test "loose files get standard extensions, in which only A to Z change case" with scenarios {
  with_server(() => {
    Wedding { team, shoot, .. } = new_wedding(card: "I1.NEF,Z8,10:00", standard_extensions: true)
    expect submit(team.owner, shoot, "previews", "I1.Jpeg I1.ÉDIT").status() == 200
    expect steps_of(team.owner, add_plan(team.assistant, shoot))
      == "I1.Jpeg>Lee_0001.jpg I1.NEF>Lee_0001.nef I1.ÉDIT>Lee_0001.Édit"
  })
}

test "only a whole part of an ending is respelled, even if the base name stays" with scenarios {
  with_server(() => {
    card = "IMG_7.jpeg,R5,10:00 TIFF.heif,R5,11:00 TIFF.jpegmini"
    Wedding { team, plan, .. } = new_wedding(`{original}`, card, standard_extensions: true)
    expect team.owner.get(plan).int_at("picture_count") == 2
    expect steps_of(team.owner, plan) == "IMG_7.jpeg>IMG_7.jpg"
  })
}

test "a late card gets standard extensions where they don't clash, and delivered files don't"
    with scenarios {
  with_server(() => {
    Wedding { team, shoot, .. } = delivered()
    owner = team.owner
    _ = set_template(team, numbered, standard_extensions: true)
    _ = submit(owner, shoot, "b", "D1.NEF D1.JPG D1.JPEG")
    late = add_plan(owner, shoot, keep_names: true)
    expect steps_of(owner, late) == "D1.JPEG>Lee_0003.jpeg D1.JPG>Lee_0003.jpg D1.NEF>Lee_0003.nef"
    expect run_plan(owner, late).status() == 200
    expect is_listed(owner, shoot, "a", first_card_renamed)
  })
}
