// A studio's fields and templates, and its shoots' values for those fields.
import server/scenarios
import ../main { with_server }
import ./calls { Team, add_plan, add_shoot, define_scheme, open_studio, steps_of }
import ./weddings { Wedding, new_wedding }

test "the owner defines fields and templates, and assistants read them" with scenarios {
  with_server(() => {
    team = open_studio()
    Team { owner, assistant, path, .. } = team
    define_scheme(team)
    expect assistant.get("{path}/fields").json_at("items.1")
      == `{"name":"venue","label":"Venue","required":false}`
    expect assistant.get("{path}/templates").text_at("items.0.name") == "wedding"
    expect assistant.put("{path}/fields/city", `{"label":"City"}`).status() == 403
    expect assistant.put("{path}/templates/mine", `{"pattern":"a"}`).status() == 403
    expect assistant.delete("{path}/templates/wedding").status() == 403

    expect owner.delete("{path}/fields/venue").text_at("details.template") == "wedding"
    expect owner.delete("{path}/templates/wedding").status() == 204
    expect owner.delete("{path}/fields/venue").status() == 204
    expect owner.delete("{path}/fields/venue").status() == 404
  })
}

test "a bad field or template is refused with the reason" with scenarios {
  with_server(() => {
    Team { owner, path, .. } = open_studio()
    expect owner.put("{path}/fields/date", `{"label":"Date"}`).status() == 400

    unknown = owner.put("{path}/templates/t", `{"pattern":"{city}"}`)
    expect unknown.status() == 422 and unknown.text_at("details.field") == "city"

    bad = owner.put("{path}/templates/t", `{"pattern":"{counter:0}"}`)
    expect bad.body
      == `{"error":"bad_pattern","message":"A counter's width is 1 to 9.",`
        + `"details":{"part":"counter:0"}}`
  })
}

test "a shoot has the studio's fields" with scenarios {
  with_server(() => {
    team = open_studio()
    Team { owner, assistant, path, .. } = team
    shoot = add_shoot(team)
    expect owner.get("{path}/shoots").text_at("items.0.title") == "Lee wedding"
    expect assistant.put(shoot, `{"title":"T"}`).text_at("error") == "missing_field"
    expect assistant.put(shoot, `{"title":"T","fields":{"client":"A","city":"B"}}`).text_at("error")
      == "unknown_field"
    expect assistant.put(shoot, `{"title":"T","fields":{"client":"Kim"}}`).status() == 200
    expect owner.get(shoot).text_at("fields.client") == "Kim"

    expect owner.delete("{path}/templates/wedding").status() == 204
    expect owner.delete("{path}/fields/client").text_at("error") == "field_in_use"
    expect owner.delete("{path}/fields/venue").status() == 204
    expect assistant.delete(shoot).status() == 403
    expect owner.delete(shoot).status() == 204
    expect owner.get(shoot).status() == 404
    expect owner.delete("{path}/fields/client").status() == 204
  })
}

test "a field that becomes required is only missed when the shoot is saved again" with scenarios {
  with_server(() => {
    Wedding { team, shoot, .. } = new_wedding(`{venue|client}_{counter}`, "I1.CR3,R5,10:00")
    Team { owner, path, .. } = team
    expect owner.put("{path}/fields/venue", `{"label":"Venue","required":true}`).status() == 200
    expect steps_of(owner, add_plan(owner, shoot)) == "I1.CR3>Lee_0001.CR3"

    refused = owner.put(shoot, `{"title":"T","fields":{"client":"Lee"}}`)
    expect refused.status() == 422 and refused.text_at("error") == "missing_field"
    expect refused.text_at("details.field") == "venue"
  })
}
