// The routes for a studio's shoot fields and naming templates.
import error
import json { Json }
import server/http { Request, Response, SignedIn }
import server/private_rows { Private }
import server/verbs { Verbs }
import ./access
import ./paging { Page }
import ./refusals
import ./state { database, Field, Pattern, SavedTemplate, Title }
import ./templates { FieldName, PatternError, Template }

pub fn add_routes(edit router: http.Router<Text>) {
  router.read("GET /studios/:studio/fields", list_fields)
  router.write("PUT /studios/:studio/fields/:field", put_field)
  router.write("DELETE /studios/:studio/fields/:field", delete_field)
  router.read("GET /studios/:studio/templates", list_templates)
  router.write("PUT /studios/:studio/templates/:template", put_template)
  router.write("DELETE /studios/:studio/templates/:template", delete_template)
}

data FieldView is Json { name: Text, label: Text, required: Bool }

fn list_fields(caller: SignedIn<Text>, request: Request, studio: Str) -> Page<FieldView> {
  database.read(request, state => {
    fields = access.viewer_for(state, caller, studio).fields(state)
    Page.whole(fields.map((name, it) => FieldView { name, label: it.label, required: it.required }))
  })
}

data NewField is Json { label: Title, required: Bool = false }

fn put_field(
  caller: SignedIn<Text>,
  request: Request,
  studio: Str,
  field: Str,
  new: NewField,
) -> Response {
  database.write(request, caller, (state, tx) => {
    _ = access.writer_for(state, tx, studio, :owner)
    name = error.check_field(
      "field",
      FieldName.of(field),
      "must be 1 to 40 of a-z, 0-9 and _, begin with a letter, and not be a built-in placeholder",
    )

    NewField { label, required } = new
    state.fields.put((studio, name), Private(studio, Field { label, required }))
    http.json_of(200, FieldView { name, label, required })
  })
}

fn delete_field(caller: SignedIn<Text>, request: Request, studio: Str, field: Str) -> Response {
  database.write(request, caller, (state, tx) => {
    viewer = access.writer_for(state, tx, studio, :owner)
    if not state.fields.has((studio, field)) { fail error.not_found() }
    for name, saved in viewer.templates(state) {
      if saved.parsed().fields().has(field) {
        fail refusals.new(409, "field_in_use", "A template uses this field.", [("template", name)])
      }
    }

    for (_, id) in state.shoots.all_with_key(it => it.fields, (studio, field)).limit(1).keys() {
      fail refusals.new(409, "field_in_use", "A shoot uses this field.", [("shoot", id)])
    }

    state.fields.remove((studio, field))
    http.empty(204)
  })
}

data TemplateView is Json { name: Text, pattern: Text, standard_extensions: Bool }

fn list_templates(caller: SignedIn<Text>, request: Request, studio: Str) -> Page<TemplateView> {
  database.read(request, state => {
    saved = access.viewer_for(state, caller, studio).templates(state)
    Page.whole(saved.map((name, it) => TemplateView {
      name,
      pattern: it.pattern,
      standard_extensions: it.standard_extensions,
    }))
  })
}

data NewTemplate is Json { pattern: Pattern, standard_extensions: Bool = false }

fn put_template(
  caller: SignedIn<Text>,
  request: Request,
  studio: Str,
  template: Str,
  new: NewTemplate,
) -> Response {
  database.write(request, caller, (state, tx) => {
    _ = access.writer_for(state, tx, studio, :owner)
    name = refusals.label("template", template)
    NewTemplate { pattern, standard_extensions } = new
    for field in parse(pattern).fields() {
      if not state.fields.has((studio, field)) { fail refusals.unknown_field(field) }
    }

    state.templates.put((studio, name), Private(studio, SavedTemplate {
      pattern,
      standard_extensions,
    }))

    http.json_of(200, TemplateView { name, pattern, standard_extensions })
  })
}

fn parse(pattern: Str) -> Template {
  templates.parse(pattern) catch problem {
    fail match problem {
      :unmatched_brace(part) => bad_pattern("A brace has no partner.", part)
      :unsafe_text(part) => bad_pattern(`A base name can't have . / \ : * ? " < > or |.`, part)
      :bad_placeholder(part) => bad_pattern("This isn't a placeholder or a quoted text.", part)
      :bad_width(part) => bad_pattern("A counter's width is 1 to 9.", part)
      :bad_time_format(part) =>
        bad_pattern("A format is made of YYYY YY MM DD hh mm ss SSS - _ and spaces.", part)
    }
  }
}

fn bad_pattern(message: Literal, part: Str) -> error.Error {
  refusals.new(422, "bad_pattern", message, [("part", part)])
}

fn delete_template(
  caller: SignedIn<Text>,
  request: Request,
  studio: Str,
  template: Str,
) -> Response {
  database.write(request, caller, (state, tx) => {
    _ = access.writer_for(state, tx, studio, :owner)
    if not state.templates.has((studio, template)) { fail error.not_found() }
    state.templates.remove((studio, template))
    http.empty(204)
  })
}
