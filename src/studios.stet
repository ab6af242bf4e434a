// The routes for studios and their people.
import codec
import error
import json { Json }
import server/http { Created, Reply, Request, Response, SignedIn }
import server/jobs
import server/verbs { Verbs }
import ./access
import ./paging { Page }
import ./state { database, Invitation, Role, State, Studio, Title }

pub fn add_routes(edit router: http.Router<Text>) {
  router.write("POST /studios", create)
  router.read("GET /studios", list)
  router.read("GET /studios/:studio", show)
  router.write("DELETE /studios/:studio", delete)
  router.write("POST /studios/:studio/invitation", invite)
  router.write("POST /studios/:studio/assistants", join)
  router.write("DELETE /studios/:studio/assistants/:member", dismiss)
  router.background(() => {
    jobs.when_due(database, s => s.studio_sweeps.times(it => it.due), State.sweep_studio)
  })
}

data NewStudio is Json { name: Title }
data StudioSummary is Json { id: Text, name: Text, role: Role }

fn create(caller: SignedIn<Text>, request: Request, new: NewStudio) -> Response {
  database.write(request, caller, (state, tx) => {
    id = tx.new_id()
    state.studios.insert(id, Studio { name: new.name, owner: tx.user_id })
    Created(StudioSummary { id, name: new.name, role: :owner }).respond()
  })
}

fn list(caller: SignedIn<Text>, request: Request, wanted: paging.Wanted) -> Page<StudioSummary> {
  database.read(request, state => {
    rows = state.studios.all_with_key(it => it.people, caller.id)
    Page.of(rows.page(wanted.from, wanted.limit, (id, studio) => {
      StudioSummary { id, name: studio.name, role: try studio.role_of(caller.id) }
    }))
  })
}

data Person is Json { id: Text, name: Text, role: Role }
data StudioView is Json { id: Text, name: Text, people: List<Person> }

fn show(caller: SignedIn<Text>, request: Request, studio: Str) -> StudioView {
  row = database.read(request, state => access.viewer_for(state, caller, studio).studio(state))
  members = database.members()

  // Someone who has just deleted their account may not have been taken off the list yet.
  people = ([row.owner] + row.assistants).filter_map(id => {
    Person { id, name: (try members.get(id)).name, role: try row.role_of(id) }
  })

  StudioView { id: studio, name: row.name, people }
}

fn delete(caller: SignedIn<Text>, request: Request, studio: Str) -> Response {
  database.write(request, caller, (state, tx) => {
    _ = access.writer_for(state, tx, studio, :owner)
    state.remove_studio(studio, tx.now)
    http.empty(204)
  })
}

const invitation_lifetime = 168h

data InvitationView is Json { code: Text, expires_at: Moment }

// A studio has one invitation at a time, which any number of assistants may use.
fn invite(caller: SignedIn<Text>, request: Request, studio: Str) -> Response {
  database.write(request, caller, (state, tx) => {
    var row = access.writer_for(state, tx, studio, :owner).studio(state)
    (code, expires_at) = (codec.hex(Random.bytes(16)), tx.now + invitation_lifetime)
    row.invitation = Invitation(code, expires_at)
    state.studios.put(studio, row)
    tx.mark_response_secret()
    Created(InvitationView { code, expires_at }).respond()
  })
}

data Acceptance is Json { code: Text }

fn join(caller: SignedIn<Text>, request: Request, studio: Str, sent: Acceptance) -> Response {
  database.write(request, caller, (state, tx) => {
    row = access.invited_to(state, tx, studio, sent.code)
    if row.role_of(tx.user_id) is not none {
      fail error.conflict("You already work at this studio.", code: "already_joined")
    }

    state.studios.put(studio, row.joined_by(tx.user_id))
    Created(StudioSummary { id: studio, name: row.name, role: :assistant }).respond()
  })
}

fn dismiss(caller: SignedIn<Text>, request: Request, studio: Str, member: Str) -> Response {
  database.write(request, caller, (state, tx) => {
    viewer = access.writer_for(state, tx, studio, :assistant)
    viewer.permit_dismissal(member)
    row = viewer.studio(state)
    if not row.assistants.has(member) { fail error.not_found() }
    state.studios.put(studio, row.without(member))
    tx.withhold_stored_responses(member)
    http.empty(204)
  })
}
