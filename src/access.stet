// Who may do what. Handlers look inside a studio's rows only through these functions, and don't
// test the caller themselves.
import error
import server/http
import server/private_rows { Private, Reader }
import server/saved_state { Tx }
import ./saved_listings { SavedListing }
import ./saved_plans { Plan }
import ./state { Field, PlanRecord, Role, SavedTemplate, Shoot, State, Studio }

// Someone who works at a studio. The fields are private, so that handlers can't test a role.
pub check Viewer { reader: Reader, member: Text, role: Role }

// Someone else's studio gets 404, as if it didn't exist.
pub fn viewer_for(state: State, caller: http.SignedIn<Text>, studio: Str) -> Viewer {
  claim succeeds == (state.role_of(caller.id, studio) is not none)
  claim if succeeds { result.reader.owner == studio }
  claim if succeeds { state.role_of(caller.id, result.reader.owner) == result.role }

  role = error.found(state.role_of(caller.id, studio))
  Viewer { reader: private_rows.read_as(studio), member: caller.id, role }
}

// The same for whoever a change is made for, who has to have at least the role `needed`.
pub fn writer_for(state: State, tx: Tx, studio: Str, needed: Role) -> Viewer {
  claim if succeeds {
    state.role_of(tx.user_id, result.reader.owner) == result.role
  }

  claim if succeeds and needed is :owner { result.role is :owner }
  claim if succeeds { result.reader.owner == studio }
  claim if state.role_of(tx.user_id, studio) is some(held) and (held is :owner or held == needed) {
    succeeds
  }

  role = error.found(state.role_of(tx.user_id, studio))
  if needed is :owner and role is not :owner { fail owner_only() }
  Viewer { reader: private_rows.read_as(studio), member: tx.user_id, role }
}

fn owner_only() -> error.Error {
  error.forbidden("Only the studio's owner may do that.", code: "owner_only")
}

// The owner may dismiss any assistant, and an assistant may leave.
pub fn Viewer.permit_dismissal(self, assistant: Str) {
  if @role is not :owner and assistant != @member { fail owner_only() }
}

pub fn Viewer.studio(self, state: State) -> Studio { error.found(state.studios.get(@reader.owner)) }

// A wrong or expired code gets 404, so that it doesn't show whether the studio exists.
pub fn invited_to(state: State, tx: Tx, studio: Str, code: Str) -> Studio {
  row = error.found(state.studios.get(studio))
  if not error.found(row.invitation).admits(code, tx.now) { fail error.not_found() }
  row
}

// Only a bug in a route could lead to another studio's row, since keys begin with the studio's id.
pub fn Viewer.read<T>(self, stored: Private<T>) -> read T {
  stored.read(@reader) else panic("a row belongs to the studio in its key")
}

pub fn Viewer.fields(self, state: State) -> Map<Text, Field> {
  rows = state.fields.all().under(@reader.owner).to_list()
  Map.of(rows, (((_, name), stored)) => (name, @read(stored)))
}

pub fn Viewer.templates(self, state: State) -> Map<Text, SavedTemplate> {
  rows = state.templates.all().under(@reader.owner).to_list()
  Map.of(rows, (((_, name), stored)) => (name, @read(stored)))
}

pub fn Viewer.shoot(self, state: State, id: Str) -> Shoot {
  @read(error.found(state.shoots.get((@reader.owner, id))))
}

// This and the rest look up the shoot too, since a deleted shoot's rows stay until they're swept.
pub fn Viewer.listing(self, state: State, shoot: Str, folder: Str) -> SavedListing {
  _ = @shoot(state, shoot)
  @read(error.found(state.listings.get((@reader.owner, shoot, folder))))
}

// In the order of their folders' names.
pub fn Viewer.listings(self, state: State, shoot: Str) -> List<SavedListing> {
  @shoot(state, shoot).file_counts.keys().sorted().map(folder => @listing(state, shoot, folder))
}

pub fn Viewer.plan_record(self, state: State, shoot: Str, id: Str) -> PlanRecord {
  _ = @shoot(state, shoot)
  @read(error.found(state.plans.get((@reader.owner, shoot, id))))
}

pub fn Viewer.plan(self, state: State, shoot: Str, id: Str) -> Plan {
  _ = @shoot(state, shoot)
  @read(error.found(state.plan_contents.get((@reader.owner, shoot, id))))
}
