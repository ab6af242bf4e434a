// The stored data, and the rules that every change to it has to pass.
import sha256
import unicode
import server/private_rows { Private }
import server/saved_state { Tx }
import server/store
import ./old_rows { ShootV1 }
import ./saved_listings { SavedListing }
import ./saved_plans { Plan }
import ./templates { Template }
import ./timeline { Correction }

const max_studios_per_owner = 10
const max_assistants = 100
const max_fields = 50
const max_templates = 100
const max_shoots = 2_000
const max_plans = 5_000

pub type Title = Text
  where 1 <= it.char_count() <= 200 and not unicode.trim(it).is_empty(),
    "must have 1 to 200 characters, and not be blank"

pub type Role = owner | assistant

// Only a hash of the code is saved.
pub data Invitation { code_hash: [u8; 32], expires_at: Moment }

pub fn Invitation.new(code: Str, expires_at: Moment) -> Invitation {
  Invitation { code_hash: sha256.sha256(code), expires_at }
}

pub fn Invitation.admits(self, code: Str, now: Moment) -> Bool {
  now < @expires_at and sha256.sha256(code) == @code_hash
}

// `owner` and `assistants` are members' ids.
pub data Studio {
  name: Title,
  owner: Text,
  assistants: List<Text> = [],
  invitation: Invitation? = none,
}

pub fn Studio.role_of(self, member: Str) -> Role? {
  claim (result == Role.owner) == (member == @owner)
  claim (result is none) == (member != @owner and not @assistants.has(member))

  if member == @owner { :owner } else if @assistants.has(member) { :assistant } else { none }
}

pub fn Studio.joined_by(self, assistant: Str) -> Studio {
  Studio { ..self, assistants: @assistants + [assistant] }
}

// This ends the invitation too, or whoever left could use it to come back.
pub fn Studio.without(self, assistant: Str) -> Studio {
  Studio { ..self, assistants: @assistants.filter(id => id != assistant), invitation: none }
}

pub data StudioIndexes { owner: store.Index<Text>, people: store.Index<Text> }

pub StudioIndexes is store.Indexes<Text, Studio> {
  fn add_keys(edit self, _id: Text, studio: Studio) {
    @owner.add(studio.owner)
    @people.add(studio.owner)
    for assistant in studio.assistants { @people.add(assistant) }
  }
}

pub data Field { label: Title, required: Bool }

pub type Pattern = Text where 1 <= it.size <= 500
pub data SavedTemplate { pattern: Pattern, standard_extensions: Bool = false }

pub fn SavedTemplate.parsed(self) -> Template {
  templates.parse(@pattern) catch _ { panic("a pattern was checked when it was saved") }
}

// `values` are those of the studio's fields, by name, and `file_counts` has each listed folder.
// `revision` goes up with each edit to the shoot, its clocks or its listings, and with each run or
// undo that's recorded. `runs` has the ids of the plans whose runs are in force, oldest first.
pub data Shoot {
  title: Title,
  values: Map<Text, Text>,
  clocks: List<Correction> = [],
  file_counts: Map<Text, Int> = Map(),
  revision: Int = 0,
  runs: List<Text> = [],
}

pub fn Shoot.is_run(self, plan: Str) -> Bool { @runs.has(plan) }

pub fn Shoot.latest_run(self) -> Text? { @runs.last() }

pub Shoot is store.Row {
  version = 2
  fn upgrade(take old: ShootV1) -> Shoot {
    Shoot {
      title: old.title,
      values: old.values,
      clocks: old.corrections.values(),
      file_counts: old.file_counts,
      revision: old.revision,
    }
  }
}

// Finds the shoots that have a value for a field, by their studio and its name.
pub data ShootIndexes { fields: store.Index<(Text, Text)> }

pub ShootIndexes is store.Indexes<(Text, Text), Private<Shoot>> {
  fn add_keys(edit self, key: (Text, Text), stored: Private<Shoot>) {
    for name in stored.read_for_index(@fields).values.keys() { @fields.add((key.0, name)) }
  }
}

// What a list shows of a plan. `revision` is the shoot's, as the plan saw it, and `follows` was
// then its latest run in force.
pub data PlanRecord {
  created_at: Moment,
  template: Text,
  pattern: Text,
  revision: Int,
  picture_count: Int,
  step_count: Int,
  unused_clocks: List<Text>,
  follows: Text? = none,
  keeps_names: Bool = false,
}

// A deleted shoot may have too much on disk to remove in one change, so `sweep` does it in steps.
pub data SweepIndexes { due: store.Due }

pub SweepIndexes is store.Indexes<(Text, Text), Moment> {
  fn add_keys(edit self, _key: (Text, Text), due: Moment) { @due.add(due) }
}

// The same for a deleted studio's shoots, which `sweep_studio` removes.
pub data StudioSweepIndexes { due: store.Due }

pub StudioSweepIndexes is store.Indexes<Text, Moment> {
  fn add_keys(edit self, _studio: Text, due: Moment) { @due.add(due) }
}

// Each table's keys begin with a studio's id, which is also the owner of its private rows. For a
// shoot and the tables after it, the shoot's id comes next. Anyone may open a studio, so whatever
// grows with its work is on disk.
pub type State {
  pub studios: store.Table<Text, Studio, store.InMemory, StudioIndexes> = store.Table(),
  pub fields: store.Table<(Text, Text), Private<Field>> = store.Table(),
  pub templates: store.Table<(Text, Text), Private<SavedTemplate>> = store.Table(),
  pub studio_sweeps: store.Table<Text, Moment, store.InMemory, StudioSweepIndexes> = store.Table(),
  pub shoots: store.Table<(Text, Text), Private<Shoot>, store.OnDisk, ShootIndexes> = store.Table(),
  pub listings: store.Table<(Text, Text, Text), Private<SavedListing>, store.OnDisk> =
    store.Table(),
  pub plans: store.Table<(Text, Text, Text), Private<PlanRecord>, store.OnDisk> = store.Table(),
  pub plan_contents: store.Table<(Text, Text, Text), Private<Plan>, store.OnDisk> = store.Table(),
  pub sweeps: store.Table<(Text, Text), Moment, store.InMemory, SweepIndexes> = store.Table(),
}

pub State is store.Tables

pub const database = saved_state.Database<State>.new()

pub fn State.role_of(self, member: Str, studio: Str) -> Role? {
  (try @studios.get(studio)).role_of(member)
}

fn State.works_at(self, member: Str, studio: Str) -> Bool { @role_of(member, studio) is not none }

fn State.is_owner(self, member: Str, studio: Str) -> Bool { @role_of(member, studio) == Role.owner }

pub fn State.save_shoot(edit self, studio: Str, id: Str, take shoot: Shoot) {
  @shoots.put((studio, id), Private(studio, Shoot { ..shoot, revision: shoot.revision + 1 }))
}

pub fn State.save_listing(edit self, studio: Str, shoot: Str, listing: SavedListing) {
  @listings.put((studio, shoot, listing.folder), Private(studio, listing))
}

pub fn State.remove_shoot(edit self, studio: Str, id: Str, now: Moment) {
  @shoots.remove((studio, id))
  @sweeps.put((studio, id), now)
}

// How many shoots or plans' summaries a sweep removes while other writers wait.
const sweep_size = 50

// Removes some of a deleted shoot's rows, or else finishes.
pub fn State.sweep(edit self, edit _tx: Tx, shoot: (Text, Text)) {
  if @shoots.has(shoot) { panic("only a deleted shoot is swept") }
  is_done = @plans.remove_range(:under(shoot), limit: sweep_size).is_empty()
    and @listings.remove_range(:under(shoot), limit: 1).is_empty()
    and @plan_contents.remove_range(:under(shoot), limit: 1).is_empty()
  if is_done {
    @sweeps.remove(shoot)
  } else {
    _ = @sweeps.update(shoot, due => { due += 1ms })
  }
}

pub fn State.remove_studio(edit self, studio: Str, now: Moment) {
  // A new table won't compile until it's listed here.
  State {
    studios: _,
    fields: _,
    templates: _,
    studio_sweeps: _,
    shoots: _,
    listings: _,
    plans: _,
    plan_contents: _,
    sweeps: _,
  } = self

  @studios.remove(studio)
  _ = @fields.remove_range(:under(studio))
  _ = @templates.remove_range(:under(studio))
  @studio_sweeps.put(studio, now)
}

// Removes some of a deleted studio's shoots, or else finishes.
pub fn State.sweep_studio(edit self, edit tx: Tx, studio: Str) {
  if @studios.has(studio) { panic("only a deleted studio is swept") }
  batch = @shoots.all().under(studio).limit(sweep_size).keys()
  for (_, shoot) in batch { @remove_shoot(studio, shoot, tx.now) }
  if batch.is_empty() {
    @studio_sweeps.remove(studio)
  } else {
    _ = @studio_sweeps.update(studio, due => { due += 1ms })
  }
}

// Deletes a removed member's studios, and takes them out of other people's. The library calls it as
// that member. It tests what the indexes give, since the rules' proofs rest on that.
pub fn State.remove_member(edit self, edit tx: Tx, _member_id: Str) {
  for id in @studios.all_with_key(it => it.owner, tx.user_id).keys() {
    invariant every other: Text {
      if @studios.row(other) is some(row) { identical((old self).studios.row(other), some(row)) }
    }

    invariant every key: (Text, Text) {
      (old self).is_owner(tx.user_id, key.0)
        or (identical(@fields.row(key), (old self).fields.row(key))
          and identical(@templates.row(key), (old self).templates.row(key)))
    }

    studio = @studios.get(id) else panic("the index finds each studio once")
    if studio.owner != tx.user_id { panic("the index finds a member's own studios") }
    @remove_studio(id, tx.now)
  }

  for id in @studios.all_with_key(it => it.people, tx.user_id).keys() {
    studio = @studios.get(id) else panic("the index finds studios that exist")
    if not studio.assistants.has(tx.user_id) { panic("the rest are those that they assist at") }
    @studios.put(id, studio.without(tx.user_id))
  }
}

fn may_change_plan(
  before: State,
  after: State,
  member: Str,
  key: (Text, Text, Text),
  existed: Bool,
  exists: Bool,
) -> Bool {
  (studio, shoot, _) = key
  if not after.shoots.has((studio, shoot)) { return not exists }
  if exists {
    not existed and before.works_at(member, studio)
  } else {
    before.is_owner(member, studio)
  }
}

pub State is saved_state.Stored {
  keeps_members = true

  // This runs after every change, whichever route or job made it. If a rule is broken, nothing is
  // saved. A rule with a message is one that a request may break, and gets 409.
  fn rules(before: State, after: State, edit tx: Tx) {
    // A new table won't compile until it's listed here.
    State {
      studios,
      fields,
      templates: saved,
      shoots,
      listings,
      plans,
      plan_contents,
      studio_sweeps: _,
      sweeps: _,
    } = after

    by_owner = studios.all_changes(before.studios, (_, was, now) => {
      if was is some(studio) and studio.owner != tx.user_id {
        if studio.assistants.has(tx.user_id) { return now == studio.without(tx.user_id) }
        return studio.invitation is not none and now == studio.joined_by(tx.user_id)
      }

      now is none or now?.owner == tx.user_id
    })

    kept_by_owner = tx.keeps_rule(
      "only its owner changes a studio, though an assistant may join or leave",
      by_owner,
    )
    proved require kept_by_owner

    defined_by_owner = fields.all_changes(
      before.fields,
      ((id, _), _, _) => before.is_owner(tx.user_id, id),
    ) and saved.all_changes(before.templates, ((id, _), _, _) => before.is_owner(tx.user_id, id))
    kept_defined_by_owner =
      tx.keeps_rule("only the owner defines fields and templates", defined_by_owner)
    proved require kept_defined_by_owner

    shoots_by_team = shoots.all_changes(before.shoots, ((id, _), _, now) => {
      if not studios.has(id) { return now is none }
      if now is none { before.is_owner(tx.user_id, id) } else { before.works_at(tx.user_id, id) }
    })

    kept_shoots_by_team =
      tx.keeps_rule("a studio's people edit its shoots, and its owner deletes them", shoots_by_team)
    proved require kept_shoots_by_team

    listed_by_team = listings.all_changes(before.listings, ((id, shoot, _), _, now) => {
      if shoots.has((id, shoot)) { before.works_at(tx.user_id, id) } else { now is none }
    })

    kept_listed_by_team =
      tx.keeps_rule("only a studio's people change its shoots' listings", listed_by_team)
    proved require kept_listed_by_team

    plans_are_fixed = plans.all_changes(before.plans, (key, was, now) => {
      may_change_plan(before, after, tx.user_id, key, was is not none, now is not none)
    })
      and plan_contents.all_changes(before.plan_contents, (key, was, now) => {
        may_change_plan(before, after, tx.user_id, key, was is not none, now is not none)
      })

    kept_plans_are_fixed =
      tx.keeps_rule("a saved plan never changes, and only the owner deletes it", plans_are_fixed)
    proved require kept_plans_are_fixed

    tx.guard_rule(
      "a studio has at most 5,000 plans",
      plans.all_new_values(before.plans, it => it.owner, id => plans.count_under(id) <= max_plans),
      message: "This studio has too many plans.",
    )

    tx.guard_rule(
      "a studio has at most 2,000 shoots",
      shoots.all_new_values(
        before.shoots,
        it => it.owner,
        id => shoots.count_under(id) <= max_shoots,
      ),
      message: "This studio has too many shoots.",
    )

    tx.guard_rule(
      "a studio has at most 50 fields",
      fields.all_new_values(
        before.fields,
        it => it.owner,
        id => fields.count_under(id) <= max_fields,
      ),
      message: "This studio has too many fields.",
    )

    tx.guard_rule(
      "a studio has at most 100 templates",
      saved.all_new_values(
        before.templates,
        it => it.owner,
        id => saved.count_under(id) <= max_templates,
      ),
      message: "This studio has too many templates.",
    )

    tx.guard_rule(
      "a studio has at most 100 assistants",
      studios.all_new_values(before.studios, it => it.assistants.size, n => n <= max_assistants),
      message: "This studio has too many assistants.",
    )

    tx.guard_rule(
      "a member owns at most 10 studios",
      studios.count_by(it => it.owner, tx.user_id) <= max_studios_per_owner,
      message: "You own too many studios.",
    )
  }
}
