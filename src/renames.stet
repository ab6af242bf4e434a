// Puts one folder's renames in an order that's safe to run.
//
// The claims describe a folder as a list of names, in which a file keeps its position when it's
// renamed. So two such lists are equal only if every file has the very same name in both.
import json { Json }
import server/store
import ./names { FileName, folded, texts_of }
import ./old_rows { StepV1 }

pub data Step is Json { from: Text, to: Text }

pub Step is store.Row {
  version = 2
  fn upgrade(take old: StepV1) -> Step { Step { from: old.from.text, to: old.to.text } }
}

pub spec fn are_distinct(files: [FileName]) -> Bool {
  every i in 0..files.size {
    every j in 0..files.size { i == j or files[i].key != files[j].key }
  }
}

// The same, of names whose keys haven't been worked out.
pub spec fn never_collide(files: [Text]) -> Bool {
  every i in 0..files.size {
    every j in 0..files.size { i == j or folded(files[i]) != folded(files[j]) }
  }
}

// The step's file exists, and no file has its new name in any letter case, not even that one.
pub spec fn can_run(files: [Text], step: Step) -> Bool {
  files.has(step.from) and every file in files { folded(file) != folded(step.to) }
}

pub spec fn after_step(files: [Text], step: Step) -> [Text] {
  files.map(file => if file == step.from { step.to } else { file })
}

pub spec fn after(files: [Text], steps: [Step]) -> [Text] {
  last = steps.last() else return files
  after_step(after(files, steps[..steps.size - 1]), last)
}

// What one file is called after the steps.
pub spec fn name_after(name: Text, steps: [Step]) -> Text {
  first = steps.first() else return name
  name_after(if name == first.from { first.to } else { name }, steps[1..])
}

// Each step can run when its turn comes.
pub spec fn is_safe(files: [Text], steps: [Step]) -> Bool {
  last = steps.last() else return true
  earlier = steps[..steps.size - 1]
  is_safe(files, earlier) and can_run(after(files, earlier), last)
}

// No step renames from or onto a name of this key, and so no step of their undo does.
pub spec fn leave_alone(steps: [Step], key: [u8]) -> Bool {
  every step in steps { folded(step.from) != key and folded(step.to) != key }
}

// Finds each file by its key. Returns none if two of them collide.
fn index_by_key(files: [FileName]) -> Map<Text, Size>? {
  claim (result is not none) == are_distinct(files)
  claim if result is some(index) { is_index(index, files) }

  var index = Map<Text, Size>()
  for at, file in files {
    invariant is_index(index, files[..at])

    if index.has(file.key) { return none }
    index[file.key] = at
  }

  index
}

spec fn is_index(index: Map<Text, Size>, files: [FileName]) -> Bool {
  (every at in 0..files.size { index.get(files[at].key) == at })
    and every key, at in index { at < files.size and files[at].key == key }
}

// A folder partway through a plan.
type Folder {
  original: ProofOnly<List<Text>>,
  files: List<FileName>,
  holders: Map<Text, Size>,
  steps: List<Step> = [],
}
  claim is_index(@holders, @files)
  claim is_safe(@original, @steps) and after(@original, @steps) == texts_of(@files)

fn Folder.rename(edit self, file: Size, to: FileName) {
  proved require file < @files.size and not @holders.has(to.key)
  claim every key: Text {
    if key != (old @files)[file].key and key != to.key and leave_alone(old @steps, key) {
      leave_alone(@steps, key)
    }
  }

  claim @files.size == old @files.size and @files[file] == to
  claim every other in 0..@files.size { other == file or @files[other] == (old @files)[other] }
  claim @original == old @original

  step = Step { from: @files[file].text, to: to.text }
  _ = @holders.swap_remove(@files[file].key)
  @holders[to.key] = file
  @files[file] = to
  @steps.push(step)
}

// Returns a temporary name that no file has or will get.
fn spare_name(holders: Map<Text, Size>, claimed: Map<Text, Size>, edit number: Int) -> FileName {
  claim not holders.has(result.key) and not claimed.has(result.key)

  loop {
    number += 1
    name = FileName("renaming-{number}.tmp")
    if not holders.has(name.key) and not claimed.has(name.key) { return name }
  }
}

// Gives one file the name that it's meant to have, after moving aside any file that's in the way.
fn Folder.settle(
  edit self,
  file: Size,
  wanted: [FileName],
  claimed: Map<Text, Size>,
  edit spares_used: Int,
) {
  proved require file < @files.size and wanted.size == @files.size and is_index(claimed, wanted)
  claim @files.size == wanted.size and @files[file] == wanted[file]
  claim every other in 0..wanted.size {
    if (old @files)[other] == wanted[other] { @files[other] == wanted[other] }
  }

  claim every other, name in wanted {
    if (old @files)[other] == name and leave_alone(old @steps, name.key) {
      leave_alone(@steps, name.key)
    }
  }

  claim @original == old @original

  if @files[file] == wanted[file] { return }
  if @holders.get(wanted[file].key) is some(holder) {
    @rename(holder, spare_name(@holders, claimed, edit spares_used))
  }

  @rename(file, wanted[file])
}

// Returns the file that holds this one's new name, then the one that holds that file's, and so on.
// Settling those from last to first takes no temporary name, or just one if they form a ring.
fn Folder.chain_from(self, file: Size, wanted: [FileName]) -> List<Size> {
  claim every holder in result { holder < @files.size }

  var chain = List<Size>(), last = file
  while @holders.get(wanted[last].key) is some(holder) and holder != file {
    chain.push(holder)
    last = holder
  }

  chain
}

// No step so far has touched a file that had its wanted name from the start.
spec fn Folder.spares_settled(self, files: [FileName], wanted: [FileName]) -> Bool {
  @files.size == files.size and wanted.size == files.size and every at, file in files {
    if file.text == wanted[at].text { @files[at] == wanted[at] and leave_alone(@steps, file.key) }
  }
}

// Returns steps that give each file the name at the same position in `wanted`. `files` has to be
// everything in the folder. Returns none if two names in either list collide.
pub fn plan(files: [FileName], wanted: [FileName]) -> List<Step>? {
  require files.size == wanted.size
  claim (result is not none) == (are_distinct(files) and are_distinct(wanted))
  claim if result is some(steps) {
    is_safe(texts_of(files), steps) and after(texts_of(files), steps) == texts_of(wanted)
  }

  // A file that keeps its name isn't even moved aside.
  claim if result is some(steps) {
    every at, file in files {
      if file.text == wanted[at].text { leave_alone(steps, file.key) }
    }
  }

  claimed = try index_by_key(wanted)
  var folder = Folder {
    original: proof_only(texts_of(files)),
    files,
    holders: try index_by_key(files),
  }

  var spares_used = 0
  for file in 0..files.size {
    invariant folder.spares_settled(files, wanted)

    for holder in reverse folder.chain_from(file, wanted) {
      invariant folder.spares_settled(files, wanted)

      // Clearing the way never moves a file that's already settled.
      invariant every done in 0..file { folder.files[done] == wanted[done] }

      folder.settle(holder, wanted, claimed, edit spares_used)
    }

    folder.settle(file, wanted, claimed, edit spares_used)
  }

  folder.steps
}

pub spec fn backward(steps: [Step]) -> [Step] {
  steps.reversed().map(step => Step { from: step.to, to: step.from })
}

pub fn undo(steps: [Step]) -> List<Step> {
  claim result == backward(steps)

  steps.reversed().map(step => Step { from: step.to, to: step.from })
}

// Running a plan and then its undo is safe throughout, and gives every file its first name back.
pub proof fn undo_restores(files: [Text], steps: [Step]) {
  require never_collide(files), is_safe(files, steps)
  claim is_safe(after(files, steps), backward(steps))
  claim after(after(files, steps), backward(steps)) == files

  if steps.last() is some(last) {
    earlier = steps[..steps.size - 1]
    back = Step { from: last.to, to: last.from }
    undo_restores(files, earlier)
    stays_distinct(files, earlier)
    prove can_run(after(files, steps), back)
    prove after_step(after(files, steps), back) == after(files, earlier)
    prove backward(steps) == [back] + backward(earlier)
    first_step(after(files, steps), back, backward(earlier))
  }
}

// If a plan is stopped after some steps, that many from the end of its undo take them back.
pub proof fn undo_restores_part(files: [Text], steps: [Step], done: Int) {
  require never_collide(files), is_safe(files, steps), 0 <= done <= steps.size
  claim is_safe(after(files, steps[..done]), backward(steps)[steps.size - done..])
  claim after(after(files, steps[..done]), backward(steps)[steps.size - done..]) == files

  undo_restores(files, steps[..done])
}

pub proof fn each_goes_its_own_way(files: [Text], steps: [Step]) {
  decreases steps.size
  claim after(files, steps) == files.map(file => name_after(file, steps))

  if steps.first() is some(first) { each_goes_its_own_way(after_step(files, first), steps[1..]) }
}

pub proof fn stays_distinct(files: [Text], steps: [Step]) {
  require never_collide(files), is_safe(files, steps)
  claim never_collide(after(files, steps))

  if not steps.is_empty() { stays_distinct(files, steps[..steps.size - 1]) }
}

proof fn first_step(files: [Text], first: Step, rest: [Step]) {
  claim after(files, [first] + rest) == after(after_step(files, first), rest)
  claim is_safe(files, [first] + rest)
    == (can_run(files, first) and is_safe(after_step(files, first), rest))

  if not rest.is_empty() { first_step(files, first, rest[..rest.size - 1]) }
}
