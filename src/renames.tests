fn named(texts: Str) -> List<FileName> { texts.words().map(text => FileName(text)) }

fn steps_between(before: Str, wanted: Str) -> Text? {
  steps = try plan(named(before), named(wanted))
  steps.map(step => "{step.from}>{step.to}").join(" ")
}

expect steps_between("", "") == ""
expect steps_between("a b", "a c") == "b>c"

test "a chain is renamed from its free end, with no temporary name" {
  expect steps_between("1 2 3", "2 3 4") == "3>4 2>3 1>2"
  expect steps_between("a B", "b c") == "B>c a>b"
}

test "a ring takes one temporary name" {
  expect steps_between("a b c", "b c a") == "a>renaming-1.tmp c>a b>c renaming-1.tmp>b"
}

test "a change of case goes through a temporary name" {
  expect steps_between("a", "A") == "a>renaming-1.tmp renaming-1.tmp>A"
}

test "a temporary name avoids those that are in use or wanted" {
  expect steps_between("a RENAMING-1.TMP b", "A RENAMING-1.TMP renaming-2.tmp")
    == "a>renaming-3.tmp renaming-3.tmp>A b>renaming-2.tmp"
}

test "names that collide have no plan" {
  expect steps_between("a A", "b c") is none
  expect steps_between("a b", "c C") is none
}

test "a long ring takes one extra step" {
  size = 20_000
  files = List.filled_by(size, i => FileName("{i}"))
  wanted = List.filled_by(size, i => FileName("{(i + 1) % size}"))
  expect plan(files, wanted)?.size == size + 1
}

test "an undo takes the steps back, last first" {
  steps = plan(named("1 2"), named("2 3")) else panic("the names are distinct")
  expect undo(steps).map(step => "{step.from}>{step.to}") == ["2>1", "3>2"]
}
