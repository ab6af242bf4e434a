// A pretend folder that tests run steps in. It judges the planner, so it compares names in its own
// way, and mustn't use `names.key_of`.
import unicode
import ./renames { Step }

// This ignores letter case, how an accent is typed and the dot on İ. Those are all of the ways in
// which tests spell one drawn name differently.
pub fn caseless(name: Str) -> Text { unicode.nfd(unicode.lower(name.replace("İ", "i"))) }

pub fn has_name(names: [Text], name: Str) -> Bool {
  wanted = caseless(name)
  names.any(other => caseless(other) == wanted)
}

// As I1.MOV.xmp is after I1.MOV.
pub fn is_named_after(name: Str, other: Str) -> Bool {
  caseless(name).starts_with(caseless(other) + ".")
}

// `names` are what the files that are left are called, in their first order. `overwritten` has the
// first names of the others, and `missed` the steps that found no file to rename.
pub data Aftermath { names: List<Text>, overwritten: List<Text>, missed: List<Step> }

// Runs the steps whatever is in their way.
pub fn force(names: [Text], steps: [Step]) -> Aftermath {
  var now = Map.of(names, name => (name, name)), missed = List<Step>()
  for step in steps {
    target = caseless(step.to)
    now.retain((_, name) => caseless(name) != target)
    if now.keys().first_where(first => now.get(first) == step.from) is some(first) {
      now[first] = step.to
    } else {
      missed.push(step)
    }
  }

  Aftermath { names: now.values(), overwritten: names.filter(name => not now.has(name)), missed }
}

// Returns each file's new name. The test fails unless each step renames a file that exists onto a
// name that no file has.
pub fn run(names: [Text], steps: [Step]) -> List<Text> {
  aftermath = force(names, steps)
  expect aftermath.overwritten == [] and aftermath.missed == []
  aftermath.names
}

test "the pretend disk notices a name in use in any spelling, and a file that has gone" {
  steps = [Step { from: "a", to: "É.tİf" }, Step { from: "a", to: "c" }]
  expect force(["e\u{301}.TIF", "a", "b"], steps)
    == Aftermath { names: ["É.tİf", "b"], overwritten: ["e\u{301}.TIF"], missed: [steps[1]] }
  expect force(["a"], [Step { from: "a", to: "A" }]).overwritten == ["a"]
}
