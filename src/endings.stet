// The endings that a plan gives its pictures' files: their own, or else standard ones.
import ./names { folded, is_ending, key_of }
import ./pictures { Membership }

part lemmas/endings

// Takes a part of an ending that's already in lower case.
fn respelled(part: Str) -> Str {
  claim result == usual_spelling(part)

  match part {
    "jpeg" | "jpe" => "jpg"
    "tiff" => "tif"
    else => part
  }
}

spec fn usual_spelling(part: [u8]) -> [u8] {
  if part == "jpeg" or part == "jpe" { "jpg" } else if part == "tiff" { "tif" } else { part }
}

fn standardized(ending: Str) -> Text {
  claim result == standard_form(ending)

  ending.lower_ascii().split('.').map(respelled).join(".")
}

spec fn standard_form(ending: [u8]) -> [u8] {
  opaque

  ending.lower_ascii().parts('.').map(part => usual_spelling(part)).join(".")
}

// A picture's files whose endings have one first part, in any spelling, such as its JPEGs and their
// notes. Only files of one branch can collide, or be named after each other.
type Branch = (Size, Text)

fn branch_of(part: Membership) -> Branch {
  claim is_branch_of(result, part)

  (part.picture, respelled(key_of(part.ending[1..].cut('.').0)))
}

spec fn is_branch_of(branch: Branch, part: Membership) -> Bool {
  branch.0 == part.picture and branch.1 == branch_key(part.ending)
}

spec fn branch_key(ending: [u8]) -> [u8] {
  opaque

  usual_spelling(folded(first_part(ending)))
}

spec fn first_part(ending: [u8]) -> [u8] {
  if ending.is_empty() { [] } else { names.before_dot(ending[1..]) }
}

// Two files of one picture would get the same name, as I1.JPG and I1.JPEG would.
spec fn would_collide(one: Membership?, other: Membership?) -> Bool {
  one is some(a)
    and other is some(b)
    and a.picture == b.picture
    and folded(standard_form(a.ending)) == folded(standard_form(b.ending))
}

spec fn has_clash_in(memberships: [Membership?], branch: Branch) -> Bool {
  any at, membership in memberships {
    membership is some(part)
      and is_branch_of(branch, part)
      and any earlier in 0..at { would_collide(memberships[earlier], membership) }
  }
}

// `clashing` has each branch in which two files of one folder can't both have their standard
// endings. A whole branch then keeps its spellings, so that I1.JPEG.xmp doesn't become I1.JPG's
// notes.
pub type Endings = own | standard(clashing: Set<Branch>)

// `folders` has the memberships of each folder's files.
pub fn Endings.new(is_standard: Bool, folders: [List<Membership?>]) -> Endings {
  claim (result is :own) == not is_standard

  // A branch keeps its spellings only if it has to.
  claim if result is :standard(clashing) {
    every branch in clashing {
      any memberships in folders { has_clash_in(memberships, branch) }
    }
  }

  claim every memberships in folders { result.covers(memberships) }

  if not is_standard { return :own }

  var clashing = Set<Branch>()
  for memberships in folders { clashing.add_all(clashes_in(memberships)) }

  :standard(clashing)
}

fn clashes_in(memberships: [Membership?]) -> Set<Branch> {
  claim every branch in result { has_clash_in(memberships, branch) }
  claim are_covered(memberships, memberships.size, result)

  var taken = Set<(Size, Text)>(), clashing = Set<Branch>()
  for at, membership in memberships {
    invariant every branch in clashing { has_clash_in(memberships, branch) }
    invariant are_covered(memberships, at, clashing)
    invariant every wanted in taken {
      any done in 0..at { wants(memberships[done], wanted) }
    }

    invariant every done in 0..at {
      memberships[done] is none or any wanted in taken { wants(memberships[done], wanted) }
    }

    part = membership else continue
    wanted = (part.picture, key_of(standardized(part.ending)))
    if taken.has(wanted) { clashing.add(branch_of(part)) }
    taken.add(wanted)
  }

  clashing
}

// `wanted` is the file's picture, and the key of its standard ending.
spec fn wants(membership: Membership?, wanted: (Size, Text)) -> Bool {
  membership is some(part)
    and wanted.0 == part.picture
    and wanted.1 == folded(standard_form(part.ending))
}

spec fn is_among(part: Membership, branches: Set<Branch>) -> Bool {
  any branch in branches { is_branch_of(branch, part) }
}

// Each of the first `count` files that would collide with an earlier one is in a clashing branch.
spec fn are_covered(memberships: [Membership?], count: Int, clashing: Set<Branch>) -> Bool {
  count <= memberships.size and every at in 0..count {
    every earlier in 0..at {
      if memberships[at] is some(part) and would_collide(memberships[earlier], part) {
        is_among(part, clashing)
      }
    }
  }
}

// It allows for every clash among one folder's files.
pub spec fn Endings.covers(self, memberships: [Membership?]) -> Bool {
  self is not :standard(clashing) or are_covered(memberships, memberships.size, clashing)
}

pub fn Endings.of(self, part: Membership) -> Text {
  claim result == @ending_of(part)

  match self {
    :own => part.ending
    :standard(clashing) if clashing.has(branch_of(part)) => part.ending.lower_ascii()
    :standard(_) => standardized(part.ending)
  }
}

pub spec fn Endings.ending_of(self, part: Membership) -> [u8] {
  opaque

  :standard(clashing) = self else return part.ending
  if is_among(part, clashing) {
    part.ending.bytes.lower_ascii()
  } else {
    standard_form(part.ending)
  }
}
