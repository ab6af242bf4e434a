// The endings that a plan gives its pictures' files: their own, or else standard ones.
import ./names { key_of }
import ./pictures { Membership }

// Takes a part of an ending that's already in lower case.
fn respelled(part: Str) -> Str {
  match part {
    "jpeg" | "jpe" => "jpg"
    "tiff" => "tif"
    else => part
  }
}

fn standardized(ending: Str) -> Text { ending.lower_ascii().split('.').map(respelled).join(".") }

// A picture's files whose endings have one first part, in any spelling, such as its JPEGs and their
// notes. Only files of one branch can collide, or be named after each other.
type Branch = (Size, Text)

fn branch_of(part: Membership) -> Branch {
  (part.picture, respelled(key_of(part.ending[1..].cut('.').0)))
}

// `clashing` has each branch in which two files of one folder can't both have their standard
// endings, as I1.JPG and I1.JPEG can't. A whole branch then keeps its spellings, so that
// I1.JPEG.xmp doesn't become the other image's notes.
pub type Endings = own | standard(clashing: Set<Branch>)

// `folders` has the memberships of each folder's files.
pub fn standard_for(folders: [List<Membership?>]) -> Endings {
  var clashing = Set<Branch>()
  for memberships in folders {
    var taken = Set<(Size, Text)>()
    for membership in memberships {
      part = membership else continue
      wanted = (part.picture, key_of(standardized(part.ending)))
      if taken.has(wanted) { clashing.add(branch_of(part)) }
      taken.add(wanted)
    }
  }

  :standard(clashing)
}

pub fn Endings.of(self, part: Membership) -> Text {
  match self {
    :own => part.ending
    :standard(clashing) if clashing.has(branch_of(part)) => part.ending.lower_ascii()
    :standard(_) => standardized(part.ending)
  }
}
