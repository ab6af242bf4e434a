// Sets aside the pictures that are kept, because the series gave them their base names.
import ./pictures { Grouping, Membership, Picture }
import ./series { Series }

// `fresh` is like `all`, but only has the pictures that are to be named. `positions` says where
// each of `all`'s is among those, or has none if it's kept.
pub data Division { all: Grouping, fresh: Grouping, positions: List<Size?> }

pub fn divide(take all: Grouping, series: Series) -> Division {
  var pictures = List<Picture>(), positions = List<Size?>()
  for picture in all.pictures {
    if series.gave(picture.base) {
      positions.push(none)
    } else {
      positions.push(pictures.size)
      pictures.push(picture)
    }
  }

  memberships = all.memberships.map(parts => parts.map(part => moved(part, positions)))
  Division { all, fresh: Grouping { pictures, memberships }, positions }
}

fn moved(membership: Membership?, positions: [Size?]) -> Membership? {
  part = try membership
  Membership { ..part, picture: try positions[part.picture] }
}

// Where a plan shows a file. `named` has the position of a fresh picture.
pub type Fate = named(Size) | kept | skipped

pub fn Division.fate_of(self, index: Size, at: Size) -> Fate {
  if @fresh.memberships[index][at] is some(part) { return :named(part.picture) }
  if @all.memberships[index][at] is none { :skipped } else { :kept }
}
