// Sets aside the pictures that are kept, because the series gave them their base names.
import ./checked_listings { Listing }
import ./names { folded }
import ./pictures { Grouping, Membership, Picture }
import ./series { Series }

// `fresh` is like `all`, but only has the pictures that are to be named. `positions` says where
// each of `all`'s is among those, or has none if it's kept.
pub data Division { all: Grouping, fresh: Grouping, positions: List<Size?> }

// `listings` is only for the claims.
pub fn divide(take all: Grouping, series: Series, listings: [Listing]) -> Division {
  proved require all.is_of(listings)
  claim result.fresh.is_of(listings)
  claim identical(result.all, old all)
  claim result.has_fresh_pictures(series) and result.has_fresh_files()

  var pictures = List<Picture>(), positions = List<Size?>()
  for at, picture in all.pictures {
    invariant are_positions(positions, all.pictures[..at], pictures, series)

    if series.gave(picture.base) {
      positions.push(none)
    } else {
      positions.push(pictures.size)
      pictures.push(picture)
    }
  }

  memberships = all.memberships.map(parts => parts.map(part => moved(part, positions)))
  Division { all, fresh: Grouping { pictures, memberships }, positions }
}

// `fresh` has each picture that the series didn't name, once, and no others.
spec fn are_positions(
  positions: [Size?],
  all: [Picture],
  fresh: [Picture],
  series: Series,
) -> Bool {
  positions.size == all.size
    and (every at, picture in all {
      (positions[at] is none) == series.has_digest_of(folded(picture.base))
        and if positions[at] is some(position) {
          position < fresh.size
            and identical(fresh[position], picture)
            and every earlier in 0..at { positions[earlier] != position }
        }
    })
    and every position in 0..fresh.size {
      any one in positions { one == position }
    }
}

pub spec fn Division.has_fresh_pictures(self, series: Series) -> Bool {
  are_positions(@positions, @all.pictures, @fresh.pictures, series)
}

// Each of those has the files that it had, with their endings.
pub spec fn Division.has_fresh_files(self) -> Bool {
  @fresh.memberships.size == @all.memberships.size and every index, parts in @all.memberships {
    @fresh.memberships[index].size == parts.size and every at, membership in parts {
      if membership is some(part) and @positions.get(part.picture) is some(some(position)) {
        @fresh.memberships[index][at] == Membership { picture: position, ending: part.ending }
      } else {
        @fresh.memberships[index][at] is none
      }
    }
  }
}

fn moved(membership: Membership?, positions: [Size?]) -> Membership? {
  part = try membership
  Membership { ..part, picture: try positions[part.picture] }
}

// Where a plan shows a file. `named` has the position of a fresh picture.
pub type Fate = named(Size) | kept | skipped

pub fn Division.fate_of(self, index: Size, at: Size) -> Fate {
  spec is_fresh = @fresh.picture_of(index, at) is not none
  claim if result is :named(picture) {
    @fresh.picture_of(index, at) == picture
  } else {
    not is_fresh
  }

  claim (result is :kept) == (@all.picture_of(index, at) is not none and not is_fresh)

  if @fresh.memberships[index][at] is some(part) { return :named(part.picture) }
  if @all.memberships[index][at] is none { :skipped } else { :kept }
}
