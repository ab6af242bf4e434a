// Lemmas that say why new names never collide, and that standard endings change nothing else.
part of planner

// Two pictures' files get different bases. One picture's had the same base, so their endings
// differed, and they still do.
proof fn new_names_differ(
  listing: Listing,
  new_names: [FileName],
  memberships: [Membership?],
  found: [Picture],
  new_bases: [FileName],
  new_endings: Endings,
) {
  require are_memberships_of(memberships, listing.files, found), are_new_bases(new_bases)
  require are_renamed(listing.files, texts_of(new_names), memberships, new_bases, new_endings)
  require avoid_staying(new_bases, listing.files, memberships), new_endings.covers(memberships)
  claim are_distinct(new_names)

  prove every i in 0..new_names.size {
    every j in 0..new_names.size {
      if new_names[i].key == new_names[j].key { i == j }
    }
  } by {
    (one, other) = (listing.files[i].name, listing.files[j].name)

    // Both new endings still begin with a dot.
    if memberships[i] is some(a) { new_endings.keeps_branch(a) }
    if memberships[j] is some(b) { new_endings.keeps_branch(b) }
    if memberships[i] is some(a) {
      if memberships[j] is some(b) {
        names.parts_collide(
          new_bases[a.picture].text,
          new_endings.ending_of(a),
          new_bases[b.picture].text,
          new_endings.ending_of(b),
        )
        new_endings.keeps_apart(memberships, a, b)
        names.key_splits_at_ending(one.text.bytes[..one.text.size - a.ending.size], a.ending)
        names.key_splits_at_ending(other.text.bytes[..other.text.size - b.ending.size], b.ending)

        // So their old names collided too, which a listing rules out.
        prove one.key == other.key
      } else {
        names.other_bases_never_collide(
          new_bases[a.picture].text,
          new_endings.ending_of(a),
          other.text,
        )
      }
    } else if memberships[j] is some(b) {
      names.other_bases_never_collide(new_bases[b.picture].text, new_endings.ending_of(b), one.text)
    }
  }
}

// The option changes nothing but the steps.
pub proof fn only_endings_change(
  listings: [Listing],
  corrections: Corrections,
  naming: Naming,
  series: Series,
) {
  claim if make(listings, corrections, naming, series, false) returns plain
      and make(listings, corrections, naming, series, true) returns standard {
    Plan { ..standard.plan, folders: plain.plan.folders } == plain.plan
  }
}
