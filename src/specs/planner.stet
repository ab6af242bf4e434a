// The terms that the planner's claims are written in. None of this is ever run.
part of planner

spec fn has_unique_bases(plan: Plan) -> Bool {
  plan.pictures.all_distinct(picture => folded(picture.base)) and every picture in plan.pictures {
    is_safe_base(picture.base) and every place in plan.skipped + plan.kept {
      names.has_other_base(place.name, folded(picture.base))
    }
  }
}

spec fn is_numbered_from(plan: Plan, first: Int) -> Bool {
  every at, picture in plan.pictures {
    picture.number == first + at and every earlier in 0..at {
      timeline.may_precede(plan.pictures[earlier].time, picture.time)
    }
  }
}

spec fn is_named_by(picture: NamedPicture, naming: Naming) -> Bool {
  any wanted: Text {
    bases.is_version_of(picture.base, wanted) and naming.gives(wanted, picture.number, picture.time)
  }
}

spec fn Naming.gives(self, base: Str, number: Int, time: LocalTime?) -> Bool {
  opaque

  any facts: Facts {
    timeline.has_number(facts.counts, number)
      and facts.time == time
      and @template.render(@values, facts) returns text
      and text == base
  }
}

// `shots` only says which of the fresh pictures each of the plan's is.
spec fn describes(
  plan: Plan,
  listings: [Listing],
  division: Division,
  corrections: Corrections,
  shots: [Shot],
  new_endings: Endings,
) -> Bool {
  grouping = division.fresh
  timeline.has_each_once(shots, grouping.pictures.size)
    and plan.pictures.size == shots.size
    and are_places_of(plan.skipped, listings, division, :skipped)
    and are_places_of(plan.kept, listings, division, :kept)
    and (every at, picture in plan.pictures {
      grouping.pictures.get(shots[at].picture) is some(source)
        and picture.camera == source.camera
        and timeline.is_corrected(picture.time, source, corrections)
        and are_places_of(picture.files, listings, division, :named(shots[at].picture))
    })
    and plan.folders.size == listings.size
    and grouping.memberships.size == listings.size
    and every index, listing in listings {
      have_names_of(
        plan.pictures,
        shots,
        listing.files,
        after(names_in(listing), plan.folders[index].steps),
        grouping.memberships[index],
        new_endings,
      )
    }
}

// Each of a picture's files ends up with its `base` and what `new_endings` makes of their own
// ending. The rest stay as they are.
spec fn have_names_of(
  named: [NamedPicture],
  shots: [Shot],
  files: [File],
  new_names: [Text],
  memberships: [Membership?],
  new_endings: Endings,
) -> Bool {
  named.size == shots.size
    and new_names.size == files.size
    and memberships.size == files.size
    and every at, file in files {
      if memberships[at] is some(part) {
        names.has_ending(file.name.text, part.ending) and every rank, shot in shots {
          if shot.picture == part.picture {
            new_names[at] == named[rank].base + new_endings.ending_of(part)
          }
        }
      } else {
        new_names[at] == file.name.text
      }
    }
}

spec fn is_place_of(place: Place, listing: Listing, file: File) -> Bool {
  place.folder == listing.folder and place.name == file.name.text
}

// It's where a file with this fate is listed.
spec fn belongs_to(place: Place, listings: [Listing], division: Division, fate: Fate) -> Bool {
  any index, listing in listings {
    any at, file in listing.files {
      division.fate_of(index, at) == fate and is_place_of(place, listing, file)
    }
  }
}

// These are all of those files, and no others.
spec fn are_places_of(
  places: [Place],
  listings: [Listing],
  division: Division,
  fate: Fate,
) -> Bool {
  opaque

  (every place in places { belongs_to(place, listings, division, fate) })
    and every index, listing in listings {
      every at, file in listing.files {
        if division.fate_of(index, at) == fate {
          any place in places { is_place_of(place, listing, file) }
        }
      }
    }
}

// These are just what `renames.undo_restores` needs.
spec fn is_safe_for(listing: Listing, plan: FolderPlan) -> Bool {
  plan.folder == listing.folder
    and never_collide(names_in(listing))
    and is_safe(names_in(listing), plan.steps)
}

spec fn spares_subfolders(listing: Listing, plan: FolderPlan) -> Bool {
  every file in listing.files {
    if file.is_folder { renames.leave_alone(plan.steps, file.name.key) }
  }
}

spec fn spares_kept(
  listing: Listing,
  plan: FolderPlan,
  memberships: [Membership?],
  found: [Picture],
  series: Series,
) -> Bool {
  memberships.size == listing.files.size and every at, file in listing.files {
    if memberships[at] is some(part) {
      part.picture < found.size
        and (series.lacks(folded(found[part.picture].base))
          or renames.leave_alone(plan.steps, file.name.key))
    }
  }
}

spec fn spares_staying(listing: Listing, plan: FolderPlan, memberships: [Membership?]) -> Bool {
  memberships.size == listing.files.size and every at, file in listing.files {
    if memberships[at] is none { renames.leave_alone(plan.steps, file.name.key) }
  }
}

spec fn names_in(listing: Listing) -> [Text] { listing.files.map(file => file.name.text) }

spec fn Places.are_sorted_out(self, listings: [Listing], division: Division) -> Bool {
  @files_of.size == division.fresh.pictures.size
    and (every place in @skipped { belongs_to(place, listings, division, :skipped) })
    and (every place in @kept { belongs_to(place, listings, division, :kept) })
    and every picture, files in @files_of {
      every place in files { belongs_to(place, listings, division, :named(picture)) }
    }
}

spec fn Places.has(self, fate: Fate, listing: Listing, file: File) -> Bool {
  match fate {
    :named(at) => at < @files_of.size
      and any place in @files_of[at] { is_place_of(place, listing, file) }
    :kept => any place in @kept { is_place_of(place, listing, file) }
    :skipped => any place in @skipped { is_place_of(place, listing, file) }
  }
}

spec fn avoid_staying(new_bases: [FileName], files: [File], memberships: [Membership?]) -> Bool {
  memberships.size == files.size and every at, file in files {
    if memberships[at] is none {
      every base in new_bases { names.has_other_base(file.name.text, base.key) }
    }
  }
}

spec fn are_new_bases(bases: [FileName]) -> Bool {
  are_distinct(bases) and every base in bases { is_safe_base(base.text) }
}

// Each of a picture's files has that picture's base name, and other files keep their names.
spec fn are_renamed(
  files: [File],
  new_names: [Text],
  memberships: [Membership?],
  new_bases: [FileName],
  new_endings: Endings,
) -> Bool {
  new_names.size == files.size and memberships.size == files.size and every at in 0..files.size {
    if memberships[at] is some(part) {
      part.picture < new_bases.size
        and new_names[at] == new_bases[part.picture].text + new_endings.ending_of(part)
    } else {
      new_names[at] == files[at].name.text
    }
  }
}
