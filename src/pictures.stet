// Finds which of a shoot's files are companions of one picture.
import zone { LocalTime }
import ./checked_listings { File, Listing, Signature, is_contested }
import ./names { folded, key_of, key_of_camera, Parts }

part loose

// `base` is the base name that it has now.
pub data Picture { base: Text, camera: Text?, taken_at: LocalTime? }

fn Picture.signature(self) -> Signature {
  Signature { base: key_of(@base), camera: key_of_camera(@camera) }
}

// A file's part in a picture. `picture` is a position in `Grouping.pictures`.
pub data Membership { picture: Size, ending: Text }

// `memberships` has a list for each listing, with an item for each of its files.
pub data Grouping { pictures: List<Picture>, memberships: List<List<Membership?>> }

// The file's name is a base name of this key, and then just this ending. An image's is all of its
// base name, so that 1.5.jpg is never taken for one of 1.jpg's files.
pub spec fn is_named(file: File, base: [u8], ending: [u8]) -> Bool {
  names.has_ending(file.name.text, ending)
    and folded(file.name.text.bytes[..file.name.text.size - ending.size]) == base
    and file.parts() is some(parts)
    and (parts.kind is :notes or parts.ending == ending)
}

// A picture's files all have its base name, in some letter case.
pub spec fn are_memberships_of(
  memberships: [Membership?],
  files: [File],
  pictures: [Picture],
) -> Bool {
  memberships.size == files.size and every at in 0..files.size {
    if memberships[at] is some(part) {
      part.picture < pictures.size
        and is_named(files[at], folded(pictures[part.picture].base), part.ending)
    }
  }
}

pub spec fn Grouping.is_of(self, listings: [Listing]) -> Bool {
  @memberships.size == listings.size and every index in 0..listings.size {
    are_memberships_of(@memberships[index], listings[index].files, @pictures)
  }
}

// The picture of one listing's file.
pub spec fn Grouping.picture_of(self, index: Int, at: Int) -> Int? {
  if 0 <= index < @memberships.size
      and 0 <= at < @memberships[index].size
      and @memberships[index][at] is some(part) {
    part.picture
  } else {
    none
  }
}

// Two files have one base name, and if several cameras used that name, one camera.
pub spec fn are_companions(files: [File], one: File, other: File) -> Bool {
  one.parts() is some(a)
    and other.parts() is some(b)
    and folded(a.base) == folded(b.base)
    and (not is_contested(files, folded(a.base))
      or key_of_camera(one.camera) == key_of_camera(other.camera))
}

// The file's base name is the host's whole name, or begins with that and a dot, as I1.MOV.xmp's
// does with I1.MOV.
pub spec fn is_named_after(file: File, host: File) -> Bool {
  file.parts() is some(parts) and begins_with_name(folded(parts.base), host.name.key)
}

spec fn begins_with_name(base: [u8], name: [u8]) -> Bool {
  name.is_prefix_of(base) and (name.size == base.size or base[name.size] == '.')
}

// No file stays as it is while one that it's named after is renamed.
pub spec fn strands_none(memberships: [Membership?], files: [File]) -> Bool {
  memberships.size == files.size and every i, file in files {
    every j, host in files {
      if is_named_after(file, host) and memberships[j] is not none { memberships[i] is not none }
    }
  }
}

pub spec fn are_together(one: Membership?, other: Membership?) -> Bool {
  one?.picture == other?.picture
}

// A file that could belong to a picture, and where it's listed.
data Candidate { listing: Size, at: Size, file: File, parts: Parts }

fn Candidate.is_image(self) -> Bool { @parts.kind is not :notes }

spec fn Candidate.is_from(self, index: Int, files: [File]) -> Bool {
  @listing == index
    and @at < files.size
    and @file == files[@at]
    and @file.parts() is some(parts)
    and identical(parts, @parts)
}

spec fn includes(group: [Candidate], index: Int, at: Int) -> Bool {
  any one in group { one.listing == index and one.at == at }
}

// Its files are listed, have this base name, and have all of their companions with them.
spec fn is_whole(group: [Candidate], base: [u8], listings: [Listing]) -> Bool {
  every one in group {
    one.listing < listings.size
      and one.is_from(one.listing, listings[one.listing].files)
      and folded(one.parts.base) == base
      and every at, other in listings[one.listing].files {
        if are_companions(listings[one.listing].files, one.file, other) {
          includes(group, one.listing, at)
        }
      }
  }
}

spec fn is_group(group: [Candidate], listings: [Listing]) -> Bool {
  opaque

  group.size > 0 and is_whole(group, folded(group[0].parts.base), listings)
}

// A family is a folder's files of one base name. It only has a camera if several used that name.
spec fn is_in_family(file: File, family: Signature, contested: Set<Text>) -> Bool {
  file.parts() is some(parts)
    and folded(parts.base) == family.base
    and family.camera == if contested.has(family.base) { key_of_camera(file.camera) } else { none }
}

// Divides one folder's files into their families.
fn companions_in(index: Size, listings: [Listing]) -> List<List<Candidate>> {
  require index < listings.size
  claim every group in result { is_group(group, listings) }
  claim every at, file in listings[index].files {
    if file.is_image() {
      any group in result { includes(group, index, at) }
    }
  }

  listing = listings[index]
  var families = Map<Signature, List<Candidate>>()
  for at, file in listing.files {
    invariant every family, group in families {
      group.size > 0 and every one in group {
        one.is_from(index, listing.files) and is_in_family(one.file, family, listing.contested)
      }
    }

    invariant every done in 0..at {
      if listing.files[done].parts() is not none {
        any family, _ in families { is_in_family(listing.files[done], family, listing.contested) }
      }
    }

    invariant every family, group in families {
      every done in 0..at {
        if is_in_family(listing.files[done], family, listing.contested) {
          includes(group, index, done)
        }
      }
    }

    parts = file.parts() else continue
    base: Text = file.name.base_key(parts)
    camera = if listing.contested.has(base) { key_of_camera(file.camera) } else { none }
    family = Signature { base, camera }
    prove is_in_family(file, family, listing.contested)
    families.get_or_insert(family, []).push(Candidate { listing: index, at, file, parts })
  }

  prove every family, group in families { is_whole(group, family.base, listings) }
  prove every family, group in families { is_group(group, listings) } by {
    whole_is_group(group, family.base, listings)
  }

  families.values()
}

// Takes each fact from the most trusted file that has it.
fn describe(companions: [Candidate]) -> Picture {
  claim any one in companions { result.base == one.parts.base }

  ranked = companions.sorted_by(one => (Int(one.parts.kind), one.file.name.key[..]))
  Picture {
    base: ranked[0].parts.base,
    camera: ranked.filter_map(one => one.file.camera).first(),
    taken_at: ranked.filter_map(one => one.file.taken_at).first(),
  }
}

// Groups in different folders, such as RAW and JPEG, are one picture if these are equal.
data Exposure { signature: Signature, second: Int }

fn exposure_of(picture: Picture) -> Exposure? {
  claim if result is some(exposure) { exposure.signature.base == folded(picture.base) }

  taken_at = try picture.taken_at
  second = taken_at.date.day_number() * 86_400 + taken_at.time.ms_since_midnight() / 1000
  Exposure { signature: picture.signature(), second }
}

pub spec fn keeps_companions(memberships: [List<Membership?>], listings: [Listing]) -> Bool {
  memberships.size == listings.size
    and every index, listing in listings { keeps_together(memberships[index], listing.files) }
}

spec fn keeps_together(memberships: [Membership?], files: [File]) -> Bool {
  memberships.size == files.size and every i, one in files {
    every j, other in files {
      if are_companions(files, one, other) { are_together(memberships[i], memberships[j]) }
    }
  }
}

// Returns each folder's groups of companions, joined with those of the same exposure.
fn companions_across(listings: [Listing]) -> List<List<Candidate>> {
  claim every group in result { is_group(group, listings) }
  claim every index, listing in listings {
    every at, file in listing.files {
      if file.is_image() {
        any group in result { includes(group, index, at) }
      }
    }
  }

  var groups = List<List<Candidate>>()
  for index in 0..listings.size {
    invariant every done in 0..index {
      every at, file in listings[done].files {
        if file.is_image() {
          any group in groups { includes(group, done, at) }
        }
      }
    }

    groups.append(companions_in(index, listings))
  }

  join_exposures(groups, listings)
}

// Here and in `Grouping.add`, `listings` is only for the claims.
fn join_exposures(groups: [List<Candidate>], listings: [Listing]) -> List<List<Candidate>> {
  proved require every group in groups { is_group(group, listings) }
  claim every group in result { is_group(group, listings) }
  claim every group in groups {
    every one in group {
      any joined in result { joined.has(one) }
    }
  }

  var untimed = List<List<Candidate>>(), by_exposure = Map<Exposure, List<Candidate>>()
  for at, companions in groups {
    invariant every exposure, group in by_exposure {
      group.size > 0
        and is_group(group, listings)
        and folded(group[0].parts.base) == exposure.signature.base
    }

    invariant every done in 0..at {
      every one in groups[done] {
        (any group in untimed { group.has(one) }) or any _, group in by_exposure { group.has(one) }
      }
    }

    if exposure_of(describe(companions)) is some(exposure) {
      proof joined_is_group(by_exposure.get(exposure) else [], companions, listings)
      by_exposure.get_or_insert(exposure, []).extend(companions)
    } else {
      untimed.push(companions)
    }
  }

  by_exposure.values() + untimed
}

pub fn group(listings: [Listing]) -> Grouping {
  claim result.is_of(listings)
  claim every index, listing in listings {
    every at, file in listing.files {
      if file.is_image() { result.picture_of(index, at) is not none }
    }
  }

  claim keeps_companions(result.memberships, listings)
  claim every index, listing in listings { strands_none(result.memberships[index], listing.files) }

  Grouping { pictures, memberships } = group_by_base(listings)
  with_notes = List.filled_by(listings.size, index => {
    with_followers(memberships[index], listings[index].files, pictures)
  })

  prove every index, listing in listings { keeps_together(with_notes[index], listing.files) }
  Grouping { pictures, memberships: with_notes }
}

// Notes are often named after a whole file, as I1.MOV.xmp is. If that file isn't an image, their
// base name isn't the picture's, so this finds them by the file.
fn with_followers(
  memberships: [Membership?],
  files: [File],
  pictures: [Picture],
) -> List<Membership?> {
  proved require are_memberships_of(memberships, files, pictures)
  proved require keeps_together(memberships, files)
  proved require every at, file in files { not file.is_image() or memberships[at] is not none }
  claim are_memberships_of(result, files, pictures)
  claim every at, part in memberships { part is none or result[at] == part }
  claim keeps_together(result, files)
  claim strands_none(result, files)

  var hosts = Map<Text, Size>()
  for at, file in files {
    invariant every done in 0..at { memberships[done] is none or hosts.has(files[done].name.key) }

    if memberships[at] is some(part) { hosts[file.name.key] = part.picture }
  }

  all = List.filled_by(files.size, at => memberships[at] else follower(files[at], hosts, pictures))
  prove every i, file in files {
    every j, host in files {
      if is_named_after(file, host) and all[j] is not none { all[i] is not none }
    }
  } by {
    if memberships[j] is none { follows_in_turn(file, host, hosts) }
  }

  all
}

// `hosts` has the picture of each file that's in one, by its name's key.
fn follower(file: File, hosts: Map<Text, Size>, pictures: [Picture]) -> Membership? {
  claim if result is some(part) and not file.is_image() {
    part.picture < pictures.size
      and is_named(file, folded(pictures[part.picture].base), part.ending)
  }

  claim (result is not none) == has_host(file, hosts)
  claim if result is some(part) {
    file.parts() is some(parts) and is_nearest_host(part.picture, folded(parts.base), hosts)
  }

  parts = try file.parts()
  picture = try host_picture(file.name.base_key(parts), hosts)
  Membership { picture, ending: names.ending_after(file.name.text, pictures[picture].base) }
}

spec fn has_host(file: File, hosts: Map<Text, Size>) -> Bool {
  file.parts() is some(parts)
    and any name, _ in hosts { begins_with_name(folded(parts.base), name) }
}

// It's the picture of the longest name that the base name begins with.
spec fn is_nearest_host(picture: Int, base: [u8], hosts: Map<Text, Size>) -> Bool {
  any name, its in hosts {
    its == picture and begins_with_name(base, name) and every other, _ in hosts {
      if begins_with_name(base, other) { other.size <= name.size }
    }
  }
}

fn host_picture(base: Str, hosts: Map<Text, Size>) -> Size? {
  claim (result is not none) == any name, _ in hosts { begins_with_name(base, name) }
  claim if result is some(picture) { is_nearest_host(picture, base, hosts) }

  var front = base
  loop {
    invariant begins_with_name(base, front)
    invariant every name, _ in hosts {
      if begins_with_name(base, name) { name.size <= front.size }
    }

    if hosts.get(front) is some(picture) { return picture }
    (rest, last) = front.cut_last('.')
    if last is none { return none }
    front = rest
  }
}

fn clusters_of(take groups: List<List<Candidate>>, listings: [Listing]) -> List<Cluster> {
  proved require every group in groups { is_group(group, listings) }
  claim result.size == (old groups).size and every at, cluster in result {
    identical(cluster.companions, (old groups)[at]) and cluster.is_whole_in(listings)
  }

  var clusters = List<Cluster>()
  for at, companions in take groups {
    invariant clusters.size == at and every done, cluster in clusters {
      identical(cluster.companions, (old groups)[done]) and cluster.is_whole_in(listings)
    }

    picture = describe(companions)
    clusters.push(Cluster { companions, picture })
  }

  clusters
}

spec fn has_every_image(clusters: [Cluster], listings: [Listing]) -> Bool {
  every index, listing in listings {
    every at, file in listing.files {
      if file.is_image() {
        any cluster in clusters { includes(cluster.companions, index, at) }
      }
    }
  }
}

// Returns the files that belong together, with loose ones placed.
fn clusters_in(listings: [Listing]) -> List<Cluster> {
  claim every cluster in result { cluster.is_whole_in(listings) }
  claim has_every_image(result, listings)

  found = clusters_of(companions_across(listings), listings)
  spec before = found
  prove has_every_image(before, listings)
  clusters = join_loose(found, listings)
  proof moves_lose_no_image(before, homes_of(before), clusters, listings)
  clusters
}

fn group_by_base(listings: [Listing]) -> Grouping {
  claim result.is_of(listings)
  claim every index, listing in listings {
    every at, file in listing.files {
      if file.is_image() { result.picture_of(index, at) is not none }
    }
  }

  claim keeps_companions(result.memberships, listings)

  var grouping = Grouping {
    pictures: [],
    memberships: listings.map(listing => List<Membership?>.filled(listing.files.size, none)),
  }

  clusters = clusters_in(listings)
  for at, cluster in clusters {
    invariant grouping.is_of(listings) and keeps_companions(grouping.memberships, listings)
    invariant every done in 0..at {
      every one in clusters[done].companions {
        if one.is_image() { grouping.picture_of(one.listing, one.at) is not none }
      }
    }

    if cluster.has_image() { grouping.add(cluster.picture, cluster.companions, listings) }
  }

  prove every cluster in clusters {
    every one in cluster.companions {
      one.listing < listings.size
        and one.is_from(one.listing, listings[one.listing].files)
        and if one.file.is_image() { one.is_image() }
    }
  }

  grouping
}

fn Grouping.add(edit self, described: Picture, companions: [Candidate], listings: [Listing]) {
  proved require is_whole(companions, folded(described.base), listings)
  proved require @is_of(listings) and keeps_companions(@memberships, listings)
  claim @is_of(listings)
  claim keeps_companions(@memberships, listings)
  claim every one in companions { @picture_of(one.listing, one.at) is not none }
  claim every index: Int {
    every at: Int {
      if (old self).picture_of(index, at) is not none { @picture_of(index, at) is not none }
    }
  }

  picture = @pictures.size
  @pictures.push(described)
  for done, one in companions {
    invariant @is_of(listings)
    invariant every index, listing in listings {
      every at in 0..listing.files.size {
        if includes(companions[..done], index, at) {
          @memberships[index][at]?.picture == picture
        } else {
          @memberships[index][at] == (old @memberships)[index][at]
        }
      }
    }

    @memberships[one.listing][one.at] = Membership { picture, ending: one.parts.ending }
  }
}

// A file that's named after a follower is named after that follower's host too.
proof fn follows_in_turn(file: File, other: File, hosts: Map<Text, Size>) {
  claim if is_named_after(file, other) and has_host(other, hosts) { has_host(file, hosts) }

  if names.parts_of(other.name.text) is some(parts) {
    names.key_splits_at_ending(parts.base, parts.ending)
  }
}

proof fn joined_is_group(first: [Candidate], second: [Candidate], listings: [Listing]) {
  require second.size > 0, is_group(second, listings)
  require first.is_empty()
    or (is_group(first, listings) and folded(first[0].parts.base) == folded(second[0].parts.base))
  claim is_group(first + second, listings)

  base = folded(second[0].parts.base)
  prove is_whole(first, base, listings) and is_whole(second, base, listings)
  prove is_whole(first + second, base, listings)
}

proof fn whole_is_group(group: [Candidate], base: [u8], listings: [Listing]) {
  require group.size > 0, is_whole(group, base, listings)
  claim is_group(group, listings)

  prove folded(group[0].parts.base) == base
}

proof fn moves_lose_no_image(
  before: [Cluster],
  homes: [Size],
  joined: [Cluster],
  listings: [Listing],
) {
  require has_every_image(before, listings), are_moved(before, homes, before.size, joined)
  claim has_every_image(joined, listings)
}
