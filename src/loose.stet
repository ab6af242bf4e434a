// Joins loose files, such as previews that are listed by name alone in a folder of their own, to
// the one picture that they could belong to.
part of pictures

// A group of companions, and what its own files say of their picture.
data Cluster { companions: List<Candidate>, picture: Picture }

spec fn Cluster.is_whole_in(self, listings: [Listing]) -> Bool {
  opaque

  is_whole(@companions, folded(@picture.base), listings)
}

fn Cluster.has_image(self) -> Bool { @companions.any(one => one.is_image()) }

fn Cluster.has_raw_or_time(self) -> Bool {
  @companions.any(one => one.parts.kind is :raw or one.file.taken_at is not none)
}

fn Cluster.is_loose(self) -> Bool {
  not @has_raw_or_time()
    and @companions.any(one => one.parts.kind is :preview or one.file.name.key.ends_with(".xmp"))
}

fn Cluster.may_take_loose(self) -> Bool { @has_image() and @has_raw_or_time() }

// It's a picture with a raw file or a time, and has that base name. If a camera is wanted, it has
// that too.
spec fn Cluster.answers(self, wanted: Signature) -> Bool {
  @may_take_loose()
    and folded(@picture.base) == wanted.base
    and (wanted.camera is none or key_of_camera(@picture.camera) == wanted.camera)
}

spec fn is_sole_owner(clusters: [Cluster], owner: Int, loose: Cluster) -> Bool {
  loose.is_loose() and 0 <= owner < clusters.size and every at, cluster in clusters {
    cluster.answers(loose.picture.signature()) == (at == owner)
  }
}

// Returns the position of the cluster that each one's files go in.
fn homes_of(clusters: [Cluster]) -> List<Size> {
  claim result.size == clusters.size

  // Loose files go to the one picture that they could belong to, and no other files move.
  claim every at, cluster in clusters {
    every owner in 0..clusters.size {
      if is_sole_owner(clusters, owner, cluster) { result[at] == owner }
    }
  }

  claim every at, home in result { home == at or is_sole_owner(clusters, home, clusters[at]) }

  // Keys are slow to work out, and most shoots need none of them here.
  if not (clusters.any(it => it.is_loose()) and clusters.any(it => it.may_take_loose())) {
    return List.filled_by(clusters.size, at => at)
  }

  owners = owners_of(clusters)
  List.filled_by(clusters.size, at => {
    if clusters[at].is_loose() and owners.get(clusters[at].picture.signature()) is some([owner]) {
      owner
    } else {
      at
    }
  })
}

// Finds the positions of the pictures that loose files could belong to.
fn owners_of(clusters: [Cluster]) -> Map<Signature, List<Size>> {
  claim are_owners(result, clusters, clusters.size)

  var owners = Map<Signature, List<Size>>()
  for at, cluster in clusters {
    invariant are_owners(owners, clusters, at)

    if not cluster.may_take_loose() { continue }
    own = cluster.picture.signature()
    owners.get_or_insert(Signature { base: own.base, camera: none }, []).push(at)
    if own.camera is not none { owners.get_or_insert(own, []).push(at) }
  }

  owners
}

// It lists each of the first `count` clusters once under all that it answers, and no others.
spec fn are_owners(owners: Map<Signature, List<Size>>, clusters: [Cluster], count: Int) -> Bool {
  count <= clusters.size
    and (every wanted, found in owners {
      found.size > 0
        and (found.size == 1 or found[0] != found[1])
        and every at in found { at < count and clusters[at].answers(wanted) }
    })
    and every wanted: Signature {
      every at in 0..count {
        if clusters[at].answers(wanted) { owners.get(wanted) is some(found) and found.has(at) }
      }
    }
}

// Moves loose files to their picture's cluster, which leaves their own empty. The clusters keep
// their order, which settles the last ties, and their pictures, so loose files give those nothing.
// Here and in `clusters_of`, `listings` is only for the claims.
fn join_loose(take clusters: List<Cluster>, listings: [Listing]) -> List<Cluster> {
  proved require every cluster in clusters { cluster.is_whole_in(listings) }
  claim every cluster in result { cluster.is_whole_in(listings) }
  spec before = old clusters
  claim result.size == before.size
  claim every at, cluster in before { identical(result[at].picture, cluster.picture) }
  claim are_moved(before, homes_of(old clusters), before.size, result)

  moves = homes_of(clusters)
  var joined = clusters.map(cluster => Cluster { companions: [], picture: cluster.picture })
  for at, cluster in take clusters {
    invariant joined.size == before.size
    invariant every i, it in joined {
      identical(it.picture, before[i].picture) and it.is_whole_in(listings)
    }

    invariant are_moved(before, moves, at, joined)

    joined[moves[at]].companions.append(take cluster.companions)
  }

  joined
}

// The files of the first `count` clusters are in their homes, which have no others.
spec fn are_moved(clusters: [Cluster], homes: [Size], count: Int, joined: [Cluster]) -> Bool {
  count <= clusters.size
    and homes.size == clusters.size
    and (every at in 0..count {
      homes[at] < joined.size
        and every one in clusters[at].companions { joined[homes[at]].companions.has(one) }
    })
    and every home, cluster in joined {
      every one in cluster.companions {
        any at in 0..count { homes[at] == home and clusters[at].companions.has(one) }
      }
    }
}
