// Gives each picture a base name of its own.
import ./names { FileName }

// Windows treats these as devices, whatever extension follows.
pub const device_names: List<Text> = "con prn aux nul".words().map(word => Text(word))
  + List.filled_by(10, digit => "com{digit}")
  + List.filled_by(10, digit => "lpt{digit}")

// Returns the wanted names in order, with -2, -3 and so on after any that's taken by then.
// `reserved` has the keys of names that no picture may have.
pub fn make_unique(wanted: [Text], reserved: Set<Text>) -> List<FileName> {
  claim result.size == wanted.size
  claim every later in 0..result.size {
    not reserved.has(result[later].key)
      and every earlier in 0..later { result[earlier].key != result[later].key }
  }

  var given = List<FileName>(), taken = copy reserved

  // Starting from the last suffix that was tried keeps this fast when all pictures want one name.
  var last_suffix = Map<Text, Int>()
  for base in wanted {
    invariant every key in reserved { taken.has(key) }
    invariant every later in 0..given.size {
      taken.has(given[later].key)
        and not reserved.has(given[later].key)
        and every earlier in 0..later { given[earlier].key != given[later].key }
    }

    var name = FileName(base)
    edit suffix = last_suffix.get_or_insert(name.key, 1)
    while taken.has(name.key) {
      suffix += 1
      name = FileName("{base}-{suffix}")
    }

    taken.add(name.key)
    given.push(name)
  }

  given
}
