// Gives each picture a base name of its own.
import ./names { FileName }
import ./series { Series }

// Windows treats these as devices, whatever extension follows.
pub const device_names: List<Text> = "con prn aux nul conin$ conout$".words()
    .map(word => Text(word))
  + "0123456789¹²³".char_list().flat_map(digit => [Text("com{digit}"), Text("lpt{digit}")])

// The name is the wanted one, followed by nothing but dashes and digits.
pub spec fn is_version_of(name: [u8], wanted: [u8]) -> Bool {
  wanted.is_prefix_of(name) and every at in wanted.size..name.size { name[at] is '-' | '0'..='9' }
}

// Returns the wanted names in order, with -2, -3 and so on after any that's taken by then.
// `reserved` has the keys of names that no picture may have, and nor may it have the series'.
pub fn make_unique(wanted: [Text], reserved: Set<Text>, series: Series) -> List<FileName> {
  claim result.size == wanted.size
  claim every at, name in result { is_version_of(name.text, wanted[at]) }
  claim every name in result { series.lacks(name.key) }
  claim every later in 0..result.size {
    not reserved.has(result[later].key)
      and every earlier in 0..later { result[earlier].key != result[later].key }
  }

  var given = List<FileName>(), taken = copy reserved

  // Starting from the last suffix that was tried keeps this fast when all pictures want one name.
  var last_suffix = Map<Text, Int>()
  for base in wanted {
    invariant every key in reserved { taken.has(key) }
    invariant every later in 0..given.size {
      taken.has(given[later].key)
        and not reserved.has(given[later].key)
        and every earlier in 0..later { given[earlier].key != given[later].key }
    }

    var name = FileName(base)
    edit suffix = last_suffix.get_or_insert(name.key, 1)
    while taken.has(name.key) or series.has_base(name.key) {
      suffix += 1
      name = FileName("{base}-{suffix}")
    }

    taken.add(name.key)
    given.push(name)
  }

  given
}
