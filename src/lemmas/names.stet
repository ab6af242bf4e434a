// Lemmas about how a name's key follows from its base and its ending.
part of names

pub proof fn ascii_is_lowered(text: [u8]) {
  require text.all(byte => byte < 128)
  decreases text.size
  claim folded(text) == text.map(byte => byte.lower_ascii())

  if text.find('.') is some(dot) { ascii_is_lowered(text[dot + 1..]) }
}

pub proof fn lower_case_keeps_key(text: [u8]) {
  decreases text.size
  claim folded(text.lower_ascii()) == folded(text)

  prove text.lower_ascii().find('.') == text.find('.')

  piece = before_dot(text)
  prove piece.lower_ascii().lower_ascii() == piece.lower_ascii()
  if text.find('.') is some(dot) { lower_case_keeps_key(text[dot + 1..]) }
}

pub spec fn before_dot(text: [u8]) -> [u8] { text[..text.find('.') else text.size] }

pub proof fn key_begins_alike(text: [u8]) {
  claim before_dot(folded(text)) == folded(before_dot(text))
}

pub proof fn key_splits_at_ending(base: [u8], ending: [u8]) {
  require is_ending(ending)
  decreases base.size
  claim folded(base + ending) == folded(base) + folded(ending)

  if base.find('.') is some(dot) { key_splits_at_ending(base[dot + 1..], ending) }
}

// If two names collide and their bases have no dot, then so do both their bases and their endings.
pub proof fn parts_collide(base: [u8], ending: [u8], other_base: [u8], other_ending: [u8]) {
  require is_ending(ending), is_ending(other_ending), not base.has('.'), not other_base.has('.')
  require folded(base + ending) == folded(other_base + other_ending)
  claim folded(base) == folded(other_base) and folded(ending) == folded(other_ending)

  key_splits_at_ending(base, ending)
  key_splits_at_ending(other_base, other_ending)
}

spec fn are_image_extensions(text: [u8]) -> Bool {
  (text.is_empty() or is_ending(text)) and stem(folded(text)) == []
}

proof fn last_dot_stays_last(front: [u8], extension: [u8]) {
  require not extension.has('.')
  claim folded(front + ['.'] + extension) == folded(front) + ['.'] + folded(extension)
  claim folded(front + ['.'] + extension).find_last('.') == folded(front).size
  claim base_in(folded(front + ['.'] + extension)) == stem(folded(front))
  claim stem(folded(front + ['.'] + extension))
    == if is_image_key(folded(extension)) {
      stem(folded(front))
    } else {
      folded(front + ['.'] + extension)
    }
}

proof fn stem_step(text: [u8]) {
  claim stem(folded(text))
    == if text.find_last('.') is some(dot) and is_image_key(folded(text[dot + 1..])) {
      stem(folded(text[..dot]))
    } else {
      folded(text)
    }

  if text.find_last('.') is some(dot) { last_dot_stays_last(text[..dot], text[dot + 1..]) }
}

proof fn stem_skips(key: [u8], extensions: [u8]) {
  require stem(extensions) == []
  decreases extensions.size
  claim stem(key + extensions) == stem(key)

  if extensions.find_last('.') is some(dot) { stem_skips(key, extensions[..dot]) }
}

proof fn one_more_extension(extension: [u8], others: [u8]) {
  require not extension.has('.'), is_image_key(folded(extension)), are_image_extensions(others)
  claim are_image_extensions(['.'] + extension + others)

  last_dot_stays_last([], extension)
  if not others.is_empty() {
    key_splits_at_ending(['.'] + extension, others)
    stem_skips(folded(['.'] + extension), folded(others))
  }
}

// A file with a new base name can't collide with one whose name doesn't begin with that.
pub proof fn other_bases_never_collide(new_base: [u8], ending: [u8], other: [u8]) {
  require not new_base.has('.'), is_ending(ending), has_other_base(other, folded(new_base))
  claim folded(new_base + ending) != folded(other)
}
