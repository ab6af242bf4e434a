// The names of files, folders and cameras: which are valid, when two are the same, and where a
// file's base name ends.
import unicode

part lemmas/names

// The longest name that common file systems allow, in bytes.
pub const max_name_size = 255

// Whether this is one name in a folder, and so not a path.
pub fn is_name(text: Str) -> Bool {
  1 <= text.size <= max_name_size
    and text != "."
    and text != ".."
    and not text.bytes.any(byte => byte < 0x20 or byte == 0x7f or byte == '/' or byte == '\\')
}

// macOS keeps a folder's own icon in a file whose name ends in a carriage return.
pub type Name = Text
  where is_name(it) or it == "Icon\r",
    "must be a name of 1 to 255 bytes, with no slash or control character"

// What a folder, a camera or a template is called.
pub type Label = Text
  where it.size <= 100 and is_name(it),
    "must be a name of 1 to 100 bytes, with no slash or control character"

// A new base name has no dot, no ASCII control character, and nothing else that a disk refuses.
pub spec fn is_safe_base(text: [u8]) -> Bool {
  every byte in text { is_safe_byte(byte) }
}

pub spec fn is_safe_byte(byte: u8) -> Bool {
  byte >= 0x20 and byte is not 0x7f | '.' | '/' | '\\' | ':' | '*' | '?' | '"' | '<' | '>' | '|'
}

// Two names collide if their keys are equal. A plan may be run on any disk, so the key ignores
// letter case by both of the usual methods (upper-casing and case folding), and also whether an
// accent is a character of its own.
//
// It folds the pieces between dots one at a time, so that a proof can tell that a name's key is its
// base's and then its ending's.
pub fn key_of(text: Str) -> Text {
  claim result == folded(text)

  if text.bytes.is_ascii() {
    proof ascii_is_lowered(text)
    return text.lower_ascii()
  }

  var key = "", rest = text
  loop {
    invariant key + folded(rest) == folded(text)

    (piece, after) = rest.cut('.')
    if piece.bytes.is_ascii() {
      key.add(piece.lower_ascii())
    } else {
      // Folding lowers A to Z anyway and makes no dot, but a proof can't see Unicode's tables.
      key.add(fold_unicode(piece.lower_ascii()).replace(".", ""))
    }

    rest = after else return key
    key.push('.')
  }
}

// Some cameras pad their names with spaces, and a name of only spaces is no camera.
pub fn unpadded(camera: Str?) -> Str? {
  name = (try camera).trim()
  if name == "" { none } else { name }
}

// Two cameras are the same if these are equal. No camera has no key.
pub fn key_of_camera(camera: Str?) -> Text? { key_of(try unpadded(camera)) }

fn fold_unicode(text: Str) -> Text {
  without_dots_on_i(unicode.nfd(unicode.fold_full(unicode.upper(unicode.nfd(text)))))
}

// İ is the capital of i in Turkish, but it folds to an i with a second dot.
fn without_dots_on_i(text: Str) -> Text {
  if not text.contains("\u{307}") { return text }

  var kept = "", is_on_i = false
  for c in text.chars {
    if unicode.category(c) is not :nonspacing_mark { is_on_i = c == 'i' }
    if not (is_on_i and c == '\u{307}') { kept.push_char(c) }
  }

  kept
}

// What `key_of` returns, in a form that lemmas can use.
pub spec fn folded(text: [u8]) -> [u8] {
  decreases text.size

  dot = text.find('.') else return folded_piece(text)
  folded_piece(text[..dot]) + ['.'] + folded(text[dot + 1..])
}

spec fn folded_piece(piece: [u8]) -> [u8] {
  opaque

  claim if not piece.has('.') { not result.has('.') }

  lower = piece.lower_ascii()
  if lower.all(byte => byte < 128) { return lower }
  if is_utf8(lower) and lower.size <= 1 << 48 {
    fold_unicode(lower).bytes.replace(".", "")
  } else {
    []
  }
}

// A name with its key worked out. Give it no format, so that nothing that's saved or sent can hold
// one. The store reads rows while all other writers wait, and keys are slow to work out.
pub type FileName { pub readonly text: Text, pub readonly key: Text }
  claim @key == folded(@text)

pub fn FileName.new(text: Str) -> FileName {
  claim result.text == text

  FileName { text, key: key_of(text) }
}

pub spec fn texts_of(files: [FileName]) -> [Text] { files.map(file => file.text) }

// In the order that they're trusted for a picture's time. Notes are any companion that isn't an
// image, such as an XMP file or a voice memo.
pub type Kind = raw | preview | notes

const raw_extensions = `3fr arw cr2 cr3 crw dcr dng erf fff gpr iiq kdc mef mos mrw nef nrw orf ori`
  + ` pef raf raw rw2 rwl sr2 srf srw x3f`

const preview_extensions = "avif heic heif hif jpe jpeg jpg jxl png tif tiff webp"

const image_kinds: Map<Text, Kind> = Map.of_pairs(
  raw_extensions.words().map(extension => (Text(extension), Kind.raw))
    + preview_extensions.words().map(extension => (Text(extension), Kind.preview))
)

spec fn is_image_key(key: [u8]) -> Bool {
  opaque

  any extension, kind in image_kinds { extension == key and kind is not :notes }
}

fn kind_of(extension: Str) -> Kind {
  claim (result is not :notes) == is_image_key(folded(extension))

  image_kinds.get(key_of(extension)) else :notes
}

// A key without the image extensions that it ends in.
spec fn stem(key: [u8]) -> [u8] {
  decreases key.size

  dot = key.find_last('.') else return key
  if is_image_key(key[dot + 1..]) { stem(key[..dot]) } else { key }
}

// Finds the base in a whole name's key.
spec fn base_in(key: [u8]) -> [u8] { stem(key[..key.find_last('.') else key.size]) }

// The base ends in no image's extension, and all but the last of the ending's are images'.
spec fn is_cut_before_extensions(base: [u8], ending: [u8]) -> Bool {
  opaque

  stem(folded(base)) == folded(base) and base_in(folded(ending)) == []
}

// The ending starts with a dot. A plan keeps it, unless the template asks for standard ones.
pub data Parts { base: Text, ending: Text, kind: Kind }

pub spec fn is_ending(text: [u8]) -> Bool { text.size > 0 and text[0] == '.' }

// Splits a name before its extension, and before any image's extension that comes just ahead of
// that, so that IMG_1.CR3.xmp has the base IMG_1. Returns none for a name that can't belong to a
// picture, because it's hidden or has no extension.
pub fn split(name: Str) -> Parts? {
  claim if result is some(parts) {
    parts.base + parts.ending == name and is_ending(parts.ending)
  }

  claim if result is some(parts) { is_cut_before_extensions(parts.base, parts.ending) }
  claim (result is none) == (name.starts_with(".") or not name.has('.'))

  if name.starts_with(".") { return none }
  (front, extension) = name.cut_last('.')
  kind = kind_of(try extension)
  var base = front
  loop {
    invariant base.size <= front.size and base == front[..base.size]

    // Only images' extensions have been taken off.
    invariant are_image_extensions(front.bytes[base.size..])

    (rest, inner) = base.cut_last('.')
    proof stem_step(base)
    if kind_of(inner else break) is :notes { break }
    proof one_more_extension(base.bytes[rest.size + 1..], front.bytes[base.size..])
    base = rest
  }

  proof last_dot_stays_last(front.bytes[base.size..], name.bytes[front.size + 1..])
  Parts { base, ending: name[base.size..], kind }
}

pub spec fn parts_of(name: Str) -> Parts? { split(name) }

pub spec fn has_ending(name: [u8], ending: [u8]) -> Bool {
  is_ending(ending) and ending.size <= name.size and name[name.size - ending.size..] == ending
}

// Returns the rest of a name that's known to begin with this base name, in some letter case.
pub fn ending_after(name: Str, base: Str) -> Text {
  claim has_ending(name, result) and folded(name.bytes[..name.size - result.size]) == folded(base)

  size = name.split('.').list()[..base.count(".") + 1].join(".").size
  if key_of(name[..size]) != key_of(base) or not name[size..].starts_with(".") {
    panic("the name begins with that base name")
  }

  name[size..]
}

// The name doesn't begin with a base name of this key and then a dot.
pub spec fn has_other_base(name: [u8], key: [u8]) -> Bool {
  dot = name.find('.') else return true
  folded(name[..dot]) != key
}

// This is much faster than folding the base again.
pub fn FileName.base_key(self, parts: Parts) -> Str {
  proved require split(@text) == parts
  claim result == folded(parts.base)

  proof key_splits_at_ending(parts.base, parts.ending)
  @key[..@key.size - key_of(parts.ending).size]
}
