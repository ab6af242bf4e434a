// File names: which are valid, when two are the same, and where a base name ends.
import unicode

// The longest name that common file systems allow, in bytes.
pub const max_name_size = 255

// Whether this is one name in a folder, and so not a path.
pub fn is_name(text: Str) -> Bool {
  1 <= text.size <= max_name_size
    and text != "."
    and text != ".."
    and not text.bytes.any(byte => byte < 0x20 or byte == 0x7f or byte == '/' or byte == '\\')
}

// A new base name has no dot, no ASCII control character, and nothing else that a disk refuses.
pub spec fn is_safe_base(text: [u8]) -> Bool {
  every byte in text { is_safe_byte(byte) }
}

pub spec fn is_safe_byte(byte: u8) -> Bool {
  byte >= 0x20 and byte is not 0x7f | '.' | '/' | '\\' | ':' | '*' | '?' | '"' | '<' | '>' | '|'
}

// Two names collide if their keys are equal. A plan may be run on any disk, so the key ignores
// letter case by both of the usual methods (upper-casing and case folding), and also whether an
// accent is a character of its own.
//
// It folds the pieces between dots one at a time, so that a proof can tell that a name's key is its
// base's and then its ending's.
pub fn key_of(text: Str) -> Text {
  claim result == folded(text)

  if text.bytes.is_ascii() {
    proof ascii_is_lowered(text)
    return text.lower_ascii()
  }

  var key = "", rest = text
  loop {
    invariant key + folded(rest) == folded(text)

    (piece, after) = rest.cut('.')
    if piece.bytes.is_ascii() {
      key.add(piece.lower_ascii())
    } else {
      // No character folds to a dot, but a proof can't see Unicode's tables.
      key.add(fold_unicode(piece).replace(".", ""))
    }

    rest = after else return key
    key.push('.')
  }
}

fn fold_unicode(text: Str) -> Text {
  unicode.nfd(unicode.fold_full(unicode.upper(unicode.nfd(text))))
}

// What `key_of` returns, in a form that lemmas can use.
pub spec fn folded(text: [u8]) -> [u8] {
  decreases text.size

  dot = text.find('.') else return folded_piece(text)
  folded_piece(text[..dot]) + ['.'] + folded(text[dot + 1..])
}

spec fn folded_piece(piece: [u8]) -> [u8] {
  opaque

  claim if not piece.has('.') { not result.has('.') }

  if piece.all(byte => byte < 128) { return piece.map(byte => byte.lower_ascii()) }
  if is_utf8(piece) and piece.size <= 1 << 48 {
    fold_unicode(piece).bytes.replace(".", "")
  } else {
    []
  }
}

// A name with its key worked out.
pub type FileName { pub readonly text: Text, pub readonly key: Text }
  claim @key == key_of(@text)

pub fn FileName.new(text: Str) -> FileName {
  claim result.text == text

  FileName { text, key: key_of(text) }
}

pub FileName is Shown {
  fn text(self) -> Text { @text }
}

// It's sent and saved as its text.
pub FileName is FromText {
  misfit = "must be a name of 1 to 255 bytes, with no slash or control character"
  fn read(text: Str) -> FileName? {
    if is_name(text) { FileName(text) } else { none }
  }
}

// In the order that they're trusted for a picture's time. Notes are any companion that isn't an
// image, such as an XMP file or a voice memo.
pub type Kind = raw | preview | notes

const raw_extensions = `3fr arw cr2 cr3 crw dcr dng erf fff gpr iiq kdc mef mos mrw nef nrw orf ori`
  + ` pef raf raw rw2 rwl sr2 srf srw x3f`

const preview_extensions = "avif heic heif hif jpe jpeg jpg jxl png tif tiff webp"

const image_kinds: Map<Text, Kind> = Map.of_pairs(
  raw_extensions.words().map(extension => (Text(extension), Kind.raw))
    + preview_extensions.words().map(extension => (Text(extension), Kind.preview))
)

fn kind_of(extension: Str) -> Kind { image_kinds.get(key_of(extension)) else :notes }

// The ending starts with a dot, and is kept exactly as it is when the file is renamed.
pub data Parts { base: Text, ending: Text, kind: Kind }

pub spec fn is_ending(text: [u8]) -> Bool { text.size > 0 and text[0] == '.' }

// Splits a name before its extension, and before any image's extension that comes just ahead of
// that, so that IMG_1.CR3.xmp has the base IMG_1. Returns none for a name that can't belong to a
// picture, because it's hidden or has no extension.
pub fn split(name: Str) -> Parts? {
  claim if result is some(parts) {
    parts.base + parts.ending == name and is_ending(parts.ending)
  }

  claim (result is none) == (name.starts_with(".") or not name.has('.'))

  if name.starts_with(".") { return none }
  (front, extension) = name.cut_last('.')
  kind = kind_of(try extension)
  var base = front
  loop {
    (rest, inner) = base.cut_last('.')
    if kind_of(inner else break) is :notes { break }
    base = rest
  }

  Parts { base, ending: name[base.size..], kind }
}

// This is much faster than folding the base again.
pub fn FileName.base_key(self, parts: Parts) -> Str {
  proved require split(@text) == parts
  claim result == folded(parts.base)

  proof key_splits_at_ending(parts.base, parts.ending)
  @key[..@key.size - key_of(parts.ending).size]
}

proof fn ascii_is_lowered(text: [u8]) {
  require text.all(byte => byte < 128)
  decreases text.size
  claim folded(text) == text.map(byte => byte.lower_ascii())

  if text.find('.') is some(dot) { ascii_is_lowered(text[dot + 1..]) }
}

pub proof fn key_splits_at_ending(base: [u8], ending: [u8]) {
  require is_ending(ending)
  decreases base.size
  claim folded(base + ending) == folded(base) + folded(ending)

  if base.find('.') is some(dot) {
    key_splits_at_ending(base[dot + 1..], ending)
    prove (base + ending).find('.') == dot
    prove (base + ending)[..dot] == base[..dot]
    prove (base + ending)[dot + 1..] == base[dot + 1..] + ending
  } else {
    prove (base + ending).find('.') == base.size
    prove (base + ending)[..base.size] == base
    prove (base + ending)[base.size + 1..] == ending[1..]
    prove folded(ending) == ['.'] + folded(ending[1..])
  }
}

// If two names collide and their bases have no dot, then so do both their bases and their endings.
pub proof fn parts_collide(base: [u8], ending: [u8], other_base: [u8], other_ending: [u8]) {
  require is_ending(ending), is_ending(other_ending), not base.has('.'), not other_base.has('.')
  require folded(base + ending) == folded(other_base + other_ending)
  claim folded(base) == folded(other_base) and folded(ending) == folded(other_ending)

  key_splits_at_ending(base, ending)
  key_splits_at_ending(other_base, other_ending)
}
