// File names: which are valid, when two are the same, and where a base name ends.
import unicode

// The longest name that common file systems allow, in bytes.
pub const max_name_size = 255

// Whether this is one name in a folder, and so not a path.
pub fn is_name(text: Str) -> Bool {
  1 <= text.size <= max_name_size
    and text != "."
    and text != ".."
    and not text.bytes.any(byte => byte < 0x20 or byte == 0x7f or byte == '/' or byte == '\\')
}

// Two names collide if their keys are equal. A plan may be run on any disk, so the key ignores
// letter case by both of the usual methods (upper-casing and case folding), and also whether an
// accent is a character of its own.
pub fn key_of(text: Str) -> Text {
  if text.bytes.is_ascii() { return text.lower_ascii() }
  unicode.nfd(unicode.fold_full(unicode.upper(unicode.nfd(text))))
}

// A name with its key worked out.
pub type FileName { pub readonly text: Text, pub readonly key: Text }
  claim @key == key_of(@text)

pub fn FileName.new(text: Str) -> FileName {
  claim result.text == text

  FileName { text, key: key_of(text) }
}

pub FileName is Shown {
  fn text(self) -> Text { @text }
}

// It's sent and saved as its text.
pub FileName is FromText {
  misfit = "must be a name of 1 to 255 bytes, with no slash or control character"
  fn read(text: Str) -> FileName? {
    if is_name(text) { FileName(text) } else { none }
  }
}

// In the order that they're trusted for a picture's time. Notes are any companion that isn't an
// image, such as an XMP file or a voice memo.
pub type Kind = raw | preview | notes

const raw_extensions = `3fr arw cr2 cr3 crw dcr dng erf fff gpr iiq kdc mef mos mrw nef nrw orf ori`
  + ` pef raf raw rw2 rwl sr2 srf srw x3f`

const preview_extensions = "avif heic heif hif jpe jpeg jpg jxl png tif tiff webp"

const image_kinds: Map<Text, Kind> = Map.of_pairs(
  raw_extensions.words().map(extension => (Text(extension), Kind.raw))
    + preview_extensions.words().map(extension => (Text(extension), Kind.preview))
)

fn kind_of(extension: Str) -> Kind { image_kinds.get(key_of(extension)) else :notes }

// The ending starts with a dot, and is kept exactly as it is when the file is renamed.
pub data Parts { base: Text, ending: Text, kind: Kind }

// Splits a name before its extension, and before any image's extension that comes just ahead of
// that, so that IMG_1.CR3.xmp has the base IMG_1. Returns none for a name that can't belong to a
// picture, because it's hidden or has no extension.
pub fn split(name: Str) -> Parts? {
  if name.starts_with(".") { return none }
  (front, extension) = name.cut_last('.')
  kind = kind_of(try extension)
  var base = front
  loop {
    (rest, inner) = base.cut_last('.')
    if kind_of(inner else break) is :notes { break }
    base = rest
  }

  Parts { base, ending: name[base.size..], kind }
}
