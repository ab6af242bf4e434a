test "names that differ only in case, or in how an accent is typed, have one key" {
  (a, b) = each(
    ("IMG_1.JPG", "img_1.jpg"),
    ("Émile.jpg", "éMILE.JPG"),
    ("\u{e9}.jpg", "E\u{301}.jpg"),
    ("Straße.jpg", "STRASSE.jpg"),
    ("Straße.jpg", "STRA\u{1e9e}E.jpg"),
    ("ΟΔΟΣ.jpg", "οδος.jpg"),
    ("IŞIK.jpg", "ışık.jpg"),
    ("\u{212a}.jpg", "k.jpg"),
  )
  expect key_of(a) == key_of(b)
}

expect key_of("resume.jpg") != key_of("résumé.jpg")
expect key_of("zona.jpg") != key_of("żona.jpg") and key_of("iz.jpg") != key_of("iż.jpg")
expect key_of("a.jpg") != key_of(" a.jpg")

test "no change of case changes a key" (text: Text) {
  expect key_of(unicode.upper(unicode.nfd(text))) == key_of(text)
  expect key_of(unicode.lower(text)) == key_of(text)
  expect key_of(unicode.nfc(text)) == key_of(text)
}

// Turkish and Azerbaijani pair İ with i, and I with ı.
test "no Turkish change of case changes a key" (pieces: List<Text>) {
  text = unicode.nfd(pieces.join(each("i", "ı", "I", "i\u{323}", "I\u{323}\u{307}")))
  expect key_of(unicode.upper(text.replace("i", "İ"))) == key_of(text)
  expect key_of(unicode.lower(text.replace("I\u{307}", "i").replace("I", "ı"))) == key_of(text)
}

fn plain_key(text: Str) -> Text {
  without_dots_on_i(unicode.nfd(unicode.fold_full(unicode.upper(unicode.nfd(text)))))
}

test "a key is the whole text folded at once" (pieces: List<Text>) {
  text = pieces.join(each(".", ".\u{301}", "Σ."))
  expect key_of(text) == plain_key(text)
}

test "each character has the key of its other cases, and none folds to a dot" {
  // No character after these has another case or form.
  for code in 0..0x3_0000 {
    c = Char.of(u32(code)) else continue
    text = "{c}"
    key = key_of(text)
    expect key == plain_key(text)

    // A disk's table of cases maps one character to one.
    simple = [unicode.lower_char(c), unicode.upper_char(c), unicode.title_char(c)]
    for other in [unicode.lower(text), unicode.upper(text), unicode.nfc(text)]
        + simple.map(it => "{it}") {
      if other != text { expect key_of(other) == key }
    }
  }
}

test "a path isn't a name" {
  expect Name.of(each("", ".", "..", "a/b", `a\b`, "a\nb", "x".repeat(256))) is none
  expect Name.of(each("a", ".DS_Store", "a: b?.jpg", "x".repeat(255))) is not none
}

test "only a Mac's icon has a control character in its name, and no folder or camera has one" {
  for code in List.filled_by(0x20, it => it) + [0x7f] {
    for plain in ["", "Icon", "icon", "Icon\r", "Icon.jpg", "._Icon"] {
      for at in 0..=plain.size {
        name = "{plain[..at]}{Char(u8(code))}{plain[at..]}"
        expect (Name.of(name) is not none) == (name == "Icon\r")
        expect Label.of(name) is none
      }
    }
  }
}

expect split("IMG_1.CR3") == Parts { base: "IMG_1", ending: ".CR3", kind: :raw }
expect split("IMG_1.jpeg") == Parts { base: "IMG_1", ending: ".jpeg", kind: :preview }
expect split("IMG_1.CR3.xmp") == Parts { base: "IMG_1", ending: ".CR3.xmp", kind: :notes }
expect split("IMG_1.NEF.jpg.pp3") == Parts { base: "IMG_1", ending: ".NEF.jpg.pp3", kind: :notes }
expect split("12.06.2026.jpg") == Parts { base: "12.06.2026", ending: ".jpg", kind: :preview }
expect split("raw.jpg") == Parts { base: "raw", ending: ".jpg", kind: :preview }
expect split("._IMG_1.CR3") is none
expect split("Exports") is none

test "a name is its base and then its ending" (name: Text) {
  if split(name) is some(parts) {
    expect parts.base + parts.ending == name
    expect parts.ending.starts_with(".") and not parts.base.is_empty()
  }
}
