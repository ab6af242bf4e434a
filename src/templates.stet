// Naming templates, such as {date:YYYY-MM-DD}_{client|'wedding'}_{counter:4}.
import unicode
import zone { LocalTime }
import ./names { is_safe_base }

pub table Counter | word: Str {
  overall         | "counter"
  per_day         | "day_counter"
  per_camera      | "camera_counter"
}

// YYYY comes before YY, since the first token that matches is taken.
table TimeUnit | token: Str {
  year         | "YYYY"
  short_year   | "YY"
  month        | "MM"
  day          | "DD"
  hour         | "hh"
  minute       | "mm"
  second       | "ss"
  millisecond  | "SSS"
}

type TimePiece = unit(TimeUnit) | separator(Char)
type Width = Int where 1 <= it <= 9

type Source =
  | text(Text)
  | field(Text)
  | time(List<TimePiece>)
  | counter(Counter, Width)
  | camera
  | original

// The first source that has a value is used. Plain text is a piece with one source.
data Piece { written: Text, sources: List<Source> }

pub type Template { pieces: List<Piece> }
  claim every piece in @pieces { piece.is_safe() }

spec fn Piece.is_safe(self) -> Bool {
  every source in @sources { source.is_safe() }
}

spec fn Source.is_safe(self) -> Bool {
  match self {
    :text(text) => is_safe_base(text)
    :time(format) => is_safe_format(format)
    else => true
  }
}

spec fn is_safe_format(format: [TimePiece]) -> Bool {
  every piece in format { piece is :unit(_) | :separator('-' | '_' | ' ') }
}

// Each case holds the part of the pattern that's at fault.
pub type PatternError =
  | unmatched_brace(Text)
  | unsafe_text(Text)
  | bad_placeholder(Text)
  | bad_time_format(Text)
  | bad_width(Text)

const built_in_words: List<Text> =
  ["date", "time", "camera", "original"] + Counter.all.map(counter => Text(counter.word))

pub type FieldName = Text where is_field_name(it)

fn is_field_name(name: Str) -> Bool {
  1 <= name.size <= 40
    and name[0] is 'a'..='z'
    and name.bytes.all(byte => byte is 'a'..='z' | '0'..='9' | '_')
    and not built_in_words.has(name)
}

// Some disk refuses each of these but the dot. That's left out of new base names so that every
// program agrees on where they end.
fn is_unsafe(c: Char) -> Bool {
  c is '/' | '\\' | ':' | '*' | '?' | '"' | '<' | '>' | '|' | '.' or c.is_unsafe_to_print()
}

pub fn parse(pattern: Str) -> Template {
  var pieces = List<Piece>(), rest = pattern
  loop {
    (plain, opened) = rest.cut('{')
    if plain.has('}') { fail PatternError.unmatched_brace(plain) }
    if plain != "" {
      pieces.push(Piece { written: plain, sources: [parse_text(plain)] })
    }

    (inside, closed) = (opened else break).cut('}')
    if inside.has('{') { fail PatternError.unmatched_brace("\{{inside}") }
    rest = closed else fail PatternError.unmatched_brace("\{{inside}")
    pieces.push(Piece { written: inside, sources: inside.split('|').map(parse_source) })
  }

  Template { pieces }
}

fn parse_text(text: Str) -> Source {
  claim if succeeds { result.is_safe() }

  var safe = ""
  for c in text.chars {
    if is_unsafe(c) { fail PatternError.unsafe_text(text) }
    safe.push_char(c)
  }

  :text(safe)
}

fn parse_source(written: Str) -> Source {
  claim if succeeds { result.is_safe() }

  if written.strip_prefix("'")?.strip_suffix("'") is some(quoted) { return parse_text(quoted) }

  (word, option) = written.cut(':')
  if Counter.all.first_where(counter => counter.word == word) is some(counter) {
    digits = (option else "4").parse_digits(10) else fail PatternError.bad_width(written)
    return :counter(counter, Width.of(digits) else fail PatternError.bad_width(written))
  }

  match (word, option) {
    ("date", _) => :time(parse_time_format(option else "YYYYMMDD"))
    ("time", _) => :time(parse_time_format(option else "hhmmss"))
    ("camera", none) => :camera
    ("original", none) => :original
    (_, none) if is_field_name(word) => :field(word)
    else => fail PatternError.bad_placeholder(written)
  }
}

// Letters outside a token are refused, since they're most likely a token that's misspelled.
fn parse_time_format(format: Str) -> List<TimePiece> {
  claim if succeeds { is_safe_format(result) }

  if format == "" { fail PatternError.bad_time_format(format) }

  var pieces = List<TimePiece>(), rest = format
  while rest != "" {
    if TimeUnit.all.first_where(unit => rest.starts_with(unit.token)) is some(unit) {
      pieces.push(:unit(unit))
      rest = rest[unit.token.size..]
    } else if rest[0] is '-' | '_' | ' ' {
      pieces.push(:separator(Char(rest[0])))
      rest = rest[1..]
    } else {
      fail PatternError.bad_time_format(format)
    }
  }

  pieces
}

// The shoot fields that it mentions.
pub fn Template.fields(self) -> List<Text> {
  @pieces.flat_map(piece => {
    piece.sources.filter_map(source => if source is :field(name) { name } else { none })
  })
}

// A picture's number by one counter, and the highest that any picture has by it.
pub data Count { number: Int, highest: Int }

// What's known of one picture. `counts` has an item for each Counter, in their order.
pub data Facts { original: Text, camera: Text?, time: LocalTime?, counts: List<Count> }

// Holds the placeholder, as it's written between its braces.
pub data NoValue { placeholder: Text }

// Returns a picture's base name. `values` are the shoot's, by field.
pub fn Template.render(self, values: Map<Text, Text>, facts: Facts) -> Text {
  claim if succeeds { is_safe_base(result) }

  var base = ""
  for piece in @pieces { base.add(piece.render(values, facts)) }
  unicode.trim(base)
}

fn Piece.render(self, values: Map<Text, Text>, facts: Facts) -> Text {
  claim if succeeds and @is_safe() { is_safe_base(result) }

  for source in @sources {
    if source.render(values, facts) is some(text) { return text }
  }

  fail NoValue { placeholder: @written }
}

fn Source.render(self, values: Map<Text, Text>, facts: Facts) -> Text? {
  claim if @is_safe() and result is some(text) { is_safe_base(text) }

  match self {
    :text(text) => text
    :field(name) => made_safe(try values.get(name))
    :time(format) => format_time(format, try facts.time)
    :camera => made_safe(try facts.camera)
    :original => made_safe(facts.original)
    :counter(counter, width) => {
      // All numbers get the width of the highest, so that the names sort in order.
      Count { number, highest } = facts.counts[Int(counter)]
      number.zero_pad(max(width, "{highest}".size))
    }
  }
}

// Returns none for a blank value, so that a fallback is used.
fn made_safe(value: Str) -> Text? {
  claim if result is some(text) { is_safe_base(text) }

  var safe = ""
  for c in unicode.trim(value).chars {
    safe.push_char(if is_unsafe(c) { '_' } else { c })
  }

  if safe == "" { none } else { safe }
}

fn format_time(format: [TimePiece], at: LocalTime) -> Text {
  claim if is_safe_format(format) { is_safe_base(result) }

  var text = ""
  for piece in format {
    match piece {
      :unit(unit) => text.add(unit.value_at(at).zero_pad(unit.token.size))
      :separator(c) => text.push_char(c)
    }
  }

  text
}

fn TimeUnit.value_at(self, at: LocalTime) -> Int {
  match self {
    :year => at.date.year
    :short_year => at.date.year % 100
    :month => at.date.month
    :day => at.date.day
    :hour => at.time.hour
    :minute => at.time.minute
    :second => at.time.second
    :millisecond => at.time.ms
  }
}
