// Decides when two names are the same one, typed differently.
import unicode

pub fn is_blank(name: Str) -> Bool { name.chars.all(shows_nothing) }

// A name as a person reads it, whatever its case, its spacing and its invisible characters.
pub fn key(name: Str) -> Text {
  visible = unicode.split_where(name, is_invisible).join("")
  with_plain_i(unicode.name_key(unicode.words(visible).join(" ")))
}

// The same, without any spaces, punctuation or symbols, or accents on Latin and Greek letters.
pub fn reader_key(name: Str) -> Text {
  parts = unicode.split_where(name, c => shows_nothing(c) or unicode.is_punctuation_or_symbol(c))
  var bare = "", drops_marks = false
  for c in unicode.nfd(parts.join("")).chars {
    if not is_shared_mark(c) { drops_marks = unicode.script(c) is :latin | :greek }
    if not (drops_marks and is_shared_mark(c)) { bare.push_char(c) }
  }

  key(bare)
}

// The same again, but case and encoding are settled first. The iota under ῳ is an accent, but in
// capitals it's the letter in ΩΙ. No one key can match both, since ω and ωι are different.
pub fn folded_reader_key(name: Str) -> Text { reader_key(unicode.nfc(key(name))) }

fn shows_nothing(c: Char) -> Bool { c.is_space() or is_invisible(c) }

const blank_braille: Char = '\u{2800}'

// Tabs and line breaks are control characters too, but they're spacing.
fn is_invisible(c: Char) -> Bool {
  unicode.is_default_ignorable(c)
    or c == blank_braille
    or unicode.category(c) is :control and not c.is_space()
}

const dot_above: Char = '\u{307}'

// Turkish pairs I with ı, and İ with i. Unicode's folding leaves ı alone, and makes İ an i with a
// second dot.
fn with_plain_i(folded: Str) -> Text {
  var plain = "", is_on_i = false
  for c in unicode.nfd(folded.replace("ı", "i")).chars {
    if not is_shared_mark(c) { is_on_i = c == 'i' }
    if not (is_on_i and c == dot_above) { plain.push_char(c) }
  }

  plain
}

// Whether this is a mark with no script of its own, as an accent is.
fn is_shared_mark(c: Char) -> Bool { unicode.script(c) is :inherited }
