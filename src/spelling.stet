// Decides when two names are the same one, typed differently.
import unicode

pub fn is_blank(name: Str) -> Bool { name.chars.all(c => c.is_space() or is_invisible(c)) }

// A name as a person reads it, whatever its case, its spacing and its invisible characters.
pub fn key(name: Str) -> Text {
  visible = unicode.split_where(name, is_invisible).join("")
  with_plain_i(unicode.name_key(unicode.words(visible).join(" ")))
}

const blank_braille: Char = '\u{2800}'

// Tabs and line breaks are control characters too, but they're spacing.
fn is_invisible(c: Char) -> Bool {
  unicode.is_default_ignorable(c)
    or c == blank_braille
    or unicode.category(c) is :control and not c.is_space()
}

const dot_above: Char = '\u{307}'

// Turkish pairs I with ı, and İ with i. Unicode's folding leaves ı alone, and makes İ an i with a
// second dot.
fn with_plain_i(folded: Str) -> Text {
  var plain = "", is_on_i = false
  for c in unicode.nfd(folded.replace("ı", "i")).chars {
    if not is_shared_mark(c) { is_on_i = c == 'i' }
    if not (is_on_i and c == dot_above) { plain.push_char(c) }
  }

  plain
}

// Whether this is a mark with no script of its own, as an accent is.
fn is_shared_mark(c: Char) -> Bool { unicode.script(c) is :inherited }
