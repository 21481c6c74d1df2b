// These go through `plan.parse`, since that chooses how each kind of name is compared.
import json
import random
import ./draw
import ./plan { Invalid, parse, refusal }
import ./sample_plans { example_with }

test "one person can't pass for two by a space or an invisible mark" {
  again = each("Ana  Ruiz", "Ana\u{a0}Ruiz", "Ana Ruiz\u{200e}", "\u{feff}Ana Ruiz")
  expect refusal("Ben Okafor", again) == "two readers are named \"{again}\""
}

test "a break between words, or an accent, doesn't make a new reader" {
  expect_names(:readers, "Li Na", "Lina", are_same: true)
  expect_names(:readers, "José Peña", "Jose Pena", are_same: true)
}

test "a name that shows nothing is refused" {
  expect refusal("Ben Okafor", each("", " ", "\u{200e}")) == `"readers[1].name": can't be blank`
}

fn char_with(edit rng: random.Rng, property: Str) -> Char {
  ranges = unicode.property_ranges(property) else panic("a known property")
  at = 2 * rng.below(ranges.size / 2)
  Char.of(u32(rng.between(ranges[at], ranges[at + 1]))) else panic("a character")
}

// Tabs and line breaks are control characters too, but they're spacing.
fn invisible_char(edit rng: random.Rng) -> Char {
  if rng.chance(0.2) { return '\u{2800}' }
  loop {
    c = char_with(edit rng, if rng.chance(0.5) { "Cc" } else { "Default_Ignorable_Code_Point" })
    if not "\t\n\u{b}\u{c}\r\u{85}".char_list().has(c) { return c }
  }
}

// The same name to a person, with any case, encoding of accents, spacing and invisible marks.
fn retyped(edit rng: random.Rng, name: Str) -> Text {
  forms_of_i = "iıIİ".char_list()
  var recased = ""
  for c in name.chars {
    forms: List<Char> = if forms_of_i.has(c) { forms_of_i } else { [c, unicode.upper_char(c)] }
    recased.push_char(draw.one_of(edit rng, forms))
  }

  padded = if rng.chance(0.5) { unicode.nfd("{recased} ") } else { " {recased}" }
  var typed = ""
  for c in padded.chars {
    if rng.chance(0.2) { typed.push_char(invisible_char(edit rng)) }
    if c.is_space() {
      for _ in 0..rng.between(1, 3) { typed.push_char(char_with(edit rng, "White_Space")) }
    } else {
      typed.push_char(c)
    }
  }

  typed
}

// Two of the example's names for each kind of thing.
table Named | what: Str              | one: Str   | another: Str {
  readers   | "readers"              | "Ana Ruiz" | "Cleo Shah"
  sites     | "sites"                | "Harbor"   | "Lakeside"
  scans     | "scans"                | "CT head"  | "Chest X-ray"
  urgencies | "urgencies of CT head" | "stat"     | "routine"
}

// Gives the example these names. It's refused if they're the same, and otherwise accepted.
fn expect_names(named: Named, one: Str, another: Str, are_same: Bool) {
  source = example_with([
    ("\"{named.one}\"", json.encode("{one}")),
    ("\"{named.another}\"", json.encode("{another}")),
  ])
  if are_same {
    expect parse(source) fails Invalid { message }
      and message == "two {named.what} are named \"{another}\""
  } else {
    expect parse(source).readers.size == 3
  }
}

test "two sites, scans or urgencies are refused just when their names read the same" (seed: Int) {
  named = each(Named.sites, :scans, :urgencies)
  var rng = random.new(seed)
  spellings = ["Li Na", "Lina", "José Peña", "Jose Pena", "Ayşe Yılmaz", "İpek Işık", "C+", "C-"]
  again = spellings.map(name => retyped(edit rng, name))
  for i, name in spellings {
    one = retyped(edit rng, name)
    for j, another in again { expect_names(named, one, another, i == j) }
  }
}

// The same reader's name, which may also lose its spaces, and gain accents, spaces, punctuation and
// symbols.
fn loosely_retyped(edit rng: random.Rng, name: Str) -> Text {
  var typed = ""
  for c in retyped(edit rng, name).chars {
    if c.is_space() and rng.chance(0.7) { continue }
    typed.push_char(c)
    if unicode.script(c) is :latin | :greek and rng.chance(0.2) {
      typed.push_char(Char.of(u32(rng.between(0x300, 0x36f))) else panic("an accent"))
    }

    if rng.chance(0.2) {
      property = draw.one_of(edit rng, ["White_Space", "Punctuation", "Symbol"])
      typed.push_char(char_with(edit rng, property))
    }
  }

  typed
}

// Each pair differs by a letter, a digit or a mark that isn't a Latin or Greek accent.
const near_namesakes: List<(Text, Text)> = [
  ("Li Na", "Lena"),
  ("José Peña", "José Peña 2"),
  ("Ayşe Yılmaz", "Yılmaz Ayşe"),
  ("Søren", "Soren"),
  ("Łukasz", "Lukasz"),
  ("Νίκος", "Nikos"),
  ("Μαρία", "Μαρίνα"),
  ("Андрей", "Андреи"),
  ("Ana Ёлкина", "Ana Елкина"),
  ("山田 かく", "山田 がく"),
  ("कमल", "कमला"),
  ("حَسَن", "حُسْن"),
  ("김 민", "김 미"),
  ("?", "1"),
]

test "two entries are two readers just when a letter, a digit or another script's mark differs" (
  seed: Int,
) {
  var rng = random.new(seed)
  for (name, namesake) in near_namesakes {
    for (one, another) in [(name, name), (name, namesake), (namesake, namesake)] {
      typed = loosely_retyped(edit rng, one)
      expect_names(:readers, typed, loosely_retyped(edit rng, another), one == another)
    }
  }
}

fn all_chars_where(is_wanted: fn(Char) -> Bool) -> Text {
  var all = ""
  for code in 0..=0x10ffff {
    if Char.of(u32(code)) is some(c) and is_wanted(c) { all.push_char(c) }
  }

  all
}

test "no space, punctuation or symbol in Unicode makes a new reader" {
  signs = all_chars_where(c => unicode.category(c).label[0] is 'Z' | 'P' | 'S')
  expect_names(:readers, "山田太郎", "山田{signs}太郎", are_same: true)
}

test "no accented Latin or Greek letter in Unicode makes a new reader" {
  letters = all_chars_where(c => unicode.is_letter(c) and unicode.script(c) is :latin | :greek)
  bare = unicode.split_where(unicode.nfd(letters), c => not unicode.is_letter(c)).join("")
  expect_names(:readers, letters, bare, are_same: true)
}

test "an iota under a Greek letter may be dropped as an accent, or written out as a capital" {
  expect_names(:readers, "Ἡρῴδης", each("Ηρώδης", "ΗΡΩΔΗΣ", "ΗΡΩΙΔΗΣ"), are_same: true)
  expect_names(:readers, "Μαίρη", "Μάρη", are_same: false)
}

test "a symbol that's typed in two parts doesn't make a new reader" {
  expect_names(:readers, "山田=\u{338}", each("山田≠", "山田"), are_same: true)
}

test "no character of any script makes a new name by changing its case" {
  named = each(Named.readers, :sites)
  all = all_chars_where(c => unicode.is_lower(c) or unicode.lower_char(c) != c)
  expect_names(named, all, each(unicode.upper(all), unicode.lower(all)), are_same: true)
}

test "a name that's only spacing and invisible characters is refused" (seed: Int, named: Named) {
  var rng = random.new(seed), blank = ""
  for _ in 0..rng.between(1, 3) { blank.push_char(invisible_char(edit rng)) }
  if rng.chance(0.5) { blank = retyped(edit rng, blank) }
  expect refusal("\"{named.one}\"", json.encode(blank)).ends_with(`.name": can't be blank`)
}
