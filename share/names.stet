// Names as people type them. An owner who was entered under two spellings would count twice.
import text_search
import unicode

pub type Name = Text
  where it.char_count() <= 80 and not key_of(it).is_empty(), "Enter a name of up to 80 characters."

pub type AreaName = Text
  where it.char_count() <= 80 and not area_key_of(it).is_empty(),
    "Enter a name of up to 80 characters."

// Two names are the same if their keys are. A key leaves out case, spaces and punctuation.
pub fn key_of(name: Str) -> Text { words_of(name).join("") }

// An area's key also has its signs and numerals, and a dot for each break between two digits, since
// 27.1.2 isn't 27.12.
pub fn area_key_of(name: Str) -> Text {
  var key = "", was_digit = false, is_after_break = false
  for c in unicode.name_key(name).chars {
    if is_spelling(c) or is_sign_or_numeral(c) {
      if is_after_break and was_digit and unicode.is_digit(c) { key.push('.') }
      key.push_char(c)
      (was_digit, is_after_break) = (unicode.is_digit(c), false)
    } else if not unicode.is_default_ignorable(c) {
      is_after_break = true
    }
  }

  key
}

pub fn tidied(name: Name) -> Name {
  Name.of(unicode.words(name).join(" ")) else panic("only spaces were removed")
}

pub fn tidied_area(name: AreaName) -> AreaName {
  AreaName.of(unicode.words(name).join(" ")) else panic("only spaces were removed")
}

// Returns the others that might be the same person's name. They might if, accents aside, one has a
// long word that's also in the other. The likeliest come first, and a word that many of them share,
// such as "Fishing", counts for little.
pub fn alike(name: Str, others: [Text]) -> List<Text> {
  found =
    others.map(other => (other, shared_words(name, other))).filter(pair => not pair.1.is_empty())
  var counts = Map<Text, Int>()
  for (_, shared) in found {
    for word in shared { counts.get_or_insert(word, 0) += 1 }
  }

  found
    .sorted_by(((_, shared)) => -shared.sum(word => 1.0 / F64(counts[word])))
    .map(((other, _)) => other)
}

fn shared_words(first: Str, second: Str) -> List<Text> {
  Set.of(long_words_in(first, second) + long_words_in(second, first)).into_list()
}

// Returns the long words of `source` that are in `name`.
fn long_words_in(name: Str, source: Str) -> List<Text> {
  name_key = key_of(name)
  words_of(source).filter(word => word.char_count() >= 4 and text_search.contains(name_key, word))
}

fn words_of(name: Str) -> List<Text> {
  folded = unicode.name_key(name)
  words = unicode.split_where(folded, c => not is_spelling(c))
  words.filter(word => not word.is_empty()).map(word => Text(word))
}

fn is_spelling(c: Char) -> Bool {
  is_written = unicode.is_letter(c) or unicode.is_digit(c) or unicode.mark_category(c) is not none
  is_written and not unicode.is_default_ignorable(c)
}

// These tell waters apart, as in "Minch <6 nm", "Ⅳa" and "6½ nm".
fn is_sign_or_numeral(c: Char) -> Bool {
  c is '<' | '>' | '≤' | '≥' or unicode.category(c) is :letter_number | :other_number
}

expect key_of(" Seán  O'Neill ") == key_of("SEA\u{301}N O’NEILL")
expect key_of("OB 12") == key_of("ob-12")
expect key_of("Area 6a") != key_of("Area 6b")
expect area_key_of("Area 6 - A, 27/1") == "area6a27.1"
expect Name.of(" … ") is none
expect alike("I. Mac Léod", ["Ivor MacLeod"]) == ["Ivor MacLeod"]
expect alike("Tern Ltd", ["Skua Ltd"]).is_empty()

test "an area's key differs from a name's only by its dots, signs and numerals" (name: Text) {
  rest = unicode.split_where(area_key_of(name), c => c == '.' or is_sign_or_numeral(c))
  expect rest.join("") == key_of(name)
}
