// Names as people type them. An owner who was entered under two spellings would count twice.
import text_search
import unicode

pub type Name = Text
  where it.char_count() <= 80 and not key_of(it).is_empty(), "Enter a name of up to 80 characters."

// Two names are the same if their keys are. A key leaves out case, spaces and punctuation.
pub fn key_of(name: Str) -> Text { words_of(name).join("") }

pub fn tidied(name: Name) -> Name {
  Name.of(unicode.words(name).join(" ")) else panic("only spaces were removed")
}

// Whether two names might be one person's. They might if, accents aside, one has a long word that's
// also in the other.
pub fn are_alike(first: Str, second: Str) -> Bool {
  has_word_of(first, second) or has_word_of(second, first)
}

fn has_word_of(name: Str, other: Str) -> Bool {
  words_of(other).any(word => word.char_count() >= 4 and text_search.contains(key_of(name), word))
}

fn words_of(name: Str) -> List<Text> {
  folded = unicode.name_key(name)
  words = unicode.split_where(folded, c => not is_spelling(c))
  words.filter(word => not word.is_empty()).map(word => Text(word))
}

fn is_spelling(c: Char) -> Bool {
  is_written = unicode.is_letter(c) or unicode.is_digit(c) or unicode.mark_category(c) is not none
  is_written and not unicode.is_default_ignorable(c)
}

expect key_of(" Seán  O'Neill ") == key_of("SEA\u{301}N O’NEILL")
expect key_of("OB 12") == key_of("ob-12")
expect key_of("Area 6a") != key_of("Area 6b")
expect Name.of(" … ") is none
expect are_alike("I. Mac Léod", "Ivor MacLeod") and not are_alike("Tern Ltd", "Skua Ltd")
