// Two areas are the same just when they have the same letters and the same numbers.
import calls { Edit }
import test_tabs { BrowserTab, css }
import text_search
import unicode
import server/scenarios { kill, start }
import ../share/names { Name }
import ./account { signed_in }
import ./areas
import ./harbor { Harbor, rename_area }
import ./main { play }

with scenarios

// What comes between two characters. A soft hyphen can't be seen, so it's no break.
table Gap     | text: Str | is_break: Bool {
  nothing     | ""        | false
  soft_hyphen | "\u{AD}"  | false
  dot         | "."       | true
  space       | " "       | true
  dashes      | " – / "   | true
}

// "Area 1?2?3?a", with each gap in its place.
fn spelled(gaps: [Gap; 4], digits: [Str; 3]) -> Name {
  "Area{gaps[0].text}{digits[0]}{gaps[1].text}{digits[1]}{gaps[2].text}{digits[2]}{gaps[3].text}a"
}

test "an area's name is refused as a duplicate just when the breaks between digits match" (
  listed: [Gap; 4],
  typed: [Gap; 4],
  is_arabic: Bool,
) {
  set_time_limit(2m)
  digits: [Str; 3] = if is_arabic { ["١", "٢", "٣"] } else { ["1", "2", "3"] }
  is_same = listed[1].is_break == typed[1].is_break and listed[2].is_break == typed[2].is_break
  play(() => {
    Harbor { lead, minch, .. } = Harbor()
    _ = lead.send(Server.areas.add(spelled(listed, digits)))
    name = spelled(typed, digits)
    renamed = lead.post_call(Server.areas.rename(minch, Edit.of("Minch", name)))
    expect renamed.status() / 100 == if is_same { 4 } else { 2 }
    if not is_same { rename_area(lead, names.tidied_area(name), "Minch") }
    expect lead.post_call(Server.areas.add(name)).status() / 100 == if is_same { 4 } else { 2 }
  })
}

const codes: [Str] = ["27.1.2", "27.12", "271.2"]

test "the boat form takes the code that's typed, whether or not it's listed" with test_tabs {
  (typed, is_listed) = (each(codes), each(true, false))
  play(() => {
    ann = Harbor().ann
    for code in codes {
      if code != typed or is_listed { _ = ann.send(Server.areas.add(code)) }
    }

    tab = ann.open_tab("/boats/new")
    tab.type("Add an area", typed)
    tab.press("enter")
    expect tab.texts(css(".catch-line strong")) == [typed]
  })
}

// ## Signs and numerals

fn add_area(tab: BrowserTab, name: Str) {
  tab.click("Add an area")
  tab.type("Name of the area", name)
  tab.click("Add")
}

const waters: List<Text> = [
  "Minch <6 nm", "Minch >6 nm", "Minch ≤6 nm", "Minch 6 nm", "Ⅳa", "Ⅵa", "Ⅶ", "6½ nm", "6¼ nm",
]

test "areas that differ only by a sign or a numeral are different areas" with test_tabs {
  play(() => {
    tab = Harbor().ann.open_tab("/")
    for name in waters {
      add_area(tab, name)
      expect tab.texts(css(".area-card h3")).has(name)
    }

    kill()
    start([])
    tab.reload()
    add_area(tab, "minch < 6 NM")
    expect tab.is_visible("Minch <6 nm is already on the list.")
  })
}

test "the boat form offers the other side of a limit as a new area" with test_tabs {
  play(() => {
    ann = Harbor().ann
    _ = ann.send(Server.areas.add("Minch <6 nm"))
    tab = ann.open_tab("/boats/new")
    tab.type("Add an area", "Minch >6 nm")
    expect tab.texts(css("[role=option]")) == ["Add “Minch >6 nm” as a new area"]
  })
}

// Returns the four signs, and every character that Unicode counts as a number.
fn signs_and_numbers() -> List<Char> {
  var found: List<Char> = ['<', '>', '≤', '≥']
  for range in (unicode.category_ranges("N") else panic("that's a category")).chunks(2) {
    for code in range[0]..=range[1] { found.push(Char.of(u32(code)) else panic("it's a number")) }
  }

  found
}

test "each sign and number tells an area apart, case aside, and no owner's name changes" {
  var spelled_with = Map<Text, Text>()
  for c in signs_and_numbers() {
    (key, lowered) = (names.area_key_of("Bank {c} west"), unicode.name_key("{c}"))
    expect key != names.area_key_of("Bank west") and key == names.area_key_of("bank-{c}West")

    // A search tells them apart too, though it takes any script's decimal digits for 0 to 9.
    searched = if unicode.is_digit(c) { key } else { text_search.fold(key) }
    expect spelled_with.get_or_insert(searched, lowered) == lowered
    expect unicode.is_digit(c) or names.key_of("Crew {c}") == "crew"
    expect unicode.is_digit(c) or Name.of("{c}") is none
  }
}

// Pieces count the same if they have the same `meaning`. A blank one is only a gap.
table Piece  | text: Str | meaning: Str {
  letter     | "a"       | "a"
  six        | "6"       | "6"
  under      | "<"       | "<"
  over       | ">"       | ">"
  up_to      | "≤"       | "≤"
  at_least   | "≥"       | "≥"
  four       | "Ⅳ"       | "4 in Roman"
  small_four | "ⅳ"       | "4 in Roman"
  half       | "½"       | "a half"
  squared    | "²"       | "squared"
  dash       | " - "     | ""
  equals     | "="       | ""
}

type Pieces = List<Piece> where it.size <= 3

// Returns what counts in a name, which includes a gap between two digits.
fn meaning_of(pieces: [Piece]) -> List<Text> {
  if pieces is [:six, :dash | :equals, :six] { return ["6", "gap", "6"] }
  pieces.map(piece => Text(piece.meaning)).filter(meaning => not meaning.is_empty())
}

test "the server takes an area as new just when something in its name counts" (typed: [Pieces; 6]) {
  set_time_limit(2m)
  play(() => {
    lead = signed_in("lead")
    var listed = Set<List<Text>>()
    for pieces in typed {
      name = pieces.map(piece => piece.text).join("")
      is_new = not meaning_of(pieces).is_empty() and listed.add(meaning_of(pieces))
      expect lead.post("/_calls/areas/add", "\{\"name\":\"{name}\"}").status() / 100
        == if is_new { 2 } else { 4 }
    }
  })
}

test "the boat form offers only the area that a sign or a numeral names" with test_tabs {
  set_time_limit(2m)
  play(() => {
    tab = signed_in("lead").open_tab("/boats/new")
    var listed = Map<Text, Text>()
    for piece in Piece.all.filter(it => not it.meaning.is_empty()) {
      tab.type("Add an area", piece.text)
      expect tab.texts(css("[role=option]"))
        == [listed.get(piece.meaning) else "Add “{piece.text}” as a new area"]
      tab.press("enter")
      tab.click("Take off {listed.get_or_insert(piece.meaning, piece.text)}")
    }
  })
}
