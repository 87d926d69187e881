// A release as the scientists get it: a CSV of areas and totals, with nothing about any one owner.
import csv
import error
import unicode
import server/backend { Request, Staff, User }
import server/http
import server/verbs { Verbs }
import ./access
import ./records { Release }
import ./state { database }

pub fn add_route(edit router: backend.Router) {
  router.read(
    "GET /releases/:id/csv",
    (lead: Staff, request: Request, id: Text) => database.read(request, db => {
      stored = error.found(db.releases.get(id))
      release = error.found(access.open_release(User.of_staff(lead), stored))
      http.bytes(200, "text/csv; charset=utf-8", text_of(release).bytes)
        .as_attachment("{release.title}.csv")
    }),
  )
}

fn text_of(release: Release) -> Text {
  has_repeat = release.lines.any(line => line.repeated_from is not none)
  (heading, blank): (Text?, Text?) = if has_repeat { ("Repeated from", "") } else { (none, none) }
  var text = row("Areas", "Owners", "Tonnes", source: heading)
  for line in release.lines {
    tally = line.tally()
    source = line.repeated_from else blank
    text.add(row(line.name, "{tally.owner_count}", "{tally.total}", source: source))
  }

  for name in release.withheld { text.add(row(name, "withheld", "withheld", source: blank)) }

  // Excel misreads other letters without this mark, and some programs misread the heading with it.
  if text.is_ascii() { text } else { "\u{feff}{text}" }
}

// `source` is the fourth cell, in a file that has that column. The writer for people stops
// formulas, but it would also quote "Clyde + Moray".
fn row(areas: Str, owners: Str, tonnes: Str, source: Text? = none) -> Text {
  title = source else ""
  var sheet = if is_plain(areas) and is_plain(title) {
    csv.Writer.for_programs(',')
  } else {
    csv.Writer.for_people(',', [format_of(areas), :general, :general, format_of(title)])
  }

  var cells: List<Text> = [areas, owners, tonnes]
  if source is not none { cells.push(title) }

  // Given a cell at a time, it couldn't quote the whole row for a title's sake.
  sheet.write_row(cells)
  sheet.take_text()
}

// :words would mark "27.1".
fn format_of(name: Str) -> csv.ColumnFormat {
  if is_plain(name) { :general } else { :words }
}

// Whether it starts with a letter or a digit, and has nothing else but spaces, dots and + signs.
fn is_plain(name: Str) -> Bool {
  var is_first = true
  for c in name.chars {
    is_joiner = not is_first and c is ' ' | '.' | '+'
    if not (is_joiner or unicode.is_letter(c) or unicode.is_digit(c)) { return false }
    is_first = false
  }

  true
}
