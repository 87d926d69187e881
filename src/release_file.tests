import calls { Seen }
import server/scenarios { anonymous, kill, start }
import ../share/names { Name }
import ./areas { Area }
import ./drafts
import ./harbor { Harbor, add_boat, area_id_of, confirm_boat, rename_area, send_release }
import ./main { play }
import ./releases
import ./three_areas { after_spring, publish_autumn, three_areas }

with scenarios

test "the file has each line in the order of its first area, and only a lead gets it" {
  play(() => {
    study = three_areas()
    Harbor { lead, ann, clyde, minch, .. } = study
    moray = area_id_of(lead, "Moray")
    id = study.publish("Spring", [[minch], [moray, clyde]])
    file = lead.get("/releases/{id}/csv")
    expect file.body == "Areas,Owners,Tonnes\r\nClyde + Moray,3,25.0\r\nMinch,3,30.0\r\n"
    expect file.header("content-disposition").contains(`attachment; filename="Spring.csv"`)
    expect lead.get("/releases/nothing/csv").status() == 404

    expect ann.get("/releases/{id}/csv").status() == 403
    expect anonymous().get("/releases/{id}/csv").status() == 401
    expect ann.send(Server.drafts.current([])) fails e and e.kind is :forbidden
    expect ann.send(Server.releases.list(none)) fails e and e.kind is :forbidden
    expect send_release(ann, "Mine", study.choose([[minch]])) fails e and e.kind is :forbidden
  })
}

test "the areas that were left out come last, and the file never changes" {
  play(() => {
    study = three_areas()
    Harbor { lead, minch, .. } = study
    solway = lead.send(Server.areas.add("Solway"))
    id = study.publish("Spring", [[minch]])
    rename_area(lead, "Minch", "North Minch")
    rename_area(lead, "Clyde", "Upper Clyde")
    lead.send(Server.areas.remove(Seen.of(Area { id: solway, name: "Solway" })))
    _ = lead.send(Server.areas.add("Forth"))
    study.set_catch("Wyn", minch, 11.0)
    expect study.rows(id) == [
      "Minch,3,30.0",
      "Clyde,withheld,withheld",
      "Moray,withheld,withheld",
      "Solway,withheld,withheld",
    ]
  })
}

test "a line is published with a boat that's been confirmed, while an undecided owner's waits" {
  play(() => {
    study = three_areas()
    skua = add_boat(study.bo, "Skua", "Ivor", [(study.minch, 1.0)])
    _ = add_boat(study.bo, "Loon", "Kit", [(study.minch, 1.0)])
    confirm_boat(study.lead, skua)
    expect study.rows(study.publish("Spring", [[study.minch]]))[0] == "Minch,3,31.0"
  })
}

test "areas are in the list's order, which ignores case, and a large total has no commas" {
  play(() => {
    study = three_areas()
    Harbor { lead, clyde, minch, .. } = study
    (arran, orsay) = (lead.send(Server.areas.add("arran")), lead.send(Server.areas.add("Órsay")))
    for owner in ["Lin", "Mo"] { study.join(owner, [(arran, 1_000_000.0)]) }
    id = study.publish("Été/1", [[minch, orsay], [clyde, arran]])
    expect lead.get("/releases/{id}/csv").body.starts_with("\u{feff}Areas,")
    expect study.rows(id)[..2] == ["arran + Clyde,4,2000014.0", "Minch + Órsay,3,30.0"]
  })
}

expect row("27.1 + 27.4.a", "3", "0.5") == "27.1 + 27.4.a,3,0.5\r\n"

test "a name that starts with a sign is marked, even if it looks like a number" {
  name = each("+1", "-5", "-1,2", "+44 1", "+1 + 2")
  expect row(name, "3", "0.5") == "\"'{name}\",\"3\",\"0.5\"\r\n"
}

type Piece = letter | digit | equals | plus | minus | at | space | comma | semicolon | quote

fn spelled(pieces: [Piece]) -> Text {
  pieces
    .map(piece => Text(["a", "1", "=", "+", "-", "@", " ", ",", ";", "\""][Int(piece)]))
    .join("")
}

test "no name runs as a formula, even if it's split at a comma or a semicolon" (
  pieces: List<Piece>,
) {
  name = spelled(pieces)
  if Name.of(name) is none { return }  // No area can be called "+,", which is left unmarked.
  [[cell, "3", "30.0"]] =
    csv.rows(row(name, "3", "30.0"), ',') else panic("it's one row of three cells")
  expect cell.replace("'", "") == name
  for part in cell.replace(";", ",").split(',') {
    expect not (part.starts_with("=") or part.starts_with("@"))
  }

  expect not (cell.starts_with("+") or cell.starts_with("-"))
}

// ## Repeats

test "a file with a repeat has a fourth column, and earlier files stay as they were" {
  play(() => {
    study = after_spring()
    Harbor { lead, clyde, minch, .. } = study
    moray = area_id_of(lead, "Moray")
    spring = study.newest_id()
    choices = [study.choose_repeat([minch]), study.choose([[clyde, moray]])[0]]
    summer = send_release(lead, "Summer", choices)
    expect lead.get("/releases/{summer}/csv").body
      == "Areas,Owners,Tonnes,Repeated from\r\nClyde + Moray,3,25.0,\r\nMinch,3,30.0,Spring\r\n"

    rename_area(lead, "Minch", "North Minch")
    kill()
    start([])
    expect study.rows(study.repeat("Autumn", [minch]))
      == ["North Minch,3,30.0,Spring", "Clyde,withheld,withheld,", "Moray,withheld,withheld,"]
    expect lead.get("/releases/{spring}/csv").body
      == "Areas,Owners,Tonnes\r\nClyde + Moray,3,25.0\r\nMinch,3,30.0\r\n"
  })
}

test "a line's row has a source only when it's repeated, and keeps its place" {
  play(() => {
    study = after_spring()
    Harbor { lead, clyde, minch, .. } = study
    moray = area_id_of(lead, "Moray")
    _ = study.repeat("Summer", [minch])
    expect study.rows(publish_autumn(study))[0] == "Minch,6,44.0"
    expect study.rows(study.repeat("Winter", [minch]))[0] == "Minch,6,44.0,Autumn"

    study.set_catch("Wyn", minch, 10.0)
    study.set_catch("Zoe", clyde, 7.0)
    choices = [study.choose([[minch]])[0], study.choose_repeat([clyde, moray])]
    expect study.rows(send_release(lead, "Later", choices))
      == ["Clyde + Moray,3,25.0,Spring", "Minch,6,44.0,"]
  })
}

test "a title that's a formula is marked" {
  play(() => {
    study = after_spring(title: "=1+1")
    expect study.rows(study.repeat("Summer", [study.minch]))[0] == `"Minch","3","30.0","'=1+1"`
  })
}

test "a code or a title with a dash or a slash is marked, and one with only a dot isn't" {
  play(() => {
    study = three_areas()
    for code in ["27-4", "27.10"] { _ = study.lead.send(Server.areas.add(code)) }
    _ = study.publish("2026/27", [[study.minch]])
    study.join("Lin", [(study.minch, 7.0)])
    expect study.rows(study.repeat("Summer", [study.minch])) == [
      `"Minch","3","30.0","'2026/27"`,
      "27.10,withheld,withheld,",
      `"'27-4","withheld","withheld",""`,
      "Clyde,withheld,withheld,",
      "Moray,withheld,withheld,",
    ]
  })
}

test "a title and an area's name don't change how the other reads" {
  expect csv.rows(row("27.1", "3", "0.5", source: "=1+1"), ',') == [["27.1", "3", "0.5", "'=1+1"]]
  expect csv.rows(row("=1+1", "3", "0.5", source: "2027.1"), ',')
    == [["'=1+1", "3", "0.5", "2027.1"]]
}

test "no title runs as a formula, even if it's split at a comma, a semicolon or a line's end" (
  first: List<Piece>,
  second: List<Piece>,
) {
  title: Text = spelled(first) + each("", "\n", "\r", "\t") + spelled(second)
  [["Minch", "3", "30.0", cell]] =
    csv.rows(row("Minch", "3", "30.0", source: title), ',') else panic("it's one row of four cells")
  expect cell.replace("'", "") == title
  for part in unicode.split_where(cell, c => c is ',' | ';' | '\n' | '\r' | '\t') {
    expect not (part.starts_with("=") or part.starts_with("@"))
  }

  // Unlike an area's name, a title can be just "+,", which has nothing to work out.
  is_signed = cell.starts_with("+") or cell.starts_with("-")
  expect not is_signed or cell.bytes[1..].all(c => c is ',' | ' ')
}
