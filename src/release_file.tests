import calls { Edit, Seen }
import server/scenarios { anonymous }
import ../share/names { Name }
import ./areas { Area }
import ./drafts
import ./harbor { add_boat, confirm_boat }
import ./main { play }
import ./releases
import ./three_areas { Study, send_release }

with scenarios

test "the file has each line in the order of its first area, and only a lead gets it" {
  play(() => {
    study = Study()
    Study { lead, ann, clyde, minch, moray, .. } = study
    id = study.publish("Spring", [[minch], [moray, clyde]])
    file = lead.get("/releases/{id}/csv")
    expect file.body == "Areas,Owners,Tonnes\r\nClyde + Moray,3,25.0\r\nMinch,3,30.0\r\n"
    expect file.header("content-disposition").contains(`attachment; filename="Spring.csv"`)
    expect lead.get("/releases/nothing/csv").status() == 404

    expect ann.get("/releases/{id}/csv").status() == 403
    expect anonymous().get("/releases/{id}/csv").status() == 401
    expect ann.send(Server.drafts.current([])) fails e and e.kind is :forbidden
    expect ann.send(Server.releases.list(none)) fails e and e.kind is :forbidden
    expect send_release(ann, "Mine", study.choose([[minch]])) fails e and e.kind is :forbidden
  })
}

test "the areas that were left out come last, and the file never changes" {
  play(() => {
    study = Study()
    Study { lead, minch, .. } = study
    solway = lead.send(Server.areas.add("Solway"))
    id = study.publish("Spring", [[minch]])
    _ = lead.send(Server.areas.rename(minch, Edit.of("Minch", "North Minch")))
    _ = lead.send(Server.areas.rename(study.clyde, Edit.of("Clyde", "Upper Clyde")))
    lead.send(Server.areas.remove(Seen.of(Area { id: solway, name: "Solway" })))
    _ = lead.send(Server.areas.add("Forth"))
    study.set_catch("Wyn", minch, 11.0)
    expect study.rows(id) == [
      "Minch,3,30.0",
      "Clyde,withheld,withheld",
      "Moray,withheld,withheld",
      "Solway,withheld,withheld",
    ]
  })
}

test "a line is published with a boat that's been confirmed, while an undecided owner's waits" {
  play(() => {
    study = Study()
    skua = add_boat(study.bo, "Skua", "Ivor", [(study.minch, 1.0)])
    _ = add_boat(study.bo, "Loon", "Kit", [(study.minch, 1.0)])
    confirm_boat(study.lead, skua)
    expect study.rows(study.publish("Spring", [[study.minch]]))[0] == "Minch,3,31.0"
  })
}

test "areas are in the list's order, which ignores case, and a large total has no commas" {
  play(() => {
    study = Study()
    Study { lead, clyde, minch, .. } = study
    (arran, orsay) = (lead.send(Server.areas.add("arran")), lead.send(Server.areas.add("Órsay")))
    for owner in ["Lin", "Mo"] { study.join(owner, [(arran, 1_000_000.0)]) }
    id = study.publish("Été/1", [[minch, orsay], [clyde, arran]])
    expect lead.get("/releases/{id}/csv").body.starts_with("\u{feff}Areas,")
    expect study.rows(id)[..2] == ["arran + Clyde,4,2000014.0", "Minch + Órsay,3,30.0"]
  })
}

expect row("27.1 + 27.4.a", "3", "0.5") == "27.1 + 27.4.a,3,0.5\r\n"

test "a name that starts with a sign is marked, even if it looks like a number" {
  name = each("+1", "-5", "-1,2", "+44 1", "+1 + 2")
  expect row(name, "3", "0.5") == "\"'{name}\",\"3\",\"0.5\"\r\n"
}

type Piece = letter | digit | equals | plus | minus | at | space | comma | semicolon | quote

test "no name runs as a formula, even if it's split at a comma or a semicolon" (
  pieces: List<Piece>,
) {
  name: Text = pieces
    .map(piece => Text(["a", "1", "=", "+", "-", "@", " ", ",", ";", "\""][Int(piece)]))
    .join("")
  if Name.of(name) is none { return }  // No area can be called "+,", which is left unmarked.
  [[cell, "3", "30.0"]] =
    csv.rows(row(name, "3", "30.0"), ',') else panic("it's one row of three cells")
  expect cell.replace("'", "") == name
  for part in cell.replace(";", ",").split(',') {
    expect not (part.starts_with("=") or part.starts_with("@"))
  }

  expect not (cell.starts_with("+") or cell.starts_with("-"))
}
