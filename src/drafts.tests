import server/scenarios
import ./harbor { Harbor, add_boat, area_id_of, confirm_boat, record_answer }
import ./main { play }
import ./three_areas { three_areas }

with scenarios

test "a draft has each area alone, and counts an owner once in a line of several" {
  play(() => {
    study = three_areas()
    Harbor { lead, clyde, minch, .. } = study
    moray = area_id_of(lead, "Moray")
    expect lead.send(Server.drafts.current([])).lines.map(line => line.name)
      == ["Clyde", "Minch", "Moray"]
    expect study.blocks([minch]).is_empty()
    expect study.figures([clyde]) == "Clyde: 2, 14 t, 57.2%"
    expect study.blocks([clyde]) == ["limits (Kit)"] and study.blocks([moray]) == ["limits ()"]

    expect lead.send(Server.drafts.current([[moray, clyde]])).lines.map(line => line.name)
      == ["Clyde + Moray", "Minch"]
    expect study.figures([clyde, moray]) == "Clyde + Moray: 3, 25 t, 48.0%"
    expect study.blocks([clyde, moray]).is_empty()
  })
}

test "an owner's catches in a line's areas are added together, and exactly the limit passes" {
  play(() => {
    study = three_areas()
    moray = area_id_of(study.lead, "Moray")
    both: List<Text> = [study.clyde, moray]
    study.set_catch("Ivor", moray, 6.0)
    expect study.figures(both) == "Clyde + Moray: 3, 27 t, 51.9%"
    expect study.blocks(both) == ["limits (Kit)"]
    study.set_catch("Ivor", moray, 5.0)
    expect study.figures(both) == "Clyde + Moray: 3, 26 t, 50.0%" and study.blocks(both).is_empty()
  })
}

test "a waiting boat blocks a line only if it's a participant's, and fishes there" {
  play(() => {
    study = three_areas()
    Harbor { lead, bo, clyde, minch, .. } = study
    moray = area_id_of(lead, "Moray")
    skua = add_boat(bo, "Skua", "Ivor", [(minch, 1.0)])
    _ = add_boat(bo, "Loon", "Kit", [(minch, 1.0)])
    expect study.blocks([minch]) == ["waiting (Skua)"] and study.blocks([clyde, moray]).is_empty()
    confirm_boat(lead, skua)
    expect study.blocks([minch]).is_empty() and study.figures([minch]) == "Minch: 3, 31 t, 35.5%"
  })
}

test "a line gives every reason, and names a boat once however many of its areas that fishes" {
  play(() => {
    study = three_areas()
    Harbor { bo, clyde, .. } = study
    moray = area_id_of(study.lead, "Moray")
    _ = add_boat(bo, "Skua", "Zoe", [(clyde, 1.0), (moray, 1.0)])
    record_answer(study.ann, "Yves", :withdrawn)
    expect study.blocks([clyde, moray]) == ["limits (Kit)", "waiting (Skua)"]
  })
}

test "a draft refuses an area in two lines, and leaves out one that has gone" {
  play(() => {
    Harbor { lead, clyde, minch, .. } = three_areas()
    moray = area_id_of(lead, "Moray")
    expect lead.send(Server.drafts.current([[clyde, minch], [clyde, moray]])) fails e
      and e.kind is :invalid
    expect lead.send(Server.drafts.current([["gone", moray], []])).lines.map(line => line.name)
      == ["Clyde", "Minch", "Moray"]
  })
}
