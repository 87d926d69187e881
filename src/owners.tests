import test_tabs { css }
import server/scenarios
import ./asks
import ./harbor {
  Harbor, add_boat, boat_id_of, change_boat, merge_owners, nearly_there, record_answer,
  rename_owner, standing,
}
import ./main { play }
import ./reports
import ./three_areas { three_areas }

with scenarios

test "merging a duplicate stops an area from passing on one owner counted twice" with test_tabs {
  play(() => {
    Harbor { lead, ann, minch, .. } = nearly_there()
    _ = add_boat(ann, "Dab", "Ivor Ltd", [(minch, 20.0)])
    record_answer(ann, "Ivor Ltd", :agreed)
    duplicate = standing(ann, "Ivor Ltd")
    expect lead.send(Server.reports.one(minch)).passes

    tab = lead.open_tab("/owners/{duplicate.owner_id}")
    tab.click("Merge into another")
    tab.type("Is the same owner as", "Iv")
    tab.click(css("[role=option]", text: "Ivor"))
    tab.click("Merge")
    expect tab.texts(css("h1, .boats a")) == ["Ivor", "Tern", "Skua", "Dab"]
    report = lead.send(Server.reports.one(minch))
    expect not report.passes and report.catches is some(catches) and catches == [50.0, 20.0]
    expect ann.send(Server.owners.list()).map(row => row.boats) == ["Dab, Tern", "Gull"]

    // A withdrawal from a screen that's out of date is refused, and not lost in silence.
    expect ann.send(Server.answers.record(Seen.of(duplicate), :withdrawn)) fails e
      and e.message.contains("may have been merged")
  })
}

test "a merge needs the lead, and two owners who have the same answer" {
  play(() => {
    Harbor { lead, bo, .. } = nearly_there()
    (una, yves, zoe) = (standing(bo, "Una"), standing(bo, "Yves"), standing(bo, "Zoe"))
    expect bo.send(Server.owners.merge(Seen.of(zoe), yves.owner_id)) fails e
      and e.kind is :forbidden
    expect lead.send(Server.owners.merge(Seen.of(zoe), zoe.owner_id)) fails e
      and e.message == "Pick a different owner."
    expect lead.send(Server.owners.merge(Seen.of(zoe), una.owner_id)) fails e
      and e.message.contains("Zoe is down as undecided, but Una as agreed.")
  })
}

test "only the lead corrects a name, and not to another owner's" with test_tabs {
  play(() => {
    Harbor { lead, bo, .. } = nearly_there()
    una = standing(bo, "Una")
    expect rename_owner(bo, "Una", "Oona") fails e and e.kind is :forbidden

    tab = lead.open_tab("/owners/{una.owner_id}")
    tab.click("Correct the name")
    tab.type("Name", "ZOE")
    tab.click("Save")
    expect tab.has_text(css("dialog"), "Zoe is already on the list.")
    tab.type("Name", "Oona")
    tab.click("Save")
    expect standing(bo, "Oona").answer is :agreed
  })
}

test "respelling an owner in the boat form leaves their withdrawal behind, which stops a merge" {
  play(() => {
    Harbor { lead, ann, .. } = three_areas()
    record_answer(ann, "Wyn", :withdrawn)
    id = boat_id_of(ann, "Wyn's boat")
    change_boat(ann, id, is_new_owner: true, boat => { boat.owner = "Wynn" })
    expect standing(lead, "Wyn").answer is :withdrawn
    expect ann.send(Server.asks.list())
        .flat_map(ask => ask.fixes.map(area => "{ask.standing.name} fixes {area.name}"))
      == ["Kit fixes Clyde", "Wynn fixes Minch"]
    expect merge_owners(lead, "Wynn", "Wyn") fails e
      and e.message.starts_with("Wynn is down as undecided, but Wyn as withdrawn.")
  })
}
