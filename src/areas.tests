import test_tabs { css }
import server/scenarios
import ./boats { Details }
import ./harbor { Harbor, boat_details, nearly_there, rename_area }
import ./main { play }
import ./owners
import ./people { invited }

test "a liaison adds areas, but not the same one twice" with scenarios, test_tabs {
  play(() => {
    tab = invited("ann").0.open_tab("/")
    expect tab.is_visible("No fishing areas yet")
    for name in ["Minch", "Clyde", " minch"] {
      tab.click("Add an area")
      tab.type("Name of the area", name)
      tab.click("Add")
    }

    expect tab.is_visible("Minch is already on the list.")
    tab.click("Cancel")
    expect tab.texts(css(".area-card h3")) == ["Clyde", "Minch"]
  })
}

test "area codes that differ by a break between digits are different areas" with scenarios {
  play(() => {
    Harbor { ann, minch, .. } = Harbor()
    for name in ["27.1.2", "27.12", "Area 121", "Area 12-1", "Area 6a"] {
      _ = ann.send(Server.areas.add(name))
    }

    for (name, listed) in [
      ("27 1 2", "27.1.2"), ("area 12.1", "Area 12-1"), ("AREA 6-A", "Area 6a"),
    ] {
      expect ann.send(Server.areas.add(name)) fails e
        and e.message == "{listed} is already on the list."
    }

    tern = boat_details("Tern", "Crew 12", [(minch, 1.0)])
    _ = ann.send(Server.boats.add(Details { ..tern, registration: "OB12" }, true))
    expect ann.send(Server.boats.add(Details { ..tern, registration: "OB 1-2" })) fails e
      and e.message.contains("already entered a boat with that registration")
    _ = ann.send(Server.boats.add(Details { ..tern, owner: "Crew 1-2" }, true))
    expect ann.send(Server.owners.all_names()) == ["Crew 12"]
  })
}

test "the lead sees each owner's share, and tries out other answers" with scenarios, test_tabs {
  play(() => {
    tab = nearly_there().lead.open_tab("/")
    tab.click("Minch")
    expect tab.texts(css("tbody td")).chunks(6).map(row => row.join("|")) == [
      "Yves|Undecided|Is enough|50 t||",
      "Ivor|Agreed||30 t|60.0%|",
      "Una|Agreed||20 t|40.0%|",
      "Wyn|Undecided|Is enough|15 t||",
      "Zoe|Undecided||9 t||",
    ]
    tab.click("Suppose Zoe takes part")
    expect tab.is_visible("It would fail")
    expect tab.texts(css(".what-if .reading"))
      == ["3 owners taking part (minimum 3)", "Largest has 50.9% of 59 t (limit 50%)"]
    tab.click("Suppose Ivor takes part")
    tab.click("Suppose Wyn takes part")
    expect tab.is_visible("It would pass") and tab.has_text(css(".what-if"), "45.5% of 44 t")
    expect (tab.attribute(css(".what-if .haul span:first-child"), "style") else "").contains(
      "45.45"
    )
    expect tab.texts(css(".verdict")) == ["Fails"]
    tab.click("Start over")
    expect tab.is_checked("Suppose Ivor takes part")
      and not tab.is_checked("Suppose Zoe takes part")
  })
}

test "a liaison sees only their own boats' part of an area" with scenarios, test_tabs {
  play(() => {
    Harbor { ann, minch, .. } = nearly_there()
    tab = ann.open_tab("/areas/{minch}")
    expect tab.texts(css("tbody td")).chunks(4).map(row => row.join("|"))
      == ["Wyn|Undecided|Is enough|15 t", "Ivor|Agreed||12 t"]
    expect not tab.is_visible("Rename") and not tab.is_visible("What if?")
  })
}

test "only the lead renames an area, or removes one that has no boats" with scenarios, test_tabs {
  play(() => {
    Harbor { lead, ann, minch, .. } = nearly_there()
    typo = Area { id: ann.send(Server.areas.add("Solwy")), name: "Solwy" }
    expect rename_area(ann, "Solwy", "Solway") fails e and e.kind is :forbidden
    expect ann.send(Server.areas.remove(Seen.of(typo))) fails e and e.kind is :forbidden
    expect lead.send(Server.areas.remove(Seen.of(Area { id: minch, name: "Minch" }))) fails e
      and e.message.contains("There are boats that fish in Minch.")

    tab = lead.open_tab("/areas/{typo.id}")
    tab.click("Rename")
    tab.type("Name of the area", "clyde")
    tab.click("Save")
    expect tab.is_visible("Clyde is already on the list.")
    tab.type("Name of the area", "Solway")
    tab.click("Save")
    expect tab.texts(css("h1")) == ["Solway"]
    tab.click("Remove this area")
    tab.click("Remove")
    expect tab.texts(css(".area-card h3")) == ["Minch", "Clyde"]
  })
}
