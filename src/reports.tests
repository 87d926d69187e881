import calls
import test_tabs { css }
import server/scenarios { becomes_true, kill, start }
import ./harbor { Harbor, add_boat, change_boat, nearly_there, record_answer }
import ./main { play }

with scenarios

fn with_effect(report: Report, effect: Effect) -> List<Text> {
  report.owners.filter(owner => owner.effect == effect).map(owner => Text(owner.standing.name))
}

test "the lead gets the figures, with an owner's boats added up across liaisons" {
  play(() => {
    Harbor { lead, minch, .. } = nearly_there()
    report = lead.send(Server.reports.one(minch))
    expect report.owner_count == 2 and report.is_dominated and report.outlook == :needs(1)
    expect report.catches is some(catches) and catches == [30.0, 20.0]
    expect with_effect(report, :fixes) == ["Wyn", "Yves"] and report.colleagues.is_empty()
  })
}

test "a liaison gets an area's result, but only their own owners and catches" {
  play(() => {
    Harbor { ann, minch, .. } = nearly_there()
    report = ann.send(Server.reports.one(minch))
    expect report.owner_count == 2 and report.is_dominated and report.outlook == :needs(1)
    expect report.catches is none
    expect report.owners.map(owner => "{owner.standing.name} {owner.tonnes}")
      == ["Ivor 12.0", "Wyn 15.0"]
    expect with_effect(report, :fixes) == ["Wyn"] and report.colleagues == ["Bo"]
  })
}

test "the suggested yes fixes the area, and a withdrawal undoes that through a restart" {
  play(() => {
    Harbor { lead, ann, minch, .. } = nearly_there()
    record_answer(ann, "Wyn", :agreed)
    passing = lead.send(Server.reports.one(minch))
    expect passing.passes
      and passing.outlook is :fragile
      and with_effect(passing, :fixes).is_empty()

    record_answer(ann, "Wyn", :withdrawn)
    kill()
    start([])
    failing = lead.send(Server.reports.one(minch))
    expect not failing.passes and with_effect(failing, :fixes) == ["Yves"]

    record_answer(lead, "Yves", :declined)
    expect lead.send(Server.reports.one(minch)).outlook is :out_of_reach
  })
}

test "a boat that's sold doesn't take its old owner's yes along" {
  play(() => {
    Harbor { ann, clyde, .. } = Harbor()
    tern = add_boat(ann, "Tern", "Ivor", [(clyde, 5.0)])
    record_answer(ann, "Ivor", :agreed)
    change_boat(ann, tern, is_new_owner: true, boat => { boat.owner = "Una" })
    expect ann.send(Server.reports.one(clyde)).owner_count == 0
  })
}

// ## Through the page

test "the lead's overview has each area's figures, drawings and advice" with test_tabs {
  play(() => {
    tab = nearly_there().lead.open_tab("/")
    expect tab.is_visible("0 of 2 areas pass")
    expect tab.texts(css("section h2, section h3"))
      == ["One yes away", "Minch", "Further to go", "Clyde"]
    expect tab.texts(css(".reading.unmet")) == [
      "2 owners taking part (minimum 3)",
      "Largest has 60.0% of 50 t (limit 50%)",
      "1 owner taking part (minimum 3)",
      "Largest has 100.0% of 99 t (limit 50%)",
    ]
    expect tab.count(css(".crew > span")) == 6 and tab.count(css(".aboard")) == 3
    expect tab.attribute(css(".close .dominated span:first-child"), "style") == "width: 60%;"
    expect tab.attribute(css(".close .haul i"), "style") == "left: 50%;"
    expect tab.texts(css(".names li")) == ["Wyn", "Yves"]
    expect tab.texts(css(".verdict")) == ["Fails", "Fails"]
  })
}

test "a liaison's overview names only their own owners, and follows a colleague's work"
    with test_tabs {
  play(() => {
    Harbor { ann, bo, .. } = nearly_there()
    tab = ann.open_tab("/")
    expect tab.texts(css(".names li")) == ["Wyn", "someone on Bo's list"]
    expect tab.is_visible("An owner has over 50%") and tab.count(css(".haul")) == 0

    record_answer(bo, "Yves", :agreed)
    expect becomes_true(15s, () => tab.is_visible("1 of 2 areas pass"))
    expect tab.texts(css("section h2, section h3"))
      == ["Further to go", "Clyde", "Passing", "Minch"]
    expect tab.texts(css(".reading:not(.unmet)"))
      == ["3 owners taking part (minimum 3)", "No owner has over 50%"]
    expect tab.is_visible("One withdrawal could make it fail.")
  })
}

test "the overview suggests a group, and warns of a yes that would spoil an area" with test_tabs {
  play(() => {
    Harbor { lead, ann, minch, clyde, .. } = nearly_there()
    for owner in ["Wyn", "Zoe"] { record_answer(lead, owner, :agreed) }
    _ = add_boat(ann, "Orca", "Giant", [(minch, 75.0), (clyde, 60.0)])
    _ = add_boat(ann, "Dab", "Petra", [(clyde, 39.0)])
    _ = add_boat(ann, "Fry", "Quin", [(clyde, 38.0)])
    tab = ann.open_tab("/")
    expect tab.texts(css(".advice p, .advice li")) == [
      "No single yes is enough. It takes 2 together, such as:",
      "Giant",
      "Petra",
      "One withdrawal could make it fail.",
      "Take care. It would fail if the next yes came from:",
      "Giant",
    ]
  })
}

test "a liaison is pointed to a colleague's group, and sees the area become secure" with test_tabs {
  play(() => {
    Harbor { ann, bo, minch, .. } = Harbor()
    for number in 1..=4 { _ = add_boat(bo, "Skua", "Owner {number}", [(minch, 10.0)]) }
    tab = ann.open_tab("/areas/{minch}")
    expect tab.texts(css(".advice p, .advice li"))
      == ["No single yes is enough. It takes 3 together, such as:", "someone on Bo's list"]
    for number in 1..=4 { record_answer(bo, "Owner {number}", :agreed) }
    expect becomes_true(15s, () => tab.is_visible("It would still pass if any one owner withdrew."))
  })
}

test "a card names six owners, and counts the rest" with test_tabs {
  play(() => {
    Harbor { lead, ann, minch, .. } = nearly_there()
    for number in 1..=6 { _ = add_boat(ann, "Dab", "A{number}", [(minch, 20.0)]) }
    expect lead.open_tab("/").texts(css(".names li"))
      == ["A1", "A2", "A3", "A4", "A5", "A6", "2 more"]
  })
}
