import test_tabs { BrowserTab, css }
import server/scenarios { becomes_true }
import ./harbor { Harbor, add_boat, add_confirmed_boat, nearly_there, record_answer, standing }
import ./main { play }
import ./three_areas { three_areas }

with scenarios

fn call_list(tab: BrowserTab) -> Text {
  tab.texts(css(".asks h2, .asks dt, .asks dd a")).join(", ")
}

// Here Yves would fix the Clyde too.
fn with_yves_in_both() -> Harbor {
  team = nearly_there()
  _ = add_boat(team.bo, "Dab", "Una", [(team.clyde, 60.0)])
  _ = add_boat(team.bo, "Fry", "Yves", [(team.clyde, 40.0)])
  team
}

test "the owner who fixes the most is asked first, and a liaison is given only their own"
    with test_tabs {
  play(() => {
    Harbor { lead, ann, .. } = with_yves_in_both()
    expect call_list(lead.open_tab("/ask"))
      == "Yves, Enough to fix, Clyde, Minch, Wyn, Enough to fix, Minch"

    tab = ann.open_tab("/ask")
    expect call_list(tab) == "Wyn, Enough to fix, Minch" and tab.is_visible("Gull · with Ann")
    tab.click("Record an answer for Wyn")
    tab.click("They agree to take part")
    tab.click("Record")
    expect tab.is_visible("Nobody to ask just now")
  })
}

test "a yes that would fix one area and spoil another says both" with test_tabs {
  play(() => {
    Harbor { lead, ann, bo, minch, .. } = with_yves_in_both()
    record_answer(ann, "Wyn", :agreed)
    add_confirmed_boat(lead, ann, "Orca", "Yves", [(minch, 16.0)])
    expect call_list(bo.open_tab("/ask")) == "Yves, Enough to fix, Clyde, Would spoil, Minch"
  })
}

test "only the lead is warned of a yes that would spoil an area through a colleague's boat"
    with test_tabs {
  play(() => {
    Harbor { lead, ann, bo, minch, clyde } = three_areas()
    _ = add_boat(bo, "Skua", "Lin", [(clyde, 7.0)])
    add_confirmed_boat(lead, ann, "Orca", "Lin", [(minch, 100.0)])
    expect call_list(lead.open_tab("/ask"))
      == "Kit, Enough to fix, Clyde, Lin, Enough to fix, Clyde, Would spoil, Minch"

    tab = bo.open_tab("/ask")
    expect call_list(tab) == "Lin, Enough to fix, Clyde"
    tab.click("Record an answer for Lin")
    tab.click("They agree to take part")
    tab.click("Record")
    expect tab.has_text(css(".toast"), "Recorded. Clyde now passes. Minch no longer passes.")
  })
}

test "an area that needs several yeses lists each of them as helping" with test_tabs {
  play(() => {
    Harbor { ann, minch, .. } = Harbor()
    for owner in ["Wyn", "Ivor", "Una"] { _ = add_boat(ann, "Tern", owner, [(minch, 5.0)]) }
    record_answer(ann, "Una", :agreed)
    expect call_list(ann.open_tab("/ask"))
      == "Ivor, Helps, with others, Minch, Wyn, Helps, with others, Minch"
  })
}

test "an owner who would only spoil an area isn't listed, and their page warns of it"
    with test_tabs {
  play(() => {
    Harbor { ann, minch, .. } = nearly_there()
    record_answer(ann, "Wyn", :agreed)
    _ = add_boat(ann, "Orca", "Giant", [(minch, 900.0)])
    tab = ann.open_tab("/ask")
    expect tab.is_visible("Nobody to ask just now")
    tab.click("Owners")
    tab.click("Giant")
    expect tab.texts(css(".effects dt, .effects a")) == ["Would spoil", "Minch"]
  })
}

test "an answer that's being recorded stays when a colleague's takes its owner off the list"
    with test_tabs {
  play(() => {
    Harbor { ann, bo, .. } = nearly_there()
    tab = ann.open_tab("/ask")
    tab.click("Record an answer for Wyn")
    tab.click("They decline")
    record_answer(bo, "Yves", :agreed)
    expect becomes_true(15s, () => tab.count(css(".asks h2")) == 0)
    tab.click("Record")
    expect standing(ann, "Wyn").answer is :declined
  })
}

test "a yes from the list doesn't undo a refusal that's recorded meanwhile, until it's been seen"
    with test_tabs {
  play(() => {
    Harbor { lead, ann, .. } = nearly_there()
    tab = ann.open_tab("/ask")
    tab.click("Record an answer for Wyn")
    tab.click("They agree to take part")
    record_answer(lead, "Wyn", :declined)
    expect becomes_true(15s, () => tab.has_text(css("dialog"), "They're down as declined."))
    tab.click("Record")
    expect standing(lead, "Wyn").answer is :declined

    tab.click("They agree to take part")
    tab.click("Record")
    expect tab.has_text(css("dialog"), "changed")
    tab.click("Record")
    expect standing(lead, "Wyn").answer is :agreed and tab.count(css("dialog[open]")) == 0
  })
}

test "what was entered for one owner isn't offered for the next" with test_tabs {
  play(() => {
    tab = nearly_there().lead.open_tab("/ask")
    tab.click("Record an answer for Wyn")
    tab.click("They agree to take part")
    tab.type("Note (optional)", "On the quay")
    if each(true, false) { tab.click("Cancel") } else { tab.reload() }
    tab.click("Record an answer for Yves")
    expect not tab.is_checked("They agree to take part") and tab.value("Note (optional)") == ""
  })
}
