// A boat that a liaison enters for someone else's owner waits, and gives them no say over that
// owner.
import calls { Seen }
import test_tabs { css }
import server/scenarios
import ./answers
import ./asks
import ./boats
import ./harbor {
  Harbor, add_boat, add_confirmed_boat, just_passing, record_answer, remove_boat, standing,
}
import ./history
import ./main { play }
import ./owners
import ./reports

with scenarios

test "a made-up boat doesn't let a liaison overturn a withdrawal" {
  play(() => {
    Harbor { lead, ann, bo, minch, .. } = just_passing()
    record_answer(ann, "Una", :withdrawn)
    una = standing(ann, "Una")
    skua = add_boat(bo, "Skua", "Una", [(minch, 1.0)])
    expect bo.send(Server.boats.one(skua)).is_waiting
    expect bo.send(Server.answers.record(Seen.of(una), :agreed)) fails e and e.kind is :not_found
    expect bo.send(Server.owners.list()).is_empty()
    expect bo.send(Server.owners.one(una.owner_id)) fails e and e.kind is :not_found
    expect bo.send(Server.history.answers_of(una.owner_id)).is_empty()

    remove_boat(bo, skua)
    report = lead.send(Server.reports.one(minch))
    expect standing(ann, "Una").answer is :withdrawn
    expect not report.passes and report.owner_count == 2
  })
}

// ## What its liaison sees

const warning = "so this boat will wait for a study lead to confirm it."

test "the form says beforehand that a boat will wait, just when it then does" with test_tabs {
  set_time_limit(2m)
  (is_lead, is_edit) = (each(false, true), each(false, true))
  owner = each("Zoe", "ivor", "Wyn", "Somebody New")
  play(() => {
    Harbor { lead, bo, minch, .. } = just_passing()
    loon = add_boat(bo, "Loon", "Zoe", [(minch, 1.0)])
    add_confirmed_boat(lead, bo, "Shag", "Wyn", [(minch, 1.0)])
    tab = (if is_lead { copy lead } else { bo }).open_tab(
      "/boats/{if is_edit { loon } else { "new" }}"
    )
    tab.type("Boat's name", "Skua")
    if not is_edit {
      tab.type("Add an area", "Minch")
      tab.press("enter")
      tab.type("Yearly catch in Minch", "1")
    }

    tab.type("Owner", owner)
    if owner == "Somebody New" { tab.click("This is a new owner") }
    should_wait = owner == "ivor" and not is_lead
    expect tab.has_text(css("form"), warning) == should_wait
    tab.click("Save the boat")
    expect tab.texts(css("tbody td")).has(if should_wait { "Skua Waiting" } else { "Skua" })
  })
}

test "a liaison opens, changes and removes their waiting boat, which is marked" with test_tabs {
  play(() => {
    Harbor { bo, minch, .. } = just_passing()
    tab = bo.open_tab("/boats/{add_boat(bo, "Skua", "Ivor", [(minch, 1.0)])}")
    expect tab.has_text(css(".alert"), "This boat is waiting for a study lead to confirm it.")
    tab.type("Yearly catch in Minch", "2")
    tab.click("Save the boat")
    expect tab.texts(css("tbody td")) == ["Skua Waiting", "Ivor", "", "Minch", "2 t"]
    tab.click("Skua")
    tab.click("Remove this boat")
    tab.click("Remove")
    expect tab.is_visible("No boats yet. Add the first one.")
  })
}

test "a waiting boat doesn't show what its owner's yes would do" with test_tabs {
  play(() => {
    Harbor { lead, ann, bo, minch, clyde } = just_passing()
    record_answer(ann, "Una", :undecided)
    for owner in ["Ivor", "Wyn"] { _ = add_boat(ann, "Dab", owner, [(clyde, 10.0)]) }
    _ = add_boat(bo, "Skua", "Una", [(minch, 1.0), (clyde, 10.0)])
    expect bo.send(Server.asks.list()).is_empty()
    expect bo.send(Server.asks.one(standing(ann, "Una").owner_id)) is none
    expect bo.send(Server.reports.one(minch)).owners.is_empty()

    // Una's yes would fix the Clyde, and then the Minch.
    shown = [bo, ann, copy lead].map(user => user.open_tab("/").texts(css(".names li")).join(", "))
    expect shown[0] == "someone whom a study lead can name, someone on Ann's list"
    expect shown[1] == "someone whom a study lead can name, Una" and shown[2] == "Una, Una"

    tab = lead.open_tab("/ask")
    expect tab.texts(css(".asks small")) == ["Auk · with Ann", "Skua · with Bo Waiting"]
    tab.click("Una")
    expect tab.texts(css(".boats a, .boats .badge")) == ["Auk", "Skua", "Waiting"]
  })
}
