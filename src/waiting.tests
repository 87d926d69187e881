// A boat that a liaison enters for someone else's owner waits, and gives them no say over that
// owner.
import calls { Edit, Seen }
import tasks
import test_tabs { css }
import server/scenarios { TestClient, becomes_true, kill, start }
import ./answers
import ./asks
import ./boats { Details }
import ./harbor {
  Harbor, add_boat, add_confirmed_boat, boat_details, change_boat, just_passing, merge_owners,
  record_answer, remove_boat, standing,
}
import ./history
import ./main { play }
import ./owners
import ./reports

with scenarios

test "a made-up boat doesn't let a liaison overturn a withdrawal" {
  play(() => {
    Harbor { lead, ann, bo, minch, .. } = just_passing()
    record_answer(ann, "Una", :withdrawn)
    una = standing(ann, "Una")
    skua = add_boat(bo, "Skua", "Una", [(minch, 1.0)])
    expect bo.send(Server.boats.one(skua)).is_waiting
    expect bo.send(Server.answers.record(Seen.of(una), :agreed)) fails e and e.kind is :not_found
    expect bo.send(Server.owners.list()).is_empty()
    expect bo.send(Server.owners.one(una.owner_id)) fails e and e.kind is :not_found
    expect bo.send(Server.history.answers_of(una.owner_id)).is_empty()

    remove_boat(bo, skua)
    report = lead.send(Server.reports.one(minch))
    expect standing(ann, "Una").answer is :withdrawn
    expect not report.passes and report.owner_count == 2
  })
}

fn waits(user: TestClient, id: Text) -> Bool { user.send(Server.boats.one(id)).is_waiting }

test "a waiting boat counts at once, and waits through an edit and a restart" with test_tabs {
  play(() => {
    Harbor { lead, bo, minch, .. } = just_passing()
    skua = add_boat(bo, "Skua", "Ivor", [(minch, 15.0)])
    tab = lead.open_tab("/areas/{minch}")
    expect waits(bo, skua) and tab.texts(css(".verdict")) == ["Fails"]
    expect tab.texts(css(".reading"))
      == ["3 owners taking part (minimum 3)", "Largest has 55.6% of 45 t (limit 50%)"]
    expect tab.texts(css("tbody td"))[..5] == ["Ivor", "Agreed", "", "25 t", "55.6%"]
    tab.close()

    change_boat(bo, skua, is_new_owner: true, boat => { boat.catches[0].tonnes = 10.0 })
    kill()
    start([])
    office = lead.open_tab("/")
    expect waits(bo, skua) and office.is_visible("1 of 2 areas pass")
    expect office.has_text(css(".passing"), "Largest has 50.0% of 40 t")
    office.click("1 boat waits to be confirmed")
    expect office.texts(css("tbody td")) == ["Skua", "Bo", "Ivor", "Ann", "Confirm"]
    expect bo.open_tab("/").count(css(".alert")) == 0
  })
}

test "only a lead confirms a boat, and its liaison then looks after its owner" with test_tabs {
  play(() => {
    Harbor { lead, bo, minch, .. } = just_passing()
    skua = add_boat(bo, "Skua", "Ivor", [(minch, 1.0)])
    seen = Seen.of(lead.send(Server.waiting.list())[0].waiting)
    expect bo.send(Server.waiting.confirm(seen)) fails e and e.kind is :forbidden

    tab = lead.open_tab("/boats/waiting")
    tab.click("Confirm Skua")
    expect tab.is_visible("No boats are waiting.")
    tab.click("Activity")
    expect tab.texts(css(".timeline p, .timeline b"))[..3]
      == ["Skua was confirmed", "Bo looks after Ivor.", "Lead"]
    expect standing(bo, "Ivor").answer is :agreed
    record_answer(bo, "Ivor", :withdrawn)

    second = add_boat(bo, "Shag", "Ivor", [(minch, 1.0)])
    expect not waits(bo, second)
    for id in [skua, second] { remove_boat(bo, id) }
    expect waits(bo, add_boat(bo, "Loon", "Ivor", [(minch, 1.0)]))
  })
}

test "a boat isn't confirmed for an owner whom the lead didn't see" with test_tabs {
  play(() => {
    Harbor { lead, ann, bo, minch, .. } = just_passing()
    loon = add_boat(bo, "Loon", "Zoe", [(minch, 1.0)])
    record_answer(bo, "Zoe", :agreed)
    change_boat(bo, loon, is_new_owner: true, boat => { boat.owner = "Una" })
    (tab, seen) =
      (lead.open_tab("/boats/waiting"), Seen.of(lead.send(Server.waiting.list())[0].waiting))
    change_boat(bo, loon, is_new_owner: true, boat => { boat.owner = "Wyn" })
    expect lead.send(Server.waiting.confirm(seen)) fails e and e.code == "changed_elsewhere"

    // The screen follows the change, but the lead may not have noticed.
    expect becomes_true(15s, () => tab.is_visible("Wyn"))
    tab.click("Confirm Loon")
    expect waits(bo, loon)

    tab.visit("/boats")
    tab.click("Select Loon")
    tab.click("Hand over ticked boats")
    expect tab.is_visible("This also confirms any that are waiting.")
    tab.type("New liaison", "Ann (ann@example.com)")
    tab.click("Hand over")
    tab.visit("/")
    expect not waits(ann, loon) and tab.count(css(".alert")) == 0
  })
}

test "the lead confirms an owner's two boats with one press each" with test_tabs {
  play(() => {
    Harbor { lead, bo, minch, .. } = just_passing()
    for name in ["Skua", "Shag"] { _ = add_boat(bo, name, "Ivor", [(minch, 1.0)]) }
    tab = lead.open_tab("/")
    tab.click("2 boats wait to be confirmed")
    tab.click("Confirm Skua")
    expect tab.texts(css("tbody td")) == ["Shag", "Bo", "Ivor", "Ann, Bo", "Confirm"]
    tab.click("Confirm Shag")
    expect tab.is_visible("No boats are waiting.")
  })
}

test "a change of owner that races with a confirmation always leaves the boat waiting" {
  play(() => {
    Harbor { lead, bo, minch, .. } = just_passing()
    loon = bo.send(Server.boats.one(add_boat(bo, "Loon", "Una", [(minch, 1.0)])))
    seen = Seen.of(lead.send(Server.waiting.list())[0].waiting)
    sale = Edit.of(loon.details, Details { ..loon.details, owner: "Wyn" })
    simulate(only: [], () => {
      _ = tasks.map_index(2, i => if i == 0 {
        lead.post_call(Server.waiting.confirm(seen))
      } else {
        bo.post_call(Server.boats.update(loon.id, sale))
      })

      expect lead.send(Server.waiting.list()).map(it => it.waiting.owner) == ["Wyn"]
      expect bo.send(Server.owners.list()).is_empty()
    })
  })
}

test "neither an edit nor a merge confirms a boat, and it adds to its liaison's others" {
  play(() => {
    Harbor { lead, bo, minch, .. } = just_passing()
    skua = add_boat(bo, "Skua", "Ivor", [(minch, 1.0)])
    add_confirmed_boat(lead, bo, "Shag", "Wyn", [(minch, 2.0)])
    merge_owners(lead, "Ivor", "Wyn")
    change_boat(each(copy lead, copy bo), skua, is_new_owner: true, boat => {
      boat = boat_details("Skua", "WYN", [(minch, 4.0)])
    })

    expect bo.send(Server.boats.list()).map(row => row.is_waiting) == [true, false]
    expect bo.send(Server.reports.one(minch)).owners.map(it => it.tonnes) == [6.0]
  })
}

test "a liaison can't take an owner off the list by a waiting boat, and enter them as new" {
  is_moved = each(false, true)
  play(() => {
    Harbor { ann, bo, minch, .. } = Harbor()
    tern = add_boat(ann, "Tern", "Ivor", [(minch, 1.0)])
    skua = add_boat(bo, "Skua", "Ivor", [(minch, 1.0)])
    remove_boat(ann, tern)
    if is_moved {
      change_boat(bo, skua, is_new_owner: true, boat => { boat.owner = "Zoe" })
    } else {
      remove_boat(bo, skua)
    }

    expect waits(bo, add_boat(bo, "Skua", "Ivor", [(minch, 1.0)]))
  })
}

// ## What its liaison sees

const warning = "so this boat will wait for a study lead to confirm it."

test "the form says beforehand that a boat will wait, just when it then does" with test_tabs {
  set_time_limit(2m)
  (is_lead, is_edit) = (each(false, true), each(false, true))
  owner = each("Zoe", "ivor", "Wyn", "Somebody New")
  play(() => {
    Harbor { lead, bo, minch, .. } = just_passing()
    loon = add_boat(bo, "Loon", "Zoe", [(minch, 1.0)])
    add_confirmed_boat(lead, bo, "Shag", "Wyn", [(minch, 1.0)])
    tab = (if is_lead { copy lead } else { bo }).open_tab(
      "/boats/{if is_edit { loon } else { "new" }}"
    )
    tab.type("Boat's name", "Skua")
    if not is_edit {
      tab.type("Add an area", "Minch")
      tab.press("enter")
      tab.type("Yearly catch in Minch", "1")
    }

    tab.type("Owner", owner)
    if owner == "Somebody New" { tab.click("This is a new owner") }
    should_wait = owner == "ivor" and not is_lead
    expect tab.has_text(css("form"), warning) == should_wait
    tab.click("Save the boat")
    expect tab.texts(css("tbody td")).has(if should_wait { "Skua Waiting" } else { "Skua" })
  })
}

test "a liaison opens, changes and removes their waiting boat, which is marked" with test_tabs {
  play(() => {
    Harbor { bo, minch, .. } = just_passing()
    tab = bo.open_tab("/boats/{add_boat(bo, "Skua", "Ivor", [(minch, 1.0)])}")
    expect tab.has_text(css(".alert"), "This boat is waiting for a study lead to confirm it.")
    tab.type("Yearly catch in Minch", "2")
    tab.click("Save the boat")
    expect tab.texts(css("tbody td")) == ["Skua Waiting", "Ivor", "", "Minch", "2 t"]
    tab.click("Skua")
    tab.click("Remove this boat")
    tab.click("Remove")
    expect tab.is_visible("No boats yet. Add the first one.")
  })
}

test "a waiting boat doesn't show what its owner's yes would do" with test_tabs {
  play(() => {
    Harbor { lead, ann, bo, minch, clyde } = just_passing()
    record_answer(ann, "Una", :undecided)
    for owner in ["Ivor", "Wyn"] { _ = add_boat(ann, "Dab", owner, [(clyde, 10.0)]) }
    _ = add_boat(bo, "Skua", "Una", [(minch, 1.0), (clyde, 10.0)])
    expect bo.send(Server.asks.list()).is_empty()
    expect bo.send(Server.asks.one(standing(ann, "Una").owner_id)) is none
    expect bo.send(Server.reports.one(minch)).owners.is_empty()

    // Una's yes would fix the Clyde, and then the Minch.
    shown = [bo, ann, copy lead].map(user => user.open_tab("/").texts(css(".names li")).join(", "))
    expect shown[0] == "someone whom a study lead can name, someone on Ann's list"
    expect shown[1] == "someone whom a study lead can name, Una" and shown[2] == "Una, Una"

    tab = lead.open_tab("/ask")
    expect tab.texts(css(".asks small")) == ["Auk · with Ann", "Skua · with Bo Waiting"]
    tab.click("Una")
    expect tab.texts(css(".boats a, .boats .badge")) == ["Auk", "Skua", "Waiting"]
  })
}
