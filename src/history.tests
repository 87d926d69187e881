import calls { Seen }
import test_tabs { css }
import server/scenarios
import ../share/consent { Answer }
import ./harbor {
  Harbor, add_boat, add_confirmed_boat, boat_details, change_boat, just_passing, merge_owners,
  nearly_there, record_answer, remove_boat, rename_area, set_limits, standing,
}
import ./main { play }
import ./answers
import ./areas

with scenarios

test "a liaison is told what an answer did, and the owner's page keeps it" with test_tabs {
  play(() => {
    Harbor { lead, ann, .. } = nearly_there()
    tab = ann.open_tab("/ask")
    tab.click("Record an answer for Wyn")
    tab.click("They agree to take part")
    tab.type("Note (optional)", "On the quay")
    tab.click("Record")
    expect tab.has_text(css(".toast"), "Recorded. Minch now passes.")

    record_answer(lead, "Wyn", :withdrawn)
    tab.visit("/owners/{standing(ann, "Wyn").owner_id}")
    expect tab.texts(css(".timeline p, .timeline .badge, .timeline b")).join(", ")
      == "Wyn withdrew, Minch no longer passes, Lead, Wyn agreed, On the quay, Minch now passes, Ann"
  })
}

test "whoever records a withdrawal is told which area it has cost" with test_tabs {
  play(() => {
    Harbor { ann, .. } = nearly_there()
    record_answer(ann, "Wyn", :agreed)
    tab = ann.open_tab("/owners/{standing(ann, "Wyn").owner_id}")
    tab.click("Record an answer for Wyn")
    tab.click("They withdraw")
    tab.click("Record")
    expect tab.has_text(css(".toast"), "Recorded. Minch no longer passes.")
  })
}

test "a note is only for its writer and the lead, and the team's activity only for the lead" {
  play(() => {
    Harbor { lead, ann, bo, .. } = nearly_there()
    ivor = standing(ann, "Ivor")
    _ = ann.send(Server.answers.record(Seen.of(ivor), :agreed, "The Tern lands more in May"))
    notes =
      [lead, copy ann, bo].map(user => user.send(Server.history.answers_of(ivor.owner_id))[0].note)
    expect notes == ["The Tern lands more in May", "The Tern lands more in May", ""]
    expect ann.send(Server.history.answers_of(standing(lead, "Una").owner_id)).is_empty()
    expect ann.send(Server.history.everything(none)) fails e and e.kind is :forbidden
  })
}

test "a colleague's entry names only the areas where the liaison knows that the owner fishes" {
  play(() => {
    Harbor { lead, ann, bo, clyde, .. } = nearly_there()
    record_answer(ann, "Wyn", :agreed)
    add_confirmed_boat(lead, ann, "Dab", "Una", [(clyde, 60.0)])
    _ = add_boat(ann, "Dab", "Wyn", [(clyde, 60.0)])
    record_answer(ann, "Ivor", :withdrawn)
    ivor = standing(ann, "Ivor").owner_id
    lost = [lead, ann, bo].map(user => user.send(Server.history.answers_of(ivor))[0].news.lost)
    expect lost.map(names => names.join(", ")) == ["Clyde, Minch", "Clyde, Minch", "Minch"]
  })
}

test "an owner's history keeps the entries of those who were merged into them" with test_tabs {
  play(() => {
    Harbor { lead, ann, bo, minch, .. } = just_passing()
    _ = add_boat(ann, "Dab", "I. MacLeod", [(minch, 1.0)])
    duplicate = Seen.of(standing(ann, "I. MacLeod"))
    _ = ann.send(Server.answers.record(duplicate, :agreed, "Signed form in Oban"))
    merge_owners(lead, "I. MacLeod", "Ivor")
    merge_owners(lead, "Ivor", "Wyn")
    add_confirmed_boat(lead, bo, "Skua", "Wyn", [(minch, 1.0)])

    page: Text = "/owners/{standing(ann, "Wyn").owner_id}"
    shown = [lead, ann, bo].map(user => user.open_tab(page).texts(css(".timeline p")).join(", "))
    expect shown[0] == "I. MacLeod agreed, Signed form in Oban, Wyn agreed, Ivor agreed"
    expect shown[1] == shown[0] and shown[2] == "I. MacLeod agreed, Wyn agreed, Ivor agreed"
  })
}

test "a colleague's entry from before a merge names only the areas that the liaison knows of" {
  play(() => {
    Harbor { lead, ann, bo, minch, clyde } = just_passing()
    for owner in ["Ivor", "Una", "Wyn"] { _ = add_boat(ann, "Dab", owner, [(clyde, 10.0)]) }
    for answer in [Answer.withdrawn, :agreed] { record_answer(ann, "Ivor", answer) }
    _ = add_boat(bo, "Skua", "Zoe", [(minch, 1.0)])
    _ = add_boat(bo, "Shag", "Ivor", [(clyde, 1.0)])  // This one waits, so it opens no area.
    record_answer(bo, "Zoe", :agreed)
    merge_owners(lead, "Ivor", "Zoe")
    zoe = standing(bo, "Zoe").owner_id
    lost = [lead, ann, bo].map(user => user.send(Server.history.answers_of(zoe))[2].news.lost)
    expect lost.map(names => names.join(", ")) == ["Clyde, Minch", "Clyde, Minch", "Minch"]
  })
}

test "an area that takes another's name doesn't open that one's entries to a liaison" {
  play(() => {
    Harbor { lead, ann, bo, clyde, .. } = nearly_there()
    add_confirmed_boat(lead, bo, "Dab", "Wyn", [(clyde, 1.0)])
    record_answer(ann, "Wyn", :agreed)
    rename_area(lead, "Minch", "North Minch")
    rename_area(lead, "Clyde", "Minch")
    expect bo.send(Server.history.answers_of(standing(bo, "Wyn").owner_id))[0].news.gained
      .is_empty()
  })
}

type AreaNumber = Int where 0 <= it < 3
type AreaName = north | south | east | west
type Renamings = List<(AreaNumber, AreaName)> where it.size <= 8

// Ann's boat of Ivor's fishes every area, and each of them passes just while he's agreed.
test "however areas are renamed, a colleague's entry names just those that the liaison knows of" (
  bo_fishes: [Bool; 3],
  renamings: Renamings,
) {
  set_time_limit(2m)
  play(() => {
    Harbor { lead, ann, bo, minch, .. } = Harbor()
    var area_names = AreaName.all[..3].map(it => Text(it.name))
    ids = area_names.map(name => lead.send(Server.areas.add(name)))
    for owner in ["Ivor", "Una", "Wyn"] {
      _ = add_boat(ann, "Tern", owner, [(ids[0], 9.0), (ids[1], 9.0), (ids[2], 9.0)])
      record_answer(ann, owner, :agreed)
    }

    known = [0, 1, 2].filter(at => bo_fishes[at])
    add_confirmed_boat(lead, bo, "Skua", "Ivor", [(minch, 1.0)])
    for at in known { _ = add_boat(bo, "Skua", "Ivor", [(ids[at], 1.0)]) }
    for answer in [Answer.withdrawn, :agreed] { record_answer(ann, "Ivor", answer) }
    for (at, name) in renamings {
      if area_names.has(name.name) { continue }
      rename_area(lead, area_names[at], name.name)
      area_names[at] = name.name
    }

    entries = bo.send(Server.history.answers_of(standing(bo, "Ivor").owner_id))
    expected = known.map(at => area_names[at]).sorted()
    expect entries[0].news.gained.sorted() == expected and entries[1].news.lost.sorted() == expected
  })
}

test "the lead sees each change to a boat or the limits, and who made it" with test_tabs {
  play(() => {
    Harbor { lead, ann, minch, .. } = nearly_there()
    set_limits(lead, 2, 60)
    dab = add_boat(ann, "Dab", "Ivor", [(minch, 1.0)])
    change_boat(ann, dab, boat => { boat = boat_details("Dab", "Una", [(minch, 2.5)]) })
    remove_boat(ann, dab)
    shown = lead.open_tab("/activity").texts(css(".timeline p, .timeline .badge, .timeline b"))
    expect shown[..3] == ["Dab was removed", "Owned by Una. Minch 2.5 t.", "Ann"]
    expect shown[3..7]
      == ["Dab was changed", "Owned by Una. Minch 2.5 t.", "Minch now passes", "Ann"]
    expect shown[7..11]
      == ["Dab was added", "Owned by Ivor. Minch 1 t.", "Minch no longer passes", "Ann"]
    expect shown[11..14] == ["The limits were set to 2 owners and 60%", "Minch now passes", "Lead"]
  })
}

test "the second page of activity starts where the first one ends" with test_tabs {
  play(() => {
    Harbor { lead, ann, minch, .. } = Harbor()
    for number in 1..=52 { _ = add_boat(ann, "Boat {number}", "Ivor", [(minch, 1.0)]) }
    tab = lead.open_tab("/activity")
    expect tab.count(css(".timeline li")) == 50
    tab.click("Older")
    expect tab.texts(css(".timeline p:first-child")) == ["Boat 2 was added", "Boat 1 was added"]
  })
}

test "an answer and its record are saved once, even if the server crashes or its disk fails" {
  play(() => {
    Harbor { ann, minch, .. } = Harbor()
    _ = add_boat(ann, "Tern", "Ivor", [(minch, 1.0)])
    ivor = standing(ann, "Ivor")
    (same_call, agreeing) =
      (ann.with_header("idempotency-key", "k1"), Server.answers.record(Seen.of(ivor), :agreed))
    _ = simulate(() => same_call.post_call(agreeing))
    _ = same_call.send(agreeing)
    expect standing(ann, "Ivor").answer is :agreed
    expect ann.send(Server.history.answers_of(ivor.owner_id)).size == 1
  })
}
