import calls
import test_tabs { BrowserTab, css }
import server/scenarios { becomes_true, wait }
import ./draft_page { combine, line_names, pick_area, publish_as }
import ./harbor { Harbor, add_boat, area_id_of, record_answer, rename_area, set_limits }
import ./main { play }
import ./people { invited }
import ./phone { fits, on_phone }
import ./three_areas { after_spring, publish_autumn, three_areas }
import ./releases
import ./areas
import ./history

with scenarios, test_tabs

test "the lead sees each release, newest first, and who no longer agrees" {
  play(() => {
    study = three_areas()
    Harbor { lead, clyde, minch, .. } = study
    moray = area_id_of(lead, "Moray")
    tab = lead.open_tab("/")
    tab.click("Releases")
    expect tab.is_visible("Nothing has been published yet.")
    _ = study.publish("Spring", [[minch], [clyde, moray]])
    set_limits(lead, 2, 60)
    summer = study.publish("Summer", [[minch]])
    for owner in ["Wyn", "Una"] { record_answer(lead, owner, :withdrawn) }
    tab.reload()
    expect tab.texts(css(".release h2")) == ["Summer", "Spring"]
    [newer, older] = tab.texts(css(".release hgroup p")) else panic("there are two releases")
    expect newer.starts_with("Published by Lead on Mar 1, 2027")
      and newer.ends_with("with limits of 2 owners and 60%.")
      and older.ends_with("with limits of 3 owners and 50%.")
    expect tab.texts(css("tbody td")).chunks(4).map(row => row.join(" | ")) == [
      "Minch | 3 | 30 t | Una, Wyn",
      "Clyde + Moray | 3 | 25 t | Nobody",
      "Minch | 3 | 30 t | Una, Wyn",
    ]

    expect tab.attribute("Download Summer as CSV", "href") == "/releases/{summer}/csv"
  })
}

test "a liaison has no link to the releases, and is refused their screens" {
  play(() => {
    study = three_areas()
    _ = study.publish("Spring", [[study.minch]])
    tab = study.ann.open_tab("/")
    expect not tab.is_visible("Releases")
    for page in ["/releases", "/releases/new"] {
      tab.visit(page)
      expect tab.count(css(".refusal")) == 1 and not tab.received_text().contains("Spring")
    }
  })
}

// ## The draft

fn draft_rows(tab: BrowserTab) -> List<Text> {
  (names, cells) = (line_names(tab), tab.texts(css("tbody td")))
  List.filled_by(names.size, i => "{names[i]} | {cells[i * 5 + 1..i * 5 + 4].join(" | ")}")
}

fn reasons(tab: BrowserTab) -> List<Text> { tab.texts(css(".line-status p")) }

test "the lead combines two areas and publishes two lines, on a phone" {
  play(() => {
    study = three_areas()
    tab = on_phone(study.lead, "/releases")
    tab.click("Draft a release")
    expect tab.screen().contains("it can appear again only in a line of exactly the same areas")
    expect draft_rows(tab)
      == ["Clyde | 2 | 14 t | 57.2%", "Minch | 3 | 30 t | 33.4%", "Moray | 2 | 11 t | 63.7%"]
    expect tab.texts(css(".line-status .badge")) == ["Blocked", "Unblocked", "Blocked"]
    expect reasons(tab) == [
      "It fails today's limits. One yes is enough, from any of: Kit.",
      "It fails today's limits, and nobody's yes alone would be enough.",
    ]
    expect tab.is_disabled("Publish Clyde") and tab.is_disabled("Publish ticked lines")
    expect fits(tab)

    combine(tab, ["Moray", "Clyde"])
    expect draft_rows(tab) == ["Clyde + Moray | 3 | 25 t | 48.0%", "Minch | 3 | 30 t | 33.4%"]
    for line in ["Minch", "Clyde + Moray"] { tab.click("Publish {line}") }
    tab.click("Publish ticked lines")
    tab.type("Title", "Spring")
    expect fits(tab)
    tab.click("Publish")
    expect tab.address() == "/releases" and tab.texts(css(".release h2")) == ["Spring"]
    expect fits(tab)
    expect study.rows(study.newest_id()) == ["Clyde + Moray,3,25.0", "Minch,3,30.0"]
    tab.click("Activity")
    expect tab.is_visible("Spring was published")
  })
}

test "a line that's combined or split loses its tick" {
  play(() => {
    tab = three_areas().lead.open_tab("/releases/new")
    tab.click("Publish Minch")
    combine(tab, ["Minch", "Clyde"])
    expect tab.is_disabled("Publish ticked lines")
    tab.click("Publish Clyde + Minch")
    tab.click("Split Clyde + Minch")
    expect draft_rows(tab).size == 3 and tab.is_disabled("Publish ticked lines")
  })
}

test "a draft keeps published lines together, and gives every reason that blocks one" {
  play(() => {
    study = three_areas()
    Harbor { lead, bo, clyde, minch, .. } = study
    moray = area_id_of(lead, "Moray")
    _ = study.publish("Spring", [[clyde, moray]])
    _ = lead.send(Server.areas.add("Solway"))
    _ = add_boat(bo, "Skua", "Ivor", [(moray, 2.0)])
    tab = lead.open_tab("/releases/new")
    expect draft_rows(tab)
      == ["Clyde + Moray | 3 | 27 t | 51.9%", "Minch | 3 | 30 t | 33.4%", "Solway | 0 | 0 t | None"]
    expect reasons(tab)[..2] == [
      "It fails today's limits. One yes is enough, from any of: Kit.",
      "A participant's boat waits to be confirmed: Skua.",
    ]
    expect reasons(tab)[2].starts_with("It's too close to Spring (Mar 1, 2027")
      and reasons(tab)[2].ends_with("Owners who differ: Ivor.")
    expect tab.is_visible("Published before") and not tab.is_visible("Split Clyde + Moray")

    tab.click("Combine areas")
    tab.type("Areas to combine", "Clyde")
    expect tab.count(css("[role=option]")) == 0
    tab.reload()
    combine(tab, ["Minch", "Solway"])
    _ = study.publish("Summer", [[minch]])
    expect becomes_true(5s, () => reasons(tab).has("Already published in a different line: Minch."))
  })
}

test "a line that changed after it was ticked isn't published, even if the screen has caught up" {
  has_caught_up = each(true, false)
  play(() => {
    study = three_areas()
    Harbor { lead, ann, minch, .. } = study
    _ = ann.send(Server.areas.add("=1+1"))
    tab = lead.open_tab("/releases/new")
    combine(tab, ["Clyde", "Moray"])
    tab.click("Tick all unblocked")
    if not has_caught_up { tab.hide() }
    study.set_catch("Wyn", minch, 11.0)
    wait(2s)
    expect draft_rows(tab).has("Minch | 3 | 31 t | 35.5%") == has_caught_up
    tab.show()
    publish_as(tab, "Spring")
    expect tab.has_text(css("dialog"), "have changed since you ticked these lines")
    expect lead.send(Server.releases.list(none)).releases.is_empty()
    expect lead.send(Server.history.everything(none)).entries[0].summary == "Wyn's boat was changed"

    tab.click("Cancel")
    expect tab.is_checked("Publish Clyde + Moray") and not tab.is_checked("Publish Minch")
    tab.click("Publish Minch")
    publish_as(tab, "Spring")
    expect study.rows(study.newest_id())
      == ["Clyde + Moray,3,25.0", "Minch,3,31.0", `"'=1+1","withheld","withheld"`]
  })
}

test "a release whose reply is lost is published once" {
  play(() => {
    study = three_areas()
    tab = study.lead.open_tab("/releases/new")
    tab.click("Publish Minch")
    tab.set_network(:lost_reply(1), only: "/_calls/releases/publish")
    publish_as(tab, "Spring")
    expect becomes_true(1m, () => tab.address() == "/releases")
    expect tab.texts(css(".release h2")) == ["Spring"]
  })
}

test "the longest names and titles fit on a phone" {
  set_time_limit(2m)
  play(() => {
    study = three_areas()
    Harbor { lead, bo, minch, .. } = study
    long = "W".repeat(79)
    for at, area in ["Clyde", "Minch", "Moray"] { rename_area(lead, area, "{long}{at + 1}") }
    _ = add_boat(lead, "Dab", "{long}4", [(minch, 5.0)])
    record_answer(lead, "{long}4", :agreed)
    _ = study.publish("{long}5", [[minch]])
    record_answer(lead, "{long}4", :withdrawn)
    _ = add_boat(bo, "{long}6", "Ivor", [(minch, 1.0)])
    tab = on_phone(lead, "/releases")
    expect tab.is_visible("{long}4")
    expect fits(tab)

    tab.click("Draft a release")
    tab.click("Combine areas")
    for name in ["{long}1", "{long}3"] { pick_area(tab, name) }
    expect fits(tab)
    tab.click("Combine")
    tab.click("Tick all unblocked")
    expect fits(tab)
    tab.click("Publish ticked lines")
    expect fits(tab)
  })
}

// ## Repeats

fn repeat_notes(tab: BrowserTab) -> List<Text> { tab.texts(css(".line-repeat > *")) }

const springs_offer = "Repeat 3 owners and 30 t from Spring"

test "the lead repeats a blocked line beside an unblocked one, on a phone" {
  play(() => {
    study = after_spring()
    tab = on_phone(study.lead, "/releases/new")
    expect draft_rows(tab) == ["Clyde + Moray | 3 | 25 t | 48.0%", "Minch | 4 | 37 t | 27.1%"]
    expect tab.is_disabled("Publish Minch") and repeat_notes(tab) == [springs_offer]
    expect fits(tab)

    for box in ["Repeat Minch", "Publish Clyde + Moray"] { tab.click(box) }
    expect tab.is_checked("Repeat Minch") and not tab.is_checked("Publish Minch")
    tab.click("Publish ticked lines")
    expect tab.texts(css(".ticked small"))
      == ["3 owners, 30 t, repeated from Spring", "3 owners, 25 t"]
    tab.type("Title", "Summer")
    expect fits(tab)
    tab.click("Publish")
    expect tab.texts(css("tbody td")).chunks(4).map(row => row[..3].join(" | ")) == [
      "Clyde + Moray | 3 | 25 t",
      "Minch Repeated from Spring | 3 | 30 t",
      "Clyde + Moray | 3 | 25 t",
      "Minch | 3 | 30 t",
    ]

    expect fits(tab)
    expect study.rows(study.newest_id()) == ["Clyde + Moray,3,25.0,", "Minch,3,30.0,Spring"]
  })
}

test "ticking all that's unblocked ticks no repeat" {
  play(() => {
    study = after_spring()
    tab = study.lead.open_tab("/releases/new")
    tab.click("Tick all unblocked")
    expect tab.is_checked("Publish Clyde + Moray") and not tab.is_checked("Repeat Minch")
    publish_as(tab, "Summer")
    expect study.lead.get("/releases/{study.newest_id()}/csv").body.lines()
      == ["Areas,Owners,Tonnes", "Clyde + Moray,3,25.0", "Minch,withheld,withheld"]
  })
}

test "a draft says why a blocked line can't be repeated" {
  play(() => {
    study = after_spring()
    _ = add_boat(study.ann, "Dab", "Zoe", [(study.ann.send(Server.areas.add("Forth")), 2.0)])
    record_answer(study.ann, "Una", :withdrawn)
    set_limits(study.lead, 3, 33)
    tab = study.lead.open_tab("/releases/new")
    expect tab.count(css(".line-repeat input")) == 0
    expect repeat_notes(tab) == [
      "It can't repeat 3 owners and 25 t from Spring.",
      "Those figures fail today's limits, with any merged owners counted as one.",
      "This line has never been published, so it has nothing to repeat.",
      "It can't repeat 3 owners and 30 t from Spring.",
      "Those figures count owners who no longer agree: Una.",
      "Those figures fail today's limits, with any merged owners counted as one.",
    ]
  })
}

test "a repeat whose figures changed after it was ticked isn't published" {
  has_caught_up = each(true, false)
  play(() => {
    study = after_spring()
    lead = study.lead
    tab = invited("Cy", :lead).0.open_tab("/releases/new")
    tab.click("Repeat Minch")
    if not has_caught_up { tab.hide() }
    autumn = publish_autumn(study)
    wait(2s)
    expect repeat_notes(tab)
      == [if has_caught_up { "Repeat 6 owners and 44 t from Autumn" } else { springs_offer }]
    tab.show()
    publish_as(tab, "Winter")
    expect tab.has_text(css("dialog"), "have changed since you ticked these lines")
    expect study.newest_id() == autumn
    expect lead.send(Server.history.everything(none)).entries[0].summary == "Wyn's boat was changed"

    tab.click("Cancel")
    expect not tab.is_checked("Repeat Minch")
    tab.click("Repeat Minch")
    tab.click("Publish ticked lines")
    tab.click("Cancel")
    publish_as(tab, "Winter")
    expect study.rows(study.newest_id())[0] == "Minch,6,44.0,Autumn"
  })
}

test "a tick for a repeat never becomes one for today's figures, nor the other way round" {
  play(() => {
    study = after_spring()
    tab = study.lead.open_tab("/releases/new")
    tab.click("Repeat Minch")
    record_answer(study.ann, "Lin", :withdrawn)
    expect becomes_true(5s, () => repeat_notes(tab) == ["This repeat is no longer on offer."])
    expect tab.is_checked("Repeat Minch") and not tab.is_checked("Publish Minch")
    tab.click("Publish Minch")
    expect tab.is_checked("Publish Minch") and repeat_notes(tab).is_empty()

    record_answer(study.ann, "Lin", :agreed)
    expect becomes_true(5s, () => repeat_notes(tab) == [springs_offer])
    expect not tab.is_checked("Repeat Minch")
    publish_as(tab, "Summer")
    expect tab.has_text(css("dialog"), "Minch is blocked")
    tab.click("Cancel")
    expect tab.is_disabled("Publish ticked lines")
  })
}

test "a repeat from the longest title fits on a phone" {
  play(() => {
    long = "W".repeat(80)
    tab = on_phone(after_spring(title: long).lead, "/releases/new")
    tab.click("Repeat Minch")
    expect fits(tab)
    tab.click("Publish ticked lines")
    tab.type("Title", "Summer")
    expect fits(tab)
    tab.click("Publish")
    expect tab.is_visible("Repeated from {long}")
    expect fits(tab)
    tab.click("Activity")
    expect tab.screen().contains("Minch (repeated from {long})")
    expect fits(tab)
  })
}
