// A release fixes how its areas are grouped for good. So it has only what the lead's draft has,
// even while the table still shows older lines.
import test_tabs { BrowserTab, css }
import server/scenarios { becomes_true, wait }
import ./main { play }
import ./release_screens { combine, newest_id, publish_as }
import ./three_areas { Study }

with scenarios, test_tabs

type Trouble = late_lines | offline

fn begin_trouble(tab: BrowserTab, trouble: Trouble) {
  match trouble {
    :late_lines => tab.set_network(:late_reply(5s), only: "/_calls/drafts/current")
    :offline => tab.set_network(:offline)
  }
}

fn end_trouble(tab: BrowserTab) {
  wait(5s)
  tab.set_network(:ok)
  expect becomes_true(1m, () => not is_catching_up(tab))
}

fn is_catching_up(tab: BrowserTab) -> Bool { tab.screen().contains("catching up") }

fn line_names(tab: BrowserTab) -> List<Text> { tab.texts(css(".line-name label")) }

fn try_clicking(tab: BrowserTab, control: Str) {
  if tab.is_visible(control) and not tab.is_disabled(control) { tab.click(control) }
}

test "a line that's been combined away can't be ticked while the table catches up" {
  trouble = each(Trouble.all)
  play(() => {
    study = Study()
    tab = study.lead.open_tab("/releases/new")
    begin_trouble(tab, trouble)
    combine(tab, ["Minch", "Moray"])
    expect line_names(tab) == ["Clyde", "Minch", "Moray"]
    for control in ["Tick all unblocked", "Publish Minch"] {
      try_clicking(tab, control)
      expect not tab.is_checked("Publish Minch") and is_catching_up(tab)
    }

    end_trouble(tab)
    expect line_names(tab) == ["Clyde", "Minch + Moray"] and tab.is_disabled("Publish ticked lines")
    tab.click("Tick all unblocked")
    publish_as(tab, "Spring")
    expect study.rows(newest_id(study)) == ["Minch + Moray,4,41.0", "Clyde,withheld,withheld"]
  })
}

test "nor can one that's been split" {
  trouble = each(Trouble.all)
  play(() => {
    study = Study()
    tab = study.lead.open_tab("/releases/new")
    combine(tab, ["Minch", "Moray"])
    begin_trouble(tab, trouble)
    tab.click("Split Minch + Moray")
    try_clicking(tab, "Tick all unblocked")
    expect tab.is_disabled("Publish ticked lines") and is_catching_up(tab)

    end_trouble(tab)
    tab.click("Tick all unblocked")
    publish_as(tab, "Spring")
    expect study.rows(newest_id(study))
      == ["Minch,3,30.0", "Clyde,withheld,withheld", "Moray,withheld,withheld"]
  })
}

test "a tick that another lead's release has taken off the table isn't published" {
  play(() => {
    study = Study()
    tab = study.lead.open_tab("/releases/new")
    tab.click("Publish Minch")
    _ = study.publish("Spring", [[study.minch, study.moray]])
    expect becomes_true(5s, () => line_names(tab) == ["Clyde", "Minch + Moray"])
    expect tab.is_disabled("Publish ticked lines")
    tab.click("Publish Minch + Moray")
    publish_as(tab, "Summer")
    expect tab.texts(css(".release h2")) == ["Summer", "Spring"]
    expect study.rows(newest_id(study)) == ["Minch + Moray,4,41.0", "Clyde,withheld,withheld"]
  })
}
