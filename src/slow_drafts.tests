// A release fixes how its areas are grouped for good. So it has only what the lead's draft has,
// even while the table still shows older lines.
import test_tabs { BrowserTab, css }
import server/scenarios { becomes_true, wait }
import ./draft_page { combine, line_names, pick_area, publish_as }
import ./harbor { area_id_of, set_limits }
import ./main { play }
import ./releases
import ./three_areas { three_areas }

with scenarios, test_tabs

type Trouble = late_lines | offline

fn begin_trouble(tab: BrowserTab, trouble: Trouble) {
  match trouble {
    :late_lines => tab.set_network(:late_reply(5s), only: "/_calls/drafts/current", optional: true)
    :offline => tab.set_network(:offline, optional: true)
  }
}

fn end_trouble(tab: BrowserTab) {
  wait(5s)
  tab.set_network(:ok)
  expect becomes_true(1m, () => not is_catching_up(tab))
}

fn is_catching_up(tab: BrowserTab) -> Bool { tab.screen().contains("catching up") }

fn try_clicking(tab: BrowserTab, control: Str) {
  if tab.is_visible(control) and not tab.is_disabled(control) { tab.click(control) }
}

test "a line that's been combined away can't be ticked while the table catches up" {
  trouble = each(Trouble.all)
  play(() => {
    study = three_areas()
    tab = study.lead.open_tab("/releases/new")
    begin_trouble(tab, trouble)
    combine(tab, ["Minch", "Moray"])
    expect line_names(tab) == ["Clyde", "Minch", "Moray"]
    for control in ["Tick all unblocked", "Publish Minch"] {
      try_clicking(tab, control)
      expect not tab.is_checked("Publish Minch") and is_catching_up(tab)
    }

    tab.click("Combine areas")
    expect tab.has_text(css("dialog"), "still catching up")
    tab.click("Cancel")

    end_trouble(tab)
    expect line_names(tab) == ["Clyde", "Minch + Moray"] and tab.is_disabled("Publish ticked lines")
    tab.click("Tick all unblocked")
    publish_as(tab, "Spring")
    expect study.rows(study.newest_id()) == ["Minch + Moray,4,41.0", "Clyde,withheld,withheld"]
  })
}

test "a line that's been split can't be ticked while the table catches up" {
  trouble = each(Trouble.all)
  play(() => {
    study = three_areas()
    tab = study.lead.open_tab("/releases/new")
    combine(tab, ["Minch", "Moray"])
    begin_trouble(tab, trouble)
    tab.click("Split Minch + Moray")
    try_clicking(tab, "Tick all unblocked")
    expect tab.is_disabled("Publish ticked lines") and is_catching_up(tab)

    end_trouble(tab)
    tab.click("Tick all unblocked")
    publish_as(tab, "Spring")
    expect study.rows(study.newest_id())
      == ["Minch,3,30.0", "Clyde,withheld,withheld", "Moray,withheld,withheld"]
  })
}

test "a tick outlasts a change to other lines, but can't be published while they catch up" {
  play(() => {
    study = three_areas()
    tab = study.lead.open_tab("/releases/new")
    tab.click("Publish Minch")
    begin_trouble(tab, :late_lines)
    combine(tab, ["Clyde", "Moray"])
    expect is_catching_up(tab)
    expect tab.is_checked("Publish Minch") and tab.is_disabled("Publish ticked lines")

    end_trouble(tab)
    expect tab.is_checked("Publish Minch") and not tab.is_checked("Publish Clyde + Moray")
    publish_as(tab, "Spring")
    expect study.rows(study.newest_id())
      == ["Minch,3,30.0", "Clyde,withheld,withheld", "Moray,withheld,withheld"]
  })
}

test "a line that's been picked to combine stays picked if another lead publishes it" {
  play(() => {
    study = three_areas()
    tab = study.lead.open_tab("/releases/new")
    combine(tab, ["Clyde", "Moray"])
    tab.click("Combine areas")
    pick_area(tab, "Clyde + Moray")
    _ = study.publish("Spring", [[study.clyde, area_id_of(study.lead, "Moray")]])
    expect becomes_true(5s, () => tab.screen().contains("Published before"))
    pick_area(tab, "Minch")
    tab.click("Combine")
    expect line_names(tab) == ["Clyde + Minch + Moray"]
  })
}

test "a tick that another lead's release has taken off the table isn't published" {
  play(() => {
    study = three_areas()
    moray = area_id_of(study.lead, "Moray")
    tab = study.lead.open_tab("/releases/new")
    tab.click("Publish Minch")
    _ = study.publish("Spring", [[study.minch, moray]])
    expect becomes_true(5s, () => line_names(tab) == ["Clyde", "Minch + Moray"])
    expect tab.is_disabled("Publish ticked lines")
    tab.click("Publish Minch + Moray")
    publish_as(tab, "Summer")
    expect tab.texts(css(".release h2")) == ["Summer", "Spring"]
    expect study.rows(study.newest_id()) == ["Minch + Moray,4,41.0", "Clyde,withheld,withheld"]
  })
}

// ## Any clicks, on any connection

type Position = Int where 0 <= it < 3

type Step =
  | combine(Position, Position)
  | split
  | tick(Position)
  | tick_all
  | trouble(Trouble)
  | recover

type Steps = List<Step> where it.size <= 8

const area_names: List<Text> = ["Clyde", "Minch", "Moray"]

// Three areas have room for just one combined line, which has the areas in `together`.
fn lines_with(together: [Text]) -> List<Text> {
  lines = area_names.map(area => if together.has(area) { together.join(" + ") } else { area })
  Set.of(lines).into_list()
}

// Does whatever the screen allows of this step.
fn take_step(tab: BrowserTab, edit together: List<Text>, step: Step) {
  shown = line_names(tab)
  match step {
    :combine(first, second) => {
      tab.click("Combine areas")
      tab.click("Areas to combine")
      offered = tab.texts(css("[role=option]"))
      if first == second or max(first, second) >= offered.size {
        tab.press("tab")
        tab.click("Cancel")
        return
      }

      for at in [first, second] { pick_area(tab, offered[at]) }
      tab.click("Combine")
      together =
        area_names.filter(it => offered[first].contains(it) or offered[second].contains(it))
    }
    :split => if shown.first_where(line => line.contains("+")) is some(line)
        and not tab.is_disabled("Split {line}") {
      tab.click("Split {line}")
      together = []
    }
    :tick(at) => if shown.get(at) is some(line) { try_clicking(tab, "Publish {line}") }
    :tick_all => try_clicking(tab, "Tick all unblocked")
    :trouble(trouble) => begin_trouble(tab, trouble)
    :recover => end_trouble(tab)
  }
}

fn ticked_lines(tab: BrowserTab) -> List<Text> {
  line_names(tab).filter(line => tab.is_checked("Publish {line}"))
}

// Under these limits no line is blocked. Each run starts with a fault, so that most meet one.
test "only lines of the draft show a tick, and just those are published" (
  first: Trouble,
  steps: Steps,
) {
  set_time_limit(2m)
  play(() => {
    study = three_areas()
    set_limits(study.lead, 2, 100)
    tab = study.lead.open_tab("/releases/new")
    var together = List<Text>()
    for step in [Step.trouble(first), :combine(1, 2)] + steps + [Step.recover] {
      take_step(tab, edit together, step)
      (lines, ticked) = (lines_with(together), ticked_lines(tab))
      expect line_names(tab) == lines or is_catching_up(tab)
      expect ticked.all(line => lines.has(line))
      expect tab.is_disabled("Publish ticked lines") == (ticked.is_empty() or is_catching_up(tab))
    }

    ticked = ticked_lines(tab)
    if ticked.is_empty() { return }
    publish_as(tab, "Spring")
    published = study.lead.send(Server.releases.list(none)).releases[0].lines
    expect published.map(line => line.name) == ticked
  })
}
