// How a scene reads and works the screen where a lead drafts a release.
import test_tabs { BrowserTab, css }

pub fn line_names(tab: BrowserTab) -> List<Text> { tab.texts(css(".line-name label")) }

pub fn pick_area(tab: BrowserTab, name: Str) {
  tab.type("Areas to combine", name)
  tab.click(css("[role=option]", text: name))
}

pub fn combine(tab: BrowserTab, area_names: [Str]) {
  tab.click("Combine areas")
  for name in area_names { pick_area(tab, name) }
  tab.click("Combine")
}

pub fn publish_as(tab: BrowserTab, title: Str) {
  tab.click("Publish ticked lines")
  tab.type("Title", title)
  tab.click("Publish")
}
