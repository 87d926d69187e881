// How a scene checks that a screen fits on a phone.
import test_tabs { BrowserTab, css }
import server/scenarios { TestClient }

pub const phone_width = 390

// Nothing may spill sideways out of any of these. The list of ticked lines ends a long title with
// "…", which would count as a spill.
const containers: [Str] = [
  "html", "main", "header nav", "h1", ".card", ".alert", ".list > li", ".list:not(.ticked) small",
  ".new-owner", "div:has(> table)", "td", "dialog", ".toast", "[role=listbox]",
]

pub fn on_phone(user: TestClient, page: Str) -> BrowserTab {
  tab = user.open_tab(page)
  tab.resize(phone_width, 800)
  tab
}

pub fn fits(tab: BrowserTab) -> Bool { not tab.overflows_horizontally(css(containers.join(", "))) }
