// Liaisons work on phones, and a name can be 80 letters with nowhere to break.
import calls { Edit }
import test_tabs { BrowserTab, css }
import server/scenarios
import ./harbor { Harbor, just_passing, record_answer, standing }
import ./main { play }
import ./owners

with scenarios, test_tabs

const phone_width = 390

fn expect_to_fit(tab: BrowserTab) {
  expect not tab.overflows_horizontally(css("html, .card, h1"))
}

test "an owner's long name stays in its card, and their button on the screen" {
  play(() => {
    Harbor { lead, ann, .. } = just_passing()
    record_answer(ann, "Una", :undecided)
    (id, name) = (standing(ann, "Una").owner_id, "W".repeat(80))
    _ = lead.send(Server.owners.rename(id, Edit.of("Una", name)))
    tab = ann.open_tab("/")
    tab.resize(phone_width, 800)
    expect tab.is_visible(name)
    expect_to_fit(tab)
    for page in ["/ask", "/owners/{id}"] {
      tab.visit(page)
      expect_to_fit(tab)
      button = tab.bounding_box("Record an answer for {name}")
      expect tab.is_visible(name)
        and 0.0 <= button.x
        and button.x + button.width <= F64(phone_width)
    }
  })
}
