// Whose a boat is decides whose consent covers it, and how many owners an area has. So the form
// mustn't settle that unseen.
import test_tabs { BrowserTab, css }
import server/scenarios
import ./boats
import ./harbor { Harbor, add_boat }
import ./main { play }

with scenarios, test_tabs

// Bo has entered these owners. Returns Ann's form for a new boat, which lacks only its owner.
fn form_among(team: Harbor, listed: [Str]) -> BrowserTab {
  for owner in listed { _ = add_boat(team.bo, "Skua", owner, [(team.minch, 20.0)]) }
  tab = team.ann.open_tab("/boats/new")
  tab.type("Boat's name", "Tern")
  tab.type("Add an area", "Minch")
  tab.press("enter")
  tab.type("Yearly catch in Minch", "10")
  tab
}

test "a name that would be taken for someone else's says whose, before it's saved" {
  play(() => {
    tab = form_among(Harbor(), ["Ann Ewing"])
    tab.type("Owner", "Anne Wing")
    expect tab.has_text(css("form"), "Ann Ewing")
  })
}

test "confirming one new owner doesn't confirm the next name that's typed" {
  play(() => {
    team = Harbor()
    tab = form_among(team, ["Ivor MacLeod"])
    tab.type("Owner", "Una")
    tab.click("This is a new owner")
    tab.type("Owner", "Ivor McLeod")
    tab.click("Save the boat")
    expect team.ann.send(Server.boats.list()).is_empty()
  })
}
