// The example in README.md, step by step. If one changes, change the other.
import test_tabs { BrowserTab, css, open_tab }
import server/scenarios { checkpoint }
import ./account { mailed_code, sign_in_by_form, signed_in }
import ./draft_page { publish_as }
import ./main { play }

fn enter_boat(tab: BrowserTab, name: Str, owner: Str, tonnes: Int) {
  tab.click("Add a boat")
  tab.type("Boat's name", name)
  tab.type("Owner", owner)
  tab.click("This is a new owner")
  tab.type("Add an area", "Minch")
  tab.click(css("[role=option]"))
  tab.type("Yearly catch in Minch", "{tonnes}")
  tab.click("Save the boat")
}

fn record_yes(tab: BrowserTab, owner: Str) {
  tab.click("Record an answer for {owner}")
  tab.click("They agree to take part")
  tab.click("Record")
}

fn standing_of_minch(tab: BrowserTab) -> Text {
  tab.click("Areas")
  tab.texts(css(".verdict, .reading, .names li")).join(" | ")
}

test "README.md's example goes from an empty list to a release" with scenarios, test_tabs {
  play(() => {
    (lead, since) = (open_tab("/"), checkpoint())
    sign_in_by_form(lead, "lead", "a-password")
    expect lead.is_visible("No fishing areas yet")
    lead.click("Team")
    lead.click("Invite someone")
    lead.type("Their name", "Ann")
    lead.type("Their email", "ann@example.com")
    lead.click("Invite")
    expect lead.is_visible("Invited")

    ann = open_tab("/reset#{mailed_code("Ann", since)}", browser: "private")
    ann.type("Password", "another-password")
    ann.click("Set password")
    ann.click("Sign in with it")
    sign_in_by_form(ann, "ann", "another-password")

    enter_boat(ann, "Tern", "Ivor", 12)
    enter_boat(ann, "Gull", "Una", 10)
    enter_boat(ann, "Auk", "Wyn", 8)
    enter_boat(ann, "Loon", "Zoe", 1)
    expect ann.count(css("tbody tr")) == 4

    for owner in ["Ivor", "Una"] {
      ann.click("Owners")
      ann.click(owner)
      record_yes(ann, owner)
    }

    expect standing_of_minch(ann)
      == "Fails | 2 owners taking part (minimum 3) | An owner has over 50% | Wyn"
    expect standing_of_minch(lead)
      == "Fails | 2 owners taking part (minimum 3) | Largest has 54.6% of 22 t (limit 50%) | Wyn"

    ann.click("Who to ask")
    expect ann.texts(css(".asks h2, .asks dt, .asks dd")) == ["Wyn", "Enough to fix", "Minch"]
    record_yes(ann, "Wyn")
    expect ann.is_visible("Recorded. Minch now passes.")
    lead.reload()
    expect standing_of_minch(lead)
      == "Passes | 3 owners taking part (minimum 3) | Largest has 40.0% of 30 t (limit 50%)"

    lead.click("Releases")
    lead.click("Draft a release")
    expect lead.texts(css("tbody td")) == ["Minch", "3", "30 t", "40.0%", "Unblocked"]
    lead.click("Publish Minch")
    publish_as(lead, "Spring")
    address = lead.attribute("Download Spring as CSV", "href") else panic("it's a link")
    expect signed_in("lead").get(address).body == "Areas,Owners,Tonnes\r\nMinch,3,30.0\r\n"
  })
}
