// Liaisons work on phones, and a name can be 80 letters with nowhere to break.
import calls { Edit }
import test_tabs
import server/scenarios { TestClient }
import ./account { signed_in }
import ./areas
import ./harbor { Harbor, add_boat, just_passing, record_answer, rename_owner, standing }
import ./main { play }
import ./people { invited }
import ./phone { fits, on_phone, phone_width }

with scenarios, test_tabs

test "an owner's long name stays in its card, and their button on the screen" {
  play(() => {
    Harbor { lead, ann, .. } = just_passing()
    record_answer(ann, "Una", :undecided)
    (id, name) = (standing(ann, "Una").owner_id, "W".repeat(80))
    rename_owner(lead, "Una", name)
    tab = on_phone(ann, "/")
    expect tab.is_visible(name)
    expect fits(tab)
    for page in ["/ask", "/owners/{id}"] {
      tab.visit(page)
      expect fits(tab)
      button = tab.bounding_box("Record an answer for {name}")
      expect tab.is_visible(name)
        and 0.0 <= button.x
        and button.x + button.width <= F64(phone_width)
    }
  })
}

fn long(start: Str) -> Text { start.pad_end(80, fill: 'W') }

// Every name that's shown is as long as it may be. Una's yes would fix the area, and Bo has a
// waiting boat of hers.
data Scene { lead: TestClient, bo: TestClient, area_id: Text, owner_id: Text, boat_id: Text }

fn Scene.new() -> Scene {
  (lead, (bo, _)) = (signed_in("lead"), invited("Bo"))
  _ = lead.send(Server.people.set_my_name(Edit.of("Lead", long("Lead"))))
  area_id = lead.send(Server.areas.add(long("Minch")))
  for owner in ["Ivor", "Wyn", "Una"] {
    _ = add_boat(lead, long("Tern"), long(owner), [(area_id, 10.0)])
    record_answer(lead, long(owner), :agreed)
  }

  record_answer(lead, long("Una"), :undecided)
  boat_id = add_boat(bo, long("Skua"), long("Una"), [(area_id, 1.0)])
  Scene { owner_id: standing(lead, long("Una")).owner_id, lead, bo, area_id, boat_id }
}

test "every kind of name fits on every screen" {
  set_time_limit(2m)
  play(() => {
    Scene { lead, bo, area_id, owner_id, boat_id } = Scene()
    shared: List<Text> = [
      "/",
      "/ask",
      "/owners",
      "/boats",
      "/limits",
      "/account",
      "/areas/{area_id}",
      "/boats/{boat_id}",
    ]
    leads: List<Text> = ["/owners/{owner_id}", "/boats/waiting", "/activity", "/team"]
    var spilling = List<Text>()
    for (user, pages) in [(lead, shared + leads), (bo, shared)] {
      tab = on_phone(user, "/")
      for page in pages {
        tab.visit(page)
        if not fits(tab) { spilling.push(page) }
      }
    }

    expect spilling.is_empty()
  })
}

type Popup = answer | toast | merge | removal | hand_over | owner_choices | likely_owner | waiting

test "every kind of name fits in every dialog, list of choices and message" {
  set_time_limit(2m)
  popup = each(Popup.all)
  play(() => {
    Scene { lead, bo, owner_id, boat_id, .. } = Scene()
    tab = match popup {
      :answer | :toast | :merge => on_phone(lead, "/owners/{owner_id}")
      :removal => on_phone(lead, "/boats/{boat_id}")
      :hand_over => on_phone(lead, "/boats")
      :owner_choices | :likely_owner | :waiting => on_phone(bo, "/boats/new")
    }

    match popup {
      :answer => tab.click("Record an answer for {long("Una")}")
      :toast => {
        tab.click("Record an answer for {long("Una")}")
        tab.click("They agree to take part")
        tab.click("Record")
      }
      :merge => {
        tab.click("Merge into another")
        tab.type("Is the same owner as", "Iv")
      }
      :removal => tab.click("Remove this boat")
      :hand_over => {
        tab.click("Select {long("Skua")}")
        tab.click("Hand over ticked boats")
      }
      :owner_choices => tab.type("Owner", "Iv")
      :likely_owner => tab.type("Owner", "Ivor Ltd")
      :waiting => tab.type("Owner", long("Ivor"))
    }

    expect fits(tab)
  })
}
