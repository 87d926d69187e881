// Nobody overwrites a change that they haven't seen. Each test sends what a screen would, after
// someone else has changed what that screen showed.
import calls { Edit, Seen }
import tasks
import test_tabs { BrowserTab, css }
import server/scenarios { TestClient, wait }
import ../share/disclosure { Limits }
import ../share/names { Name }
import ./answers
import ./areas { Area }
import ./boats { Details }
import ./harbor {
  Harbor, add_boat, boat_id_of, change_boat, confirm_boat, just_passing, nearly_there, rename_area,
  rename_owner, standing,
}
import ./history
import ./limits
import ./main { play }
import ./owners
import ./people { id_of, invited }
import ./reports
import ./three_areas { three_areas }
import ./waiting

with scenarios

test "of two leads who each set a limit at once, just one succeeds" {
  play(() => {
    leads = [Harbor().lead, invited("Cy", :lead).0]
    seen = leads[0].send(Server.limits.current())
    wanted = [Limits { ..seen, min_owners: 5 }, Limits { ..seen, max_share: 30 }]
    simulate(only: [], () => {
      replies =
        tasks.map_index(2, i => leads[i].post_call(Server.limits.set(Edit.of(seen, wanted[i]))))
      winners = [0, 1].filter(i => replies[i].status() < 300)
      expect winners.map(i => wanted[i]) == [leads[0].send(Server.limits.current())]
    })
  })
}

test "a liaison's edit of a boat doesn't undo the lead's" {
  play(() => {
    Harbor { lead, ann, minch, .. } = Harbor()
    tern = ann.send(Server.boats.one(add_boat(ann, "Tern", "Ivor", [(minch, 10.0)])))
    (moved, renamed) =
      (Details { ..tern.details, port: "Oban" }, Details { ..tern.details, name: "Auk" })
    _ = lead.send(Server.boats.update(tern.id, Edit.of(tern.details, moved)))
    expect ann.send(Server.boats.update(tern.id, Edit.of(tern.details, renamed))) fails e
      and e.code == "changed_elsewhere"
    expect ann.send(Server.boats.one(tern.id)).details == moved
  })
}

test "an area that's been renamed isn't renamed again or removed under its old name" {
  play(() => {
    Harbor { lead, minch, .. } = Harbor()
    rename_area(lead, "Minch", "North Minch")
    expect lead.send(Server.areas.rename(minch, Edit.of("Minch", "The Minch"))) fails e
      and e.code == "changed_elsewhere"
    expect lead.send(Server.areas.remove(Seen.of(Area { id: minch, name: "Minch" }))) fails e
      and e.code == "changed_elsewhere"
    expect lead.send(Server.areas.list()).map(area => area.name) == ["Clyde", "North Minch"]
  })
}

test "an owner who's been renamed isn't renamed again, merged or answered for by the old name" {
  play(() => {
    Harbor { lead, bo, .. } = nearly_there()
    (zoe, yves) = (standing(lead, "Zoe"), standing(lead, "Yves"))
    rename_owner(lead, "Zoe", "Zara")
    expect lead.send(Server.owners.rename(zoe.owner_id, Edit.of(zoe.name, "Zoey"))) fails e
      and e.code == "changed_elsewhere"
    expect lead.send(Server.owners.merge(Seen.of(zoe), yves.owner_id)) fails e
      and e.code == "changed_elsewhere"
    expect bo.send(Server.answers.record(Seen.of(zoe), :agreed)) fails e
      and e.code == "changed_elsewhere"
    expect standing(lead, "Zara").answer is :undecided
  })
}

test "a withdrawal that races with a merge is either saved or refused, and never lost" {
  play(() => {
    Harbor { lead, bo, minch, .. } = nearly_there()
    (una, ivor) = (standing(lead, "Una"), standing(lead, "Ivor"))
    simulate(only: [], () => {
      replies = tasks.map_index(2, i => if i == 0 {
        lead.post_call(Server.owners.merge(Seen.of(una), ivor.owner_id))
      } else {
        bo.post_call(Server.answers.record(Seen.of(una), :withdrawn))
      })

      (is_merged, has_withdrawn) = (replies[0].status() < 300, replies[1].status() < 300)
      expect is_merged != has_withdrawn
      expect lead.send(Server.reports.one(minch)).catches is some(catches)
        and catches == if is_merged { [50.0] } else { [30.0] }
    })
  })
}

test "a boat that's been handed over unseen can be removed by a lead, but not by its old liaison" {
  play(() => {
    Harbor { lead, ann, .. } = three_areas()
    id = boat_id_of(ann, "Wyn's boat")
    (anns, leads) = (ann.send(Server.boats.one(id)), lead.send(Server.boats.one(id)))
    rows = lead.send(Server.boats.list()).filter(row => row.id == id)
    lead.send(Server.boats.hand_over(Seen.of(rows), id_of(lead, "Bo")))
    expect ann.send(Server.boats.remove(Seen.of(anns))) fails e and e.kind is :not_found
    lead.send(Server.boats.remove(Seen.of(leads)))

    entry = lead.send(Server.history.everything(none)).entries[0]
    expect entry.summary == "Wyn's boat was removed" and entry.news.lost == ["Minch"]
    expect standing(lead, "Wyn").answer is :agreed
  })
}

// ## Namesakes

// Invites a liaison with an address of their own, and returns their id.
fn another_liaison(lead: TestClient, name: Name) -> Text {
  lead.send(Server.people.invite(name, "another@example.com", :liaison))
  lead.send(Server.people.list()).first_where(it => it.email == "another@example.com")?.id
    else panic("they were just invited")
}

fn begin_hand_over(tab: BrowserTab, boat: Str) {
  tab.click("Select {boat}")
  tab.click("Hand over ticked boats")
  tab.type("New liaison", "Bo (bo@example.com)")
}

test "a hand-over doesn't undo another lead's, though both liaisons are called Ann" with test_tabs {
  play(() => {
    Harbor { lead, ann, bo, .. } = just_passing()
    (cy, second_ann) = (invited("Cy", :lead).0, another_liaison(lead, "Ann"))
    tab = lead.open_tab("/boats")
    begin_hand_over(tab, "Gull")
    gull = cy.send(Server.boats.list()).filter(row => row.name == "Gull")
    cy.send(Server.boats.hand_over(Seen.of(gull), second_ann))
    entries = lead.send(Server.history.everything(none)).entries
    wait(2s)
    tab.click("Hand over")
    expect bo.send(Server.boats.list()).is_empty() and ann.send(Server.boats.list()).size == 2
    expect tab.has_text(css("dialog"), "has changed since you ticked it")
    expect lead.send(Server.history.everything(none)).entries == entries

    tab.click("Cancel")
    begin_hand_over(tab, "Gull")
    tab.click("Hand over")
    expect bo.send(Server.boats.list()).map(row => row.name) == ["Gull"]
  })
}

// Who has the boat, or who owns it, is replaced by someone else.
type Replaced = liaison | owner
type Decision = hand_over | confirm | change_owner | remove

// Bo has the boat, and Wyn owns it.
fn replace_person(team: Harbor, boat_id: Text, who: Replaced, is_namesake: Bool) {
  lead = team.lead
  match who {
    :liaison => {
      rows = lead.send(Server.boats.list()).filter(row => row.id == boat_id)
      other_id = another_liaison(lead, if is_namesake { "Bo" } else { "Di" })
      lead.send(Server.boats.hand_over(Seen.of(rows), other_id))
    }
    :owner => {
      is_waiting = lead.send(Server.boats.one(boat_id)).is_waiting
      change_boat(if is_waiting { team.bo } else { lead }, boat_id, boat => { boat.owner = "Una" })
      if not is_namesake { return }
      rename_owner(lead, "Wyn", "Wynne")
      rename_owner(lead, "Una", "Wyn")
    }
  }
}

// A boat's own screen doesn't show who has it, and nothing there changes that.
test "a decision on a boat is refused once someone in it is replaced, whatever they're called" {
  (who, decision, is_namesake) = (each(Replaced.all), each(Decision.all), each(true, false))
  should_be_refused = who is :owner or decision is :hand_over | :confirm
  play(() => {
    team = just_passing()
    lead = team.lead
    id = add_boat(team.bo, "Skua", "Wyn", [(team.minch, 1.0)])
    waiting = lead.send(Server.waiting.list())[0].waiting
    if decision is not :confirm { confirm_boat(lead, id) }
    rows = lead.send(Server.boats.list()).filter(row => row.id == id)
    boat = lead.send(Server.boats.one(id))
    sale = Edit.of(boat.details, Details { ..boat.details, owner: "Ivor" })

    replace_person(team, id, who, is_namesake)
    saved = lead.send(Server.boats.list())
    reply = match decision {
      :hand_over => lead.post_call(Server.boats.hand_over(Seen.of(rows), id_of(lead, "Ann")))
      :confirm => lead.post_call(Server.waiting.confirm(Seen.of(waiting)))
      :change_owner => lead.post_call(Server.boats.update(id, sale))
      :remove => lead.post_call(Server.boats.remove(Seen.of(boat)))
    }

    expect reply.body.contains("changed_elsewhere") == should_be_refused
    expect (lead.send(Server.boats.list()) == saved) == should_be_refused
  })
}

test "an open boat form stops once if its owner is replaced by a namesake" with test_tabs {
  play(() => {
    team = just_passing()
    id = add_boat(team.lead, "Skua", "Wyn", [(team.minch, 1.0)])
    tab = team.lead.open_tab("/boats/{id}")
    tab.type("Owner", "Ivor")
    tab.hide()
    replace_person(team, id, :owner, true)
    tab.show()
    wait(2s)
    tab.click("Save the boat")
    expect tab.has_text(css("form"), "this has changed since you opened it")
    expect team.lead.send(Server.boats.one(id)).details.owner == "Wyn"
    tab.click("Save the boat")
    expect team.lead.send(Server.boats.one(id)).details.owner == "Ivor"
  })
}
