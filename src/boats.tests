import tasks
import test_tabs { css }
import server/scenarios { anonymous, kill, start }
import ./harbor { Harbor, add_boat, boat_details, standing }
import ./main { play }
import ./people { id_of }
import ./answers

with scenarios

test "a liaison lists their own boats, and the lead lists them all" {
  play(() => {
    Harbor { lead, ann, bo, minch, .. } = Harbor()
    _ = add_boat(ann, "Tern", "Ivor", [(minch, 10.0)])
    _ = add_boat(bo, "Skua", "Ivor", [(minch, 20.0)])
    expect ann.send(Server.boats.list()).map(row => row.name) == ["Tern"]
    expect bo.send(Server.boats.list()).map(row => row.name) == ["Skua"]
    expect lead.send(Server.boats.list()).map(row => row.name) == ["Tern", "Skua"]
    expect anonymous().send(Server.boats.list()) fails e and e.kind is :signed_out
  })
}

test "a liaison can't open, change or remove a colleague's boat, and the lead can" {
  play(() => {
    Harbor { lead, ann, bo, minch, .. } = Harbor()
    tern = ann.send(Server.boats.one(add_boat(ann, "Tern", "Ivor", [(minch, 10.0)])))
    renaming =
      Server.boats.update(tern.id, Edit.of(tern.details, Details { ..tern.details, name: "Auk" }))
    expect bo.send(Server.boats.one(tern.id)) fails e and e.kind is :not_found
    expect bo.send(renaming) fails e and e.kind is :not_found
    expect bo.send(Server.boats.remove(Seen.of(tern))) fails e and e.kind is :not_found

    _ = lead.send(renaming)
    expect ann.send(Server.boats.one(tern.id)).details.name == "Auk"
    expect ann.send(Server.boats.remove(Seen.of(tern))) fails e and e.code == "changed_elsewhere"
  })
}

test "two liaisons who enter the same new owner at once make one owner" {
  play(() => {
    Harbor { lead, ann, bo, minch, .. } = Harbor()
    (liaisons, spellings) = ([ann, bo], ["Ivor O'Neil", " ivor oneil"])
    simulate(only: [], () => {
      _ = tasks.map_index(2, i => add_boat(liaisons[i], "Tern", spellings[i], [(minch, 10.0)]))
      expect lead.send(Server.owners.all_names()).size == 1
      expect lead.send(Server.boats.list()).size == 2
    })
  })
}

test "a boat with a mistake is refused, and leaves no owner behind" {
  play(() => {
    Harbor { ann, minch, .. } = Harbor()
    unconfirmed = Server.boats.add(boat_details("Tern", "Ivor", [(minch, 1.0)]))
    expect ann.send(unconfirmed) fails e and e.message.contains("confirm that they're new")
    expect add_boat(ann, "Tern", "Ivor", []) fails e and e.message.contains("at least one area")
    expect add_boat(ann, "Tern", "Ivor", [("gone", 1.0)]) fails e
      and e.message.contains("has been removed")
    expect add_boat(ann, "Tern", "Ivor", [(minch, 1.0), (minch, 2.0)]) fails e
      and e.message == "Enter each area only once."
    expect ann.send(Server.owners.all_names()).is_empty()
  })
}

test "a registration can't be entered twice, however it's written" {
  play(() => {
    Harbor { ann, bo, minch, .. } = Harbor()
    tern = boat_details("Tern", "Ivor", [(minch, 1.0)])
    _ = ann.send(Server.boats.add(Details { ..tern, registration: "OB 12" }, true))
    expect bo.send(Server.boats.add(Details { ..tern, registration: "ob-12" })) fails e
      and e.message.contains("already entered a boat with that registration")
  })
}

test "a boat is added once, even if it's sent again after the server is killed" {
  play(() => {
    Harbor { ann, minch, .. } = Harbor()
    same_call = ann.with_header("idempotency-key", "k1")
    _ = add_boat(same_call, "Tern", "Ivor", [(minch, 10.0)])
    kill()
    start([])
    _ = add_boat(same_call, "Tern", "Ivor", [(minch, 10.0)])
    expect ann.send(Server.boats.list()).size == 1
  })
}

// ## Through the page

test "a liaison enters a boat with a new owner and a new area" with test_tabs {
  play(() => {
    tab = Harbor().ann.open_tab("/boats")
    expect tab.is_visible("No boats yet. Add the first one.")
    tab.click("Add a boat")
    tab.type("Boat's name", "Tern")
    tab.type("Registration (optional)", "OB 12")
    tab.type("Home port (optional)", "Oban")
    tab.type("Owner", "Ivor")
    tab.type("Add an area", "min")
    tab.press("enter")
    tab.type("Yearly catch in Minch", "1200")
    tab.type("Add an area", "Solway")
    tab.click("Add “Solway” as a new area")
    tab.type("Yearly catch in Solway", "0")
    tab.click("Save the boat")
    expect tab.is_visible("Enter from 0.1 to 1,000,000 tonnes.")
    tab.type("Yearly catch in Solway", "2.5")
    tab.click("Save the boat")
    expect tab.has_text(css("form"), "Ivor isn't on the list of owners.")
    tab.click("This is a new owner")
    tab.click("Save the boat")
    expect tab.texts(css("tbody td"))
      == ["Tern OB 12", "Ivor", "Oban", "Minch, Solway", "1,202.5 t"]
  })
}

test "a liaison is offered a colleague's owner, and corrects a boat to theirs" with test_tabs {
  play(() => {
    Harbor { ann, bo, minch, clyde, .. } = Harbor()
    _ = add_boat(bo, "Skua", "Ivor MacLeod", [(minch, 20.0)])
    tern = add_boat(ann, "Tern", "Ivr", [(minch, 10.0), (clyde, 5.0)])
    tab = ann.open_tab("/boats/{tern}")
    tab.type("Owner", "I. MacLeod")
    expect tab.has_text(css(".new-owner"), "Could it be Ivor MacLeod?")
    tab.type("Owner", "macl")
    tab.click(css("[role=option]", text: "Ivor MacLeod"))
    tab.click("Take off Minch")
    tab.click("Save the boat")
    expect tab.texts(css("tbody td")) == ["Tern Waiting", "Ivor MacLeod", "", "Clyde", "5 t"]
    expect ann.send(Server.owners.all_names()) == ["Ivor MacLeod"]
  })
}

test "a liaison removes their boat, and can't open a colleague's by its address" with test_tabs {
  play(() => {
    Harbor { ann, bo, minch, .. } = Harbor()
    tern = add_boat(ann, "Tern", "Ivor", [(minch, 10.0)])
    expect bo.open_tab("/boats/{tern}").has_text(css("h1"), "That boat isn't on your list.")
    tab = ann.open_tab("/boats/{tern}")
    tab.click("Remove this boat")
    tab.click("Remove")
    expect tab.is_visible("No boats yet. Add the first one.")
  })
}

test "a boat that's handed over closes to its old liaison, as does its owner's answer"
    with test_tabs {
  play(() => {
    Harbor { lead, ann, bo, minch, .. } = Harbor()
    tern = ann.send(Server.boats.one(add_boat(ann, "Tern", "Ivor", [(minch, 10.0)])))
    _ = add_boat(ann, "Auk", "Una", [(minch, 10.0)])
    ivor = standing(ann, "Ivor")
    tab = lead.open_tab("/boats")
    tab.click("Select Tern")
    tab.click("Hand over ticked boats")
    tab.type("New liaison", "Bo (bo@example.com)")
    tab.click("Hand over")
    expect bo.send(Server.boats.list()).map(row => row.name) == ["Tern"]
    expect ann.send(Server.boats.list()).map(row => row.name) == ["Auk"]
    expect ann.send(Server.boats.remove(Seen.of(tern))) fails e and e.kind is :not_found
    expect ann.send(Server.answers.record(Seen.of(ivor), :agreed)) fails e and e.kind is :not_found
  })
}

test "only the lead hands a boat over, as they saw it, to someone who is on the team" {
  play(() => {
    Harbor { lead, ann, minch, .. } = Harbor()
    _ = add_boat(ann, "Tern", "Ivor", [(minch, 10.0)])
    (rows, bo_id) = (Seen.of(ann.send(Server.boats.list())), id_of(lead, "Bo"))
    expect ann.send(Server.boats.hand_over(rows, bo_id)) fails e and e.kind is :forbidden
    lead.send(Server.people.set_disabled(bo_id, true))
    expect lead.send(Server.boats.hand_over(rows, bo_id)) fails e
      and e.message == "That person is no longer on the team."

    lead.send(Server.people.invite("Cy", "cy@example.com", :liaison))
    lead.send(Server.boats.hand_over(rows, id_of(lead, "Cy")))
    expect lead.send(Server.people.withdraw(id_of(lead, "Cy"))) fails e
      and e.message.contains("given boats")
    expect lead.send(Server.boats.hand_over(rows, id_of(lead, "Ann"))) fails e
      and e.code == "changed_elsewhere"
  })
}

test "the lead can tell two liaisons of one name apart when handing a boat over" with test_tabs {
  play(() => {
    Harbor { lead, ann, minch, .. } = Harbor()
    _ = add_boat(ann, "Tern", "Ivor", [(minch, 10.0)])
    lead.send(Server.people.invite("Bo", "other@example.com", :liaison))
    tab = lead.open_tab("/boats")
    tab.click("Select Tern")
    tab.click("Hand over ticked boats")
    labels = tab.texts(css("dialog option"))
    expect Set.of(labels).size == labels.size
  })
}

test "whatever the team are called, a boat goes to the one whose address is picked" with test_tabs {
  set_time_limit(2m)
  given_names: [Str] = ["Lead", "Bo", "Cy"]
  (cys_name, dis_name) = (each(given_names), each(given_names))
  (picked, passed_over) = each(("cy", "di"), ("di", "cy"))
  play(() => {
    Harbor { lead, ann, minch, .. } = Harbor()
    _ = add_boat(ann, "Tern", "Ivor", [(minch, 10.0)])
    lead.send(Server.people.invite(cys_name, "cy@example.com", :liaison))
    lead.send(Server.people.invite(dis_name, "di@example.com", :liaison))
    tab = lead.open_tab("/boats")
    tab.click("Select Tern")
    tab.click("Hand over ticked boats")
    labels = tab.texts(css("dialog option")).filter(it => it.contains("{picked}@example.com"))
    expect labels.size == 1
    tab.type("New liaison", labels[0])
    tab.click("Hand over")

    // An invitation can be withdrawn just when that person has no boats.
    lead.send(Server.people.withdraw(id_of(lead, passed_over)))
    expect lead.send(Server.people.withdraw(id_of(lead, picked))) fails e
      and e.message.contains("given boats")
  })
}
