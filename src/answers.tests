import tasks
import test_tabs { css }
import server/scenarios { wait }
import ./harbor { Harbor, add_boat, add_confirmed_boat, record_answer, remove_boat, standing }
import ./main { play }
import ./owners

with scenarios

test "a liaison records that an owner agrees, and later withdraws" with test_tabs {
  play(() => {
    Harbor { lead, ann, bo, minch, clyde } = Harbor()
    _ = add_boat(ann, "Tern", "Ivor", [(minch, 10.0), (clyde, 2.0)])
    _ = add_boat(ann, "Auk", "Ivor", [(minch, 5.0)])
    add_confirmed_boat(lead, bo, "Skua", "Ivor", [(minch, 40.0)])
    tab = ann.open_tab("/owners")
    expect tab.texts(css("tbody td")) == ["Ivor", "Undecided", "Auk, Tern", "17 t"]
    tab.click("Ivor")
    expect tab.texts(css(".boats a")) == ["Tern", "Auk"]
    expect tab.texts(css(".boats .number")) == ["12 t", "5 t"]
    for (choice, badge) in [("They agree to take part", "Agreed"), ("They withdraw", "Withdrawn")] {
      tab.click("Record an answer for Ivor")
      tab.click(choice)
      tab.click("Record")
      expect tab.texts(css("header .badge")) == [badge]
    }

    expect standing(bo, "Ivor").answer is :withdrawn
  })
}

test "a liaison who has none of an owner's boats can't see or record their answer" {
  play(() => {
    Harbor { lead, ann, bo, minch, .. } = Harbor()
    _ = add_boat(ann, "Tern", "Ivor", [(minch, 10.0)])
    ivor = standing(ann, "Ivor")
    expect bo.send(Server.owners.list()).is_empty()
    expect bo.send(Server.owners.one(ivor.owner_id)) fails e and e.kind is :not_found
    expect bo.send(Server.answers.record(Seen.of(ivor), :agreed)) fails e and e.kind is :not_found
    record_answer(lead, "Ivor", :agreed)
  })
}

test "only an owner who has agreed can withdraw" {
  play(() => {
    Harbor { ann, minch, .. } = Harbor()
    _ = add_boat(ann, "Tern", "Ivor", [(minch, 10.0)])
    record_answer(ann, "Ivor", each(:undecided, :declined))
    expect record_answer(ann, "Ivor", :withdrawn) fails e
      and e.message == "Only an owner who has agreed can withdraw."
  })
}

test "of two liaisons who record different answers at once, just one succeeds" {
  play(() => {
    Harbor { lead, ann, bo, minch, .. } = Harbor()
    (liaisons, given) = ([ann, bo], [Answer.agreed, Answer.declined])
    _ = add_boat(ann, "Tern", "Ivor", [(minch, 10.0)])
    add_confirmed_boat(lead, bo, "Skua", "Ivor", [(minch, 10.0)])
    seen = standing(lead, "Ivor")
    simulate(only: [], () => {
      replies = tasks.map_index(
        2,
        i => liaisons[i].post_call(Server.answers.record(Seen.of(seen), given[i])),
      )
      winners = [0, 1].filter(i => replies[i].status() < 300)
      expect winners.map(i => given[i]) == [standing(lead, "Ivor").answer]
    })
  })
}

test "a yes that's slow to arrive doesn't undo a withdrawal" with test_tabs {
  play(() => {
    Harbor { lead, ann, minch, .. } = Harbor()
    _ = add_boat(ann, "Tern", "Ivor", [(minch, 10.0)])
    tab = ann.open_tab("/owners/{standing(ann, "Ivor").owner_id}")
    tab.click("Record an answer for Ivor")
    tab.click("They agree to take part")
    tab.set_network(:late_request(5s))
    tab.click("Record")
    record_answer(lead, "Ivor", :agreed)
    record_answer(lead, "Ivor", :withdrawn)
    wait(30s)
    expect tab.has_text(css("dialog"), "changed since")
    expect standing(lead, "Ivor").answer is :withdrawn
  })
}

test "a note that's begun before a withdrawal doesn't undo it" with test_tabs {
  play(() => {
    Harbor { lead, ann, minch, .. } = Harbor()
    _ = add_boat(ann, "Tern", "Ivor", [(minch, 10.0)])
    record_answer(ann, "Ivor", :agreed)
    tab = ann.open_tab("/owners/{standing(ann, "Ivor").owner_id}")
    tab.click("Record an answer for Ivor")
    tab.click("No change, only a note")
    record_answer(lead, "Ivor", :withdrawn)
    wait(15s)
    for _ in 0..2 { tab.click("Record") }
    expect standing(lead, "Ivor").answer is :withdrawn
  })
}

test "an answer is recorded once, whatever the network does" with test_tabs {
  play(() => {
    Harbor { ann, minch, .. } = Harbor()
    _ = add_boat(ann, "Tern", "Ivor", [(minch, 10.0)])
    tab = ann.open_tab("/owners/{standing(ann, "Ivor").owner_id}")
    tab.click("Record an answer for Ivor")
    tab.click("They agree to take part")
    tab.set_network(each(:lost_request(1), :lost_reply(1), :repeat(5s)))
    tab.click("Record")
    wait(45s)
    expect standing(ann, "Ivor").revision == 1 and tab.texts(css("header .badge")) == ["Agreed"]
  })
}

test "an owner who declined is remembered if their boat is removed and entered again" {
  play(() => {
    Harbor { lead, ann, minch, .. } = Harbor()
    tern = add_boat(ann, "Tern", "Ivor", [(minch, 10.0)])
    record_answer(ann, "Ivor", :declined)
    remove_boat(ann, tern)
    add_confirmed_boat(lead, ann, "Tern", "Ivor", [(minch, 10.0)])
    expect standing(ann, "Ivor").answer is :declined
  })
}
