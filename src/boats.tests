import tasks
import server/scenarios { anonymous, kill, start }
import ./harbor { Harbor, add_boat, boat_details }
import ./main { play }

with scenarios

test "a liaison lists their own boats, and the lead lists them all" {
  play(() => {
    Harbor { lead, ann, bo, minch, .. } = Harbor()
    _ = add_boat(ann, "Tern", "Ivor", [(minch, 10.0)])
    _ = add_boat(bo, "Skua", "Ivor", [(minch, 20.0)])
    expect ann.send(Server.boats.list()).map(row => row.name) == ["Tern"]
    expect bo.send(Server.boats.list()).map(row => row.name) == ["Skua"]
    expect lead.send(Server.boats.list()).map(row => row.name) == ["Tern", "Skua"]
    expect anonymous().send(Server.boats.list()) fails e and e.kind is :signed_out
  })
}

test "a liaison can't open, change or remove a colleague's boat, and the lead can" {
  play(() => {
    Harbor { lead, ann, bo, minch, .. } = Harbor()
    tern = ann.send(Server.boats.one(add_boat(ann, "Tern", "Ivor", [(minch, 10.0)])))
    renaming =
      Server.boats.update(tern.id, Edit.of(tern.details, Details { ..tern.details, name: "Auk" }))
    expect bo.send(Server.boats.one(tern.id)) fails e and e.kind is :not_found
    expect bo.send(renaming) fails e and e.kind is :not_found
    expect bo.send(Server.boats.remove(Seen.of(tern))) fails e and e.kind is :not_found

    _ = lead.send(renaming)
    expect ann.send(Server.boats.one(tern.id)).details.name == "Auk"
    expect ann.send(Server.boats.remove(Seen.of(tern))) fails e and e.code == "changed_elsewhere"
  })
}

test "two liaisons who enter the same new owner at once make one owner" {
  play(() => {
    simulate(only: [], () => {
      Harbor { lead, ann, bo, minch, .. } = Harbor()
      (liaisons, spellings) = ([ann, bo], ["Ivor O'Neil", " ivor oneil"])
      _ = tasks.map_index(2, i => add_boat(liaisons[i], "Tern", spellings[i], [(minch, 10.0)]))
      expect lead.send(Server.owners.all_names()).size == 1
      expect lead.send(Server.boats.list()).size == 2
    })
  })
}

test "a boat with a mistake is refused, and leaves no owner behind" {
  play(() => {
    Harbor { ann, minch, .. } = Harbor()
    unconfirmed = Server.boats.add(boat_details("Tern", "Ivor", [(minch, 1.0)]))
    expect ann.send(unconfirmed) fails e and e.message.contains("confirm that they're new")
    expect add_boat(ann, "Tern", "Ivor", []) fails e and e.message.contains("at least one area")
    expect add_boat(ann, "Tern", "Ivor", [("gone", 1.0)]) fails e
      and e.message.contains("has been removed")
    expect add_boat(ann, "Tern", "Ivor", [(minch, 1.0), (minch, 2.0)]) fails e
      and e.message == "Enter each area only once."
    expect ann.send(Server.owners.all_names()).is_empty()
  })
}

test "a registration can't be entered twice, however it's written" {
  play(() => {
    Harbor { ann, bo, minch, .. } = Harbor()
    tern = boat_details("Tern", "Ivor", [(minch, 1.0)])
    _ = ann.send(Server.boats.add(Details { ..tern, registration: "OB 12" }, true))
    expect bo.send(Server.boats.add(Details { ..tern, registration: "ob-12" })) fails e
      and e.message.contains("already entered a boat with that registration")
  })
}

test "a boat is added once, even if it's sent again after the server is killed" {
  play(() => {
    Harbor { ann, minch, .. } = Harbor()
    same_call = ann.with_header("idempotency-key", "k1")
    _ = add_boat(same_call, "Tern", "Ivor", [(minch, 10.0)])
    kill()
    start([])
    _ = add_boat(same_call, "Tern", "Ivor", [(minch, 10.0)])
    expect ann.send(Server.boats.list()).size == 1
  })
}
