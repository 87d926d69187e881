import calls { Edit, Seen }
import server/access_test { Customer }
import server/scenarios { TestClient, anonymous }
import server/two_worlds
import ../share/consent { Answer }
import ../share/disclosure { Tally }
import ./account { signed_in }
import ./answers
import ./areas
import ./asks
import ./boats { Details }
import ./harbor {
  Harbor, add_boat, add_confirmed_boat, area_id_of, boat_details, record_answer, remove_boat,
  set_limits, standing,
}
import ./history
import ./limits
import ./main { play }
import ./people { invited }
import ./records { YearlyCatch }
import ./releases { Choice }
import ./three_areas { after_spring, three_areas }
import ./waiting

// This finds each export by itself, and fails if a liaison can see or change what's another's, or
// use what's only for the lead.
test "each route keeps users apart" with scenarios {
  set_time_limit(5m)
  access_test.run(play, set_up_users, [
    :shared("/_calls/reset/*"),

    // The whole team shares the areas, and the names of the owners.
    :shared_reply("/_calls/areas/list /_calls/areas/add /_calls/owners/all_names"),
    :shared_reply("/_calls/owners/merged_names"),
    :shared_reply("/_calls/reports/*"),  // The two-worlds tests below cover these.
    :grants_access("/_calls/areas/add"),
    :shared_input("/_calls/boats/add /_calls/boats/update", "area_id"),
  ])
}

// This plays a scene twice, changing only a secret, and fails if any route then sends an outsider
// something different.
test "only the lead can tell what a liaison's email address is" with scenarios {
  set_time_limit(5m)
  two_worlds.run(play, worlds => {
    (lead, (bo, _)) = (signed_in("lead"), invited("bo"))
    _ = worlds.secretly_either(
      owner: lead,
      outsiders: [bo, anonymous()],
      () => lead.post_call(Server.people.invite("Ann", "ann@example.com", :liaison)),
      () => lead.post_call(Server.people.invite("Ann", "amy@example.com", :liaison)),
    )

    // The test can't make up a confirmation or a release by itself.
    area_id = lead.send(Server.areas.add("Minch"))
    for user in [copy lead, copy bo] { _ = add_boat(user, "Tern", "Ivor", [(area_id, 1.0)]) }
    _ = bo.post_call(Server.waiting.confirm(Seen.of(lead.send(Server.waiting.list())[0].waiting)))
    choices: List<Choice> = [
      Choice { area_ids: [area_id], tally: Tally {}, limits: lead.send(Server.limits.current()) },
    ]
    for user in [copy bo, anonymous()] {
      _ = user.post_call(Server.releases.publish(Seen.of(choices), "Spring"))
    }
  })
}

// Ann secretly adds one of two boats. Bo even has another of that owner's, in the same area.
fn add_secret_boat(
  edit worlds: two_worlds.Worlds,
  first_catch: YearlyCatch,
  second_catch: YearlyCatch,
) {
  Harbor { lead, ann, bo, minch, clyde } = Harbor()
  for owner in ["Ivor", "Una", "Wyn"] {
    _ = add_boat(bo, "Skua", owner, [(minch, 20.0)])
    record_answer(lead, owner, :agreed)
  }

  add_confirmed_boat(lead, ann, "Gull", "Ivor", [(clyde, 1.0)])
  tern = Details {
    ..boat_details("Tern", "Ivor", [(minch, first_catch)]),
    port: "Oban",
    contact: "0123",
  }

  auk = boat_details("Auk", "Ivor", [(minch, second_catch)])
  _ = worlds.secretly_either(
    owner: ann,
    outsiders: [bo, anonymous()],
    () => ann.post_call(Server.boats.add(tern)),
    () => ann.post_call(Server.boats.add(auk)),
  )
}

test "nothing that a liaison does shows a colleague's boat's name, port or contact" with scenarios {
  set_time_limit(5m)
  two_worlds.run(play, worlds => add_secret_boat(edit worlds, 7.0, 7.0))
}

// A liaison's own boat has to move the area's result, even while it waits. So by making boats up
// they can learn more, as README.md says.
const entering_boats: [Str] = ["POST /_calls/boats/add", "POST /_calls/boats/update"]

test "a colleague's catch shows only in how its area stands" with scenarios {
  set_time_limit(5m)
  two_worlds.run(play, worlds => add_secret_boat(edit worlds, 7.0, 19.0), except: entering_boats)
}

test "a liaison can't tell which of a colleague's owners has agreed" with scenarios {
  set_time_limit(5m)
  two_worlds.run(play, worlds => {
    Harbor { ann, bo, minch, .. } = Harbor()
    _ = add_boat(bo, "Skua", "Wyn", [(minch, 20.0)])
    record_answer(bo, "Wyn", :agreed)
    _ = add_boat(ann, "Tern", "Ivor", [(minch, 15.0)])
    _ = add_boat(ann, "Auk", "Una", [(minch, 25.0)])
    (ivor, una) = (standing(ann, "Ivor"), standing(ann, "Una"))
    _ = worlds.secretly_either(
      owner: ann,
      outsiders: [bo, anonymous()],
      () => ann.post_call(Server.answers.record(Seen.of(ivor), :agreed, "On the quay")),
      () => ann.post_call(Server.answers.record(Seen.of(una), :agreed, "By phone")),
    )
  }, except: entering_boats)
}

// Where any share is allowed, removing one of Bo's boats moves no result.
test "a waiting boat for each of a colleague's owners doesn't show which has agreed"
    with scenarios {
  set_time_limit(5m)
  two_worlds.run(play, worlds => {
    Harbor { lead, ann, bo, minch, .. } = Harbor()
    set_limits(lead, 2, 100)
    _ = add_boat(bo, "Skua", "Wyn", [(minch, 20.0)])
    record_answer(bo, "Wyn", :agreed)
    for owner in ["Ivor", "Una"] {
      for liaison in [copy ann, copy bo] { _ = add_boat(liaison, "Tern", owner, [(minch, 15.0)]) }
    }

    (ivor, una) = (standing(ann, "Ivor"), standing(ann, "Una"))
    _ = worlds.secretly_either(
      owner: ann,
      outsiders: [bo, anonymous()],
      () => ann.post_call(Server.answers.record(Seen.of(ivor), :agreed, "On the quay")),
      () => ann.post_call(Server.answers.record(Seen.of(una), :agreed, "By phone")),
    )
  }, except: entering_boats)
}

// ## Entering boats
// The three tests above can't let Bo enter boats freely. These cover what those routes reply.

// Sends each boat that can be accepted or refused for a reason of its own, as a new one and as an
// edit. Bo reads nothing else while he has them, and is left with no more than he began with.
fn enter_every_kind_of_boat(bo: TestClient, area_id: Text, colleagues_boat: Text) {
  usual = boat_details("Dab", "Wyn", [(area_id, 20.0)])
  refused = [
    Details { ..usual, registration: "OB 12" },
    Details { ..usual, owner: "Nobody" },
    Details { ..usual, catches: [] },
    Details { ..usual, catches: usual.catches + usual.catches },
    boat_details("Dab", "Wyn", [("gone", 20.0)]),
  ]

  id = bo.send(Server.boats.add(usual))
  saved = bo.send(Server.boats.one(id)).details
  for details in refused {
    expect bo.send(Server.boats.add(details)) fails e and e.kind is :invalid
    expect bo.send(Server.boats.update(id, Edit.of(saved, details))) fails e and e.kind is :invalid
  }

  expect bo.send(Server.boats.update(id, Edit.of(refused[0], refused[1]))) fails e
    and e.code == "changed_elsewhere"
  expect bo.send(Server.boats.update(colleagues_boat, Edit.of(usual, usual))) fails e
    and e.kind is :not_found

  for owner in ["Ivor", "Una", "Somebody New"] {
    details = Details { ..usual, owner }
    remove_boat(bo, bo.send(Server.boats.add(details, true)))
    sold = bo.send(Server.boats.update(id, Edit.of(saved, details), true))
    _ = bo.send(Server.boats.update(id, Edit.of(sold, usual)))
  }

  remove_boat(bo, id)
}

fn registered_boat(area_id: Text, tonnes: YearlyCatch) -> Details {
  Details { ..boat_details("Tern", "Ivor", [(area_id, tonnes)]), registration: "OB 12" }
}

// Where any share is allowed, no result depends on a catch. So here no route is let off.
test "entering a boat tells a liaison nothing of a colleague's catch" with scenarios {
  set_time_limit(5m)
  two_worlds.run(play, worlds => {
    Harbor { lead, ann, bo, minch, .. } = Harbor()
    set_limits(lead, 2, 100)
    for owner in ["Ivor", "Una", "Wyn"] {
      _ = add_boat(bo, "Skua", owner, [(minch, 20.0)])
      record_answer(lead, owner, :agreed)
    }

    _ = worlds.secretly_either(
      owner: ann,
      outsiders: [bo, anonymous()],
      () => ann.post_call(Server.boats.add(registered_boat(minch, 7.0))),
      () => ann.post_call(Server.boats.add(registered_boat(minch, 1_900.5))),
    )
    enter_every_kind_of_boat(bo, minch, ann.send(Server.boats.list())[0].id)
  })
}

test "what entering a boat replies tells a liaison nobody's answer" with scenarios {
  set_time_limit(5m)
  answer = each(Answer.agreed, :declined)
  two_worlds.run(play, worlds => {
    Harbor { ann, bo, minch, .. } = Harbor()
    _ = add_boat(bo, "Skua", "Wyn", [(minch, 20.0)])
    tern = ann.send(Server.boats.add(registered_boat(minch, 15.0), true))
    _ = add_boat(ann, "Auk", "Una", [(minch, 15.0)])
    (ivor, una) = (standing(ann, "Ivor"), standing(ann, "Una"))
    _ = worlds.secretly_either(
      owner: ann,
      outsiders: [bo, anonymous()],
      () => ann.post_call(Server.answers.record(Seen.of(ivor), answer)),
      () => ann.post_call(Server.answers.record(Seen.of(una), answer)),
    )
    enter_every_kind_of_boat(bo, minch, tern)
  }, except: entering_boats)
}

// ## An owner whom two liaisons share

test "a liaison can't tell what a colleague noted about a shared owner" with scenarios {
  set_time_limit(5m)
  two_worlds.run(play, worlds => {
    Harbor { lead, ann, bo, minch, .. } = Harbor()
    _ = add_boat(ann, "Tern", "Ivor", [(minch, 15.0)])
    add_confirmed_boat(lead, bo, "Skua", "Ivor", [(minch, 20.0)])
    ivor = Seen.of(standing(ann, "Ivor"))
    _ = worlds.secretly_either(
      owner: ann,
      outsiders: [bo, anonymous()],
      () => ann.post_call(Server.answers.record(ivor, :agreed, "The Tern lands more in May")),
      () => ann.post_call(Server.answers.record(ivor, :agreed, "")),
    )
  })
}

// Ann gives Ivor a boat in one area and Una one in the other, and records the same answers for
// both. So both areas stand the same whichever way round they are.
fn place_boats(
  ann: TestClient,
  ivors_area: Text,
  unas_area: Text,
  given: [Answer],
) -> scenarios.Reply {
  _ = add_boat(ann, "Tern", "Ivor", [(ivors_area, 20.0)])
  _ = add_boat(ann, "Auk", "Una", [(unas_area, 20.0)])
  for answer in given {
    for owner in ["Ivor", "Una"] { record_answer(ann, owner, answer) }
  }

  ann.post_call(Server.boats.list())
}

// Bo's own boat of Ivor's fishes the Solway. The Minch and the Clyde each need one more owner.
fn hide_areas(edit worlds: two_worlds.Worlds, given: [Answer]) {
  Harbor { lead, ann, bo, minch, clyde } = Harbor()
  (solway, forth) = (lead.send(Server.areas.add("Solway")), lead.send(Server.areas.add("Forth")))
  _ = add_boat(bo, "Skua", "Ivor", [(solway, 20.0)])
  add_confirmed_boat(lead, ann, "Dab", "Ivor", [(solway, 20.0)])
  _ = add_boat(ann, "Gull", "Una", [(forth, 20.0)])
  for owner in ["Wyn", "Zoe"] {
    _ = add_boat(bo, "Shag", owner, [(minch, 20.0), (clyde, 20.0)])
    record_answer(bo, owner, :agreed)
  }

  _ = worlds.secretly_either(
    owner: ann,
    outsiders: [bo, anonymous()],
    () => place_boats(ann, minch, clyde, given),
    () => place_boats(ann, clyde, minch, given),
  )
}

// Bo may record Ivor's answer. That has to count in every area, and so moves a count on the board.
const recording: [Str] = ["POST /_calls/answers/record"]

test "a liaison can't tell where a colleague's boat of a shared owner fished" with scenarios {
  set_time_limit(5m)
  two_worlds.run(play, worlds => hide_areas(edit worlds, [:agreed, :withdrawn]), except: recording)
}

// While Ivor counts, or might, a second boat of his in an area does less to it than a first.
test "the board doesn't show where a colleague's boat fishes while its shared owner counts"
    with scenarios {
  set_time_limit(5m)
  answer = each(Answer.undecided, :agreed)
  two_worlds.run(
    play,
    worlds => hide_areas(edit worlds, [answer]),
    except: recording + entering_boats,
  )
}

// ## Releases

test "a liaison can't tell what was published, or whether anything was" with scenarios {
  set_time_limit(5m)
  is_other_published = each(true, false)
  two_worlds.run(play, worlds => {
    study = three_areas()
    Harbor { lead, ann, clyde, minch, .. } = study
    moray = area_id_of(lead, "Moray")
    first = Seen.of(study.choose([[minch]]))
    other = Seen.of(study.choose(if is_other_published { [[clyde, moray]] } else { [] }))
    _ = worlds.secretly_either(
      owner: lead,
      outsiders: [ann, anonymous()],
      () => lead.post_call(Server.releases.publish(first, "Spring")),
      () => lead.post_call(Server.releases.publish(other, "Summer")),
    )
    _ = ann.post_call(Server.releases.publish(first, "Mine"))
  })
}

test "a liaison can't tell whether a line was repeated" with scenarios {
  set_time_limit(5m)
  two_worlds.run(play, worlds => {
    study = after_spring()
    Harbor { lead, ann, clyde, minch, .. } = study
    moray = area_id_of(lead, "Moray")
    repeat = Seen.of(List.filled(1, study.choose_repeat([minch])))
    other = Seen.of(study.choose([[clyde, moray]]))
    _ = worlds.secretly_either(
      owner: lead,
      outsiders: [ann, anonymous()],
      () => lead.post_call(Server.releases.publish(repeat, "Summer")),
      () => lead.post_call(Server.releases.publish(other, "Summer")),
    )
    _ = ann.post_call(Server.releases.publish(repeat, "Mine"))
  })
}

// This is called for each of two liaisons, on one server.
fn set_up_users(name: Str) -> Customer {
  ((liaison, _), (signed_out, _), lead) = (invited(name), invited("old-{name}"), signed_in("lead"))
  expect signed_out.post("/_calls/sign_out", "").status() == 204
  (leaver, leaver_id) = invited("left-{name}", :lead)
  recruit(liaison, name, lead.send(Server.areas.add("{name}'s area")))
  Customer {
    people: [liaison],
    staff: [copy lead],
    staff_only: [
      "/_calls/people/*", "/_calls/limits/set", "/_calls/history/everything",
      "/_calls/areas/rename", "/_calls/areas/remove", "/_calls/boats/hand_over",
      "/_calls/owners/rename", "/_calls/owners/merge", "/_calls/waiting/*", "/_calls/drafts/*",
      "/_calls/releases/*", "/releases/*",
    ],
    refused: [(signed_out, "/_calls/account/me")],
    leavers: [(leaver, lead.new_call(Server.people.set_disabled(leaver_id, true)))],
  }
}

// Gives a liaison an owner who has given every kind of answer, and two more who are worth asking.
fn recruit(liaison: TestClient, name: Str, area_id: Text) {
  for number in 1..=3 {
    _ = add_boat(liaison, "{name}'s boat", "{name} {number}", [(area_id, 10.0)])
  }

  owner: Text = "{name} 1"
  _ = liaison.send(Server.boats.add(boat_details("{name}'s spare", owner, [(area_id, 5.0)]), false))
  for answer in [Answer.declined, :agreed, :withdrawn, :undecided, :agreed] {
    record_answer(liaison, owner, answer)
  }

  owner_id = standing(liaison, owner).owner_id
  _ = liaison.send(Server.boats.owned_by(owner_id))
  _ = liaison.send(Server.history.answers_of(owner_id))
  _ = liaison.send(Server.asks.one(standing(liaison, "{name} 2").owner_id))
}
