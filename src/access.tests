import server/access_test { Customer }
import server/scenarios { anonymous }
import server/two_worlds
import ./account { signed_in }
import ./main { play }
import ./people { invited }

// This finds each export by itself, and fails if a liaison can see or change what's another's, or
// use what's only for the lead.
test "each route keeps users apart" with scenarios {
  set_time_limit(5m)
  access_test.run(play, set_up_users, [
    :shared("/_calls/reset/*"),

    // The whole team shares the areas, and the names of the owners.
    :shared_reply("/_calls/areas/list /_calls/areas/add /_calls/owners/all_names"),
    :grants_access("/_calls/areas/add"),
    :shared_input("/_calls/boats/add /_calls/boats/update", "area_id"),
  ])
}

// This plays a scene twice, changing only a secret, and fails if any route then sends an outsider
// something different.
test "only the lead can tell what a liaison's email address is" with scenarios {
  set_time_limit(5m)
  two_worlds.run(play, worlds => {
    (lead, (bo, _)) = (signed_in("lead"), invited("bo"))
    _ = worlds.secretly_either(
      owner: lead,
      outsiders: [bo, anonymous()],
      () => lead.post_call(Server.people.invite("Ann", "ann@example.com", :liaison)),
      () => lead.post_call(Server.people.invite("Ann", "amy@example.com", :liaison)),
    )
  })
}

// This is called for each of two liaisons, on one server.
fn set_up_users(name: Str) -> Customer {
  ((liaison, _), (signed_out, _), lead) = (invited(name), invited("old-{name}"), signed_in("lead"))
  expect signed_out.post("/_calls/sign_out", "").status() == 204
  (leaver, leaver_id) = invited("left-{name}", :lead)
  Customer {
    people: [liaison],
    staff: [copy lead],
    staff_only: ["/_calls/people/*", "/_calls/limits/set"],
    refused: [(signed_out, "/_calls/account/me")],
    leavers: [(leaver, lead.new_call(Server.people.set_disabled(leaver_id, true)))],
  }
}
