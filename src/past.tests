// How earlier releases bear on a draft, and what's said of them later.
import calls
import tasks
import server/scenarios { kill, start }
import ./boats
import ./drafts
import ./harbor {
  Harbor, area_id_of, boat_id_of, change_boat, merge_owners, record_answer, remove_boat,
  rename_area, rename_owner, set_limits, standing,
}
import ./main { play }
import ./owners
import ./people { invited }
import ./releases
import ./three_areas { three_areas }
import ./reports

with scenarios

fn draft_names(study: Harbor) -> List<Text> {
  study.lead.send(Server.drafts.current([])).lines.map(line => "{line.name} {line.was_published}")
}

// Returns the lines of every release, newest first, with who no longer agrees.
fn published(study: Harbor) -> List<Text> {
  study.lead.send(Server.releases.list(none)).releases.flat_map(
    release => release.lines.map(
      line => "{line.name} {line.owner_count} {line.total} ({line.no_longer_agree.join(", ")})"
    )
  )
}

test "a published area appears again only in a line of the same areas, however it's renamed" {
  play(() => {
    study = three_areas()
    Harbor { lead, clyde, minch, .. } = study
    moray = area_id_of(lead, "Moray")
    _ = study.publish("Spring", [[minch]])
    expect study.blocks([clyde, minch]) == ["regrouped (Minch)"]
    study.expect_refusal(study.choose([[clyde, minch]]), "is blocked")
    rename_area(lead, "Minch", "North Minch")
    study.expect_refusal(study.choose([[clyde, minch]]), "is blocked")
    expect draft_names(study) == ["Clyde false", "Moray false", "North Minch true"]

    _ = study.publish("Summer", [[minch], [clyde, moray]])
    expect draft_names(study) == ["Clyde + Moray true", "North Minch true"]
    record_answer(lead, "Kit", :agreed)
    expect lead.send(Server.reports.one(clyde)).passes
    expect study.blocks([clyde]) == ["regrouped (Clyde)"]
    study.expect_refusal(study.choose([[clyde]]), "is blocked")
    expect study.blocks([clyde, moray]) == ["Summer (Kit)"]
  })
}

test "a line is blocked until its differences from every earlier release meet the limits" {
  play(() => {
    study = three_areas()
    Harbor { lead, ann, minch, .. } = study
    _ = study.publish("Spring", [[minch]])
    study.join("Lin", [(minch, 7.0)])
    expect lead.send(Server.reports.one(minch)).passes and study.blocks([minch]) == ["Spring (Lin)"]
    kill()
    start([])
    expect study.blocks([minch]) == ["Spring (Lin)"]
    study.expect_refusal(study.choose([[minch]]), "is blocked")

    study.join("Mo", [(minch, 3.0)])
    study.join("Nan", [(minch, 2.0)])
    expect study.blocks([minch]) == ["Spring (Lin, Mo, Nan)"]
    study.set_catch("Nan", minch, 4.0)
    summer = study.publish("Summer", [[minch]])
    expect study.rows(summer)[0] == "Minch,6,44.0"
    expect published(study) == ["Minch 6 44.0 ()", "Minch 3 30.0 ()"]

    for owner in ["Lin", "Mo", "Nan"] { record_answer(ann, owner, :withdrawn) }
    study.set_catch("Wyn", minch, 11.0)
    expect study.blocks([minch]) == ["Spring (Wyn)"] and study.rows(summer)[0] == "Minch,6,44.0"
    expect published(study) == ["Minch 6 44.0 (Lin, Mo, Nan)", "Minch 3 30.0 ()"]
    study.set_catch("Wyn", minch, 10.0)
    expect study.blocks([minch]).is_empty()
  })
}

test "differences count up or down, against today's limits, and each release that's close is named" {
  play(() => {
    study = three_areas()
    minch = study.minch
    for title in ["Spring", "Again"] { _ = study.publish(title, [[minch]]) }
    study.set_catch("Una", minch, 12.0)
    study.set_catch("Wyn", minch, 8.0)
    expect study.blocks([minch]) == ["Spring (Una, Wyn)", "Again (Una, Wyn)"]
    set_limits(study.lead, 2, 50)
    expect study.blocks([minch]).is_empty()
  })
}

// Spring has the Minch with Ivor under two names.
fn with_a_double() -> Harbor {
  study = three_areas()
  study.join("I. MacLeod", [(study.minch, 5.0)])
  _ = study.publish("Spring", [[study.minch]])
  study
}

test "owners who have since been merged count as one, under their current name" {
  play(() => {
    study = with_a_double()
    Harbor { lead, minch, .. } = study
    merge_owners(lead, "I. MacLeod", "Ivor")
    expect study.figures([minch]) == "Minch: 3, 35 t, 42.9%" and study.blocks([minch]).is_empty()
    expect published(study) == ["Minch 4 35.0 ()"]

    merge_owners(lead, "Ivor", "Zoe")
    rename_owner(lead, "Zoe", "Zara")
    expect study.blocks([minch]).is_empty() and published(study) == ["Minch 4 35.0 ()"]
    record_answer(lead, "Zara", :withdrawn)
    expect study.blocks([minch]) == ["limits ()", "Spring (Zara)"]
    expect published(study) == ["Minch 4 35.0 (Zara)"]
  })
}

test "giving a boat to another owner is no merge" {
  play(() => {
    study = with_a_double()
    change_boat(study.ann, boat_id_of(study.ann, "I. MacLeod's boat"), boat => {
      boat.owner = "Ivor"
    })

    expect study.blocks([study.minch]) == ["Spring (I. MacLeod, Ivor)"]
    expect published(study) == ["Minch 4 35.0 ()"]
  })
}

test "a participant goes by the kept owner's name, even once that owner has no boats" {
  play(() => {
    study = with_a_double()
    Harbor { lead, minch, .. } = study
    record_answer(lead, "I. MacLeod", :undecided)
    merge_owners(lead, "I. MacLeod", "Kit")
    for boat in lead.send(Server.boats.owned_by(standing(lead, "Kit").owner_id)) {
      remove_boat(lead, boat.id)
    }

    expect lead.send(Server.owners.all_names()).has("Kit")
    expect study.blocks([minch]) == ["Spring (Kit)"]
    expect published(study) == ["Minch 4 35.0 (Kit)"]
  })
}

test "a participant whose kept owner is missing from older data is named as they were published" {
  var db = State {}, published_names = Map<Text, Text>()
  db.owners.insert("una", records.OwnerListing { name: "Oona" })
  published_names["una"] = "Una"
  published_names["kit"] = "I. MacLeod"
  earlier = Past { lines: [], positions: Map(), successors: Successors([]), published_names }
  expect earlier.names_of(db, ["una", "kit"]) == ["I. MacLeod", "Oona"]
}

test "of two leads who publish an area in different lines at once, just one succeeds" {
  play(() => {
    study = three_areas()
    leads = [copy study.lead, invited("Cy", :lead).0]
    choices = [study.choose([[study.minch]]), study.choose([[study.clyde, study.minch]])]
    simulate(only: [], () => {
      replies = tasks.map_index(2, i => {
        leads[i].post_call(Server.releases.publish(calls.Seen.of(choices[i]), "Spring"))
      })

      expect replies.map(reply => reply.status() / 100).sorted() == [2, 4]
      expect published(study)
        == [if replies[0].status() < 300 { "Minch 3 30.0 ()" } else { "Clyde + Minch 4 44.0 ()" }]
    })
  })
}
