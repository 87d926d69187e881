import calls { Edit }
import server/scenarios { kill, start, wait }
import ./areas
import ./harbor {
  Harbor, add_boat, area_id_of, record_answer, remove_boat, rename_area, rename_owner, send_release,
  set_limits,
}
import ./main { play }
import ./people
import ./three_areas { three_areas }
import ./boats

with scenarios

test "a release is listed with its title, time, lead, limits and lines, and is in Activity" {
  play(() => {
    study = three_areas()
    Harbor { lead, clyde, minch, .. } = study
    moray = area_id_of(lead, "Moray")
    _ = study.publish(" Spring ", [[minch], [moray, clyde]])
    wait(1h)
    _ = study.publish("Summer", [[minch]])
    [summer, spring] = lead.send(Server.releases.list(none)).releases else panic("there are two")
    expect summer.title == "Summer" and spring.title == "Spring" and spring.lead_name == "Lead"
    expect spring.limits == Limits { min_owners: 3, max_share: 50 }
    expect spring.lines.map(line => "{line.name} {line.owner_count} {line.total}")
      == ["Clyde + Moray 3 25.0", "Minch 3 30.0"]

    entry = lead.send(Server.history.everything(none)).entries[1]
    expect entry.summary == "Spring was published" and entry.note == "Clyde + Moray, Minch"
    expect entry.by == "Lead" and entry.at == spring.at and summer.at >= spring.at + 1h
  })
}

test "a release stays as published, whatever happens to boats, answers, names or limits" {
  play(() => {
    study = three_areas()
    Harbor { lead, minch, .. } = study
    _ = study.publish("Spring", [[minch]])
    published = lead.send(Server.releases.list(none))
    study.set_catch("Wyn", minch, 11.0)
    record_answer(lead, "Kit", :agreed)
    rename_area(lead, "Minch", "North Minch")
    rename_owner(lead, "Una", "Oona")
    _ = lead.send(Server.people.set_my_name(Edit.of("Lead", "Dr Lead")))
    set_limits(lead, 5, 30)
    kill()
    start([])
    expect lead.send(Server.releases.list(none)) == published
  })
}

fn expect_nothing_published(study: Harbor) {
  expect study.lead.send(Server.releases.list(none)).releases.is_empty()
  entries = study.lead.send(Server.history.everything(none)).entries
  expect not entries.any(entry => entry.summary.contains("published"))
}

test "a release needs unblocked lines of listed areas, with no area twice" {
  play(() => {
    study = three_areas()
    Harbor { lead, clyde, minch, .. } = study
    moray = area_id_of(lead, "Moray")
    good = study.choose([[minch]])[0]
    bad: List<List<Choice>> = [
      [],
      study.choose([[minch], [clyde]]),
      study.choose([[clyde, moray], [clyde, minch]]),
      [good, good],
      [Choice { ..good, area_ids: [minch, minch] }],
      [Choice { ..good, area_ids: [minch, "gone"] }],
      [good, Choice { ..good, area_ids: [] }],
    ]

    for choices in bad {
      expect send_release(lead, "Spring", choices) fails e and e.kind is :invalid
    }

    expect_nothing_published(study)
  })
}

expect Title.of("é".repeat(80)) is not none and Title.of("a".repeat(81)) is none
expect Title.of("") is none and Title.of(" \u{a0}") is none

type Change = total | largest | owner_count | min_owners | max_share

test "nothing is published if a chosen line's figures or the limits have changed unseen" {
  change = each(Change.all)
  play(() => {
    study = three_areas()
    Harbor { lead, clyde, minch, .. } = study
    moray = area_id_of(lead, "Moray")
    groups: List<List<Text>> = [[minch], [clyde, moray]]
    choices = study.choose(groups)
    match change {
      :total => study.set_catch("Wyn", minch, 9.0)
      :largest => {
        study.set_catch("Wyn", minch, 11.0)
        study.set_catch("Una", minch, 9.0)
      }
      :owner_count => {
        study.set_catch("Wyn", minch, 9.0)
        study.join("Lin", [(minch, 1.0)])
      }
      :min_owners => set_limits(lead, 2, 50)
      :max_share => set_limits(lead, 3, 60)
    }

    expect send_release(lead, "Spring", choices) fails e and e.code == "changed_elsewhere"
    expect_nothing_published(study)
    _ = study.publish("Spring", groups)
  })
}

test "nothing is published if a chosen line has become blocked with the same figures" {
  play(() => {
    study = three_areas()
    choices = study.choose([[study.minch]])
    study.set_catch("Wyn", study.minch, 9.0)
    _ = add_boat(study.bo, "Skua", "Wyn", [(study.minch, 1.0)])
    expect study.choose([[study.minch]]) == choices
    expect send_release(study.lead, "Spring", choices) fails e and e.kind is :invalid
    expect_nothing_published(study)
  })
}

test "a new name, or a change to a line that wasn't chosen, doesn't stop a release" {
  play(() => {
    study = three_areas()
    choices = study.choose([[study.minch]])
    study.set_catch("Zoe", study.clyde, 9.0)
    rename_area(study.lead, "Minch", "North Minch")
    _ = send_release(study.lead, "Spring", choices)
  })
}

test "a published area can't be removed once no boat fishes it, but a withheld one can" {
  play(() => {
    study = three_areas()
    Harbor { lead, clyde, minch, .. } = study
    moray = area_id_of(lead, "Moray")
    _ = study.publish("Spring", [[clyde, moray]])
    for boat in lead.send(Server.boats.list()) { remove_boat(lead, boat.id) }
    expect lead.send(Server.areas.remove(Seen.of(areas.Area { id: moray, name: "Moray" }))) fails e
      and e.message == "Moray has been published, so it stays on the list."
    lead.send(Server.areas.remove(Seen.of(areas.Area { id: minch, name: "Minch" })))
    expect lead.send(Server.areas.list()).map(area => area.name) == ["Clyde", "Moray"]
  })
}

test "older releases are on later pages" {
  play(() => {
    study = three_areas()
    for number in 0..=page_size { _ = study.publish("No. {number}", [[study.minch]]) }
    first = study.lead.send(Server.releases.list(none))
    second = study.lead.send(Server.releases.list(first.next))
    expect first.releases.size == page_size and first.releases[0].title == "No. {page_size}"
    expect second.releases.map(release => release.title) == ["No. 0"] and second.next is none
  })
}
