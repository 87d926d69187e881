// Publishing a blocked line's last figures again.
import calls { Seen }
import tasks
import server/scenarios { kill, start }
import ./harbor {
  Harbor, add_boat, area_id_of, merge_owners, record_answer, rename_area, send_release, set_limits,
  standing,
}
import ./main { play }
import ./releases { Choice }
import ./three_areas { after_spring, publish_autumn, three_areas }
import ./history
import ./drafts
import ./areas
import ./answers

with scenarios

// Returns the lines of the newest release.
fn newest(study: Harbor) -> List<Text> {
  study.lead.send(Server.releases.list(none)).releases[0].lines
    .map(line => "{line.name} {line.owner_count} {line.total} ({line.repeated_from else "new"})")
}

const has_changed = "have changed since you ticked"

test "a repeat goes out beside new figures, is marked, and is for a lead alone" {
  play(() => {
    study = after_spring()
    Harbor { lead, ann, clyde, minch, .. } = study
    moray = area_id_of(lead, "Moray")
    choices: List<Choice> = [study.choose_repeat([minch]), study.choose([[clyde, moray]])[0]]
    expect send_release(ann, "Summer", choices) fails e and e.kind is :forbidden
    _ = send_release(lead, "Summer", choices)
    expect newest(study) == ["Clyde + Moray 3 25.0 (new)", "Minch 3 30.0 (Spring)"]
    expect lead.send(Server.history.everything(none)).entries[0].note
      == "Clyde + Moray, Minch (repeated from Spring)"
  })
}

test "a repeat leaves the draft as it was, and a repeat of it names the original" {
  play(() => {
    study = after_spring()
    Harbor { lead, minch, .. } = study
    draft = lead.send(Server.drafts.current([]))
    _ = study.repeat("Summer", [minch])
    expect lead.send(Server.drafts.current([])) == draft

    rename_area(lead, "Minch", "North Minch")
    kill()
    start([])
    expect study.blocks([minch]) == ["Spring (Lin)"]
    _ = study.repeat("Autumn", [minch])
    expect newest(study) == ["North Minch 3 30.0 (Spring)"]
  })
}

test "a repeated line can go out with new figures, and then it's those that are repeated" {
  play(() => {
    study = after_spring()
    _ = study.repeat("Summer", [study.minch])
    _ = publish_autumn(study)
    expect newest(study) == ["Minch 6 44.0 (new)"]
    _ = study.repeat("Winter", [study.minch])
    expect newest(study) == ["Minch 6 44.0 (Autumn)"]
  })
}

test "a repeat of several areas has their names in today's order" {
  play(() => {
    study = after_spring()
    Harbor { lead, clyde, .. } = study
    moray = area_id_of(lead, "Moray")
    study.set_catch("Zoe", clyde, 7.0)
    rename_area(lead, "Clyde", "Upper Clyde")
    _ = study.repeat("Summer", [clyde, moray])
    expect newest(study) == ["Moray + Upper Clyde 3 25.0 (Spring)"]
  })
}

test "a repeat keeps its number of owners after a merge, and says who withdraws later" {
  play(() => {
    study = three_areas()
    Harbor { lead, minch, .. } = study
    study.join("I. MacLeod", [(minch, 5.0)])
    _ = study.publish("Spring", [[minch]])
    merge_owners(lead, "I. MacLeod", "Ivor")
    study.join("Lin", [(minch, 7.0)])
    _ = study.repeat("Summer", [minch])
    for owner in ["Ivor", "Lin"] { record_answer(lead, owner, :withdrawn) }
    expect newest(study) == ["Minch 4 35.0 (Spring)"]
    expect lead.send(Server.releases.list(none)).releases[0].lines[0].no_longer_agree == ["Ivor"]
  })
}

test "a repeat is refused if other figures have come to be on offer" {
  play(() => {
    study = after_spring()
    moray = area_id_of(study.lead, "Moray")
    choices: List<Choice> = [
      study.choose_repeat([study.minch]),
      study.choose([[study.clyde, moray]])[0],
    ]
    _ = publish_autumn(study)
    study.expect_refusal(choices, has_changed)
  })
}

test "a repeat is refused if its source or the limits have changed, but today's catches may" {
  play(() => {
    study = after_spring()
    Harbor { lead, minch, .. } = study
    springs = study.choose_repeat([minch])
    record_answer(lead, "Lin", :withdrawn)
    _ = study.publish("Summer", [[minch]])
    record_answer(lead, "Lin", :agreed)
    study.expect_refusal([springs], has_changed)

    summers = study.choose_repeat([minch])
    expect summers.tally == springs.tally
    set_limits(lead, 2, 50)
    study.expect_refusal([summers], has_changed)
    set_limits(lead, 3, 50)
    study.set_catch("Lin", minch, 8.0)
    _ = send_release(lead, "Autumn", [summers])
    expect newest(study) == ["Minch 3 30.0 (Summer)"]
  })
}

type Setback = withdrawal | merge | waiting_boat | unblocking

test "a repeat is refused if it's no longer on offer" {
  setback = each(Setback.all)
  play(() => {
    study = after_spring()
    Harbor { lead, bo, minch, .. } = study
    choice = study.choose_repeat([minch])
    match setback {
      :withdrawal => record_answer(lead, "Una", :withdrawn)
      :merge => merge_owners(lead, "Una", "Wyn")
      :waiting_boat => _ = add_boat(bo, "Skua", "Una", [(minch, 1.0)])
      :unblocking => record_answer(lead, "Lin", :withdrawn)
    }

    study.expect_refusal([choice], "Minch can't be repeated")
  })
}

test "a request can't pass off a repeat as new, or make one up" {
  play(() => {
    study = after_spring()
    Harbor { ann, clyde, minch, .. } = study
    forth = ann.send(Server.areas.add("Forth"))
    _ = add_boat(ann, "Dab", "Zoe", [(forth, 2.0)])
    good = study.choose_repeat([minch])
    study.expect_refusal([Choice { ..good, repeated_from: none }], "Minch is blocked")
    study.expect_refusal([Choice { ..good, tally: study.line([minch]).tally }], has_changed)
    groups: List<List<Text>> = [[forth], [clyde], [minch, forth]]
    for choice in study.choose(groups) {
      study.expect_refusal([Choice { ..choice, repeated_from: "Spring" }], "can't be repeated")
    }
  })
}

test "a repeat that races a withdrawal goes out only if it comes first" {
  play(() => {
    study = after_spring()
    Harbor { lead, ann, minch, .. } = study
    choices: List<Choice> = [study.choose_repeat([minch])]
    una = standing(ann, "Una")
    simulate(only: [], () => {
      statuses = tasks.map_index(2, i => if i == 0 {
        lead.post_call(Server.releases.publish(Seen.of(choices), "Summer")).status() / 100
      } else {
        ann.post_call(Server.answers.record(Seen.of(una), :withdrawn)).status() / 100
      })

      [last, previous, ..] =
        lead.send(Server.history.everything(none)).entries else panic("it has more")
      expect last.summary == "Una withdrew"
      expect statuses == [if previous.summary == "Summer was published" { 2 } else { 4 }, 2]
    })
  })
}
