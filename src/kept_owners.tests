// What a merge leaves with the owner who is kept, long after it.
import calls
import tasks
import test_tabs { BrowserTab, css }
import server/scenarios { TestClient, kill, start }
import ../share/consent { Answer }
import ./boats
import ./harbor {
  Harbor, add_boat, boat_id_of, change_boat, confirm_boat, merge_owners, record_answer, remove_boat,
  rename_owner, standing,
}
import ./history
import ./main { play }
import ./owners
import ./reports
import ./three_areas { three_areas }

with scenarios

test "an owner whose answers came by a merge outlasts their last boat" {
  play(() => {
    study = three_areas()
    Harbor { lead, ann, minch, .. } = study
    expect study.rows(study.publish("Spring", [[minch]]))[0] == "Minch,3,30.0"
    for answer in [Answer.withdrawn, :undecided] { record_answer(ann, "Wyn", answer) }
    _ = add_boat(ann, "Dab", "Wyn Jones", [(minch, 1.0)])
    merge_owners(lead, "Wyn", "Wyn Jones")
    kept_id = standing(ann, "Wyn Jones").owner_id
    for boat in ann.send(Server.boats.owned_by(kept_id)) { remove_boat(ann, boat.id) }
    expect lead.send(Server.owners.all_names()).has("Wyn Jones")
    expect lead.send(Server.history.answers_of(kept_id)).map(entry => entry.summary)
      == ["Wyn is undecided again", "Wyn withdrew", "Wyn agreed"]

    _ = add_boat(lead, "Gull", "Wyn Jones", [(minch, 10.0)])
    record_answer(lead, "Wyn Jones", :agreed)
    study.join("Lin", [(minch, 7.0)])
    expect study.blocks([minch]) == ["Spring (Lin)"]
  })
}

// ## Merged names

// Northern Star Ltd has been merged into Ivor, and Wyn has withdrawn.
fn after_a_merge() -> Harbor {
  study = three_areas()
  study.join("Northern Star Ltd", [(study.minch, 4.0)])
  merge_owners(study.lead, "Northern Star Ltd", "Ivor")
  record_answer(study.ann, "Wyn", :withdrawn)
  kill()
  start([])
  study
}

// Enters a boat, saying that its owner is new, and returns whose it was saved as.
fn saved_owner(user: TestClient, typed: Str, area_id: Text) -> Text {
  user.send(Server.boats.one(add_boat(user, "Skua", typed, [(area_id, 8.0)]))).details.owner
}

test "a boat that's entered under a merged name is the kept owner's, and waits" {
  play(() => {
    study = after_a_merge()
    Harbor { lead, bo, minch, .. } = study
    listed = lead.send(Server.owners.all_names())
    expect saved_owner(bo, "northern star ltd", minch) == "Ivor"
    expect lead.send(Server.owners.all_names()) == listed
    expect bo.send(Server.boats.list()).map(row => row.is_waiting) == [true]
    expect bo.send(Server.owners.one(standing(lead, "Ivor").owner_id)) fails e
      and e.kind is :not_found
    expect study.figures([minch]) == "Minch: 2, 32 t, 68.8%"
    expect not lead.send(Server.reports.one(minch)).passes
  })
}

test "a merged name follows its owner through a rename and a merge, and only they can take it" {
  play(() => {
    Harbor { lead, bo, minch, .. } = after_a_merge()
    rename_owner(lead, "Ivor", "Ivor MacLeod")
    merge_owners(lead, "Ivor MacLeod", "Zoe")
    for typed in ["Northern Star Ltd", "Ivor MacLeod"] {
      expect saved_owner(bo, typed, minch) == "Zoe"
    }

    expect saved_owner(bo, "Northern Star Ltd, Oban", minch) == "Northern Star Ltd, Oban"
    expect rename_owner(lead, "Una", "Northern Star Ltd") fails e
      and e.message.starts_with("Northern Star Ltd was merged into Zoe")
    rename_owner(lead, "Zoe", "Northern Star Ltd")
    rename_owner(lead, "Northern Star Ltd", "Zara")
    expect saved_owner(bo, "Northern Star Ltd", minch) == "Zara"
  })
}

test "a merged name outlasts two merges and a rename, but the name that was corrected is free" {
  play(() => {
    Harbor { lead, ann, bo, minch, .. } = three_areas()
    merge_owners(lead, "Zoe", "Una")
    merge_owners(lead, "Una", "Wyn")
    rename_owner(lead, "Wyn", "Wyn Jones")
    id = boat_id_of(ann, "Zoe's boat")
    change_boat(ann, id, boat => { boat.owner = "una" })
    changed = ann.send(Server.boats.one(id))
    expect changed.details.owner == "Wyn Jones" and not changed.is_waiting
    entries = ann.send(Server.history.answers_of(standing(ann, "Wyn Jones").owner_id))
    expect entries.map(entry => entry.summary) == ["Wyn agreed", "Una agreed", "Zoe agreed"]

    expect saved_owner(bo, "Wyn", minch) == "Wyn" and standing(bo, "Wyn").answer is :undecided
    expect bo.send(Server.boats.list()).map(row => row.is_waiting) == [false]
  })
}

test "a merged name still means a kept owner whose boats have all gone to someone else" {
  play(() => {
    study = three_areas()
    Harbor { lead, ann, minch, .. } = study
    _ = study.publish("Spring", [[minch]])
    record_answer(ann, "Una", :undecided)
    _ = add_boat(ann, "Una Ltd's boat", "Una Ltd", [(minch, 1.0)])
    merge_owners(lead, "Una", "Una Ltd")
    moved = ann.send(Server.boats.owned_by(standing(ann, "Una Ltd").owner_id))
    for name in ["Una's boat", "Una Ltd's boat"] {
      change_boat(ann, boat_id_of(ann, name), boat => { boat.owner = "Zoe" })
    }

    for boat in moved { remove_boat(ann, boat.id) }
    expect lead.send(Server.owners.all_names()).has("Una Ltd")

    dab = ann.send(Server.boats.one(add_boat(ann, "Dab", "Una", [(minch, 10.0)])))
    expect dab.details.owner == "Una Ltd" and dab.is_waiting
    confirm_boat(lead, dab.id)
    record_answer(lead, "Una Ltd", :agreed)
    study.join("Lin", [(minch, 7.0)])
    expect study.blocks([minch]) == ["Spring (Lin)"]
  })
}

fn form_for(user: TestClient, typed: Str) -> BrowserTab {
  tab = user.open_tab("/boats/new")
  tab.type("Owner", typed)
  tab
}

test "the boat form says whose a merged name is, and whether the boat will wait" with test_tabs {
  play(() => {
    Harbor { ann, bo, .. } = after_a_merge()
    for (user, will_wait) in [(ann, false), (bo, true)] {
      tab = form_for(user, "northern star ltd")
      expect tab.has_text(css("form"), "This boat will count as Ivor's")
      expect tab.has_text(css("form"), "You don't look after Ivor, so this boat will wait")
        == will_wait
      expect not tab.is_visible("This is a new owner")
      tab.close()
    }
  })
}

test "the boat form suggests a merged name, and picking it enters the kept owner" with test_tabs {
  play(() => {
    tab = form_for(after_a_merge().bo, "Northern Star Limited")
    expect tab.has_text(css(".new-owner"), "Could it be Northern Star Ltd?")
    tab.type("Owner", "star")
    expect tab.texts(css("[role=option]")) == ["Northern Star Ltd (now Ivor)"]
    tab.click(css("[role=option]"))
    expect tab.value("Owner") == "Ivor"
  })
}

test "a boat that's entered while its owner is being merged is the kept owner's either way" {
  play(() => {
    Harbor { lead, bo, minch, .. } = three_areas()
    simulate(only: [], () => {
      _ = tasks.map_index(2, i => if i == 0 {
        merge_owners(lead, "Una", "Ivor")
      } else {
        _ = saved_owner(bo, "Una", minch)
      })

      expect bo.send(Server.boats.list()).map(row => row.owner) == ["Ivor"]
      expect not lead.send(Server.owners.all_names()).has("Una")
    })
  })
}

// ## Any order of entering, renaming, merging and removing

type Label = ivor | una | wyn | yves | zoe
type Position = Int where 0 <= it < 5

type Step =
  | enter(Label)
  | rename(Position, Label)
  | merge(Position, Position)
  | lose_boats(Position)
  | crash

type Steps = List<Step> where it.size <= 12

// `merged` has the names that others had when they were merged into this owner, directly or not.
data ModelOwner { label: Label, merged: List<Label> = [] }

fn meant_by(listed: [ModelOwner], label: Label) -> Int? {
  listed.find_where(owner => owner.label == label or owner.merged.has(label))
}

fn take_step(edit listed: List<ModelOwner>, team: Harbor, step: Step) {
  lead = team.lead
  match step {
    :enter(label) => {
      if meant_by(listed, label) is none { listed.push(ModelOwner { label }) }
      expected = listed[meant_by(listed, label) else panic("they're listed now")].label
      expect saved_owner(lead, label.name, team.minch) == expected.name
    }
    :rename(at, label) => if at < listed.size {
      if meant_by(listed, label) is some(other) and other != at {
        expect rename_owner(lead, listed[at].label.name, label.name) fails e and e.kind is :invalid
      } else {
        rename_owner(lead, listed[at].label.name, label.name)
        listed[at].label = label
      }
    }
    :merge(extra, kept) => if extra != kept and max(extra, kept) < listed.size {
      ModelOwner { label, merged } = copy listed[extra]
      merge_owners(lead, label.name, listed[kept].label.name)
      listed[kept].merged.append(merged + [label])
      _ = listed.remove(extra)
    }
    :lose_boats(at) => if at < listed.size {
      owner_id = standing(lead, listed[at].label.name).owner_id
      for boat in lead.send(Server.boats.owned_by(owner_id)) { remove_boat(lead, boat.id) }
      if listed[at].merged.is_empty() { _ = listed.remove(at) }
    }
    :crash => {
      kill()
      start([])
    }
  }
}

// Each run starts with a merge, and ends by trying every name in the form and on the server.
test "a name means the owner who has it, or whom it was merged into, and nobody else" (steps: Steps)
    with test_tabs {
  set_time_limit(2m)
  play(() => {
    team = Harbor()
    var listed = List<ModelOwner>()
    for step in Label.all[..4].map(label => Step.enter(label)) + [Step.merge(3, 0)] + steps {
      take_step(edit listed, team, step)
      expect team.lead.send(Server.owners.all_names())
        == listed.map(owner => Text(owner.label.name)).sorted()
    }

    tab = team.bo.open_tab("/boats/new")
    for label in Label.all {
      tab.type("Owner", label.name)
      expect tab.has_text(
        css("form"),
        if meant_by(listed, label) is some(at) {
          "This boat will count as {listed[at].label.name}'s"
        } else {
          "This is a new owner"
        },
      )
    }

    tab.close()
    for label in Label.all { take_step(edit listed, team, :enter(label)) }
  })
}
