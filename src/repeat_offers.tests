// When a draft offers to repeat a blocked line's last figures.
import server/scenarios
import ./harbor {
  Harbor, add_boat, area_id_of, confirm_boat, merge_owners, record_answer, set_limits,
}
import ./main { play }
import ./three_areas { after_spring, publish_autumn }
import ./areas
import ../share/consent

with scenarios

const springs = "Spring: 3, 30 t"

test "a blocked line is offered the figures that it last had, and an unblocked one none" {
  play(() => {
    study = after_spring()
    Harbor { clyde, minch, .. } = study
    moray = area_id_of(study.lead, "Moray")
    expect study.blocks([minch]) == ["Spring (Lin)"] and study.offer([minch]) == [springs]
    expect study.offer([clyde, moray]).is_empty()
    _ = publish_autumn(study)
    expect study.blocks([minch]) == ["Autumn (Wyn)"]
    expect study.offer([minch]) == ["Autumn: 6, 44 t"]
  })
}

test "a line has no last figures unless just its areas have been published together" {
  play(() => {
    study = after_spring()
    Harbor { ann, clyde, minch, .. } = study
    moray = area_id_of(study.lead, "Moray")
    forth = ann.send(Server.areas.add("Forth"))
    _ = add_boat(ann, "Dab", "Zoe", [(forth, 2.0)])
    groups: List<List<Text>> = [[forth], [clyde], [minch, forth], [clyde, minch, moray]]
    for area_ids in groups {
      expect not study.blocks(area_ids).is_empty() and study.offer(area_ids).is_empty()
    }
  })
}

test "a line that fails the limits today is offered, if its last figures meet them" {
  play(() => {
    study = after_spring()
    study.set_catch("Wyn", study.minch, 90.0)
    expect study.blocks([study.minch])[0] == "limits ()" and study.offer([study.minch]) == [springs]
  })
}

test "a repeat needs each of its own participants to agree still" {
  play(() => {
    study = after_spring()
    Harbor { ann, minch, .. } = study
    for answer in [consent.Answer.withdrawn, :undecided, :declined] {
      record_answer(ann, "Una", answer)
      expect study.offer([minch]) == [springs, "no longer agree (Una)"]
    }

    record_answer(ann, "Una", :agreed)
    study.join("Mo", [(minch, 3.0)])
    record_answer(ann, "Mo", :withdrawn)
    expect study.offer([minch]) == [springs]
  })
}

test "a repeat has to meet today's limits, with merged owners counted as one" {
  play(() => {
    study = after_spring()
    Harbor { lead, minch, .. } = study
    for (min_owners, max_share) in [(4, 50), (3, 33)] {
      set_limits(lead, min_owners, max_share)
      expect study.offer([minch]) == [springs, "no longer passes"]
    }

    set_limits(lead, 3, 34)
    expect study.offer([minch]) == [springs]
    merge_owners(lead, "Una", "Wyn")
    for (min_owners, max_share) in [(3, 100), (2, 66)] {
      set_limits(lead, min_owners, max_share)
      expect study.offer([minch]) == [springs, "no longer passes"]
    }

    set_limits(lead, 2, 67)
    expect study.offer([minch]) == [springs]
    record_answer(lead, "Wyn", :withdrawn)
    expect study.offer([minch]) == [springs, "no longer agree (Wyn)"]
  })
}

test "a waiting boat stops a repeat if its owner has agreed" {
  owner = each("Ivor", "Lin")
  play(() => {
    study = after_spring()
    Harbor { lead, bo, minch, .. } = study
    skua = add_boat(bo, "Skua", owner, [(minch, 1.0)])
    _ = add_boat(bo, "Loon", "Kit", [(minch, 1.0)])
    expect study.offer([minch]) == [springs, "waiting (Skua)"]
    confirm_boat(lead, skua)
    expect study.offer([minch]) == [springs]
  })
}

test "a repeat has to be far enough from the line's other releases, as things stand today" {
  play(() => {
    study = after_spring()
    _ = publish_autumn(study)
    set_limits(study.lead, 4, 50)
    expect study.offer([study.minch]) == ["Autumn: 6, 44 t", "Spring (Lin, Mo, Nan)"]
    set_limits(study.lead, 3, 50)
    merge_owners(study.lead, "Mo", "Nan")
    expect study.offer([study.minch]) == ["Autumn: 6, 44 t", "Spring (Lin, Nan)"]
  })
}
