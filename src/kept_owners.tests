// What a merge leaves with the owner who is kept, long after it.
import server/scenarios
import ../share/consent { Answer }
import ./boats
import ./harbor { add_boat, merge_owners, record_answer, remove_boat, standing }
import ./history
import ./main { play }
import ./owners
import ./three_areas { Study }

with scenarios

test "an owner whose answers came by a merge outlasts their last boat" {
  play(() => {
    study = Study()
    Study { lead, ann, minch, .. } = study
    expect study.rows(study.publish("Spring", [[minch]]))[0] == "Minch,3,30.0"
    for answer in [Answer.withdrawn, :undecided] { record_answer(ann, "Wyn", answer) }
    _ = add_boat(ann, "Dab", "Wyn Jones", [(minch, 1.0)])
    merge_owners(lead, "Wyn", "Wyn Jones")
    kept_id = standing(ann, "Wyn Jones").owner_id
    for boat in ann.send(Server.boats.owned_by(kept_id)) { remove_boat(ann, boat.id) }
    expect lead.send(Server.owners.all_names()).has("Wyn Jones")
    expect lead.send(Server.history.answers_of(kept_id)).map(entry => entry.summary)
      == ["Wyn is undecided again", "Wyn withdrew", "Wyn agreed"]

    _ = add_boat(lead, "Gull", "Wyn Jones", [(minch, 10.0)])
    record_answer(lead, "Wyn Jones", :agreed)
    study.join("Lin", [(minch, 7.0)])
    expect study.blocks([minch]) == ["Spring (Lin)"]
  })
}
