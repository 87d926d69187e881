// A boat that a liaison enters for someone else's owner waits, and gives them no say over that
// owner.
import calls { Seen }
import server/scenarios
import ./answers
import ./harbor { Harbor, add_boat, just_passing, record_answer, remove_boat, standing }
import ./history
import ./main { play }
import ./owners
import ./reports

with scenarios

test "a made-up boat doesn't let a liaison overturn a withdrawal" {
  play(() => {
    Harbor { lead, ann, bo, minch, .. } = just_passing()
    record_answer(ann, "Una", :withdrawn)
    una = standing(ann, "Una")
    skua = add_boat(bo, "Skua", "Una", [(minch, 1.0)])
    expect bo.send(Server.answers.record(Seen.of(una), :agreed)) fails e and e.kind is :not_found
    expect bo.send(Server.owners.list()).is_empty()
    expect bo.send(Server.owners.one(una.owner_id)) fails e and e.kind is :not_found
    expect bo.send(Server.history.answers_of(una.owner_id)).is_empty()

    remove_boat(bo, skua)
    report = lead.send(Server.reports.one(minch))
    expect standing(ann, "Una").answer is :withdrawn
    expect not report.passes and report.owner_count == 2
  })
}
