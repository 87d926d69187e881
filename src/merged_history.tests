// However owners are merged, each answer stays in just one owner's history.
import calls { Seen }
import server/scenarios { kill, start }
import ./answers
import ./harbor { Harbor, add_boat, add_confirmed_boat, merge_owners, standing }
import ./history
import ./main { play }

type Owner = ivor | una | wyn | zoe
type Step = note(Owner) | merge(Owner, Owner) | crash
type Steps = List<Step> where it.size <= 10

// `holder` is the owner whose history should have it.
data Written { holder: Owner, summary: Text, note: Text }

// Ann has a boat of each owner's, and writes every entry. Bo has a boat of Ivor's.
test "a history has the entries of just those merged into its owner, newest first" (steps: Steps)
    with scenarios {
  set_time_limit(2m)
  play(() => {
    Harbor { lead, ann, bo, minch, .. } = Harbor()
    for owner in Owner.all { _ = add_boat(ann, "Tern", owner.name, [(minch, 1.0)]) }
    add_confirmed_boat(lead, bo, "Skua", "ivor", [(minch, 1.0)])
    var listed = Set.of(Owner.all), written = List<Written>(), bos_owner = Owner.ivor
    for number, step in Owner.all.map(owner => Step.note(owner)) + steps {
      match step {
        :note(owner) => if listed.has(owner) {
          note: Text = "Call {number}"
          _ = ann.send(Server.answers.record(Seen.of(standing(ann, owner.name)), :undecided, note))
          summary: Text = "{owner.name} is still down as undecided"
          written.push(Written { holder: owner, summary, note })
        }
        :merge(extra, kept) => if extra != kept and listed.has(extra) and listed.has(kept) {
          merge_owners(lead, extra.name, kept.name)
          _ = listed.swap_remove(extra)
          if bos_owner == extra { bos_owner = kept }
          for edit entry in written {
            if entry.holder == extra { entry.holder = kept }
          }
        }
        :crash => {
          kill()
          start([])
        }
      }
    }

    for owner in listed {
      query = Server.history.answers_of(standing(lead, owner.name).owner_id)
      expected = written.filter(it => it.holder == owner).reversed()
      for user in [copy lead, copy ann] {
        expect user.send(query).map(it => "{it.summary}: {it.note}")
          == expected.map(it => "{it.summary}: {it.note}")
      }

      expect bo.send(query).map(it => "{it.summary}: {it.note}")
        == expected.filter(_ => owner == bos_owner).map(it => "{it.summary}: ")
    }
  })
}
