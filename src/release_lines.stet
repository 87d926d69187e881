// How a line of a release stands today, with its areas counted as one.
import server/backend { Staff }
import ../share/disclosure { Tonnes }
import ./fleet { are_on_record, landed_by }
import ./on_record
import ./publishable
import ./records
import ./state { State }
import ./survey { Landing, Survey }

pub data BoatName { key id: Text, name: Text }

// Returns how these areas stand as one, and its participants' boats that wait there. It has
// everyone's catches, so only a lead can ask.
pub fn line_for(db: State, _: Staff, line: [Text]) -> (Survey, List<BoatName>) {
  claim result.0.limits == db.limits and publishable.are_catches_in(result.0.agreed, db, line)
  claim result.1.is_empty() == not publishable.has_waiting_participant(db, line)

  (survey_of_line(db, line), waiting_in(db, line))
}

fn survey_of_line(db: State, line: [Text]) -> Survey {
  claim result.limits == db.limits and publishable.are_catches_in(result.agreed, db, line)

  var landings = List<Landing>()
  for done, area_id in line {
    invariant are_on_record_for_line(landings, db, line[..done])

    more = fleet.landings_in(db, area_id)
    proof one_more_area(landings, more, db, line, done)
    landings.append(more)
  }

  found = Survey(landings, db.limits)
  proof has_the_lines_participants(found.agreed, landings, db, line)
  found
}

fn waiting_in(db: State, line: [Text]) -> List<BoatName> {
  claim result.is_empty() == not publishable.has_waiting_participant(db, line)

  var boat_ids = Set<Text>()
  for done, area_id in line {
    invariant every id: Text {
      boat_ids.has(id)
        == (db.boats.row(id) is some(stored)
          and any i in 0..done { records.inside(stored).catches.has(line[i]) })
    }

    boat_ids.extend(db.boats.all_with_key(it => it.area, area_id).keys())
  }

  boat_ids.keys().filter_map(id => {
    some(BoatName { id, name: try fleet.waiting_participant(db, id) })
  })
}

// ## Lemmas, which only guide the proofs above

spec fn are_on_record_for_line(landings: [Landing], db: State, line: [Text]) -> Bool {
  (every id: Text {
    landings.any(it => it.owner_id == id)
      == any area_id in line { on_record.fishes(db, area_id, id) }
  })
    and (every it in landings { it.answer == on_record.answer(db, it.owner_id) })
    and every id: Text {
      landed_by(id, landings) == line.sum(area_id => on_record.catch_of(db, area_id, id))
    }
}

proof fn one_more_area(landings: [Landing], more: [Landing], db: State, line: [Text], at: Int) {
  require 0 <= at < line.size and are_on_record_for_line(landings, db, line[..at])
  require are_on_record(more, db, line[at])
  claim are_on_record_for_line(landings + more, db, line[..at + 1])

  prove every id: Text {
    landed_by(id, landings + more) == landed_by(id, landings) + landed_by(id, more)
  }
}

proof fn has_the_lines_participants(
  totals: Map<Text, Tonnes>,
  landings: [Landing],
  db: State,
  line: [Text],
) {
  require are_on_record_for_line(landings, db, line)
    and survey.is_added_up(totals, landings, :agreed)
  claim publishable.are_catches_in(totals, db, line)

  prove every id: Text {
    if on_record.answer(db, id) is :agreed {
      survey.catch_of(id, landings, :agreed) == landed_by(id, landings)
    }
  }
}
