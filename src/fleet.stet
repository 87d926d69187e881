// Reads every liaison's boats and answers, since an area's result depends on them all. It doesn't
// ask who the user is, so main.stet lets it be reached only through the functions that it lists.
part fleet_lemmas

import server/private_rows
import ../share/consent { Answer }
import ./account
import ./on_record
import ./records
import ./state { State }
import ./survey { Landing }

pub fn landings_in(db: State, area_id: Str) -> List<Landing> {
  claim are_on_record(result, db, area_id)

  boat_ids = boats_in(db, area_id)
  landings = boat_ids.map(id => landing_of(db, id, area_id))
  prove every id: Text {
    landed_by(id, landings) == on_record.catch_of(db, area_id, id)
  } by {
    adds_up_the_saved_boats(landings, boat_ids.map(it => saved_boat(db, it)), db, area_id, id)
  }

  landings
}

// Returns a boat's name, if it waits and its owner has agreed.
pub fn waiting_participant(db: State, boat_id: Str) -> Text? {
  claim (result is not none)
    == (db.boats.row(boat_id) is some(stored)
      and records.inside(stored).is_waiting
      and on_record.answer(db, records.inside(stored).owner_id) is :agreed)

  try db.boats.read(boat_id, stored => {
    boat = stored.read(private_rows.read_as(stored.owner)) else never
    if not boat.is_waiting or answer_of(db, boat.owner_id) is not :agreed { return none }
    some(Text(boat.name))
  })
}

// Returns the names of the liaisons who have a confirmed boat here of an owner who `is_wanted`.
pub fn liaisons_of(db: State, area_id: Str, is_wanted: fn(Str) -> Bool) -> List<Text> {
  boat_ids = boats_in(db, area_id).filter(id => is_wanted(landing_of(db, id, area_id).owner_id))
  account.names_of(db, boat_ids.filter_map(id => confirmed_liaison_of(db, id)))
}

fn confirmed_liaison_of(db: State, boat_id: Str) -> Text? {
  try db.boats.read(boat_id, stored => {
    boat = stored.read(private_rows.read_as(stored.owner)) else never
    if boat.is_waiting { none } else { some(Text(stored.owner)) }
  })
}

// Returns the ids of the boats that fish here.
fn boats_in(db: State, area_id: Str) -> List<Text> {
  claim every id in result { db.boats.has(id) }
  claim is_permutation(result.map(id => saved_boat(db, id)), on_record.boats(db, area_id))

  ids = db.boats.all_with_key(it => it.area, area_id).keys()
  proof index_finds_the_saved_boats(ids, db, area_id)
  ids
}

// This doesn't copy the boat. A copy for each of its areas would cost the square of their number.
fn landing_of(db: State, boat_id: Str, area_id: Str) -> Landing {
  claim db.boats.has(boat_id) and result.owner_id == saved_boat(db, boat_id).owner_id
  claim saved_boat(db, boat_id).catches.get(area_id) == result.tonnes
  claim result.answer == on_record.answer(db, result.owner_id)

  landing = db.boats.read(boat_id, stored => {
    boat = stored.read(private_rows.read_as(stored.owner)) else never
    Landing {
      owner_id: boat.owner_id,
      answer: answer_of(db, boat.owner_id),
      tonnes: boat.catches.get(area_id) else panic("the index found it by this area"),
    }
  })

  landing else panic("the index found this boat")
}

fn answer_of(db: State, owner_id: Str) -> Answer {
  claim result == on_record.answer(db, owner_id)

  stored = db.replies.get(owner_id) else return :undecided
  (stored.read(private_rows.read_as(stored.owner)) else never).answer
}
