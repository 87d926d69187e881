// The boats that wait for a lead, who decides whether their liaison may answer for their owner.
import calls { Seen }
import fields
import server/backend { Staff, Tx, User }
import ./access { OpenBoat }
import ./account
import ./boats { BoatRow }
import ./history
import ./records { Boat }
import ./state { State }

// The ids are here so that a lead confirms the owner and the liaison whom they saw, and no
// namesake.
pub data WaitingBoat { boat: BoatRow, owner_id: Text, liaison_id: Text, looked_after_by: Text }

pub WaitingBoat is fields.Fields

export query count(_: Staff, db: State) -> Int { db.boats.all_by(it => it.waiting).count() }

export query list(lead: Staff, db: State) -> List<WaitingBoat> {
  ids = db.boats.all_by(it => it.waiting).keys()
  ids.map(id => shown(db, access.boat(db, User.of_staff(lead), id)))
}

export mutation confirm(lead: Staff, edit db: State, edit tx: Tx, seen: Seen<WaitingBoat>) {
  boat = access.boat(db, User.of_staff(lead), seen.value.boat.id)
  current = shown(db, boat)
  seen.check_unchanged(current)
  if not boat.record.is_waiting { fail calls.invalid("That boat is already confirmed.") }
  confirmed = Boat { ..boat.record, is_waiting: false }
  _ = history.record(
    edit db,
    edit tx,
    :boat(boat.id),
    "{confirmed.name} was confirmed",
    "{current.boat.liaison} looks after {current.boat.owner}.",
    changed => boats.save(edit changed, boat.id, boat.liaison_id, confirmed),
  )
}

fn shown(db: State, boat: OpenBoat) -> WaitingBoat {
  owner_id = boat.record.owner_id
  liaison_ids = db.names.all().keys().filter(id => db.has_confirmed_boat_of(id, owner_id))
  WaitingBoat {
    boat: boats.row_of(db, boat),
    owner_id,
    liaison_id: boat.liaison_id,
    looked_after_by: account.names_of(db, liaison_ids).join(", "),
  }
}
