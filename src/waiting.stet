// The boats that wait for a lead, who decides whether their liaison may answer for their owner.
import calls { Seen }
import fields
import server/backend { Staff, Tx, User }
import ./access { OpenBoat }
import ./account
import ./boats { BoatRow }
import ./records { Boat }
import ./state { State }

// The ids are here so that a lead confirms the owner and the liaison whom they saw, and no
// namesake.
pub data WaitingBoat { boat: BoatRow, owner_id: Text, liaison_id: Text }

pub WaitingBoat is fields.Fields

// `looked_after_by` is no part of a decision, since confirming one boat changes it for the next.
pub data WaitingRow { waiting: WaitingBoat, looked_after_by: Text }

pub WaitingRow is fields.Fields

export query count(_: Staff, db: State) -> Int { db.boats.all_by(it => it.waiting).count() }

export query list(lead: Staff, db: State) -> List<WaitingRow> {
  ids = db.boats.all_by(it => it.waiting).keys()
  ids.map(id => {
    waiting = shown(db, access.boat(db, User.of_staff(lead), id))
    WaitingRow { looked_after_by: liaisons_of(db, waiting.owner_id).join(", "), waiting }
  })
}

export mutation confirm(lead: Staff, edit db: State, edit tx: Tx, seen: Seen<WaitingBoat>) {
  boat = access.boat(db, User.of_staff(lead), seen.value.boat.id)
  current = shown(db, boat)
  seen.check_unchanged(current)
  if not boat.record.is_waiting { fail calls.invalid("That boat is already confirmed.") }
  record = Boat { ..boat.record, is_waiting: false }
  note: Text = "{current.boat.liaison} looks after {current.boat.owner}."
  boats.save(edit db, edit tx, OpenBoat { ..boat, record }, "{record.name} was confirmed", note)
}

fn shown(db: State, boat: OpenBoat) -> WaitingBoat {
  WaitingBoat {
    boat: boats.row_of(db, boat),
    owner_id: boat.record.owner_id,
    liaison_id: boat.liaison_id,
  }
}

fn liaisons_of(db: State, owner_id: Str) -> List<Text> {
  account.names_of(db, db.names.all().keys().filter(id => db.has_confirmed_boat_of(id, owner_id)))
}
