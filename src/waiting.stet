// The boats that wait for a lead, who decides whether their liaison may answer for their owner.
import calls { Seen }
import fields
import server/backend { Staff, Tx, User }
import ./access { OpenBoat }
import ./account
import ./boats { BoatRow }
import ./records { Boat }
import ./state { State }

// `looked_after_by` is no part of a decision, since confirming one boat changes it for the next.
pub data WaitingRow { waiting: BoatRow, looked_after_by: Text }

pub WaitingRow is fields.Fields

export query count(_: Staff, db: State) -> Int { db.boats.all_by(it => it.waiting).count() }

export query list(lead: Staff, db: State) -> List<WaitingRow> {
  ids = db.boats.all_by(it => it.waiting).keys()
  ids.map(id => {
    waiting = boats.row_of(db, access.boat(db, User.of_staff(lead), id))
    WaitingRow { looked_after_by: liaisons_of(db, waiting.owner_id).join(", "), waiting }
  })
}

export mutation confirm(lead: Staff, edit db: State, edit tx: Tx, seen: Seen<BoatRow>) {
  boat = access.boat(db, User.of_staff(lead), seen.value.id)
  current = boats.row_of(db, boat)
  seen.check_unchanged(current)
  if not boat.record.is_waiting { fail calls.invalid("That boat is already confirmed.") }
  record = Boat { ..boat.record, is_waiting: false }
  note: Text = "{current.liaison} looks after {current.owner}."
  boats.save(edit db, edit tx, OpenBoat { ..boat, record }, "{record.name} was confirmed", note)
}

fn liaisons_of(db: State, owner_id: Str) -> List<Text> {
  account.names_of(db, db.names.all().keys().filter(id => db.has_confirmed_boat_of(id, owner_id)))
}
