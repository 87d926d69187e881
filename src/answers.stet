// Recording who agrees, declines or withdraws.
import calls { Seen }
import server/backend { Tx, User }
import server/private_rows { Private }
import ../share/consent { Answer }
import ./access
import ./records { Note, Reply }
import ./state { State }

// Where an owner stands. With `revision`, a yes that arrives late can't undo a newer answer, even
// if that has come back to what it was.
pub data Standing { owner_id: Text, name: Text, answer: Answer, revision: Int }

// Fails unless the user looks after this owner.
pub fn standing_of(db: State, user: User, owner_id: Str) -> Standing {
  reply = access.latest_reply(db, user, owner_id)
  Standing {
    owner_id,
    name: db.owner_name(owner_id),
    answer: reply?.answer else :undecided,
    revision: reply?.revision else 0,
  }
}

export mutation record(
  user: User,
  edit db: State,
  edit tx: Tx,
  seen: Seen<Standing>,
  answer: Answer,
  note: Note = "",
) {
  owner_id = seen.value.owner_id
  current = standing_of(db, user, owner_id)
  seen.check_unchanged(current)
  if consent.refusal(current.answer, answer) is some(reason) { fail calls.invalid(reason) }
  reply = Reply { answer, note, recorded_by: user.id, at: tx.now, revision: current.revision + 1 }
  db.replies.put(owner_id, Private(owner_id, reply))
}
