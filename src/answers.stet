// Recording who agrees, declines or withdraws.
import calls { Seen }
import server/backend { Tx, User }
import server/private_rows { Private }
import ../share/consent { Answer }
import ../share/names { Name }
import ./access
import ./history { News }
import ./on_record
import ./records { Reply }
import ./roles
import ./state { State }

pub type Note = Text where it.char_count() <= 500, "Keep the note to 500 characters."

// Where an owner stands. With `revision`, a yes that arrives late can't undo a newer answer, even
// if that has come back to what it was.
pub data Standing { owner_id: Text, name: Name, answer: Answer, revision: Int }

pub spec fn Standing.is_on_record(self, db: State) -> Bool {
  db.owners.row(@owner_id)?.name == @name
    and @answer == on_record.answer(db, @owner_id)
    and @revision == on_record.revision(db, @owner_id)
}

// Fails unless the user looks after this owner.
pub fn standing_of(db: State, user: User, owner_id: Str) -> Standing {
  claim if succeeds { result.owner_id == owner_id and result.is_on_record(db) }

  reply = access.latest_reply(db, user, owner_id)
  Standing {
    owner_id,
    name: db.owner_name(owner_id),
    answer: reply?.answer else :undecided,
    revision: reply?.revision else 0,
  }
}

export mutation record(
  user: User,
  edit db: State,
  edit tx: Tx,
  seen: Seen<Standing>,
  answer: Answer,
  note: Note = "",
) -> News {
  spec id = seen.value.owner_id
  spec earlier = on_record.answer(old db, id)
  spec revision = on_record.revision(old db, id)
  spec may_record =
    user.role >= roles.Role.lead.rank() or (old db).has_confirmed_boat_of(user.id, id)
  spec is_current = (old db).owners.row(id)?.name == seen.value.name
    and seen.value.answer == earlier
    and seen.value.revision == revision

  // The store's rules would all hold if every answer were refused, or another one were saved.
  claim succeeds == (may_record and is_current and consent.refusal(earlier, answer) is none)
  claim if succeeds {
    on_record.answer(db, id) == answer and on_record.revision(db, id) == revision + 1
  }

  owner_id = seen.value.owner_id
  current = standing_of(db, user, owner_id)
  seen.check_unchanged(current)
  if consent.refusal(current.answer, answer) is some(reason) { fail calls.invalid(reason) }
  reply = Reply { answer, revision: current.revision + 1 }
  history.record(
    edit db,
    edit tx,
    :answer(owner_id, answer),
    summary(current, answer),
    note,
    changed => { changed.replies.put(owner_id, Private(owner_id, reply)) },
  )
}

fn summary(current: Standing, next: Answer) -> Text {
  if next == current.answer { return "{current.name} is still down as {next.name}" }
  match next {
    :undecided => "{current.name} is undecided again"
    :agreed => "{current.name} agreed"
    :declined => "{current.name} declined"
    :withdrawn => "{current.name} withdrew"
  }
}
