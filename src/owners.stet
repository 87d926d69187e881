// The owners. The whole team shares one list of their names, so that nobody is counted twice.
import calls
import fields
import server/backend { Tx, User }
import ../share/consent { Answer }
import ../share/disclosure { Tonnes }
import ../share/names { Name }
import ./access
import ./answers { Standing, standing_of }
import ./records { Listing }
import ./state { State }

// `boats` and `tonnes` cover only the boats that the user may open.
pub data OwnerRow { key id: Text, name: Text, answer: Answer, boats: Text, tonnes: Tonnes }

pub OwnerRow is fields.Fields

export query list(user: User, db: State) -> List<OwnerRow> {
  access.owner_ids(db, user).map(id => {
    Standing { name, answer, .. } = standing_of(db, user, id)
    boats = access.boats_owned_by(db, user, id)
    OwnerRow {
      id,
      name,
      answer,
      boats: boats.map(boat => Text(boat.record.name)).sorted().join(", "),
      tonnes: boats.sum(boat => boat.record.total_catch()),
    }
  })
}

export query one(user: User, db: State, id: Text) -> Standing { standing_of(db, user, id) }

export query all_names(_: User, db: State) -> List<Text> {
  db.owners.all_by(it => it.name).map(row => Text(row.value().name))
}

// A name that's mistyped, or out of date, would split one owner in two. So a new one has to be
// confirmed.
pub fn find_or_add(edit db: State, edit tx: Tx, name: Name, may_add: Bool) -> Text {
  if db.owners.find(it => it.name, names.key_of(name)) is some((id, _)) { return id }
  if not may_add {
    fail calls.invalid("{name} isn't on the list of owners. Pick one, or confirm that they're new.")
  }

  id = tx.new_id()
  db.owners.insert(id, Listing { name: names.tidied(name) })
  id
}

// An owner who has answered stays, so that a refusal isn't forgotten.
pub fn remove_if_unused(edit db: State, id: Str) {
  if db.boats.count_by(it => it.owner, id) == 0 and not db.replies.has(id) { db.owners.remove(id) }
}
