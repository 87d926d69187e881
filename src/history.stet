// The record of who changed what, and of which areas passed or failed as a result.
import server/backend { Staff, Tx, User }
import server/private_rows { Private }
import ./access
import ./account
import ./records { Event, Subject }
import ./reports
import ./state { State }

// The names of the areas that a change made pass, and made fail.
pub data News { gained: List<Text>, lost: List<Text> }

pub data Entry { at: Moment, by: Text, summary: Text, note: Text, news: News }

// `next` is what to pass as `before` for the following page, if there is one.
pub data EntryPage { entries: List<Entry>, next: Text? }

const page_size = 50

export query everything(lead: Staff, db: State, before: Text?) -> EntryPage {
  page = db.events.all().reversed().page(before else "", page_size, (_, stored) => {
    some(entry_of(db, stored.owner, try access.open_event(User.of_staff(lead), stored)))
  })

  EntryPage { entries: page.items, next: page.next }
}

export query answers_of(user: User, db: State, owner_id: Text) -> List<Entry> {
  access.answer_history(db, user, owner_id).map(it => entry_of(db, it.maker_id, it.record))
}

fn entry_of(db: State, maker_id: Str, event: Event) -> Entry {
  Event { at, summary, note, gained, lost, .. } = event
  Entry { at, by: account.name_of(db, maker_id), summary, note, news: News { gained, lost } }
}

// Makes a change, and records it with what it did to the areas.
pub fn record(
  edit db: State,
  edit tx: Tx,
  subject: Subject,
  summary: Str,
  note: Str = "",
  make_change: fn(edit State),
) -> News {
  passed = reports.passing_areas(db)
  make_change(edit db)
  passing = reports.passing_areas(db)
  (gained_ids, lost_ids) = (all_but(passing, passed), all_but(passed, passing))
  (gained, lost) = (db.area_names(gained_ids), db.area_names(lost_ids))
  answer_of: Text? = if subject is :answer(owner_id, _) { owner_id } else { none }
  event = Event {
    at: tx.now,
    summary,
    note,
    answer_of,
    gained,
    lost,
    subject,
    gained_ids,
    lost_ids,
  }

  append(edit db, tx.new_id(), Private(tx.user_id, event))
  News { gained, lost }
}

// The claims keep the table's index out of the proofs of the store's rules.
fn append(edit db: State, id: Str, stored: Private<Event>) {
  claim identical(db, State { ..old db, events: db.events })
  claim not (old db).events.has(id) and db.events.size() == (old db).events.size() + 1
  claim every other: Text {
    identical(
      db.events.row(other),
      if other == id { some(stored) } else { (old db).events.row(other) },
    )
  }

  db.events.insert(id, stored)
}

fn all_but(ids: [Text], others: [Text]) -> List<Text> {
  left_out = Set.of(others)
  var kept = List<Text>()
  for id in ids {
    if not left_out.has(id) { kept.push(id) }
  }

  kept
}
