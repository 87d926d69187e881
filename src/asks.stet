// Whom to ask next: the user's undecided owners whose yes would do the most.
import server/backend { User }
import ../share/names
import ./answers { Standing }
import ./areas { Area }
import ./boats { BoatRow }
import ./on_record
import ./reports { Effect, is_true_effect }
import ./state { State }

// An owner, with the areas that their yes would fix, help to fix, or make fail.
pub data Ask {
  standing: Standing,
  fixes: List<Area> = [],
  helps: List<Area> = [],
  spoils: List<Area> = [],
  boats: List<BoatRow> = [],
}

spec fn Ask.is_true(self, db: State) -> Bool {
  id = @standing.owner_id
  @standing.is_on_record(db)
    and (every area in @fixes { would_do(:fixes, area, db, id) })
    and (every area in @helps { would_do(:helps, area, db, id) })
    and every area in @spoils { would_do(:spoils, area, db, id) }
}

spec fn would_do(effect: Effect, area: Area, db: State, owner_id: Text) -> Bool {
  db.areas.row(area.id)?.name == area.name and is_true_effect(effect, db, area.id, owner_id)
}

spec fn are_true(by_owner: Map<Text, Ask>, db: State) -> Bool {
  every id, ask in by_owner { ask.standing.owner_id == id and ask.is_true(db) }
}

proof fn only_the_undecided_help(ask: Ask, db: State) {
  require ask.is_true(db) and ask.fixes.size + ask.helps.size > 0
  claim on_record.answer(db, ask.standing.owner_id) is :undecided

  id = ask.standing.owner_id
  if ask.fixes.is_empty() {
    prove is_true_effect(:helps, db, ask.helps[0].id, id)
  } else {
    prove is_true_effect(:fixes, db, ask.fixes[0].id, id)
  }
}

export query list(user: User, db: State) -> List<Ask> {
  claim if succeeds {
    every ask in result { ask.is_true(db) }
  }

  // Nobody is pestered who has already said yes or no.
  claim if succeeds {
    every ask in result { on_record.answer(db, ask.standing.owner_id) is :undecided }
  }

  var asks = asks_by_owner(db, user).values().filter(ask => ask.fixes.size + ask.helps.size > 0)
  for edit ask in asks { ask.boats = boats.owned_by(user, db, ask.standing.owner_id) }
  prove every ask in asks { ask.is_true(db) and ask.fixes.size + ask.helps.size > 0 }
  prove every ask in asks { on_record.answer(db, ask.standing.owner_id) is :undecided } by {
    only_the_undecided_help(ask, db)
  }

  asks.sorted_by(
    ask => (-ask.fixes.size, ask.spoils.size, -ask.helps.size, names.key_of(ask.standing.name))
  )
}

// Returns none if this owner's yes would change nothing.
export query one(user: User, db: State, owner_id: Text) -> Ask? {
  claim if succeeds and result is some(ask) {
    ask.standing.owner_id == owner_id and ask.is_true(db)
  }

  asks_by_owner(db, user).get(owner_id)
}

fn asks_by_owner(db: State, user: User) -> Map<Text, Ask> {
  claim if succeeds { are_true(result, db) }

  var by_owner = Map<Text, Ask>()
  for report in reports.overview(user, db) {
    invariant are_true(by_owner, db)

    area = Area { id: report.id, name: report.name }
    for owner in report.owners {
      invariant are_true(by_owner, db)

      edit ask = by_owner.get_or_insert(owner.standing.owner_id, Ask { standing: owner.standing })
      match owner.effect {
        :fixes => ask.fixes.push(area)
        :helps => ask.helps.push(area)
        :spoils => ask.spoils.push(area)
        :nothing => {}
      }
    }
  }

  by_owner
}
