// Ties an area's landings to the saved boats. None of this runs.
part of fleet

pub proof fn same_items_are_a_permutation<T: Exact>(first: [T], second: [T], key: fn(T) -> Text) {
  require first.all_distinct(key) and second.all_distinct(key)
  require every item in first {
    any other in second { identical(item, other) }
  }

  require every item in second {
    any other in first { identical(item, other) }
  }

  claim is_permutation(first, second)
}

spec fn saved_row(db: State, id: Text) -> private_rows.Private<records.Boat> {
  require db.boats.has(id)

  db.boats.row(id) else never
}

spec fn saved_boat(db: State, id: Text) -> records.Boat { records.inside(saved_row(db, id)) }

proof fn index_finds_the_saved_boats(ids: [Text], db: State, area_id: Text) {
  require ids.all_distinct(id => id)
  require every id: Text {
    ids.has(id)
      == (db.boats.row(id) is some(stored) and records.inside(stored).catches.has(area_id))
  }

  claim is_permutation(ids.map(id => saved_boat(db, id)), on_record.boats(db, area_id))

  rows = ids.map(id => (id, saved_row(db, id)))
  saved = db.boats.entries().filter(row => records.inside(row.1).catches.has(area_id))
  prove saved.all_distinct(row => row.0)
  same_items_are_a_permutation(rows, saved, row => row.0)
  permutation_map(rows, saved, row => records.inside(row.1))
  prove identical(ids.map(id => saved_boat(db, id)), rows.map(row => records.inside(row.1)))
}

pub spec fn landed_by(owner_id: Text, landings: [Landing]) -> Int {
  landings.sum(it => if it.owner_id == owner_id { it.tonnes.units } else { 0 })
}

pub spec fn are_on_record(landings: [Landing], db: State, area_id: Text) -> Bool {
  (every id: Text {
    landings.any(it => it.owner_id == id) == on_record.fishes(db, area_id, id)
  })
    and (every it in landings { it.answer == on_record.answer(db, it.owner_id) })
    and every id: Text {
      landed_by(id, landings) == on_record.catch_of(db, area_id, id)
    }
}

proof fn adds_up_the_saved_boats(
  landings: [Landing],
  boats: [records.Boat],
  db: State,
  area_id: Text,
  owner_id: Text,
) {
  require is_permutation(boats, on_record.boats(db, area_id)) and landings.size == boats.size
  require every i in 0..boats.size {
    landings[i].owner_id == boats[i].owner_id
      and boats[i].catches.get(area_id) == landings[i].tonnes
  }

  claim landed_by(owner_id, landings) == on_record.catch_of(db, area_id, owner_id)

  prove landed_by(owner_id, landings)
    == boats.sum(boat => on_record.part_of(boat, area_id, owner_id))

  permutation_sum(
    boats,
    on_record.boats(db, area_id),
    boat => on_record.part_of(boat, area_id, owner_id),
  )
}
