// All that's been published, arranged for judging a draft's lines against.
import server/backend { Staff, User }
import ../share/names
import ./access
import ./comparison { Successors }
import ./records { PublishedLine }
import ./state { State }

// `title` and `at` are its release's.
pub data EarlierLine { title: Text, at: Moment, line: PublishedLine }

pub type Past {
  pub readonly lines: List<EarlierLine>,  // Oldest first.
  positions: Map<Text, List<Int>>,        // Of the lines that have an area, by its id.
  pub readonly successors: Successors,
  published_names: Map<Text, Text>,  // By the id of the owner whom each has become.
}

pub fn Past.new(db: State, lead: Staff) -> Past {
  user = User.of_staff(lead)
  successors = Successors(access.merges(db, user))
  var lines = List<EarlierLine>(), published_names = Map<Text, Text>()
  for stored in db.releases.all().values() {
    release = access.open_release(user, stored) else panic("a lead can open a release")
    for line in release.lines {
      lines.push(EarlierLine { title: release.title, at: release.at, line })
    }

    for id, name in release.owner_names { published_names[successors.of(id)] = name }
  }

  Past { positions: positions_of(lines), lines, successors, published_names }
}

fn positions_of(lines: [EarlierLine]) -> Map<Text, List<Int>> {
  var positions = Map<Text, List<Int>>()
  for at, earlier in lines {
    for id in earlier.line.area_ids { positions.get_or_insert(id, []).push(at) }
  }

  positions
}

pub fn Past.has_area(self, area_id: Str) -> Bool { @positions.has(area_id) }

// Returns the positions in `lines` of those that have any of these areas, each once.
pub fn Past.sharing(self, area_ids: [Text]) -> List<Int> {
  Set.of(area_ids.flat_map(id => @positions.get(id) else [])).into_list()
}

// Returns these owners' names, in order. One who was merged into an owner with no answer may have
// left the list since, and is named as they were published.
pub fn Past.names_of(self, db: State, owner_ids: [Text]) -> List<Text> {
  found = owner_ids.map(id => Text(db.owners.get(id)?.name else @published_names[id]))
  found.sorted_by(name => names.key_of(name))
}
