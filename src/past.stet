// All that's been published, arranged for judging a draft's lines against. It leaves out repeats,
// since each only copies a line that's here.
import server/backend { Staff, User }
import ../share/names
import ./access
import ./answers { standing_of }
import ./merges { Successors }
import ./publishable
import ./records { PublishedLine, Release }
import ./state { State }

// `title` and `at` are its release's.
pub data EarlierLine { title: Text, at: Moment, line: PublishedLine }

pub type Past {
  pub readonly lines: List<EarlierLine>,  // Oldest first.
  positions: Map<Text, List<Int>>,        // Of the lines that have an area, by its id.
  pub readonly successors: Successors,
  published_names: Map<Text, Text>,  // By the id of the owner whom each has become.
}
  claim are_positions_in(@positions, @lines)

spec fn are_positions_in(positions: Map<Text, List<Int>>, lines: [EarlierLine]) -> Bool {
  every id: Text {
    every at: Int {
      is_among(positions, id, at) == (0 <= at < lines.size and lines[at].line.area_ids.has(id))
    }
  }
}

spec fn is_among(positions: Map<Text, List<Int>>, area_id: Text, at: Int) -> Bool {
  positions.get(area_id) is some(found) and found.has(at)
}

// Whether it has every published line but the repeats, and every merge.
pub spec fn Past.is_of(self, db: State) -> Bool {
  identical(@lines, publishable.earlier_lines(db)) and @successors.merges == publishable.merges(db)
}

pub fn Past.new(db: State, lead: Staff) -> Past {
  claim result.is_of(db)

  user = User.of_staff(lead)
  successors = Successors(merges.all(db, lead))
  var lines = List<EarlierLine>(), published_names = Map<Text, Text>()
  rows = db.releases.all().to_list()
  for done, (_, stored) in rows {
    invariant identical(
      lines,
      rows[..done].flat_map(row => publishable.originals_in(records.inside(row.1))),
    )

    release = access.open_release(user, stored) else panic("a lead can open a release")
    lines.append(lines_in(release))
    for id, name in release.owner_names { published_names[successors.of(id)] = name }
  }

  Past { positions: positions_of(lines), lines, successors, published_names }
}

fn lines_in(release: Release) -> List<EarlierLine> {
  claim identical(result, publishable.originals_in(release))

  originals = release.lines.filter(line => line.repeated_from is none)
  originals.map(line => EarlierLine { title: release.title, at: release.at, line })
}

fn positions_of(lines: [EarlierLine]) -> Map<Text, List<Int>> {
  claim are_positions_in(result, lines)

  var positions = Map<Text, List<Int>>()
  for at, earlier in lines {
    invariant are_positions_in(positions, lines[..at])

    spec before = positions
    for id in earlier.line.area_ids {
      invariant every other: Text {
        every i: Int {
          is_among(positions, other, i)
            == (is_among(before, other, i)
              or (i == at and earlier.line.area_ids.has(other) and not _rest.has(other)))
        }
      }

      positions.get_or_insert(id, []).push(at)
    }
  }

  positions
}

pub fn Past.has_area(self, area_id: Str) -> Bool { @positions.has(area_id) }

// Returns the positions in `lines` of those that have any of these areas, each once.
pub fn Past.sharing(self, area_ids: [Text]) -> List<Int> {
  claim every at: Int {
    result.has(at)
      == (0 <= at < @lines.size and any id in area_ids { @lines[at].line.area_ids.has(id) })
  }

  Set.of(area_ids.flat_map(id => @positions.get(id) else [])).into_list()
}

// Returns the latest line of just these areas.
pub fn Past.last_of(self, area_ids: [Text]) -> read EarlierLine? {
  claim identical(result, publishable.last_of(@lines, area_ids))

  own = Set.of(area_ids)
  positions = @sharing(area_ids).filter(at => @lines[at].line.area_ids == own)
  prove every at in 0..@lines.size {
    (@lines[at].line.area_ids == own)
      == every id: Text { @lines[at].line.area_ids.has(id) == area_ids.has(id) }
  }

  prove every at in 0..@lines.size {
    if publishable.has_just(@lines[at].line, area_ids) { @lines[at].line.area_ids.has(area_ids[0]) }
  }

  prove every at in 0..@lines.size {
    positions.has(at) == publishable.has_just(@lines[at].line, area_ids)
  }

  @lines[try positions.max()]
}

// Returns the ids that a line's participants have now, of those who no longer agree.
pub fn Past.no_longer_agreeing(self, db: State, lead: Staff, line: PublishedLine) -> List<Text> {
  proved require @is_of(db)
  claim result.is_empty() == publishable.all_still_agree(line, db)

  owner_ids = Set.of(line.catches.keys().map(id => @successors.of(id))).into_list()
  owner_ids.filter(id => not agrees(db, lead, id))
}

fn agrees(db: State, lead: Staff, owner_id: Str) -> Bool {
  claim result == publishable.is_agreed(db, owner_id)

  if not db.owners.has(owner_id) { return false }
  standing = standing_of(db, User.of_staff(lead), owner_id) catch _ {
    panic("a lead looks after every listed owner")
  }

  standing.answer is :agreed
}

// Returns these owners' names, in order. Older data may have lost an owner whom a participant was
// merged into, and that participant is named as they were published.
pub fn Past.names_of(self, db: State, owner_ids: [Text]) -> List<Text> {
  found = owner_ids.map(id => Text(db.owners.get(id)?.name else @published_names[id]))
  found.sorted_by(name => names.key_of(name))
}
