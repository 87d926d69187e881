// The rows that the server saves, and the indexes that find them.
import unicode
import server/private_rows { Private }
import server/store
import ../share/consent { Answer }
import ../share/disclosure { Limits, Tally, Tonnes }
import ../share/names { AreaName, Name, area_key_of, key_of }

// What a private row holds. Only claims can use this, so it can't show a row to anyone.
pub spec fn inside<T>(stored: Private<T>) -> T {
  stored.read(private_rows.read_as(stored.owner)) else never
}

// ## Areas and owners
// The whole team shares both lists.

pub data AreaListing { name: AreaName }

pub data AreaIndexes { name: store.Index<Text> }

pub AreaIndexes is store.Indexes<Text, AreaListing> {
  fn add_keys(edit self, _id: Text, listing: AreaListing) {
    @name.add_unique(area_key_of(listing.name))
  }
}

// `merged_names` are those that others had when they were merged into this owner, directly or not.
// They're only for finding an owner by name, and merges.stet follows the merges by id.
pub data OwnerListing { name: Name, merged_names: Set<Name> = Set() }

pub data OwnerIndexes {
  name: store.Index<Text>,
  any_name: store.Index<Text>,  // Their own, and each merged name.
}

pub OwnerIndexes is store.Indexes<Text, OwnerListing> {
  fn add_keys(edit self, _id: Text, listing: OwnerListing) {
    @name.add(key_of(listing.name))

    // An owner may have taken one of their merged names.
    var keys = Set.of(listing.merged_names.map(name => key_of(name)))
    _ = keys.add(key_of(listing.name))
    for key in keys { @any_name.add_unique(key) }
  }
}

// ## Boats

pub type ShortText = Text where it.char_count() <= 120, "Keep this to 120 characters."

pub type YearlyCatch = Tonnes where 0 < it <= 1_000_000, "Enter from 0.1 to 1,000,000 tonnes."

// It's saved as a `Private`, whose `owner` is the boat's liaison. `owner_id` is who owns the boat.
pub data Boat {
  name: Name,
  registration: ShortText,
  port: ShortText,
  contact: ShortText,
  owner_id: Text,
  catches: Map<Text, YearlyCatch>,  // by area id

  // Until it's confirmed, its catch counts, but its liaison doesn't look after its owner by it.
  is_waiting: Bool = false,
}

pub fn Boat.total_catch(self) -> Tonnes { @catches.values().sum(tonnes => tonnes) }

pub data BoatIndexes {
  liaison: store.Index<Text>,
  owner: store.Index<Text>,
  liaison_and_owner: store.Index<(Text, Text)>,
  confirmed: store.Index<(Text, Text)>,  // The same, without the boats that wait.
  waiting: store.Index<Text>,            // Just the boats that wait, by owner.
  area: store.Index<Text>,
  registration: store.Index<Text>,
}

pub BoatIndexes is store.Indexes<Text, Private<Boat>> {
  fn add_keys(edit self, _id: Text, stored: Private<Boat>) {
    claim every id: Text {
      @area.has(id) == ((old @area).has(id) or inside(stored).catches.has(id))
    }

    claim every id: Text {
      @owner.has(id) == ((old @owner).has(id) or id == inside(stored).owner_id)
    }

    claim every id: Text {
      @liaison.has(id) == ((old @liaison).has(id) or id == stored.owner)
    }

    claim every ids: (Text, Text) {
      @liaison_and_owner.has(ids)
        == ((old @liaison_and_owner).has(ids) or ids == (stored.owner, inside(stored).owner_id))
    }

    claim every ids: (Text, Text) {
      @confirmed.has(ids)
        == ((old @confirmed).has(ids)
          or (ids == (stored.owner, inside(stored).owner_id) and not inside(stored).is_waiting))
    }

    boat = stored.read_for_index(@owner)
    for area_id, _ in boat.catches { @area.add(area_id) }
    @liaison.add(stored.owner)
    @owner.add(boat.owner_id)
    @liaison_and_owner.add((stored.owner, boat.owner_id))
    if boat.is_waiting {
      @waiting.add(boat.owner_id)
    } else {
      @confirmed.add((stored.owner, boat.owner_id))
    }

    registration = key_of(boat.registration)
    if not registration.is_empty() { @registration.add_unique(registration) }
  }
}

// ## Answers

// The latest that an owner has said. `revision` counts the replies that they've given.
pub data Reply { answer: Answer, revision: Int }

// ## Invitations

// One that has ended stays so until a lead sends another, even if its sender comes back.
pub type InvitationStatus = open(sender_id: Text) | ended

// ## Releases

pub type Title = Text
  where it.char_count() <= 80 and not unicode.trim(it).is_empty(),
    "Enter a title of up to 80 characters."

// `catches` has each participant's, by the id that they had then.
pub data PublishedLine {
  name: Text,
  area_ids: Set<Text>,
  catches: Map<Text, Tonnes>,
  repeated_from: Text? = none,  // For a repeat, the title of the release that it copies.
}

pub fn PublishedLine.tally(self) -> Tally { Tally.from(@catches.values()) }

// It has its own copy of every name, so that nothing can change it. It's saved as a `Private`,
// whose `owner` is the lead who published it.
pub data Release {
  title: Title,
  at: Moment,
  lead_name: Text,
  limits: Limits,
  lines: List<PublishedLine>,
  withheld: List<Text>,          // The names of the areas that were left out.
  owner_names: Map<Text, Text>,  // The participants', by id, apart from those of repeats.
}

pub data ReleaseIndexes { area: store.Index<Text> }

pub ReleaseIndexes is store.Indexes<Text, Private<Release>> {
  fn add_keys(edit self, _id: Text, stored: Private<Release>) {
    claim every id: Text {
      @area.has(id)
        == ((old @area).has(id) or any line in inside(stored).lines { line.area_ids.has(id) })
    }

    for line in stored.read_for_index(@area).lines {
      for area_id in line.area_ids { @area.add(area_id) }
    }
  }
}

// ## History

// What an entry is about. `State.rules` compares it with what was really changed.
pub type Subject =
  | boat(id: Text)  // It was added, changed, confirmed or removed.
  | hand_over(boat_ids: Set<Text>, liaison_id: Text)
  | answer(owner_id: Text, answer: Answer)
  | renaming(owner_id: Text)
  | merge(extra_id: Text, kept_id: Text)
  | limits(Limits)
  | release(id: Text)

// One change. It's saved as a `Private`, whose `owner` is the user who made it.
pub data Event {
  at: Moment,
  summary: Text,
  note: Text,
  answer_of: Text?,          // The id of the owner, if this records their answer.
  gained: List<Text>,        // The names of the areas that began to pass.
  lost: List<Text>,          // The names of those that stopped.
  subject: Subject? = none,  // Only entries from before this field was added have none.

  // The same areas by id, since a name can pass to another. Older entries have none of these
  // either.
  gained_ids: List<Text> = [],
  lost_ids: List<Text> = [],
}

pub data EventIndexes { answer_of: store.Index<Text>, merged_into: store.Index<Text> }

pub EventIndexes is store.Indexes<Text, Private<Event>> {
  fn add_keys(edit self, _id: Text, stored: Private<Event>) {
    event = stored.read_for_index(@answer_of)
    if event.answer_of is some(owner_id) { @answer_of.add(owner_id) }
    if event.subject is some(:merge(_, kept_id)) { @merged_into.add(kept_id) }
  }
}
