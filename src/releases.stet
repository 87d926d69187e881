// Publishing a release, and those that have been published. Only the lead gets any of this.
import calls { Seen }
import fields
import unicode
import server/backend { Staff, Tx, User }
import server/private_rows { Private }
import ../share/disclosure { Limits, Tally, Tonnes }
import ./access
import ./account
import ./drafts
import ./history
import ./past { Past }
import ./publishable
import ./records { PublishedLine, Release, Title }
import ./state { State }

// ## Publishing

// A line, with the figures and the limits that the lead saw when they chose it.
pub data Choice {
  area_ids: List<Text>,
  tally: Tally,
  limits: Limits,
  repeated_from: Text? = none,  // For a repeat, the title that came with those figures.
}

// Returns the release's id.
// allow(mass-assignment): the limits that are sent are only compared.
export mutation publish(
  lead: Staff,
  edit db: State,
  edit tx: Tx,
  seen: Seen<List<Choice>>,
  title: Title,
) -> Text {
  release = checked_release(db, lead, seen, title, tx.now)
  id = tx.new_id()
  stored = Private(tx.user_id, release)
  _ = history.record(
    edit db,
    edit tx,
    :release(id),
    "{release.title} was published",
    release.lines.map(line => in_activity(line)).join(", "),
    changed => { changed.releases.insert(id, stored) },
  )

  id
}

fn in_activity(line: PublishedLine) -> Text {
  if line.repeated_from is some(title) { "{line.name} (repeated from {title})" } else { line.name }
}

fn checked_release(
  db: State,
  lead: Staff,
  seen: Seen<List<Choice>>,
  title: Title,
  now: Moment,
) -> Release {
  claim if succeeds { publishable.is_safe(result, db) }

  groups = seen.value.map(choice => choice.area_ids)
  check_lines(db, groups)
  chosen_ids = Set.of(groups.flat_map(group => group))
  in_order = those_among(drafts.lines_of(db, groups), chosen_ids)
  repeats = seen.value.filter(choice => choice.repeated_from is not none)
  lines = checked_lines(db, lead, in_order, Set.of(repeats.flat_map(choice => choice.area_ids)))
  seen.check_unchanged(
    as_they_stand(seen.value, lines, db.limits),
    "The figures or the limits have changed since you ticked these lines. Cancel, and check them again.",
  )

  owner_ids = lines.filter(line => line.repeated_from is none).flat_map(line => line.catches.keys())
  Release {
    title: Title.of(unicode.trim(title)) else panic("only spaces were removed"),
    at: now,
    lead_name: account.own_name(db, lead.id),
    limits: db.limits,
    withheld: db.area_names(db.area_ids().filter(id => not chosen_ids.has(id))),
    owner_names: Map.of(owner_ids, id => (id, Text(db.owner_name(id)))),
    lines,
  }
}

fn check_lines(db: State, groups: [List<Text>]) {
  if groups.is_empty() { fail calls.invalid("Tick at least one line to publish.") }
  if groups.any(group => group.is_empty()) { fail calls.invalid("A line needs an area.") }
  drafts.check_apart(groups)
  if not groups.all(group => group.all(id => db.areas.has(id))) {
    fail calls.invalid("One of those areas isn't on the list any more.")
  }
}

fn those_among(lines: [List<Text>], chosen_ids: Set<Text>) -> List<List<Text>> {
  proved require drafts.are_apart(lines)
  claim drafts.are_apart(result)

  lines.filter(area_ids => chosen_ids.has(area_ids[0]))
}

fn checked_lines(
  db: State,
  lead: Staff,
  groups: [List<Text>],
  repeated_ids: Set<Text>,
) -> List<PublishedLine> {
  proved require drafts.are_apart(groups)
  claim if succeeds { publishable.are_safe_together(result, db) }

  published = Past(db, lead)
  groups.map(area_ids => checked_line(db, lead, published, area_ids, repeated_ids.has(area_ids[0])))
}

fn checked_line(
  db: State,
  lead: Staff,
  published: Past,
  area_ids: [Text],
  is_repeat: Bool,
) -> PublishedLine {
  proved require published.is_of(db) and area_ids.all_distinct(id => id)
  claim if succeeds {
    publishable.is_safe_line(result, db)
      and every id: Text { result.area_ids.has(id) == area_ids.has(id) }
  }

  drafts.Review { shown, catches } = drafts.review(db, lead, published, area_ids)
  line = PublishedLine { name: shown.name, area_ids: Set.of(area_ids), catches }
  if is_repeat {
    if not (shown.last is some(offer) and offer.blocks.is_empty()) {
      fail calls.invalid(
        "{shown.name} can't be repeated, so nothing was published. The draft says why."
      )
    }

    last = published.last_of(area_ids) else panic("its figures are on offer")
    return PublishedLine { ..line, catches: last.line.catches, repeated_from: last.title }
  }

  if not shown.blocks.is_empty() {
    fail calls.invalid("{shown.name} is blocked, so nothing was published. The draft says why.")
  }

  line
}

// Returns the same choices as they'd go out, under today's limits. `lines` may be in another order.
fn as_they_stand(choices: [Choice], lines: [PublishedLine], limits: Limits) -> List<Choice> {
  var line_at = Map<Text, Int>()
  for at, line in lines {
    for id in line.area_ids { line_at[id] = at }
  }

  choices.map(choice => {
    line = lines[line_at[choice.area_ids[0]]]
    Choice { ..choice, tally: line.tally(), limits, repeated_from: line.repeated_from }
  })
}

// ## What's been published

// `id` is its first area's.
pub data ShownLine {
  id: Text,
  name: Text,
  owner_count: Int,
  total: Tonnes,
  repeated_from: Text?,
  no_longer_agree: List<Text>,
}

pub ShownLine is fields.Fields

pub data ShownRelease {
  key id: Text,
  title: Text,
  at: Moment,
  lead_name: Text,
  limits: Limits,
  lines: List<ShownLine>,
}

// `next` is what to pass as `before` for the following page, if there is one.
pub data ReleasePage { releases: List<ShownRelease>, next: Text? }

const page_size = 20

export query list(lead: Staff, db: State, before: Text?) -> ReleasePage {
  (user, published) = (User.of_staff(lead), Past(db, lead))
  page = db.releases.all().reversed().page(before else "", page_size, (id, stored) => {
    some((Text(id), copy try access.open_release(user, stored)))
  })

  releases = page.items.map(((id, release)) => {
    Release { title, at, lead_name, limits, .. } = release
    lines = release.lines.map(line => shown_line(db, lead, published, line))
    ShownRelease { id, title, at, lead_name, limits, lines }
  })

  ReleasePage { releases, next: page.next }
}

fn shown_line(db: State, lead: Staff, published: Past, line: PublishedLine) -> ShownLine {
  proved require published.is_of(db)

  Tally { owner_count, total, .. } = line.tally()
  ShownLine {
    id: line.area_ids.key_at(0),
    name: line.name,
    owner_count,
    total,
    repeated_from: line.repeated_from,
    no_longer_agree: published.names_of(db, published.no_longer_agreeing(db, lead, line)),
  }
}
