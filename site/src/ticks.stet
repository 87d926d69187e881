// The lines that a lead has ticked in a draft, and when each tick counts.
//
// A tick holds its line as the lead saw it. No refresh changes that, so the server can refuse
// figures that have moved. It counts, and would be published, just while its line is among the
// `CurrentLines`. It's gone for good once the lead does one of these:
// - Unticks its line (`remove`).
// - Combines or splits any of its areas (`remove_regrouped`).
// - Closes the dialog for publishing, if its line has since changed or gone (`remove_outdated`).
import ../../share/disclosure { Limits }
import ../../src/drafts { Draft, DraftLine }
import ../../src/releases { Choice }

// The same areas give the same id, however they're renamed.
pub fn line_id(line: DraftLine) -> Text { line.area_ids.sorted().join(" ") }

// The lines that can be ticked, combined or published.
pub type CurrentLines { pub readonly lines: List<DraftLine>, ids: Set<Text> }

// A stale draft has none, since any line that it shows may have been combined or split away.
pub fn CurrentLines.new(draft: Draft, is_stale: Bool) -> CurrentLines {
  lines: List<DraftLine> = if is_stale { [] } else { draft.lines }
  CurrentLines { ids: Set.of(lines.map(line => line_id(line))), lines }
}

pub data Tick { name: Text, choice: Choice }

pub fn Tick.is_repeat(self) -> Bool { @choice.repeated_from is not none }

pub type Ticks { by_line_id: Map<Text, Tick> }

pub fn Ticks.new() -> Ticks { Ticks { by_line_id: Map() } }

pub fn Ticks.counting(self, current: CurrentLines) -> List<Tick> {
  @by_line_id.keys().filter(id => current.ids.has(id)).map(id => @by_line_id[id])
}

// Whether this line's box shows a tick, which it does even while that doesn't count.
pub fn Ticks.has(self, line: DraftLine, as_repeat: Bool) -> Bool {
  @by_line_id.get(line_id(line))?.is_repeat() == as_repeat
}

// An earlier tick is replaced only if it was for the line to go out in the other way.
pub fn Ticks.add(edit self, line: DraftLine, limits: Limits) {
  choice = choice_of(line, limits) else return
  if @has(line, as_repeat: choice.repeated_from is not none) { return }
  @by_line_id[line_id(line)] = Tick { name: line.name, choice }
}

pub fn Ticks.remove(edit self, line: DraftLine) { _ = @by_line_id.swap_remove(line_id(line)) }

pub fn Ticks.remove_regrouped(edit self, area_ids: Set<Text>) {
  @by_line_id.retain((_, tick) => not tick.choice.area_ids.any(id => area_ids.has(id)))
}

pub fn Ticks.remove_outdated(edit self, draft: Draft) {
  choices = Map.of(draft.lines, line => (line_id(line), choice_of(line, draft.limits)))
  @by_line_id.retain((id, tick) => choices.get(id) is some(choice) and choice == tick.choice)
}

// Returns the one way that a line can go out, if it has one: as it is today, or as a repeat.
fn choice_of(line: DraftLine, limits: Limits) -> Choice? {
  todays = Choice { area_ids: line.area_ids.sorted(), tally: line.tally, limits }
  if line.blocks.is_empty() { return todays }
  last = try line.last
  if last.blocks.is_empty() {
    Choice { ..todays, tally: last.tally, repeated_from: last.title }
  } else {
    none
  }
}
