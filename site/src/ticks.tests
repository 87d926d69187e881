import ../../share/disclosure { Tally, Tonnes }

const usual = Limits { min_owners: 3, max_share: 50 }

fn line_of(area_ids: List<Text>, total: Tonnes = 30.0) -> DraftLine {
  DraftLine {
    name: area_ids.join(" + "),
    area_ids,
    tally: Tally { owner_count: 3, total, largest: 10.0 },
    was_published: false,
    blocks: [],
    last: none,
  }
}

fn all_ticked(lines: [DraftLine]) -> Ticks {
  var ticks = Ticks()
  for line in lines { ticks.add(line, usual) }
  ticks
}

fn counted(ticks: Ticks, lines: List<DraftLine>, is_stale: Bool = false) -> List<Text> {
  current = CurrentLines(Draft { limits: usual, lines }, is_stale)
  ticks.counting(current).map(tick => "{tick.name} {tick.choice.tally.total}")
}

test "a tick counts just while a draft that isn't stale has a line of the same areas" {
  ticks = all_ticked([line_of(["Clyde", "Moray"])])
  expect counted(ticks, [line_of(["Moray", "Clyde"])]) == ["Clyde + Moray 30.0"]
  expect counted(ticks, [line_of(["Clyde", "Moray"])], is_stale: true).is_empty()
  expect counted(ticks, [line_of(["Clyde"]), line_of(["Moray"])]).is_empty()
}

test "a tick is gone for good once its line is unticked or regrouped" {
  lines: List<DraftLine> = [line_of(["Clyde", "Moray"]), line_of(["Forth"]), line_of(["Minch"])]
  var ticks = all_ticked(lines)
  ticks.remove(lines[1])
  ticks.remove_regrouped(Set.of([Text("Moray")]))
  expect counted(ticks, lines) == ["Minch 30.0"]
}

test "a tick keeps the figures that were seen, even if ticked again, until it's found outdated" {
  var ticks = all_ticked([line_of(["Clyde"]), line_of(["Minch"])])
  lines: List<DraftLine> = [line_of(["Clyde"]), line_of(["Minch"], total: 29.0)]
  ticks.add(lines[1], usual)
  expect counted(ticks, lines) == ["Clyde 30.0", "Minch 30.0"]
  ticks.remove_outdated(Draft { limits: usual, lines })
  expect counted(ticks, lines) == ["Clyde 30.0"]
}
