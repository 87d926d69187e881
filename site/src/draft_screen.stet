// Where the lead drafts a release. Nothing is saved until it's published.
import calls
import locale
import extra/data_table { DataTable }
import ../../share/figures { share, weight }
import ../../src/drafts { Block, Draft, DraftLine, LastFigures }
import ./draft_dialogs { CombineDialog, PublishDialog }
import ./layout { Shell }
import ./ticks { CurrentLines, Tick, Ticks, line_id }

view DraftScreen() at "/releases/new" in Shell {
  var combined = List<List<Text>>()
  live loaded = Server.drafts.current(@combined)
  live latest = calls.keep_previous(@loaded)

  <title>"Draft a release"</title>
  if @loaded.failure is some(error) and (error.kind is :forbidden or @latest.value is none) {
    <div class="empty refusal"><h1>{error.message}</h1></div>
  } else if @latest.value is some(draft) {
    <DraftEditor draft={draft} is_stale={@latest.is_stale} combined={edit @combined}/>
  }
}

// While it `is_stale`, the draft is from before the last change to `combined`.
view DraftEditor(draft: Draft, is_stale: Bool, edit combined: List<List<Text>>) {
  var ticks = Ticks()
  var is_combining = false
  var publishing = List<Tick>()
  live current = CurrentLines(draft, is_stale)
  live unblocked = @current.lines.filter(line => line.blocks.is_empty())
  live counting = @ticks.counting(@current)

  // Takes these areas out of any line that the lead has combined or ticked.
  fn separate(area_ids: [Text]) {
    moved = Set.of(area_ids)
    @combined.retain(group => not group.any(id => moved.has(id)))
    @ticks.remove_regrouped(moved)
  }

  <header>
    <hgroup>
      <h1>"Draft a release"</h1>
      <p>
        "Each line needs at least {draft.limits.min_owners} owners taking part, and none with over {draft.limits.max_share}% of their catch. So does any change since an earlier release."
      </p>
    </hgroup>
    <div class="row">
      <button on.click={@is_combining = true}>"Combine areas"</button>
      <button
        disabled={@unblocked.is_empty()}
        on.click={for line in @unblocked { @ticks.add(line, draft.limits) }}
      >
        "Tick all unblocked"
      </button>
      <button class="primary" disabled={@counting.is_empty()} on.click={@publishing = @counting}>
        "Publish ticked lines"
      </button>
    </div>
  </header>
  <p class="alert">
    "Once an area is published, it can appear again only in a line of exactly the same areas."
  </p>
  <p class="catching-up muted" role="status">
    if is_stale { "These lines are still catching up with your change." }
  </p>
  <LineTable
    lines={draft.lines}
    is_stale={is_stale}
    ticks={@ticks}
    on.tick={@ticks.add(value, draft.limits)}
    on.untick={@ticks.remove(value)}
    on.split={separate(value.area_ids)}
  />
  if @is_combining {
    <CombineDialog
      lines={@current.lines.filter(line => not line.was_published)}
      is_stale={is_stale}
      on.combine={
        separate(value)
        @combined.push(value)
      }
      on.close={@is_combining = false}
    />
  }
  if not @publishing.is_empty() {
    <PublishDialog
      lines={@publishing}
      on.close={
        @publishing = []
        @ticks.remove_outdated(draft)
      }
    />
  }
}

view LineTable(
  lines: List<DraftLine>,
  is_stale: Bool,
  ticks: Ticks,
  on.tick: DraftLine,
  on.untick: DraftLine,
  on.split: DraftLine,
) {
  live columns = [
    data_table.column("name", "Areas", cell_class: "long"),
    data_table.column("tally.owner_count", "Owners"),
    data_table.column("tally.total", "Total"),
    data_table.column("share", "Largest share", numeric: true, has_data: false),
    data_table.column("status", "Status", cell_class: "long", has_data: false),
  ]
  live table = data_table.table(lines, line => line_id(line), @columns, is_loading: is_stale)

  <DataTable table={@table} label="Lines of the draft" empty="There are no areas to publish.">
    view cell(line, field) {
      match field {
        "name" => <div class="row line-name">
          is_ticked = ticks.has(line, as_repeat: false)
          <label>
            <input
              type="checkbox"
              aria-label="Publish {line.name}"
              checked={is_ticked}
              disabled={is_stale or (not is_ticked and not line.blocks.is_empty())}
              on.change={if checked { on.tick(line) } else { on.untick(line) }}
            />
            {line.name}
          </label>
          if line.was_published {
            <span class="badge">"Published before"</span>
          } else if line.area_ids.size > 1 {
            <button
              class="small"
              aria-label="Split {line.name}"
              disabled={is_stale}
              on.click={on.split(line)}
            >
              "Split"
            </button>
          }
        </div>
        "tally.total" => "{weight(line.tally.total)}"
        "share" => if line.tally.total > 0 {
          "{share(line.tally.largest, line.tally.total)}"
        } else {
          "None"
        }
        "status" => <div>
          <Status blocks={line.blocks}/>
          <Repeat
            line={line}
            is_ticked={ticks.has(line, as_repeat: true)}
            is_stale={is_stale}
            on.change={if value { on.tick(line) } else { on.untick(line) }}
          />
        </div>
        else => "{@table.cell_text(line, field)}"
      }
    }
  </DataTable>
}

view Status(blocks: [Block]) {
  <div class="line-status">
    if blocks.is_empty() {
      <span class="badge success">"Unblocked"</span>
    } else {
      <span class="badge danger">"Blocked"</span>
    }
    for i, block in blocks key i { <p><Reason block={block}/></p> }
  </div>
}

// It has a box of its own, so that a click that was meant for today's figures can't tick a repeat.
view Repeat(line: DraftLine, is_ticked: Bool, is_stale: Bool, on.change: Bool) {
  live offer = if line.last is some(last) and last.blocks.is_empty() {
    some(in_words(last))
  } else {
    none
  }

  <div class="line-repeat">
    if @offer is not none or is_ticked {
      <label>
        <input
          type="checkbox"
          aria-label="Repeat {line.name}"
          checked={is_ticked}
          disabled={is_stale}
          on.change={on.change(checked)}
        />
        if @offer is some(offer) { "Repeat {offer}" } else { "This repeat is no longer on offer." }
      </label>
    }
    if line.last is some(last) {
      if not last.blocks.is_empty() { <p><b>"It can't repeat {in_words(last)}."</b></p> }
      for i, block in last.blocks key i { <p><Reason block={block}/></p> }
    } else if not line.blocks.is_empty() {
      <p class="muted">"This line has never been published, so it has nothing to repeat."</p>
    }
  </div>
}

fn in_words(last: LastFigures) -> Text {
  "{last.tally.owner_count} owners and {weight(last.tally.total)} from {last.title}"
}

view Reason(block: Block) {
  match block {
    :fails_limits([]) => "It fails today's limits, and nobody's yes alone would be enough."
    :fails_limits(
      enough
    ) => "It fails today's limits. One yes is enough, from any of: {enough.join(", ")}."
    :waiting(waiting) => <span>
      "A participant's boat " <a href="/boats/waiting">"waits to be confirmed"</a>
      ": {waiting.map(boat => boat.name).join(", ")}."
    </span>
    :too_close(
      title, at, differing,
    ) => "It's too close to {title} ({locale.date_time(at)}). Owners who differ: {differing.join(", ")}."
    :regrouped(areas) => "Already published in a different line: {areas.join(", ")}."
    :no_longer_agree(
      owners
    ) => "Those figures count owners who no longer agree: {owners.join(", ")}."
    :no_longer_passes => "Those figures fail today's limits, with any merged owners counted as one."
  }
}
