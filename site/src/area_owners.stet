// The owners who fish in one area, and what would happen if others of them took part.
import extra/data_table
import ../../share/disclosure { Limits, Tally }
import ../../share/figures { share, weight }
import ../../src/reports { AreaOwner, Effect, Report }
import ./answer_views { AnswerBadge }
import ./gauges { OwnerGauge, ShareGauge }

fn takes_part(owner: AreaOwner, supposed: Map<Text, Bool>) -> Bool {
  supposed.get(owner.standing.owner_id) else (owner.standing.answer is :agreed)
}

pub view WhatIf(owners: [AreaOwner], limits: Limits, edit supposed: Map<Text, Bool>) {
  live catches = owners.filter(owner => takes_part(owner, @supposed)).map(owner => owner.tonnes)

  <article class="card area-card what-if">
    <div class="row">
      <h2>"What if?"</h2>
      if not @supposed.is_empty() {
        <strong role="status">
          if Tally.from(@catches).passes(limits) { "It would pass" } else { "It would fail" }
        </strong>
      }
    </div>
    if @supposed.is_empty() {
      <p class="muted">
        "Tick or untick owners below to see how the area would stand if they agreed or withdrew. Nothing is saved."
      </p>
    } else {
      <OwnerGauge count={@catches.size} limits={limits}/>
      <ShareGauge catches={@catches.sorted().reversed()} limits={limits}/>
      <div><button class="small" on.click={@supposed = Map()}>"Start over"</button></div>
    }
  </article>
}

pub view OwnerTable(report: Report, is_lead: Bool, edit supposed: Map<Text, Bool>) {
  live total = Tally.from(report.catches else []).total
  live columns = [
    data_table.column("standing.name", "Owner"),
    data_table.column("standing.answer", "Answer"),
    data_table.column("effect", "Their yes"),
    data_table.column("tonnes", if is_lead { "Catch here" } else { "Your boats" }),
    data_table.column("share", "Share", hidden: not is_lead, numeric: true, has_data: false),
    data_table.column("supposed", "What if?", hidden: not is_lead, has_data: false),
  ]
  live table = data_table.table(
    report.owners,
    owner => owner.standing.owner_id,
    @columns,
    default_sort: "-tonnes",
  )

  <data_table.Table table={@table} label="Owners in this area" empty="There are none yet.">
    view cell(owner, field) {
      standing = owner.standing
      match field {
        "standing.name" => <a href="/owners/{standing.owner_id}">{standing.name}</a>
        "standing.answer" => <AnswerBadge answer={standing.answer}/>
        "effect" => <EffectLabel effect={owner.effect}/>
        "tonnes" => "{weight(owner.tonnes)}"
        "share" => if standing.answer is :agreed and @total > 0 { "{share(owner.tonnes, @total)}" }
        else => <input
          type="checkbox"
          aria-label="Suppose {standing.name} takes part"
          checked={takes_part(owner, @supposed)}
          on.change={@supposed[standing.owner_id] = checked}
        />
      }
    }
  </data_table.Table>
  if @table.page_count > 1 { <data_table.Footer table={@table}/> }
}

view EffectLabel(effect: Effect) {
  match effect {
    :fixes => <span class="status success">"Is enough"</span>
    :helps => <span class="status primary">"Helps, with others"</span>
    :spoils => <span class="status danger">"Would make it fail"</span>
    :nothing => {}
  }
}
