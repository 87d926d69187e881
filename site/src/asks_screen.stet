// The call list, with the most useful yes at the top.
import icons { Icon }
import ../../src/areas { Area }
import ../../src/asks { Ask }
import ./answer_views { RecordButton }
import ./layout { Shell }

view AsksScreen() at "/ask" in Shell {
  live worth_asking = await Server.asks.list()

  <title>"Who to ask"</title>
  <hgroup>
    <h1>"Who to ask next"</h1>
    <p>"Undecided owners whose yes would do the most. The list changes with every answer."</p>
  </hgroup>
  if @worth_asking.is_empty() {
    <div class="empty">
      <Icon name={icons.anchor}/>
      <h2>"Nobody to ask just now"</h2>
      <p>"Your owners appear here when their yes is part of the quickest way to fix an area."</p>
    </div>
  }
  <ol class="asks">
    for ask in @worth_asking key ask.standing.owner_id { <AskCard ask={ask}/> }
  </ol>
}

view AskCard(ask: Ask) {
  <li class="card">
    <div>
      <h2><a href="/owners/{ask.standing.owner_id}">{ask.standing.name}</a></h2>
      for boat in ask.boats {
        facts = [boat.name, boat.port, boat.contact, "with {boat.liaison}"]
        <small>{facts.filter(fact => not fact.is_blank()).join(" · ")}</small>
      }
    </div>
    <Effects ask={ask}/>
    <RecordButton standing={ask.standing}/>
  </li>
}

pub view Effects(ask: Ask) {
  <dl class="effects">
    <AreaLinks label="Enough to fix" areas={ask.fixes} class="success"/>
    <AreaLinks label="Helps, with others" areas={ask.helps} class="muted"/>
    <AreaLinks label="Would spoil" areas={ask.spoils} class="danger"/>
  </dl>
}

view AreaLinks(label: Str, areas: [Area], ...dt) {
  if not areas.is_empty() {
    <dt ...>{label}</dt>
    <dd>
      <ul class="names">
        for area in areas { <li><a href="/areas/{area.id}">{area.name}</a></li> }
      </ul>
    </dd>
  }
}
