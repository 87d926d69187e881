// The call list, with the most useful yes at the top.
import icons { Icon }
import ../../src/answers { Standing }
import ../../src/areas { Area }
import ../../src/asks { Ask }
import ../../src/owners
import ./answer_views { AnswerDialog, RecordButton }
import ./boats_screen { WaitingBadge }
import ./layout { Shell }

view AsksScreen() at "/ask" in Shell {
  live worth_asking = await Server.asks.list()
  var asked: Standing? = none

  <title>"Who to ask"</title>
  <hgroup>
    <h1>"Who to ask next"</h1>
    <p>"Undecided owners whose yes would do the most. The list changes with every answer."</p>
  </hgroup>
  if @worth_asking.is_empty() {
    <div class="empty">
      <Icon name={icons.anchor}/>
      <h2>"Nobody to ask just now"</h2>
      <p>"Your owners appear here when their yes is part of the quickest way to fix an area."</p>
    </div>
  }
  <ol class="asks">
    for ask in @worth_asking key ask.standing.owner_id {
      <AskCard ask={ask} on.record={@asked = ask.standing}/>
    }
  </ol>
  if @asked is some(asked) { <AskedDialog asked={asked} on.close={@asked = none}/> }
}

// This has its own query, since the owner may leave the list while it's open.
view AskedDialog(asked: Standing, on.close) {
  live latest = Server.owners.one(asked.owner_id)

  <AnswerDialog standing={@latest else asked} on.close={on.close()}/>
}

view AskCard(ask: Ask, on.record) {
  <li class="card">
    <div>
      <h2><a href="/owners/{ask.standing.owner_id}">{ask.standing.name}</a></h2>
      for boat in ask.boats {
        facts = [boat.name, boat.port, boat.contact, "with {boat.liaison}"]
        <small>
          {facts.filter(fact => not fact.is_blank()).join(" · ")}<WaitingBadge boat={boat}/>
        </small>
      }
    </div>
    <Effects ask={ask}/>
    <RecordButton name={ask.standing.name} on.click={on.record()}/>
  </li>
}

pub view Effects(ask: Ask) {
  <dl class="effects">
    <AreaLinks label="Enough to fix" areas={ask.fixes} class="success"/>
    <AreaLinks label="Helps, with others" areas={ask.helps} class="muted"/>
    <AreaLinks label="Would spoil" areas={ask.spoils} class="danger"/>
  </dl>
}

view AreaLinks(label: Str, areas: [Area], ...dt) {
  if not areas.is_empty() {
    <dt ...>{label}</dt>
    <dd>
      <ul class="names">
        for area in areas { <li><a href="/areas/{area.id}">{area.name}</a></li> }
      </ul>
    </dd>
  }
}
