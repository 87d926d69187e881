// One owner: their answer, and those of their boats that this person may open.
import ../../share/figures { weight }
import ../../src/account
import ../../src/asks
import ../../src/boats { BoatRow }
import ../../src/history
import ../../src/owners
import ./activity_screen { Timeline }
import ./answer_views { AnswerBadge, AnswerDialog, RecordButton }
import ./asks_screen { Effects }
import ./boats_screen { WaitingBadge }
import ./layout { Shell }
import ./owner_tools { MergeButton, RenameButton }

view OwnerScreen(id: Text) at "/owners/{id}" in Shell {
  live me = await Server.account.me()
  live standing = await Server.owners.one(id)
  live their_boats = await Server.boats.owned_by(id)
  live ask = await Server.asks.one(id)
  live answers = await Server.history.answers_of(id)
  var is_recording = false

  <title>{@standing.name}</title>
  <header>
    <div class="row"><h1>{@standing.name}</h1><AnswerBadge answer={@standing.answer}/></div>
    <div class="row end">
      if @me.role is :lead {
        <RenameButton standing={@standing}/>
        <MergeButton standing={@standing}/>
      }
      <RecordButton name={@standing.name} class="primary" on.click={@is_recording = true}/>
    </div>
  </header>
  if @is_recording {
    <AnswerDialog standing={@standing} on.close={@is_recording = false}/>
  }
  if @ask is some(ask) {
    <div class="card stack"><h2>"What their yes would do"</h2><Effects ask={ask}/></div>
  }
  <div class="columns">
    <section>
      <h2>"Boats"</h2>
      if @their_boats.is_empty() { <p class="muted">"They have no boats on the list now."</p> }
      <ul class="list boats">
        for boat in @their_boats { <BoatLine boat={boat}/> }
      </ul>
    </section>
    <section>
      <h2>"What they've said"</h2>
      if @answers.is_empty() { <p class="muted">"No answer has been recorded yet."</p> }
      <Timeline entries={@answers}/>
    </section>
  </div>
}

view BoatLine(boat: BoatRow) {
  <li>
    <div>
      <a href="/boats/{boat.id}">{boat.name}</a>
      <WaitingBadge boat={boat}/>
      <small>"{boat.areas} · with {boat.liaison}"</small>
      if not boat.contact.is_blank() { <small>{boat.contact}</small> }
    </div>
    <span class="number">{weight(boat.tonnes)}</span>
  </li>
}
