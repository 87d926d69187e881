// Where the lead gives boats to another liaison.
import calls { Seen }
import widgets/dialog
import ../../src/boats { BoatRow }
import ../../src/people

pub view HandOverDialog(chosen: List<BoatRow>, on.close) {
  live team = Server.people.list()
  live title = "Hand over {chosen.size.with_noun("boat", "boats")}"

  <dialog.Dialog aria-label={@title} on.close={on.close()}>
    <form
      on.submit={
        // allow(unchecked-edit): these are the rows as they were ticked, which no refresh changes.
        await Server.boats.hand_over(Seen.of(chosen), form)
        on.close()
      }
    >
      <hgroup>
        <h2>{@title}</h2>
        <p>"A liaison who has them now won't be able to open them any more."</p>
        if chosen.any(boat => boat.is_waiting) { <p>"This also confirms any that are waiting."</p> }
      </hgroup>
      <label>
        "New liaison"
        <select name="liaison_id" required>
          <option value="">"Choose…"</option>
          for person in @team else [] if not person.is_disabled {
            <option value={person.id}>"{person.name} ({person.email})"</option>
          }
        </select>
      </label>
      <footer>
        <button type="button" on.click={on.close()}>"Cancel"</button>
        <button class="primary">"Hand over"</button>
      </footer>
    </form>
  </dialog.Dialog>
}
