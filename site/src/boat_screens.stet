// Adding a boat, and changing or removing one.
import calls
import editing { Draft }
import router
import widgets/dialog
import widgets/toasts
import ../../src/boats { Details }
import ./boat_fields { BoatFields }
import ./layout { Shell }

view NewBoatScreen() at "/boats/new" in Shell {
  var draft = Draft<Details>.blank()

  <title>"New boat"</title>
  <h1>"New boat"</h1>
  <form
    class="boat-form"
    edits={edit @draft}
    key={1}
    on.submit={
      _ = await Server.boats.add(form)
      form.reset()
      finish("The boat is on the list.")
    }
  >
    <BoatFields boat={edit @draft}/>
    <SaveButtons/>
  </form>
}

view BoatScreen(id: Text) at "/boats/{id}" in Shell {
  live boat = await Server.boats.one(id)
  live decision = calls.deciding_on(@boat)
  var draft = Draft.of(@boat.details)

  action remove() {
    skip if running

    detail = "Its catches will stop counting. If the owner has left the study, record that they withdrew instead."
    if await dialog.confirm(
      "Remove {@boat.details.name}?",
      detail,
      accept: "Remove",
      is_destructive: true,
    ) {
      await Server.boats.remove(@decision.seen)
      finish("The boat has been removed.")
    }
  }

  <title>{@boat.details.name}</title>
  <header class="boat-form">
    <h1>{@boat.details.name}</h1>
    <button class="ghost danger" on.click={remove()}>"Remove this boat"</button>
  </header>
  if @boat.is_waiting {
    <p class="alert warning boat-form">
      "This boat is waiting for a study lead to confirm it. Its catch already counts."
    </p>
  }
  <form
    class="boat-form"
    edits={edit @draft}
    key={id}
    on.submit={
      await Server.boats.update(id, form)
      finish("The boat is saved.")
    }
  >
    <BoatFields boat={edit @draft} saved_owner={@boat.details.owner}/>
    <SaveButtons/>
  </form>
}

view SaveButtons() {
  <footer>
    <button type="button" on.click={router.push("/boats")}>"Cancel"</button>
    <button class="primary">"Save the boat"</button>
  </footer>
}

fn finish(news: Str) {
  toasts.show(news, kind: :success)
  router.push("/boats")
}
