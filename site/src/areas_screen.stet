// The first screen: every area, and whether its results can be published.
import icons { Icon }
import widgets/dialog
import ../../src/areas
import ./layout { Field, Shell }

view AreasScreen() at "/" in Shell {
  live all_areas = await Server.areas.list()
  var is_adding = false

  <title>"Areas"</title>
  <header>
    <h1>"Areas"</h1>
    <button on.click={@is_adding = true}><Icon name={icons.plus}/>"Add an area"</button>
  </header>
  if @all_areas.is_empty() {
    <div class="empty"><Icon name={icons.map}/><h2>"No fishing areas yet"</h2></div>
  }
  for area in @all_areas {
    <article class="card area-card"><h3>{area.name}</h3></article>
  }
  if @is_adding { <NewAreaDialog on.close={@is_adding = false}/> }
}

view NewAreaDialog(on.close) {
  <dialog.Dialog aria-label="New area" on.close={on.close()}>
    <form
      on.submit={
        _ = await Server.areas.add(form)
        on.close()
      }
    >
      <h2>"New area"</h2>
      <Field label="Name of the area" name="name" required autofocus autocomplete="off"/>
      <footer>
        <button type="button" on.click={on.close()}>"Cancel"</button>
        <button class="primary">"Add"</button>
      </footer>
    </form>
  </dialog.Dialog>
}
