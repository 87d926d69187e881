// The lead's tools for mending the list of owners.
import calls
import editing { Draft }
import router
import text_search
import widgets/combobox { SearchableSelect }
import widgets/dialog
import ../../share/names
import ../../src/answers { Standing }
import ../../src/owners { OwnerRow }
import ./layout { Field }

pub view RenameButton(standing: Standing) {
  var is_open = false
  var draft = Draft.of(standing.name)

  <button class="ghost" on.click={@is_open = true}>"Correct the name"</button>
  if @is_open {
    <dialog.Dialog aria-label="Correct this owner's name" on.close={@is_open = false}>
      <form
        edits={edit @draft}
        key={standing.owner_id}
        on.submit={
          await Server.owners.rename(standing.owner_id, form)
          @is_open = false
        }
      >
        <hgroup>
          <h2>"Correct this owner's name"</h2>
          <p>"Their answer stays. If a boat has been sold, change that boat's owner instead."</p>
        </hgroup>
        <Field label="Name" value={edit @draft} required autofocus/>
        <footer>
          <button type="button" on.click={@is_open = false}>"Cancel"</button>
          <button class="primary">"Save"</button>
        </footer>
      </form>
    </dialog.Dialog>
  }
}

pub view MergeButton(standing: Standing) {
  live decision = calls.deciding_on(standing)
  var is_open = false

  action merge(kept_id: Text) {
    skip if running

    await Server.owners.merge(@decision.seen, kept_id)
    router.replace("/owners/{kept_id}")
  }

  <button class="ghost" on.click={@is_open = true}>"Merge into another"</button>
  if @is_open {
    <dialog.Dialog aria-label="Merge {standing.name}" on.close={@is_open = false}>
      <form on.submit={merge(form)}>
        <hgroup>
          <h2>"Merge {standing.name}"</h2>
          <p>
            "Their boats move to the owner you pick, and this name will mean that owner from now on. It can't be undone."
          </p>
        </hgroup>
        <OtherOwnerField standing={standing}/>
        <footer>
          <button type="button" on.click={@is_open = false}>"Cancel"</button>
          <button class="primary">"Merge"</button>
        </footer>
      </form>
    </dialog.Dialog>
  }
}

view OtherOwnerField(standing: Standing) {
  var search = ""
  live everyone = Server.owners.list()
  live others = @everyone.map(rows => likeliest_first(standing, rows))
  live options = @others.map(
    rows => rows
      .filter(row => text_search.contains(row.name, @search))
      .map(row => combobox.Option { value: row.id, label: row.name })
  )

  <div class="field-row">
    <div>
      <label for="kept">"Is the same owner as"</label>
      <SearchableSelect
        id="kept"
        name="kept_id"
        options={@options}
        on.search={@search = value}
        required
      />
    </div>
  </div>
}

// Returns the other owners, starting with those whose names are most like this one's.
fn likeliest_first(standing: Standing, rows: [OwnerRow]) -> List<OwnerRow> {
  others = rows.filter(row => row.id != standing.owner_id)
  similar = names.alike(standing.name, others.map(row => row.name))
  others.sorted_by(row => similar.find(row.name) else similar.size)
}
