// One area: how it stands, and the owners who fish there.
import calls
import editing { Draft }
import router
import widgets/dialog
import ../../src/account
import ../../src/areas { Area }
import ../../src/limits
import ../../src/reports
import ./advice { Advice }
import ./area_owners { OwnerTable, WhatIf }
import ./gauges { Gauges, Verdict }
import ./layout { Field, Shell }

view AreaScreen(id: Text) at "/areas/{id}" in Shell {
  live me = await Server.account.me()
  live report = await Server.reports.one(id)
  live rule = await Server.limits.current()
  live is_lead = @me.role is :lead

  // Whether each owner is supposed to take part, for those whom the lead has ticked or unticked.
  var supposed = Map<Text, Bool>()

  <title>{@report.name}</title>
  <header>
    <h1>{@report.name}</h1>
    if @is_lead {
      <AreaButtons area={Area { id, name: @report.name }} is_unused={@report.owners.is_empty()}/>
    }
  </header>
  <div class="columns">
    <article
      class="card area-card"
      class.passing={@report.passes}
      class.close={@report.outlook == :needs(1)}
    >
      <div class="row"><h2>"As it stands"</h2><Verdict passes={@report.passes}/></div>
      <Gauges report={@report} limits={@rule}/>
      <Advice report={@report}/>
    </article>
    if @is_lead {
      <WhatIf owners={@report.owners} limits={@rule} supposed={edit @supposed}/>
    }
  </div>
  <section>
    <h2>
      if @is_lead { "Owners who fish here" } else { "Your owners who fish here" }
    </h2>
    <OwnerTable report={@report} is_lead={@is_lead} supposed={edit @supposed}/>
  </section>
}

view AreaButtons(area: Area, is_unused: Bool) {
  live decision = calls.deciding_on(area)
  var is_renaming = false

  action remove() {
    skip if running

    if await dialog.confirm("Remove {area.name}?", accept: "Remove", is_destructive: true) {
      await Server.areas.remove(@decision.seen)
      router.push("/")
    }
  }

  <div class="row">
    <button class="ghost" on.click={@is_renaming = true}>"Rename"</button>
    if is_unused {
      <button class="ghost danger" on.click={remove()}>"Remove this area"</button>
    }
  </div>
  if @is_renaming {
    <RenameDialog area={area} on.close={@is_renaming = false}/>
  }
}

view RenameDialog(area: Area, on.close) {
  var draft = Draft.of(area.name)

  <dialog.Dialog aria-label="Rename this area" on.close={on.close()}>
    <form
      edits={edit @draft}
      key={area.id}
      on.submit={
        await Server.areas.rename(area.id, form)
        on.close()
      }
    >
      <h2>"Rename this area"</h2>
      <Field label="Name of the area" value={edit @draft} required autofocus/>
      <footer>
        <button type="button" on.click={on.close()}>"Cancel"</button>
        <button class="primary">"Save"</button>
      </footer>
    </form>
  </dialog.Dialog>
}
