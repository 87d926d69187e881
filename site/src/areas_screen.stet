// The first screen: every area, and whether it passes on today's answers.
import icons { Icon }
import widgets/dialog
import ../../share/disclosure { Limits }
import ../../src/account
import ../../src/areas
import ../../src/limits
import ../../src/reports { Report }
import ./advice { Advice }
import ./gauges { Gauges, Verdict }
import ./layout { Field, Shell }
import ./waiting_screen { WaitingNotice }

view AreasScreen() at "/" in Shell {
  live me = await Server.account.me()
  live all_areas = await Server.reports.overview()
  live rule = await Server.limits.current()
  live passing = @all_areas.filter(area => area.passes)
  live close = @all_areas.filter(area => area.outlook == :needs(1))
  live further = @all_areas.filter(area => not area.passes and area.outlook != :needs(1))
  var is_adding = false

  <title>"Areas"</title>
  <header>
    <hgroup>
      <h1>
        if @all_areas.is_empty() {
          "Areas"
        } else {
          "{@passing.size} of {@all_areas.size.with_noun("area passes", "areas pass")}"
        }
      </h1>
      <p>
        "Each needs at least {@rule.min_owners} owners taking part, and none with over {@rule.max_share}% of their catch."
      </p>
    </hgroup>
    <div class="row">
      <button on.click={@is_adding = true}>"Add an area"</button>
      <a class="button primary" href="/boats/new"><Icon name={icons.plus}/>"Add a boat"</a>
    </div>
  </header>
  if @me.role is :lead { <WaitingNotice/> }
  if @all_areas.is_empty() {
    <div class="empty">
      <Icon name={icons.map}/>
      <h2>"No fishing areas yet"</h2>
      <p>
        "Add a boat with its owner and where it fishes. Each area will then show what it needs."
      </p>
    </div>
  }
  <div class="board">
    <AreaGroup title="One yes away" members={@close} rule={@rule}/>
    <AreaGroup title="Further to go" members={@further} rule={@rule}/>
    <AreaGroup title="Passing" members={@passing} rule={@rule}/>
  </div>
  if @is_adding { <NewAreaDialog on.close={@is_adding = false}/> }
}

view AreaGroup(title: Str, members: [Report], rule: Limits) {
  if not members.is_empty() {
    <section aria-label={title}>
      <h2>{title}</h2>
      <div class="card-grid">
        for area in members {
          <article
            class="card area-card"
            class.passing={area.passes}
            class.close={area.outlook == :needs(1)}
          >
            <div class="row">
              <h3><a href="/areas/{area.id}">{area.name}</a></h3>
              <Verdict passes={area.passes}/>
            </div>
            <Gauges report={area} limits={rule}/>
            <Advice report={area}/>
          </article>
        }
      </div>
    </section>
  }
}

view NewAreaDialog(on.close) {
  <dialog.Dialog aria-label="New area" on.close={on.close()}>
    <form
      on.submit={
        _ = await Server.areas.add(form)
        on.close()
      }
    >
      <h2>"New area"</h2>
      <Field label="Name of the area" name="name" required autofocus autocomplete="off"/>
      <footer>
        <button type="button" on.click={on.close()}>"Cancel"</button>
        <button class="primary">"Add"</button>
      </footer>
    </form>
  </dialog.Dialog>
}
