// Where the lead sets the two limits.
import editing { Draft }
import widgets/toasts
import ../../share/disclosure { Limits, Tally }
import ../../src/account
import ../../src/limits
import ../../src/reports { Report }
import ./gauges { Verdict }
import ./layout { Shell }

view LimitsScreen() at "/limits" in Shell {
  live me = await Server.account.me()
  live saved = await Server.limits.current()
  live all_areas = await Server.reports.overview()
  live is_locked = @me.role is not :lead
  var draft = Draft.of(@saved)

  <title>"Limits"</title>
  <hgroup>
    <h1>"Limits"</h1>
    <p>"An area passes only when it meets both. They apply to every area."</p>
  </hgroup>
  <div class="columns limits">
    <form
      class="card"
      edits={edit @draft}
      key={1}
      on.submit={
        await Server.limits.set(form)
        toasts.show("The limits are saved.", kind: :success)
      }
    >
      <div>
        <label>
          "Minimum number of owners"
          <input inputmode="numeric" value={edit @draft.min_owners} required readonly={@is_locked}/>
        </label>
      </div>
      <div>
        <label>
          "Largest share allowed (%)"
          <input inputmode="numeric" value={edit @draft.max_share} required readonly={@is_locked}/>
        </label>
      </div>
      <p class="muted">
        "A share is one owner's catch in an area, out of the catch of all the owners who take part there."
      </p>
      if not @is_locked { <button class="primary">"Save the limits"</button> }
    </form>
    if not @is_locked {
      <Preview areas={@all_areas} proposed={@draft.value() else @saved}/>
    }
  </div>
}

view Preview(areas: [Report], proposed: Limits) {
  live passing = areas.count(area => would_pass(area, proposed))

  <section class="wide">
    <h2>"With these limits, {@passing} of {areas.size.with_noun("area", "areas")} would pass"</h2>
    <ul class="list preview">
      for area in areas {
        passes = would_pass(area, proposed)
        <li>
          <div>{area.name}</div>
          if passes != area.passes {
            <small>
              if area.passes { "passes today" } else { "fails today" }
            </small>
          }
          <Verdict passes={passes}/>
        </li>
      }
    </ul>
  </section>
}

fn would_pass(area: Report, proposed: Limits) -> Bool {
  Tally.from(area.catches else []).passes(proposed)
}
