// Where the lead sets the two limits.
import editing { Draft }
import widgets/toasts
import ../../src/account
import ../../src/limits
import ./layout { Shell }

view LimitsScreen() at "/limits" in Shell {
  live me = await Server.account.me()
  live saved = await Server.limits.current()
  live is_locked = @me.role is not :lead
  var draft = Draft.of(@saved)

  <title>"Limits"</title>
  <hgroup>
    <h1>"Limits"</h1>
    <p>"An area passes only when it meets both. They apply to every area."</p>
  </hgroup>
  <form
    class="card short-form"
    edits={edit @draft}
    key={1}
    on.submit={
      await Server.limits.set(form)
      toasts.show("The limits are saved.", kind: :success)
    }
  >
    <div>
      <label>
        "Minimum number of owners"
        <input inputmode="numeric" value={edit @draft.min_owners} required readonly={@is_locked}/>
      </label>
    </div>
    <div>
      <label>
        "Largest share allowed (%)"
        <input inputmode="numeric" value={edit @draft.max_share} required readonly={@is_locked}/>
      </label>
    </div>
    <p class="muted">
      "A share is one owner's catch in an area, out of the catch of all the owners who take part there."
    </p>
    if not @is_locked { <button class="primary">"Save the limits"</button> }
  </form>
}
