// Combining a draft's areas, and publishing its ticked lines.
import calls { Seen }
import router
import text_search
import widgets/combobox { MultiSelect }
import widgets/dialog
import widgets/toasts
import ../../share/figures { weight }
import ../../share/names
import ../../src/drafts { DraftLine }
import ../../src/releases
import ./layout { Field }
import ./ticks { Tick, line_id }

fn option_for(line: DraftLine) -> combobox.Option {
  combobox.Option { value: line_id(line), label: line.name }
}

pub view CombineDialog(lines: List<DraftLine>, is_stale: Bool, on.combine: List<Text>, on.close) {
  var search = ""
  var chosen = List<DraftLine>()
  live options = lines
    .filter(line => text_search.contains(names.area_key_of(line.name), names.area_key_of(@search)))
    .map(line => option_for(line))

  // A line stays as it was picked, even if it has since left `lines`.
  fn choose(picked: [combobox.Option]) {
    known = @chosen + lines
    @chosen = picked.map(option => {
      known.first_where(line => line_id(line) == option.value) else panic("each option is a line")
    })
  }

  <dialog.Dialog aria-label="Combine areas" on.close={on.close()}>
    <form
      on.submit={
        on.combine(@chosen.flat_map(line => line.area_ids))
        on.close()
      }
    >
      <hgroup>
        <h2>"Combine areas"</h2>
        <p>
          "They become one line, where each owner counts once. An area that's been published can't be combined."
        </p>
      </hgroup>
      <div class="field-row">
        <div>
          <label for="combined">"Areas to combine"</label>
          <MultiSelect
            id="combined"
            chosen={@chosen.map(line => option_for(line))}
            options={@options}
            on.search={@search = value}
            on.change={choose(value)}
          />
        </div>
      </div>
      if is_stale {
        <p class="muted">"The draft's lines are still catching up."</p>
      }
      <footer>
        <button type="button" on.click={on.close()}>"Cancel"</button>
        <button class="primary" disabled={@chosen.size < 2}>"Combine"</button>
      </footer>
    </form>
  </dialog.Dialog>
}

pub view PublishDialog(lines: List<Tick>, on.close) {
  live title = "Publish {lines.size.with_noun("line", "lines")}"

  <dialog.Dialog aria-label={@title} on.close={on.close()}>
    <form
      on.submit={
        // allow(unchecked-edit): these are the lines as they were ticked, which no refresh changes.
        _ = await Server.releases.publish(Seen.of(lines.map(line => line.choice)), form)
        toasts.show("The release is published.", kind: :success)
        router.push("/releases")
      }
    >
      <hgroup>
        <h2>{@title}</h2>
        <p>"Every other area is withheld. A release can't be changed or taken back."</p>
      </hgroup>
      <ul class="list ticked">
        for i, line in lines key i {
          tally = line.choice.tally
          <li>
            <div>
              {line.name}
              <small>
                "{tally.owner_count} owners, {weight(tally.total)}"
                if line.choice.repeated_from is some(source) { ", repeated from {source}" }
              </small>
            </div>
          </li>
        }
      </ul>
      <Field label="Title" name="title" required autofocus autocomplete="off"/>
      <footer>
        <button type="button" on.click={on.close()}>"Cancel"</button>
        <button class="primary">"Publish"</button>
      </footer>
    </form>
  </dialog.Dialog>
}
