// Combining a draft's areas, and publishing its ticked lines.
import calls { Seen }
import router
import text_search
import widgets/combobox { MultiSelect }
import widgets/dialog
import widgets/toasts
import ../../share/figures { weight }
import ../../share/names
import ../../src/drafts { DraftLine }
import ../../src/releases { Choice }
import ./layout { Field }

// The same areas give the same key, however they're renamed.
pub fn key_of(line: DraftLine) -> Text { line.area_ids.sorted().join(" ") }

pub view CombineDialog(lines: List<DraftLine>, is_stale: Bool, on.combine: List<Text>, on.close) {
  var search = ""
  var chosen = List<combobox.Option>()
  live options = lines
    .filter(line => text_search.contains(names.area_key_of(line.name), names.area_key_of(@search)))
    .map(line => combobox.Option { value: key_of(line), label: line.name })

  <dialog.Dialog aria-label="Combine areas" on.close={on.close()}>
    <form
      on.submit={
        on.combine(@chosen.flat_map(option => option.value.split(' ').list().map(id => Text(id))))
        on.close()
      }
    >
      <hgroup>
        <h2>"Combine areas"</h2>
        <p>
          "They become one line, where each owner counts once. An area that's been published can't be combined."
        </p>
      </hgroup>
      <div class="field-row">
        <div>
          <label for="combined">"Areas to combine"</label>
          <MultiSelect
            id="combined"
            chosen={@chosen}
            options={@options}
            on.search={@search = value}
            on.change={@chosen = value}
          />
        </div>
      </div>
      if is_stale {
        <p class="muted">"The draft's lines are still catching up."</p>
      }
      <footer>
        <button type="button" on.click={on.close()}>"Cancel"</button>
        <button class="primary" disabled={@chosen.size < 2}>"Combine"</button>
      </footer>
    </form>
  </dialog.Dialog>
}

// A line as it was when the lead ticked it.
pub data Ticked { name: Text, choice: Choice }

pub fn Ticked.is_repeat(self) -> Bool { @choice.repeated_from is not none }

pub view PublishDialog(lines: List<Ticked>, on.close) {
  live title = "Publish {lines.size.with_noun("line", "lines")}"

  <dialog.Dialog aria-label={@title} on.close={on.close()}>
    <form
      on.submit={
        // allow(unchecked-edit): these are the lines as they were ticked, which no refresh changes.
        _ = await Server.releases.publish(Seen.of(lines.map(line => line.choice)), form)
        toasts.show("The release is published.", kind: :success)
        router.push("/releases")
      }
    >
      <hgroup>
        <h2>{@title}</h2>
        <p>"Every other area is withheld. A release can't be changed or taken back."</p>
      </hgroup>
      <ul class="list ticked">
        for i, line in lines key i {
          tally = line.choice.tally
          <li>
            <div>
              {line.name}
              <small>
                "{tally.owner_count} owners, {weight(tally.total)}"
                if line.choice.repeated_from is some(source) { ", repeated from {source}" }
              </small>
            </div>
          </li>
        }
      </ul>
      <Field label="Title" name="title" required autofocus autocomplete="off"/>
      <footer>
        <button type="button" on.click={on.close()}>"Cancel"</button>
        <button class="primary">"Publish"</button>
      </footer>
    </form>
  </dialog.Dialog>
}
