// The fields of the form for a boat.
import editing { Draft }
import icons { Icon }
import text_search
import widgets/combobox { Combobox }
import ../../share/names { AreaName, area_key_of, key_of }
import ../../src/areas { Area }
import ../../src/boats { Details }
import ../../src/owners { KnownName }
import ./layout { Field }

// `saved_owner` is none for a new boat.
pub view BoatFields(edit boat: Draft<Details>, saved_owner: Text? = none) {
  <div class="card stack">
    <h2>"The boat"</h2>
    <div class="field-row">
      <Field label="Boat's name" value={edit @boat.name} required autocomplete="off"/>
      <Field label="Registration (optional)" value={edit @boat.registration} autocomplete="off"/>
      <Field label="Home port (optional)" value={edit @boat.port}/>
    </div>
  </div>
  <div class="card stack">
    <hgroup>
      <h2>"Its owner"</h2>
      <p>
        "Boats with the same owner count as one participant, so pick from the list if they're on it."
      </p>
    </hgroup>
    <OwnerFields boat={edit @boat} saved_owner={saved_owner}/>
  </div>
  <div class="card stack">
    <hgroup>
      <h2>"Where it fishes"</h2>
      <p>"A rough yearly catch for each area is enough."</p>
    </hgroup>
    <CatchFields boat={edit @boat}/>
  </div>
}

// Returns none until both have come, so that a merged name is never called new meanwhile.
fn known_names(listed: List<Text>?, merged: List<KnownName>?) -> List<KnownName>? {
  (try listed).map(name => KnownName { name, owner: name }) + (try merged)
}

view OwnerFields(edit boat: Draft<Details>, saved_owner: Text?) {
  live listed_names = Server.owners.all_names()
  live merged_names = Server.owners.merged_names()
  live known = known_names(@listed_names, @merged_names)
  live looked_after = Server.owners.own_names()
  live typed = Text(@boat.owner.text())
  live matches = (@known else []).filter(it => text_search.contains(it.name, @typed.trim()))

  <div class="field-row">
    <div>
      <label for="owner">"Owner"</label>
      <Combobox
        id="owner"
        text={@typed}
        options={@matches[..min(@matches.size, 50)]}
        no_options=""
        form-part={edit @boat.owner}
        on.input={editing.enter(edit @boat.owner, value)}
        on.pick={editing.enter(edit @boat.owner, value.owner)}
      >
        view row(option) {
          if option.name == option.owner {
            {option.name}
          } else {
            "{option.name} (now {option.owner})"
          }
        }
      </Combobox>
    </div>
    <Field label="How to reach them (optional)" value={edit @boat.contact} autocomplete="off"/>
  </div>
  if @known is some(known) and not @typed.is_blank() {
    typed_key = key_of(@typed)
    if known.first_where(it => key_of(it.name) == typed_key)?.owner is some(listed) {
      <p class="muted">
        "This boat will count as " <strong>{listed}</strong>
        "'s, from the team's list. If that's someone else, add their port to the name."
      </p>
      if listed != saved_owner and @looked_after is some(own) and not own.has(listed) {
        <p class="alert warning" role="status">
          "You don't look after {listed}, so this boat will wait for a study lead to confirm it. Its catch counts at once, but until then you can't see or record their answer."
        </p>
      }
    } else {
      // The key clears the tick, which was only for the name that it was given to.
      <NewOwnerCheck key={typed_key} similar={names.alike(@typed, known.map(it => it.name))}/>
    }
  }
}

view NewOwnerCheck(similar: List<Text>) {
  <div class="new-owner stack">
    <p>
      "That name isn't on the team's list."
      if not similar.is_empty() {
        " Could it be " <strong>{similar[..min(similar.size, 5)].join(" or ")}</strong> "?"
      }
    </p>
    <label><input type="checkbox" name="is_new_owner"/>"This is a new owner"</label>
  </div>
}

type AreaChoice = listed(Area) | unlisted(AreaName)

view CatchFields(edit boat: Draft<Details>) {
  live loaded = Server.areas.list()
  live all_areas = @loaded else []
  live chosen = @boat.catches.map(line => Text(line.area_id.text()))
  var search = ""

  action add(choice: AreaChoice) {
    skip if running

    area_id = match choice {
      :listed(area) => copy area.id
      :unlisted(name) => await Server.areas.add(name)
    }

    @boat.catches.add().area_id.set(area_id)
    @search = ""
    Window.focus("catch-{@boat.catches.size - 1}")
  }

  for i, line in @boat.catches {
    name = area_name(@loaded, line.area_id.text())
    <div class="catch-line">
      <strong>{name}</strong>
      <div>
        <label class="input">
          <input
            id="catch-{i}"
            aria-label="Yearly catch in {name}"
            inputmode="decimal"
            value={edit @boat.catches[i].tonnes}
            required
          />
          <span>"tonnes"</span>
        </label>
      </div>
      <button
        type="button"
        class="ghost icon"
        aria-label="Take off {name}"
        on.click={_ = @boat.catches.remove(i)}
      >
        <Icon name={icons.x}/>
      </button>
    </div>
  }
  <Combobox
    aria-label="Add an area"
    placeholder="Add an area…"
    mode={:auto_highlight}
    text={@search}
    options={area_choices(@all_areas, @chosen, @search)}
    no_options="Type a name to add a new area."
    on.input={@search = value}
    on.pick={add(value)}
  >
    view row(choice) {
      match choice {
        :listed(area) => "{area.name}"
        :unlisted(name) => "Add “{name}” as a new area"
      }
    }
  </Combobox>
}

fn area_name(loaded: List<Area>?, id: Str) -> Text {
  listed = loaded else return "…"
  listed.first_where(area => area.id == id)?.name else "A removed area"
}

fn area_choices(all_areas: [Area], chosen: [Text], search: Str) -> List<AreaChoice> {
  var choices = all_areas
    .filter(
      area => not chosen.has(area.id)
        and text_search.contains(area_key_of(area.name), area_key_of(search))
    )
    .map(area => AreaChoice.listed(area))
  if AreaName.of(search.trim()) is some(name)
      and not all_areas.any(area => area_key_of(area.name) == area_key_of(name)) {
    choices.push(:unlisted(name))
  }

  choices
}
