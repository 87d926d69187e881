// The boats that wait for a lead. For anyone else the queries are refused.
import calls
import extra/data_table { DataTable }
import widgets/toasts
import ../../src/boats { BoatRow }
import ../../src/waiting
import ./layout { Shell }

pub view WaitingNotice() {
  live loaded = Server.waiting.count()

  if @loaded is some(count) and count > 0 {
    <div class="alert warning">
      <a href="/boats/waiting">"{count.with_noun("boat waits", "boats wait")} to be confirmed"</a>
    </div>
  }
}

view WaitingScreen() at "/boats/waiting" in Shell {
  live rows = await Server.waiting.list()
  live columns = [
    data_table.column("waiting.name", "Boat"),
    data_table.column("waiting.liaison", "Liaison"),
    data_table.column("waiting.owner", "Owner"),
    data_table.column("looked_after_by", "Already looked after by", cell_class: "wrap"),
    data_table.column("decision", "Decision", has_data: false),
  ]
  live table =
    data_table.table(@rows, row => row.waiting.id, @columns, default_sort: "waiting.name")

  <title>"Waiting boats"</title>
  <hgroup>
    <h1>"Waiting boats"</h1>
    <p>
      "Their catches already count. Confirming one lets its liaison see and record its owner's answer, so open it and remove it if it isn't real."
    </p>
  </hgroup>
  <DataTable table={@table} label="List of waiting boats" empty="No boats are waiting.">
    view cell(row, field) {
      boat = row.waiting
      match field {
        "waiting.name" => <a href="/boats/{boat.id}">{boat.name}</a>
        "waiting.owner" => <a href="/owners/{boat.owner_id}">{boat.owner}</a>
        "looked_after_by" if row.looked_after_by.is_empty() => <span class="muted">
          "No liaison"
        </span>
        "decision" => <ConfirmButton shown={boat}/>
        else => "{@table.cell_text(row, field)}"
      }
    }
  </DataTable>
}

view ConfirmButton(shown: BoatRow) {
  live decision = calls.deciding_on(shown)

  <button
    class="small"
    aria-label="Confirm {shown.name}"
    on.click={
      await Server.waiting.confirm(@decision.seen)
      toasts.show("The boat is confirmed.", kind: :success)
    }
  >
    "Confirm"
  </button>
}
