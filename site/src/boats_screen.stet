// The boats that this person may open.
import icons { Icon }
import extra/data_table { DataTable }
import ../../share/figures { weight }
import ../../src/account
import ../../src/boats { BoatRow }
import ./hand_over { HandOverDialog }
import ./layout { Shell }

pub view WaitingBadge(boat: BoatRow) {
  if boat.is_waiting { " " <span class="badge warning">"Waiting"</span> }
}

view BoatsScreen() at "/boats" in Shell {
  live me = await Server.account.me()
  live rows = await Server.boats.list()
  live is_lead = @me.role is :lead
  live columns = [
    data_table.column("name", "Boat", also_shows: ["registration"]),
    data_table.column("owner", "Owner"),
    data_table.column("port", "Port", filter: true),
    data_table.column("areas", "Areas", cell_class: "wrap"),
    data_table.column("liaison", "Liaison", filter: @is_lead, hidden: not @is_lead),
    data_table.column("tonnes", "Yearly catch"),
  ]
  live table =
    data_table.table(@rows, row => row.id, @columns, default_sort: "name", selectable: @is_lead)
  var handing_over = List<BoatRow>()

  <title>"Boats"</title>
  <header>
    <hgroup>
      <h1>
        if @is_lead { "All boats" } else { "Your boats" }
      </h1>
      <p>
        if @is_lead {
          "Every liaison's records."
        } else {
          "Only you and the study lead can open these."
        }
      </p>
    </hgroup>
    <a class="button primary" href="/boats/new"><Icon name={icons.plus}/>"Add a boat"</a>
  </header>
  <DataTable table={@table} label="List of boats" empty="No boats yet. Add the first one.">
    view cell(row, field) {
      match field {
        "name" => <span>
          <a class="row-link" href="/boats/{row.id}">{row.name}</a> " "
          <small>{row.registration}</small>
          <WaitingBadge boat={row}/>
        </span>
        "tonnes" => "{weight(row.tonnes)}"
        else => "{@table.cell_text(row, field)}"
      }
    }
    view buttons() {
      if @is_lead {
        <button
          disabled={@table.selected.is_empty()}
          on.click={@handing_over = @table.rows_when_selected()}
        >
          "Hand over ticked boats"
        </button>
      }
    }
  </DataTable>
  if not @handing_over.is_empty() {
    <HandOverDialog
      chosen={@handing_over}
      on.close={
        @handing_over = []
        @table.clear_selection()
      }
    />
  }
}
