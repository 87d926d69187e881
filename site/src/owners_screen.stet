// The owners whom this person looks after, and what each has answered.
import extra/data_table { DataTable, FilterOption }
import ../../share/consent { Answer }
import ../../share/figures { weight }
import ../../src/account
import ../../src/owners
import ./answer_views { AnswerBadge }
import ./layout { Shell }

view OwnersScreen() at "/owners" in Shell {
  live me = await Server.account.me()
  live rows = await Server.owners.list()
  live is_lead = @me.role is :lead
  live answers = Answer.all.map(answer => FilterOption { value: answer.name, label: answer.label })
  live columns = [
    data_table.column("name", "Owner"),
    data_table.column("answer", "Answer", options: @answers),
    data_table.column("boats", if @is_lead { "Boats" } else { "Your boats" }, cell_class: "wrap"),
    data_table.column("tonnes", "Their yearly catch"),
  ]
  live table = data_table.table(@rows, row => row.id, @columns, default_sort: "name")

  <title>"Owners"</title>
  <hgroup>
    <h1>
      if @is_lead { "All owners" } else { "Your owners" }
    </h1>
    <p>"Each owner is one participant, however many boats they have."</p>
  </hgroup>
  <DataTable
    table={@table}
    label="List of owners"
    empty="Owners appear here as their boats are added."
  >
    view cell(row, field) {
      match field {
        "name" => <a class="row-link" href="/owners/{row.id}">{row.name}</a>
        "answer" => <AnswerBadge answer={row.answer}/>
        "tonnes" => "{weight(row.tonnes)}"
        else => "{@table.cell_text(row, field)}"
      }
    }
  </DataTable>
}
