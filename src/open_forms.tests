// Screens follow the team's changes. A form that's half filled in has to outlast any that are about
// something else, and then save what was entered.
import calls
import test_tabs { BrowserTab, css }
import server/scenarios { wait }
import ./boats
import ./harbor { Harbor, add_boat, nearly_there, record_answer, rename_area, set_limits, standing }
import ./history
import ./main { play }

// Each of these is about Wyn or her boat.
type Form = answer_from_list | answer_from_page | boat | owners_name | merge

// Between them, these reorder each list, take Wyn off "Who to ask", and change what she'd do.
type Meanwhile = other_yes | looser_limits | stricter_limits | new_rival | area_renamed

fn fill_in(team: Harbor, form: Form) -> BrowserTab {
  wyn = standing(team.ann, "Wyn").owner_id
  tab = match form {
    :answer_from_list => team.ann.open_tab("/ask")
    :answer_from_page => team.ann.open_tab("/owners/{wyn}")
    :boat => team.ann.open_tab("/boats/{team.ann.send(Server.boats.owned_by(wyn))[0].id}")
    :owners_name | :merge => team.lead.open_tab("/owners/{wyn}")
  }

  match form {
    :answer_from_list | :answer_from_page => {
      tab.click("Record an answer for Wyn")
      tab.click("They decline")
      tab.type("Note (optional)", "Don't ring again")
    }
    :boat => tab.type("Yearly catch in Minch", "16")
    :owners_name => {
      tab.click("Correct the name")
      tab.type("Name", "Wynne")
    }
    :merge => {
      tab.click("Merge into another")
      tab.type("Is the same owner as", "Zo")
      tab.click(css("[role=option]", text: "Zoe"))
    }
  }

  tab
}

fn happen(team: Harbor, change: Meanwhile) {
  Harbor { lead, ann, bo, minch, .. } = team
  match change {
    :other_yes => record_answer(bo, "Yves", :agreed)
    :looser_limits => set_limits(lead, 2, 60)
    :stricter_limits => set_limits(lead, 9, 60)
    :new_rival => _ = add_boat(ann, "Dab", "Abe", [(minch, 20.0)])
    :area_renamed => rename_area(lead, "Minch", "A Minch")
  }
}

// The button that sends each form, and the entry that it should then add to the history.
table outcome(form: Form) -> (Str, Str) {
  :answer_from_list or :answer_from_page => ("Record", "Wyn declined. Don't ring again")
  :boat                                  => ("Save the boat", "Minch 16 t.")
  :owners_name                           => ("Save", "Wyn was renamed Wynne. ")
  :merge                                 => ("Merge", "Wyn was merged into Zoe. ")
}

test "what's been entered is saved, whatever else the team does meanwhile"
    with scenarios, test_tabs {
  set_time_limit(2m)
  (form, change) = (each(Form.all), each(Meanwhile.all))
  play(() => {
    team = nearly_there()
    tab = fill_in(team, form)
    happen(team, change)
    wait(15s)
    (button, ending) = outcome(form)
    tab.click(button)
    latest = copy team.lead.send(Server.history.everything(none)).entries[0]
    expect "{latest.summary}. {latest.note}".ends_with(ending)
  })
}
