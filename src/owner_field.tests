// Whose a boat is decides whose consent covers it, and how many owners an area has. So the form
// mustn't settle that unseen.
import test_tabs { BrowserTab, css }
import server/scenarios
import ./boats
import ./harbor { Harbor, add_boat, standing }
import ./main { play }

with scenarios, test_tabs

// Bo has entered these owners. Returns Ann's form for a new boat, which lacks only its owner.
fn form_among(team: Harbor, listed: [Text]) -> BrowserTab {
  for owner in listed { _ = add_boat(team.bo, "Skua", owner, [(team.minch, 20.0)]) }
  tab = team.ann.open_tab("/boats/new")
  tab.type("Boat's name", "Tern")
  tab.type("Add an area", "Minch")
  tab.press("enter")
  tab.type("Yearly catch in Minch", "10")
  tab
}

test "a name that would be taken for someone else's says whose, before it's saved" {
  play(() => {
    tab = form_among(Harbor(), ["Ann Ewing"])
    tab.type("Owner", "Anne Wing")
    expect tab.has_text(css("form"), "Ann Ewing")
  })
}

test "confirming one new owner doesn't confirm the next name that's typed" {
  play(() => {
    team = Harbor()
    tab = form_among(team, ["Ivor MacLeod"])
    tab.type("Owner", "Una")
    tab.click("This is a new owner")
    tab.type("Owner", "Ivor McLeod")
    tab.click("Save the boat")
    expect team.ann.send(Server.boats.list()).is_empty()
  })
}

// `owner` is whom a boat would be saved under.
table Typed    | text: Str     | owner: Str  | is_listed: Bool {
  exact        | "Ann Ewing"   | "Ann Ewing" | true
  respelled    | "ann  ewing." | "Ann Ewing" | true
  run_together | "Anne Wing"   | "Ann Ewing" | true
  misspelled   | "Ann Ewen"    | "Ann Ewen"  | false
  stranger     | "Una"         | "Una"       | false
}

type Step = enter(Typed) | tick
type Steps = List<Step> where it.size <= 6

test "a boat goes to the listed owner whom the form names, or to one confirmed as new" (
  first: Typed,
  steps: Steps,
) {
  set_time_limit(2m)
  play(() => {
    team = Harbor()
    tab = form_among(team, ["Ann Ewing"])
    tab.type("Owner", first.text)
    var typed = first, is_confirmed = false
    for step in steps {
      match step {
        :enter(next) => {
          tab.type("Owner", next.text)
          is_confirmed = false  // Even the same name goes through others, a key at a time.
          typed = next
        }
        :tick => if not typed.is_listed {
          tab.click("This is a new owner")
          is_confirmed = not is_confirmed
        }
      }
    }

    expect tab.has_text(css("form"), "This boat will count as Ann Ewing's") == typed.is_listed
    tab.click("Save the boat")
    saved = team.ann.send(Server.boats.list()).map(row => row.owner).join(", ")
    expect saved == if typed.is_listed or is_confirmed { typed.owner } else { "" }
  })
}

// ## Names that are alike

const surnames: [Str] = ["Abbot", "Baird", "Cowie", "Downie", "Eunson", "Flett", "Geddes", "Hay"]

test "a company that's on the list is suggested, however many others are in fishing" {
  play(() => {
    companies = surnames.map(surname => Text("{surname} Fishing Ltd"))
    tab = form_among(Harbor(), companies + [Text("MacLeod Fishing Ltd")])
    tab.type("Owner", "MacLeod Fishing Limited")
    expect tab.has_text(css(".new-owner"), "MacLeod Fishing Ltd")
  })
}

table Ending | text: Str {
  short      | "Fishing Ltd"
  long       | "Fishing Limited"
  company    | "Fishing Company"
}

// Each ending is on the list at least twice, so that only the surname is rare.
test "the name that shares a rare word comes first, in the boat form and in a merge" {
  set_time_limit(2m)
  (others, listed_ending) = ([each(Ending.all), each(Ending.all)], each(Ending.all))
  surname = each("Adair", "Coull", "Youngson")
  play(() => {
    team = Harbor()
    endings = Ending.all[..] + Ending.all + others
    listed: Text = "{surname} {listed_ending.text}"
    crowd = List.filled_by(surnames.size, i => Text("{surnames[i]} {endings[i].text}"))
    tab = form_among(team, crowd + [copy listed])
    typed: Text = "J. {surname} Fishing Limited"
    tab.type("Owner", typed)
    expect tab.has_text(css(".new-owner"), "Could it be {listed} or")

    _ = add_boat(team.ann, "Tern", typed, [(team.minch, 10.0)])
    office = team.lead.open_tab("/owners/{standing(team.ann, typed).owner_id}")
    office.click("Merge into another")
    office.type("Is the same owner as", "i")
    expect office.texts(css("[role=option]")).first() == listed
  })
}
