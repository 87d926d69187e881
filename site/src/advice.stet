// What to do next about an area, in words.
import ../../src/reports { AreaOwner, Report }

pub view Advice(report: Report) {
  live wanted = report.owners.filter(owner => owner.effect is :fixes | :helps)
  live spoilers = report.owners.filter(owner => owner.effect is :spoils)

  <div class="advice">
    match report.outlook {
      :secure => <p>"It would still pass if any one owner withdrew."</p>
      :fragile => <p>"One withdrawal could make it fail."</p>
      :needs(1) => <p>"One yes is enough, from any of:"</p>
      :needs(yeses) => <p>"No single yes is enough. It takes {yeses} together, such as:"</p>
      :out_of_reach => <p>
        "No group of undecided owners can fix this. Look for more boats that fish here."
      </p>
    }
    if report.outlook is :needs(_) { <Names owners={@wanted} colleagues={report.colleagues}/> }
    if not @spoilers.is_empty() {
      <p class="warning">"Take care. It would fail if the next yes came from:"</p>
      <Names owners={@spoilers} colleagues={[]}/>
    }
  </div>
}

const most_names = 6

view Names(owners: [AreaOwner], colleagues: [Text]) {
  <ul class="names">
    for owner in owners[..min(owners.size, most_names)] key owner.standing.owner_id {
      <li><a href="/owners/{owner.standing.owner_id}">{owner.standing.name}</a></li>
    }
    if owners.size > most_names { <li class="unnamed">"{owners.size - most_names} more"</li> }
    // An owner whose boats here all wait is on no liaison's list for this area.
    if owners.is_empty() and colleagues.is_empty() {
      <li class="unnamed">"someone whom a study lead can name"</li>
    }
    for i, liaison in colleagues key i { <li class="unnamed">"someone on {liaison}'s list"</li> }
  </ul>
}
