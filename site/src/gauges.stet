// The drawings of how an area measures up to each limit.
import icons { Icon }
import ../../share/disclosure { Limits, Tally, Tonnes }
import ../../share/figures { share, weight }
import ../../src/reports { Report }

pub view Gauges(report: Report, limits: Limits) {
  <OwnerGauge count={report.owner_count} limits={limits}/>
  if report.catches is some(catches) {
    <ShareGauge catches={catches} limits={limits}/>
  } else if report.owner_count > 0 {
    <Reading is_met={not report.is_dominated}>
      if report.is_dominated {
        "An owner has over {limits.max_share}%"
      } else {
        "No owner has over {limits.max_share}%"
      }
    </Reading>
  }
}

const most_figures = 16

// Draws a figure for each owner, and an empty place for each who is missing.
pub view OwnerGauge(count: Int, limits: Limits) {
  live places = max(count, limits.min_owners)

  <div class="gauge">
    <Reading is_met={count >= limits.min_owners}>
      "{count.with_noun("owner", "owners")} taking part"
      <small>" (minimum {limits.min_owners})"</small>
    </Reading>
    if @places <= most_figures {
      <div class="crew" aria-hidden="true">
        for place in 0..@places {
          <span class.aboard={place < count}><Icon name={icons.user}/></span>
        }
      </div>
    }
  </div>
}

// Draws the catches, which come largest first, as one bar. The first has to end by the mark.
pub view ShareGauge(catches: [Tonnes], limits: Limits) {
  live tally = Tally.from(catches)

  if @tally.total > 0 {
    <div class="gauge">
      <Reading is_met={not @tally.is_dominated(limits)}>
        "Largest has {share(@tally.largest, @tally.total)}"
        <small>" of {weight(@tally.total)} (limit {limits.max_share}%)"</small>
      </Reading>
      <div class="haul" class.dominated={@tally.is_dominated(limits)} aria-hidden="true">
        for i, tonnes in catches key i {
          <span style.width="{F64(tonnes.units) * 100.0 / F64(@tally.total.units)}%"></span>
        }
        <i style.left="{limits.max_share}%"></i>
      </div>
    </div>
  }
}

view Reading(is_met: Bool, children: view()) {
  <p class="reading" class.unmet={not is_met}>
    <span role="img" aria-label={if is_met { "Met" } else { "Not met" }}>
      <Icon name={if is_met { icons.circle_check } else { icons.circle_x }}/>
    </span>
    <span>children()</span>
  </p>
}

pub view Verdict(passes: Bool) {
  <span class="badge verdict" class.success={passes} class.danger={not passes}>
    if passes { "Passes" } else { "Fails" }
  </span>
}
