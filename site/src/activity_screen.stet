// What the team has done, newest first. Only the lead can open this.
import widgets/relative_time { RelativeTime }
import ../../src/history { Entry }
import ./layout { Shell }

view ActivityScreen(before: Text? = none) at "/activity" in Shell {
  live page = await Server.history.everything(before)

  <title>"Activity"</title>
  <hgroup>
    <h1>"Activity"</h1>
    <p>
      "Every change to a boat, an answer or the limits, with what it did to the areas, and every release."
    </p>
  </hgroup>
  if @page.entries.is_empty() { <p class="empty">"Nothing has happened yet."</p> }
  <Timeline entries={@page.entries}/>
  <nav class="row" aria-label="Pages">
    if before is not none { <a href="/activity">"Newest"</a> }
    if @page.next is some(next) { <a href="/activity?before={next}" class="end">"Older"</a> }
  </nav>
}

pub view Timeline(entries: [Entry]) {
  <ol class="list timeline">
    for i, entry in entries key i {
      <li>
        <div>
          <p>{entry.summary}</p>
          if not entry.note.is_blank() { <p class="muted note">{entry.note}</p> }
          for area in entry.news.gained { <span class="badge success">"{area} now passes"</span> }
          for area in entry.news.lost {
            <span class="badge danger">"{area} no longer passes"</span>
          }
        </div>
        <small><b>{entry.by}</b> " · " <RelativeTime at={entry.at} is_past={true}/></small>
      </li>
    }
  </ol>
}
