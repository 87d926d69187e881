// What's been published, newest first. For anyone but a lead the query is refused.
import icons { Icon }
import locale
import extra/data_table
import ../../share/figures { weight }
import ../../src/releases { ShownRelease }
import ./layout { Shell }

view ReleasesScreen(before: Text? = none) at "/releases" in Shell {
  live page = await Server.releases.list(before)

  <title>"Releases"</title>
  <header>
    <hgroup>
      <h1>"Releases"</h1>
      <p>"The totals that have been published for the scientists. A release never changes."</p>
    </hgroup>
    <a class="button primary" href="/releases/new"><Icon name={icons.plus}/>"Draft a release"</a>
  </header>
  if @page.releases.is_empty() { <p class="empty">"Nothing has been published yet."</p> }
  for release in @page.releases { <ReleaseSection release={release}/> }
  <nav class="row" aria-label="Pages">
    if before is not none { <a href="/releases">"Newest"</a> }
    if @page.next is some(next) { <a href="/releases?before={next}" class="end">"Older"</a> }
  </nav>
}

view ReleaseSection(release: ShownRelease) {
  live columns = [
    data_table.column("name", "Areas", cell_class: "long"),
    data_table.column("owner_count", "Owners"),
    data_table.column("total", "Total"),
    data_table.column("lost", "No longer agree", cell_class: "long", has_data: false),
  ]
  live table = data_table.table(release.lines, line => line.id, @columns)

  <section class="release">
    <header>
      <hgroup>
        <h2>{release.title}</h2>
        <p>
          "Published by {release.lead_name} on {locale.date_time(release.at)}, with limits of {release.limits.min_owners} owners and {release.limits.max_share}%."
        </p>
      </hgroup>
      <a
        class="button"
        href="/releases/{release.id}/csv"
        download=""
        aria-label="Download {release.title} as CSV"
      >
        <Icon name={icons.download}/>"Download CSV"
      </a>
    </header>
    <data_table.Table table={@table} label="Lines of {release.title}">
      view cell(line, field) {
        match field {
          "name" if line.repeated_from is some(title) => <div>
            "{line.name} " <span class="badge repeat">"Repeated from {title}"</span>
          </div>
          "total" => "{weight(line.total)}"
          "lost" if line.no_longer_agree.is_empty() => <span class="muted">"Nobody"</span>
          "lost" => <span class="warning">{line.no_longer_agree.join(", ")}</span>
          else => "{@table.cell_text(line, field)}"
        }
      }
    </data_table.Table>
    if @table.page_count > 1 { <data_table.Footer table={@table}/> }
  </section>
}
