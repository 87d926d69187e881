import test_tabs { css }
import server/scenarios
import ./harbor { record_answer }
import ./main { play }
import ./three_areas { Study }

with scenarios, test_tabs

test "the lead sees each release, newest first, and who no longer agrees" {
  play(() => {
    study = Study()
    Study { lead, clyde, minch, moray, .. } = study
    tab = lead.open_tab("/")
    tab.click("Releases")
    expect tab.is_visible("Nothing has been published yet.")
    _ = study.publish("Spring", [[minch], [clyde, moray]])
    study.set_limits(2, 60)
    summer = study.publish("Summer", [[minch]])
    for owner in ["Wyn", "Una"] { record_answer(lead, owner, :withdrawn) }
    tab.reload()
    expect tab.texts(css(".release h2")) == ["Summer", "Spring"]
    [newer, older] = tab.texts(css(".release hgroup p")) else panic("there are two releases")
    expect newer.starts_with("Published by Lead on Mar 1, 2027")
      and newer.ends_with("with limits of 2 owners and 60%.")
      and older.ends_with("with limits of 3 owners and 50%.")
    expect tab.texts(css("tbody td")).chunks(4).map(row => row.join(" | ")) == [
      "Minch | 3 | 30 t | Una, Wyn",
      "Clyde + Moray | 3 | 25 t | Nobody",
      "Minch | 3 | 30 t | Una, Wyn",
    ]

    expect tab.attribute("Download Summer as CSV", "href") == "/releases/{summer}/csv"
  })
}

test "a liaison has no link to the releases, and is refused their screens" {
  play(() => {
    study = Study()
    _ = study.publish("Spring", [[study.minch]])
    tab = study.ann.open_tab("/")
    expect not tab.is_visible("Releases")
    for page in ["/releases"] {
      tab.visit(page)
      expect tab.count(css(".refusal")) == 1 and not tab.received_text().contains("Spring")
    }
  })
}
