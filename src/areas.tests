import test_tabs { css }
import server/scenarios
import ./main { play }
import ./people { invited }

test "a liaison adds areas, but not the same one twice" with scenarios, test_tabs {
  play(() => {
    tab = invited("ann").0.open_tab("/")
    expect tab.is_visible("No fishing areas yet")
    for name in ["Minch", "Clyde", " minch"] {
      tab.click("Add an area")
      tab.type("Name of the area", name)
      tab.click("Add")
    }

    expect tab.is_visible("Minch is already on the list.")
    tab.click("Cancel")
    expect tab.texts(css(".area-card h3")) == ["Clyde", "Minch"]
  })
}
