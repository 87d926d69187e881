import test_tabs { css }
import server/scenarios
import ./account { signed_in }
import ./harbor { nearly_there, set_limits }
import ./main { play }
import ./people { invited }

test "the lead sets the limits, but not so low that one owner would do" with scenarios, test_tabs {
  play(() => {
    tab = signed_in("lead").open_tab("/limits")
    expect tab.value("Minimum number of owners") == "3"
    expect tab.value("Largest share allowed (%)") == "50"
    tab.type("Minimum number of owners", "1")
    tab.type("Largest share allowed (%)", "40")
    tab.click("Save the limits")
    expect tab.is_visible("Enter a whole number from 2 to 1,000.")
    tab.type("Minimum number of owners", "5")
    tab.click("Save the limits")
    expect invited("ann").0.send(Server.limits.current()) == Limits { min_owners: 5, max_share: 40 }
  })
}

test "a liaison can't set the limits" with scenarios, test_tabs {
  play(() => {
    (ann, _) = invited("ann")
    expect not ann.open_tab("/limits").is_visible("Save the limits")
    expect set_limits(ann, 2, 100) fails e and e.kind is :forbidden
  })
}

test "one lead doesn't overwrite another's limits unseen" with scenarios, test_tabs {
  play(() => {
    (first, (second, _)) = (signed_in("lead"), invited("ann", :lead))
    tab = first.open_tab("/limits")
    tab.type("Minimum number of owners", "2")
    set_limits(second, 6, 50)
    tab.click("Save the limits")
    expect tab.has_text(css("body"), "while you were editing")
    expect first.send(Server.limits.current()) == Limits { min_owners: 6, max_share: 50 }
  })
}

test "the lead sees what new limits would do, and then they do it" with scenarios, test_tabs {
  play(() => {
    tab = nearly_there().lead.open_tab("/limits")
    tab.type("Minimum number of owners", "2")
    tab.type("Largest share allowed (%)", "59")
    expect tab.is_visible("With these limits, 0 of 2 areas would pass")
    tab.type("Largest share allowed (%)", "60")
    expect tab.is_visible("With these limits, 1 of 2 areas would pass")
    expect tab.texts(css(".preview li > *")) == ["Clyde", "Fails", "Minch", "fails today", "Passes"]
    tab.click("Save the limits")
    tab.click("Areas")
    expect tab.is_visible("1 of 2 areas pass")
    expect tab.has_text(css("hgroup"), "at least 2 owners taking part, and none with over 60%")
  })
}
