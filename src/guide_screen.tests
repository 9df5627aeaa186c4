import test_tabs { css }
import server/scenarios
import ./helpers/users { joined }
import ./main { play }

test "the guide's trial round follows the rule" with scenarios, test_tabs {
  play(() => {
    tab = joined("ann").open_tab("/")
    tab.click("How it works")
    expect tab.has_text(css(".trial"), "You secure 250 t. Demand is over the supply")
    tab.type("Rivals' tons", "1100")
    expect tab.has_text(css(".trial"), "You secure 0 t.")
    tab.type("Rivals' tons", "400")
    expect tab.has_text(css(".trial"), "You secure 600 t. Demand fits")
  })
}

test "the guide explains schedules" with scenarios, test_tabs {
  play(() => {
    tab = joined("ann").open_tab("/guide")
    for words in ["up to 20 steps", "Above its last price", "some or all of the tons", "on hold"] {
      expect tab.has_text(css(".schedules"), words)
    }
  })
}

test "the guide explains who gets the remainder" with scenarios, test_tabs {
  play(() => {
    tab = joined("ann").open_tab("/guide")
    expect tab.has_text(css(".steps"), "first to those who haven't said that they'd rather not")
    for words in ["when the last round closes", "in proportion to their cuts", "not a promise"] {
      expect tab.has_text(css(".remainder"), words)
    }
  })
}
