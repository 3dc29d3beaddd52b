// These measure the page, so they run in Chromium.
import test_tabs { css }
import server/scenarios
import ./account { joined }
import ./main { play }

test "the rules can be read to the end of each line" with scenarios, test_tabs {
  play(() => {
    tab = joined("Ann").open_tab("/")
    tab.click("Rules")
    expect not tab.overflows_horizontally(css("dialog"))
  })
}
