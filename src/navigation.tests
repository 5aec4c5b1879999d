// The navigation bar, and the links on the screens that it leads to.
import test_tabs
import server/scenarios
import ./main { play }
import ./parish { Parish }

with scenarios

test "Next round leads from Giving to the screen where a coordinator pledges" with test_tabs {
  play(() => {
    tab = Parish().ann.open_tab("/giving")
    tab.click("Next round")
    expect tab.address() == "/" and tab.is_visible("What can Alto give?")
  })
}
