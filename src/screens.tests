// What has to be true on every screen.
import test_tabs { css }
import server/scenarios
import ./answers { small_survey }
import ./main { play }

test "an engineer gets back to their answers by the navigation" with scenarios, test_tabs {
  play(() => {
    tab = small_survey().ann.open_tab("/decisions")
    tab.click(css("nav a", text: "Answers"))
    expect tab.address() == "/" and tab.is_visible("You've answered 0 of 1")
  })
}
