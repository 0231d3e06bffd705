// What has to be true on every screen.
import test_tabs { BrowserTab, css }
import server/scenarios
import ./answers { answer, small_survey }
import ./main { play }
import ./people { invited }

const main_links = "nav[aria-label=Main] a"

// The screens that this tab's navigation offers, and those that are reached from them.
fn screens_for(tab: BrowserTab, feature_id: Str) -> List<Text> {
  var addresses: List<Text> = ["/account", "/answer/{feature_id}"]
  for label in tab.texts(css(main_links)) {
    tab.click(css(main_links, text: label))
    expect tab.texts(css("{main_links}[aria-current=page]")) == [label]
    addresses.push(tab.address())
  }

  if addresses.has("/results") { addresses.push("/results/{feature_id}") }
  addresses
}

test "an engineer gets back to their answers by the navigation" with scenarios, test_tabs {
  play(() => {
    tab = small_survey().ann.open_tab("/decisions")
    tab.click(css("nav a", text: "Answers"))
    expect tab.address() == "/" and tab.is_visible("You've answered 0 of 1")
  })
}

test "every link has an address, and each in the navigation opens its own screen"
    with scenarios, test_tabs {
  play(() => {
    survey = small_survey()
    answer(survey.ann, survey.cache, :pleased, :unhappy)
    tab = each(copy survey.ann, invited("pat", :team).0, copy survey.lead).open_tab("/account")
    for address in screens_for(tab, survey.cache) {
      tab.visit(address)
      expect tab.texts(css("a:not([href])")) == []
      expect tab.count(css(".problem")) == 0
    }
  })
}
