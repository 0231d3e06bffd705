// An answer that's been begun and not saved, through reloads, links and other devices.
import test_tabs { BrowserTab, css }
import server/scenarios
import ../share/tally { Tally }
import ./answers { Survey, answer, pick, small_survey }
import ./features { add_feature }
import ./main { play }
import ./results { tallies }

// How the form reads the pair that it holds.
fn reading_on(tab: BrowserTab) -> Text { tab.texts(css(".preview .reading")).join("") }

// This is the ticket's case 4.
test "a begun answer is back after a reload, though the last one's message was dismissed"
    with scenarios, test_tabs {
  play(() => {
    Survey { lead, cache, ann, .. } = small_survey()
    farm = add_feature(lead, "Farm")
    tab = ann.open_tab("/answer/{cache}")
    pick(tab, "Indifferent", "Unhappy")
    tab.click("Save and continue")

    is_dismissed_first = each(true, false)
    if is_dismissed_first { tab.click(css(".toasts button")) }
    if each(true, false) {
      pick(tab, "Pleased", "Unhappy")
    } else {
      for key in ["1", "6"] { tab.press_in("Skip", key) }
    }

    if not is_dismissed_first { tab.click(css(".toasts button")) }
    tab.type("Anything to add?", "Handy")
    tab.reload()
    expect tab.texts(css("h1")) == ["Farm"] and reading_on(tab) == "Both"
    expect tab.value("Anything to add?") == "Handy" and not tab.screen().contains("changed")
    expect tallies(lead, farm) == [Tally {}]
  })
}

// This is the ticket's case 5.
test "a changed feeling is back after a reload, though a withdrawal was cancelled"
    with scenarios, test_tabs {
  play(() => {
    Survey { lead, cache, ann, .. } = small_survey()
    answer(ann, cache, :indifferent, :unhappy)
    tab = ann.open_tab("/answer/{cache}")
    tab.click("Withdraw")
    tab.click("Cancel")
    tab.click("Pleased with it")
    tab.reload()
    expect reading_on(tab) == "Both" and tallies(lead, cache) == [Tally { necessity: 1 }]
  })
}
