// Comparing a round with those before it.
import test_tabs { css }
import server/scenarios
import ./answers { Survey, answer }
import ./departments { add_department, engineer_in, rename_department }
import ./features { add_feature, rename_feature }
import ./main { play }
import ./rounds { answered_survey, start_round }

test "a feature's screen names the latest earlier round that counted an answer, and shows both"
    with scenarios, test_tabs {
  play(() => {
    Survey { lead, web, cache, ann } = answered_survey()
    tab = lead.open_tab("/results/{cache}")
    expect tab.count(css(".compared")) == 0

    // Autumn's only answer is set aside.
    start_round(lead, "Autumn")
    answer(ann, cache, :pleased, :pleased)
    start_round(lead, "Winter")
    rename_department(lead, web, "Frontend")
    answer(ann, cache, :indifferent, :unhappy)
    answer(engineer_in(add_department(lead, "Data"), "bo"), cache, :unhappy, :pleased)
    tab.reload()
    expect tab.texts(css(".compared")) == ["Compared with Round 1."]
    expect tab.texts(css("thead th"))[..3] == ["Department", "In Round 1", "In Winter"]
    expect tab.texts(css("tbody :is(strong, .tile > :first-child)"))
      == ["Data", "No answers", "Unwanted", "Frontend", "Delight", "Necessity"]

    start_round(lead, "Spring")
    rename_feature(lead, cache, "Build cache")
    tab.reload()
    expect tab.texts(css(".compared"))
      == ["Compared with Winter. The wording has changed since then."]
    tab.click("Winter")
    expect tab.texts(css(".compared")) == ["Compared with Round 1."]

    tab.visit("/results/{add_feature(lead, "Queue")}")
    expect tab.is_visible("No earlier round has a counted answer to compare these with.")
  })
}
