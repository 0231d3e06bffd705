import test_tabs { css }
import server/scenarios
import ./answers { Survey, answer, small_survey }
import ./decisions { deciding }
import ./departments { add_department, engineer_in, rename_department }
import ./features { add_feature, rename_feature }
import ./main { play }
import ./rounds { answered_survey, start_round }
import ./tables { changes_on }

test "a feature's screen names the latest earlier round that counted an answer, and shows both"
    with scenarios, test_tabs {
  play(() => {
    Survey { lead, web, cache, ann } = answered_survey()
    tab = lead.open_tab("/results/{cache}")
    expect tab.count(css(".compared")) == 0

    // Autumn's only answer is set aside.
    start_round(lead, "Autumn")
    answer(ann, cache, :pleased, :pleased)
    start_round(lead, "Winter")
    rename_department(lead, web, "Frontend")
    answer(ann, cache, :indifferent, :unhappy)
    answer(engineer_in(add_department(lead, "Data"), "bo"), cache, :unhappy, :pleased)
    tab.reload()
    expect tab.texts(css(".compared")) == ["Compared with Round 1."]
    expect tab.texts(css("thead th"))[..3] == ["Department", "In Round 1", "In Winter"]
    expect tab.texts(css("tbody :is(strong, .tile > :first-child)"))
      == ["Data", "No answers", "Unwanted", "Frontend", "Delight", "Necessity"]

    start_round(lead, "Spring")
    rename_feature(lead, cache, "Build cache")
    tab.reload()
    expect tab.texts(css(".compared"))
      == ["Compared with Winter. The wording has changed since then."]
    tab.click("Winter")
    expect tab.texts(css(".compared")) == ["Compared with Round 1."]

    tab.visit("/results/{add_feature(lead, "Queue")}")
    expect tab.is_visible("No earlier round has a counted answer to compare these with.")
  })
}

const nothing_changed = "Nothing has changed, wherever both rounds have counted answers."

test "what changed is listed from the second round on, and an empty list says so"
    with scenarios, test_tabs {
  play(() => {
    Survey { lead, cache, .. } = answered_survey()
    tab = lead.open_tab("/results")
    expect not tab.is_visible("What changed")

    // If it's decided, the next round has no features at all.
    if each(true, false) { lead.send(deciding(lead, cache, :provide)) }
    start_round(lead, "Autumn")
    tab.reload()
    expect tab.is_visible("What changed") and tab.is_visible(nothing_changed)
    tab.type("Round", "Round 1")
    expect not tab.is_visible("What changed")
  })
}

// Irrelevant leads in both rounds, but in Autumn more would be unhappy without it.
test "a need that's split between two readings is a change, though the leading one is the same"
    with scenarios, test_tabs {
  play(() => {
    Survey { lead, web, cache, .. } = small_survey()
    people = ["bo", "cy", "di", "ed", "flo", "gus", "hal"].map(name => engineer_in(web, name))
    for person in people { answer(person, cache, :indifferent, :indifferent) }
    start_round(lead, "Autumn")
    for person in people[..3] { answer(person, cache, :indifferent, :indifferent) }
    for person in people[3..5] { answer(person, cache, :indifferent, :unhappy) }
    tab = lead.open_tab("/results")
    expect tab.is_visible(nothing_changed)

    for person in people[5..] { answer(person, cache, :pleased, :unhappy) }
    tab.reload()
    expect changes_on(tab) == [
      "Cache | Web | Irrelevant / Could live without it in Round 1 | Irrelevant / Now can't live without it",
    ]
  })
}

test "a new leading reading is a change, though the need is the same" with scenarios, test_tabs {
  play(() => {
    Survey { lead, cache, ann, .. } = small_survey()
    _ = (engineer_in(add_department(lead, "Data"), "di"), add_feature(lead, "Farm"))
    answer(ann, cache, :indifferent, :unhappy)
    start_round(lead, "Autumn")
    answer(ann, cache, :pleased, :unhappy)
    tab = lead.open_tab("/results")
    expect changes_on(tab) == [
      "Cache / Thin | Web | Necessity / Couldn't live without it in Round 1 | Both / Still can't live without it",
    ]

    expect tab.texts(css(".changes .tile:has(.need-mark) b")) == ["Necessity", "Both"]
  })
}

test "a line is marked as reworded by the two rounds' wordings, so not if that was undone"
    with scenarios, test_tabs {
  play(() => {
    Survey { lead, cache, ann, .. } = answered_survey()
    start_round(lead, "Autumn")
    answer(ann, cache, :unhappy, :pleased)
    rename_feature(lead, cache, "Build cache")
    tab = lead.open_tab("/results")
    expect tab.texts(css(".changes .badge")) == ["Thin", "Reworded"]

    rename_feature(lead, cache, "Cache")
    tab.reload()
    expect changes_on(tab) == [
      "Cache / Thin | Web | Delight / Could live without it in Round 1 | Unwanted / Still can live without it",
    ]

    expect tab.texts(css(".changes td:last-child .outdated"))
      == ["Some answers were to an earlier wording"]
    expect tab.count(css(".outdated")) == 1
  })
}
