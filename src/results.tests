// The expected figures were worked out by hand, from the letters in company.tests.
import calls { Edit, Seen }
import test_tabs { BrowserTab, css }
import server/scenarios { TestClient, becomes_true, wait }
import ./account { joined, signed_in }
import ./answers { Survey, answer, small_survey }
import ./company { surveyed_company }
import ./decisions { deciding }
import ./departments { add_department, engineer_in }
import ./features { add_feature, rename_feature }
import ./main { play }
import ./people { invited }
import ./tables { sheet_on, tiles_on, turnout_on, whole_sheet_on }

// One feature's tallies, with the departments in alphabetical order.
pub fn tallies(lead: TestClient, id: Str) -> List<Tally> {
  lead.send(Server.results.of_feature(id)).departments.map(department => department.tally)
}

test "each answer counts once overall, and once in its own department" with scenarios {
  play(() => {
    company = surveyed_company()
    expect tallies(company.lead, company.id("Device farm")) == [
      Tally { irrelevant: 3 },
      Tally { necessity: 2, both: 1 },
      Tally { irrelevant: 1 },
      Tally { irrelevant: 3, delight: 1, set_aside: 1 },
    ]

    summary = company.lead.send(Server.results.report())
    expect summary.features[1].overall
      == Tally { necessity: 2, both: 1, delight: 1, irrelevant: 7, set_aside: 1 }
    for feature in summary.features {
      for reading in Reading.all {
        expect feature.departments.sum(it => it.tally.count(reading))
          == feature.overall.count(reading)
      }
    }

    expect summary.features.map(it => breakdown.sole_dependent(it.departments)?.name else "")
      == ["", "Mobile", "Web", "", "", "", "Security", ""]
  })
}

test "a changed answer replaces the old one, and moves when its author does" with scenarios {
  play(() => {
    survey = small_survey()
    data = add_department(survey.lead, "Data")
    answer(survey.ann, survey.cache, :pleased, :indifferent)
    answer(survey.ann, survey.cache, :indifferent, :unhappy)
    expect tallies(survey.lead, survey.cache) == [Tally {}, Tally { necessity: 1 }]
    survey.ann.send(Server.departments.choose(data))
    expect tallies(survey.lead, survey.cache) == [Tally { necessity: 1 }, Tally {}]
  })
}

test "an answer to an earlier wording still counts, and is marked" with scenarios {
  play(() => {
    survey = small_survey()
    answer(survey.ann, survey.cache, :indifferent, :unhappy)
    rename_feature(survey.lead, survey.cache, "Remote cache")
    found = survey.lead.send(Server.results.of_feature(survey.cache))
    expect found.outdated == 1 and found.overall == Tally { necessity: 1 }
    answer(survey.ann, survey.cache, :indifferent, :unhappy)
    expect survey.lead.send(Server.results.of_feature(survey.cache)).outdated == 0
  })
}

test "only a lead sees results" with scenarios {
  play(() => {
    survey = small_survey()
    for other in [copy survey.ann, invited("pat", :team).0] {
      expect other.send(Server.results.report()) fails e and e.kind is :forbidden
      expect other.send(Server.results.of_feature(survey.cache)) fails e and e.kind is :forbidden
      expect other.send(Server.results.comments(survey.cache)) fails e and e.kind is :forbidden
    }
  })
}

// ## The overview

test "the overview has the totals, and each department's leading reading"
    with scenarios, test_tabs {
  play(() => {
    company = surveyed_company()
    _ = engineer_in(company.id("Web"), "silent")
    tab = company.lead.open_tab("/results")
    expect tab.texts(css(".stats dd")) == ["12 of 13", "75", "3"]
    expect tab.texts(css(".matrix thead th"))
      == ["Feature", "Needed by", "Everyone", "Data", "Mobile", "Security", "Web"]
    expect tab.texts(css("tbody .two-lines > :first-child")) == [
      "Remote build cache", "Merge queue", "Device farm", "Preview environments",
      "Deploy audit trail", "AI commit summaries", "Weekly build digest", "Flaky test quarantine",
    ]

    expect tab.texts(css(".matrix tbody td:nth-child(2)"))
      == ["4 of 4", "3 of 4", "Mobile", "Web", "Security", "0 of 4", "0 of 4", "0 of 4"]
    expect tiles_on(tab, company.id("Merge queue")) == [
      "Necessity 6 of 12",
      "Necessity 2 of 3",
      "Unwanted 2 of 3",
      "Necessity 1 of 1, thin",
      "Necessity Irrelevant Tie, 2 each of 5",
    ]

    expect tiles_on(tab, company.id("Weekly build digest")) == [
      "Irrelevant 7 of 10",
      "Irrelevant 2 of 3",
      "Irrelevant 3 of 3",
      "No answers",
      "Irrelevant Unwanted Tie, 2 each of 4",
    ]

    expect tab.texts(css("tbody tr:nth-child(3) .needed small")) == ["2 of 3"]
    expect tab.count(css("tbody .need-mark")) == 10
  })
}

test "the turnout counts each person once, in their own department, whatever they said"
    with scenarios, test_tabs {
  play(() => {
    Survey { lead, web, cache, ann } = small_survey()
    (data, queue) = (add_department(lead, "Data"), add_feature(lead, "Queue"))
    _ = (add_department(lead, "Mobile"), engineer_in(web, "silent"), joined("unplaced"))
    for id in [cache, queue] { answer(ann, id, :pleased, :unhappy) }
    answer(engineer_in(web, "bo"), cache, :pleased, :pleased)

    // Cy's only answer stays behind in Web.
    cy = engineer_in(web, "cy")
    answer(cy, queue, :pleased, :unhappy)
    lead.send(deciding(lead, queue, :provide))
    cy.send(Server.departments.choose(data))

    tab = lead.open_tab("/results")
    expect turnout_on(tab) == ["Data: 1 of 1", "Mobile: 0 of 0", "Web: 2 of 3"]
    expect tab.texts(css(".stats dd"))[0] == "3 of 4"
  })
}

test "Turnout and a feature's screen list 25 departments to a page" with scenarios, test_tabs {
  play(() => {
    Survey { lead, cache, ann, .. } = small_survey()
    answer(ann, cache, :indifferent, :unhappy)
    _ = engineer_in(add_department(lead, "Data"), "di")
    units = List.filled_by(24, i => Text("Unit {(i + 1).zero_pad(2)}"))
    for name in units { _ = add_department(lead, name) }

    (tab, first_page) = (lead.open_tab("/results"), [Text("Data")] + units)
    expect tab.texts(css(".turnout strong")) == first_page
    tab.click(css("section:has(.turnout) [aria-label='Next page']"))
    expect turnout_on(tab) == ["Web: 1 of 1"]

    tab.visit("/results/{cache}")
    expect tab.texts(css(".by-department strong")) == first_page
    tab.click("Next page")
    expect tab.texts(css(".by-department strong")) == ["Web"]
  })
}

test "what only one department needs is pointed out, until a second needs it too"
    with scenarios, test_tabs {
  play(() => {
    company = surveyed_company()
    tab = company.lead.open_tab("/results")
    expect tab.texts(css(".sole-needs h3"))
      == ["Device farm", "Preview environments", "Deploy audit trail"]
    expect tab.texts(css(".sole-needs .owner")) == ["Mobile", "Web", "Security"]
    expect tab.attribute(css(".sole-needs li:nth-child(2) .bar"), "aria-label")
      == "3 both, 2 delight"
    expect tab.texts(css(".sole-needs p")) == [
      "3 of 3 in Mobile would be unhappy without it, and 0 of 8 elsewhere.",
      "3 of 5 in Web would be unhappy without it, and 0 of 6 elsewhere.",
      "1 of 1 in Security would be unhappy without it, and 0 of 7 elsewhere. That's a thin result.",
    ]

    answer(company.engineer("Dana"), company.id("Device farm"), :indifferent, :unhappy)
    expect becomes_true(15s, () => tab.has_text(css(".sole-needs"), "and 1 of 8 elsewhere"))
    answer(company.engineer("Sam"), company.id("Device farm"), :indifferent, :unhappy)
    expect becomes_true(15s, () => tab.texts(css(".sole-needs .owner")) == ["Web", "Security"])
  })
}

test "the overview says who hasn't been heard from" with scenarios, test_tabs {
  play(() => {
    expect signed_in("lead").open_tab("/results").has_text(css("main"), "Results appear once")
    survey = small_survey()
    _ = add_department(survey.lead, "Data")
    answer(survey.ann, survey.cache, :unhappy, :unhappy)
    tab = survey.lead.open_tab("/results")
    expect tab.texts(css(".tile")) == ["Only contradictions", "No answers", "Only contradictions"]
    expect tab.is_visible("So far, no feature is needed by just one department.")

    answer(survey.ann, survey.cache, :pleased, :unhappy)
    tab.reload()
    expect tab.has_text(css(".sole-needs"), "Nothing is counted yet from Data.")
  })
}

test "the chart ranks features by how much they'd be missed, overall or in one department"
    with scenarios, test_tabs {
  play(() => {
    company = surveyed_company()
    tab = company.lead.open_tab("/results")
    expect tab.texts(css(".need-chart a")) == [
      "Remote build cache", "Merge queue", "Preview environments", "Device farm",
      "Deploy audit trail", "AI commit summaries", "Weekly build digest",
    ]

    expect tab.texts(css(".need-chart .missed")) == ["92%", "58%", "27%", "27%", "13%", "0%", "0%"]
    expect tab.texts(css(".need-chart .enjoyed")) == ["67%", "8%", "73%", "18%", "13%", "64%", "0%"]
    missed = tab.bounding_boxes(css(".need-chart .missed i"))
    enjoyed = tab.bounding_boxes(css(".need-chart .enjoyed i"))
    expect (missed[1].width / enjoyed[0].width - 58.0 / 67.0).abs() < 0.01

    tab.type("Whose answers", "Mobile")
    expect tab.texts(css(".need-chart a"))[..2] == ["Remote build cache", "Device farm"]
    expect tab.texts(css(".need-chart .missed"))[..3] == ["100%", "100%", "33%"]
  })
}

test "an old link to a deleted department's chart says that it shows everyone"
    with scenarios, test_tabs {
  play(() => {
    tab = small_survey().lead.open_tab("/results?department=deleted")
    expect tab.texts(css("[aria-label='Whose answers'] :checked")) == ["Everyone"]
  })
}

test "the chart says whose figures it draws, whatever happens to the department that's picked"
    with scenarios, test_tabs {
  play(() => {
    survey = small_survey()
    (lead, data) = (survey.lead, add_department(survey.lead, "Data"))
    answer(survey.ann, survey.cache, :pleased, :unhappy)
    tab = lead.open_tab("/results")
    tab.type("Whose answers", "Data")

    whose = each("Data", "Analytics", "Everyone")
    if whose == "Everyone" {
      lead.send(Server.departments.delete(Seen.of(Department { id: data, name: "Data" })))
    } else {
      _ = lead.send(Server.departments.rename(data, Edit.of("Data", whose)))
    }

    wait(15s)
    expect tab.texts(css("[aria-label='Whose answers'] :checked")) == [whose]
    expect tab.count(css(".need-chart li")) == Int(whose == "Everyone")
  })
}

test "the spreadsheet has a row for each feature in each department" with scenarios, test_tabs {
  play(() => {
    company = surveyed_company()
    rename_feature(company.lead, company.id("Remote build cache"), "=1+1")
    tab = company.lead.open_tab("/results")
    lines = whole_sheet_on(tab)
    expect lines.size == 1 + 8 * 4
    expect lines[0].ends_with(
      "Can't live without it,Necessity,Both,Delight,Irrelevant,Unwanted,Set aside,Warnings,Round"
    )
    expect lines[1] == "'=1+1,Might keep,Data,Both,yes,1,2,0,0,0,0,reworded since,Round 1"
    expect lines[8] == "Device farm,Might keep,Web,Irrelevant,no,0,0,1,3,0,1,,Round 1"
    expect lines[16] == "Merge queue,Might keep,Web,Necessity / Irrelevant,yes,2,1,0,2,0,0,,Round 1"
    expect lines[23] == "Weekly build digest,Might keep,Security,,unknown,0,0,0,0,0,0,,Round 1"
    expect lines[27]
      == "Deploy audit trail,Might keep,Security,Necessity,yes,1,0,0,0,0,0,thin,Round 1"
  })
}

// The company has clear leads, ties, thin results and silent departments. This adds one that has
// only a contradiction.
test "the spreadsheet says the same as the overview about every department"
    with scenarios, test_tabs {
  play(() => {
    company = surveyed_company()
    answer(company.engineer("Sam"), company.id("Flaky test quarantine"), :unhappy, :unhappy)
    tab = company.lead.open_tab("/results")
    (headings, features) =
      (tab.texts(css(".matrix thead th")), tab.texts(css("tbody .two-lines a")))
    for line in sheet_on(tab) {
      [feature, _, department, leading, is_needed, _, _, _, _, _, _, warnings, _] =
        line.split(',').list() else panic("a row has thirteen cells")
      row = features.find_where(it => it == feature) else panic("it's on the screen")
      column = headings.find_where(it => it == department) else panic("it's on the screen")
      tile: Text = "tbody tr:nth-child({row + 1}) td:nth-child({column + 1}) .tile"

      expect leading == tab.texts(css("{tile} b")).join(" / ")
      expect (is_needed == "yes") == (tab.count(css("{tile}.needed")) == 1)
      expect (is_needed == "unknown") == leading.is_empty()
      expect warnings.contains("thin") == tab.has_text(css(tile), "thin")
    }
  })
}

// ## One feature

fn counts_in_row(tab: BrowserTab, row: Int) -> List<Text> {
  tab.texts(css("tbody tr:nth-child({row}) td:nth-child(n + 4)"))
}

test "a feature's screen has every count, and the comments without names"
    with scenarios, test_tabs {
  play(() => {
    tab = surveyed_company().lead.open_tab("/results")
    tab.click(css(".sole-needs a", text: "Device farm"))
    expect tab.is_visible("Only Mobile can't live without this")
    expect tab.texts(css(".legend li"))
      == ["Necessity 2", "Both 1", "Delight 1", "Irrelevant 7", "Unwanted 0", "Set aside 1"]
    expect tab.attribute(css(".summary .bar"), "aria-label")
      == "2 necessity, 1 both, 1 delight, 7 irrelevant"
    expect tab.attribute(css(".summary .bar [data-reading=irrelevant]"), "style")
        ?.contains("flex-grow: 7")
      == true

    expect tab.texts(css("tbody strong")) == ["Data", "Mobile", "Security", "Web"]
    expect tab.texts(css("tbody tr:has(.need-mark) strong")) == ["Mobile"]
    expect tab.attribute(css("tbody tr:nth-child(4) .bar"), "aria-label")
      == "1 delight, 3 irrelevant"
    expect counts_in_row(tab, 2) == ["2", "1", "0", "0", "0", "0"]
    expect counts_in_row(tab, 4) == ["0", "0", "1", "3", "0", "1"]

    expect tab.texts(css("[aria-label=Comments] p")) == [
      "We can't reproduce Android crashes without it.",
      "It caught two bad releases last quarter.",
      "Handy for the odd Safari bug.",
    ]

    expect tab.texts(css("[aria-label=Comments] small")) == ["Mobile", "Mobile", "Web"]
    expect tab.texts(css("[aria-label=Comments] .reading")) == ["Necessity", "Both", "Delight"]
    expect not tab.received_text().contains("Marta")
  })
}

test "a feature's screen says who needs it, and whether it has been reworded"
    with scenarios, test_tabs {
  play(() => {
    company = surveyed_company()
    rename_feature(company.lead, company.id("Merge queue"), "Merge train")
    tab = company.lead.open_tab("/results/{company.id("Merge queue")}")
    expect tab.is_visible("Data, Security and Web can't live without this")
    expect tab.has_text(css(".alert"), "The wording has changed since 12 of these answers.")

    tab.visit("/results/{company.id("Weekly build digest")}")
    expect tab.is_visible("No department has shown that it can't live without this")
    expect tab.is_visible("Nothing is counted yet from Security.")
    expect tab.count(css(".alert")) == 0
    tab.visit("/results/{company.id("Flaky test quarantine")}")
    expect tab.is_visible("Nothing has been counted yet")
  })
}
