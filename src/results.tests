// The expected figures were worked out by hand, from the letters in company.tests.
import server/scenarios { TestClient }
import ./answers { answer, small_survey }
import ./company { surveyed_company }
import ./departments { add_department }
import ./features { rename_feature }
import ./main { play }
import ./people { invited }

// One feature's tallies, with the departments in alphabetical order.
pub fn tallies(lead: TestClient, id: Str) -> List<Tally> {
  lead.send(Server.results.of_feature(id)).departments.map(department => department.tally)
}

test "each answer counts once overall, and once in its own department" with scenarios {
  play(() => {
    company = surveyed_company()
    expect tallies(company.lead, company.id("Device farm")) == [
      Tally { irrelevant: 3 },
      Tally { necessity: 2, both: 1 },
      Tally { irrelevant: 1 },
      Tally { irrelevant: 3, delight: 1, set_aside: 1 },
    ]

    summary = company.lead.send(Server.results.report())
    expect summary.features[1].overall
      == Tally { necessity: 2, both: 1, delight: 1, irrelevant: 7, set_aside: 1 }
    for feature in summary.features {
      for reading in Reading.all {
        expect feature.departments.sum(it => it.tally.count(reading))
          == feature.overall.count(reading)
      }
    }

    expect summary.features.map(it => breakdown.sole_dependent(it.departments)?.name else "")
      == ["", "Mobile", "Web", "", "", "", "Security", ""]
  })
}

test "a changed answer replaces the old one, and moves when its author does" with scenarios {
  play(() => {
    survey = small_survey()
    data = add_department(survey.lead, "Data")
    answer(survey.ann, survey.cache, :pleased, :indifferent)
    answer(survey.ann, survey.cache, :indifferent, :unhappy)
    expect tallies(survey.lead, survey.cache) == [Tally {}, Tally { necessity: 1 }]
    survey.ann.send(Server.departments.choose(data))
    expect tallies(survey.lead, survey.cache) == [Tally { necessity: 1 }, Tally {}]
  })
}

test "an answer to an earlier wording still counts, and is marked" with scenarios {
  play(() => {
    survey = small_survey()
    answer(survey.ann, survey.cache, :indifferent, :unhappy)
    rename_feature(survey.lead, survey.cache, "Remote cache")
    found = survey.lead.send(Server.results.of_feature(survey.cache))
    expect found.outdated == 1 and found.overall == Tally { necessity: 1 }
    answer(survey.ann, survey.cache, :indifferent, :unhappy)
    expect survey.lead.send(Server.results.of_feature(survey.cache)).outdated == 0
  })
}

test "only a lead sees results" with scenarios {
  play(() => {
    survey = small_survey()
    for other in [copy survey.ann, invited("pat", :team).0] {
      expect other.send(Server.results.report()) fails e and e.kind is :forbidden
      expect other.send(Server.results.of_feature(survey.cache)) fails e and e.kind is :forbidden
      expect other.send(Server.results.comments(survey.cache)) fails e and e.kind is :forbidden
    }
  })
}
