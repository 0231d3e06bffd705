// What happens when several people act at the same moment, or call the server without the page.
import calls { Seen }
import tasks
import test_tabs { css }
import server/scenarios { anonymous, kill, start }
import ../share/tally { Tally }
import ./answers { answer, reply_of, saved_reply, saving, small_survey }
import ./company { surveyed_company }
import ./decisions { deciding }
import ./departments { Department, add_department, engineer_in }
import ./features { Wording, add_feature, prompt_of }
import ./main { play }
import ./people { invited }
import ./results { tallies }
import ./rounds { answered_survey, current_round }
import ./withdrawal { answered_by, withdrawing_all }

test "five engineers answer at once, and each is counted once" with scenarios {
  play(() => {
    survey = small_survey()
    engineers = ["bo", "cy", "di", "ed", "flo"].map(name => engineer_in(survey.web, name))
    change = saving(survey.ann, survey.cache, reply_of(:indifferent, :unhappy))
    simulate(only: [], () => {
      // Each of them sends it twice, as from two devices.
      _ = tasks.map_index(10, i => engineers[i / 2].post_call(change))
      expect tallies(survey.lead, survey.cache) == [Tally { necessity: 5 }]
    })
  })
}

test "of an answer and the deletion of its feature, exactly one succeeds" with scenarios {
  play(() => {
    survey = small_survey()
    change = saving(survey.ann, survey.cache, reply_of(:pleased, :unhappy))
    deleting = Server.features.delete(Seen.of(prompt_of(survey.lead, survey.cache)))
    simulate(only: [], () => {
      replies = tasks.map_index(2, i => if i == 0 {
        survey.ann.post_call(change)
      } else {
        survey.lead.post_call(deleting)
      })

      (is_answered, is_deleted) = (replies[0].status() == 200, replies[1].status() == 200)
      expect is_answered != is_deleted
      expect survey.ann.send(Server.answers.questions()).is_empty() == is_deleted
    })
  })
}

test "of a move to a department and its deletion, exactly one succeeds" with scenarios {
  play(() => {
    survey = small_survey()
    data = Department { id: add_department(survey.lead, "Data"), name: "Data" }
    answer(survey.ann, survey.cache, :pleased, :unhappy)
    simulate(only: [], () => {
      replies = tasks.map_index(2, i => if i == 0 {
        survey.ann.post_call(Server.departments.choose(data.id))
      } else {
        survey.lead.post_call(Server.departments.delete(Seen.of(data)))
      })

      expect replies.count(reply => reply.status() == 200) == 1
      expect tallies(survey.lead, survey.cache)[0] == Tally { both: 1 }
    })
  })
}

test "two leads decide differently at once, and only one decision is published" with scenarios {
  play(() => {
    survey = small_survey()
    leads = [copy survey.lead, invited("lee", :lead).0]
    choices = [deciding(leads[0], survey.cache, :provide), deciding(leads[1], survey.cache, :forgo)]
    simulate(only: [], () => {
      saved = tasks.map_index(2, i => leads[i].post_call(choices[i]).status() == 200)
      expect saved[0] != saved[1]
      expect (prompt_of(survey.ann, survey.cache).decision?.choice == :provide) == saved[0]
    })
  })
}

test "of an answer that shows a need and a decision that overlooks it, exactly one succeeds"
    with scenarios {
  play(() => {
    survey = small_survey()
    change = saving(survey.ann, survey.cache, reply_of(:indifferent, :unhappy))
    retiring = deciding(survey.lead, survey.cache, :forgo)
    simulate(only: [], () => {
      saved = tasks.map_index(2, i => if i == 0 {
        survey.ann.post_call(change).status() == 200
      } else {
        survey.lead.post_call(retiring).status() == 200
      })

      expect saved[0] != saved[1]
      expect tallies(survey.lead, survey.cache) == [Tally { necessity: Int(saved[0]) }]
      expect (prompt_of(survey.ann, survey.cache).decision is not none) == saved[1]
    })
  })
}

test "a move takes an answer along only if it beats the decision, which is then refused"
    with scenarios {
  play(() => {
    survey = small_survey()
    data = add_department(survey.lead, "Data")
    answer(survey.ann, survey.cache, :pleased, :unhappy)
    keeping = deciding(survey.lead, survey.cache, :provide)
    simulate(only: [], () => {
      saved = tasks.map_index(2, i => if i == 0 {
        survey.ann.post_call(Server.departments.choose(data)).status() == 200
      } else {
        survey.lead.post_call(keeping).status() == 200
      })

      expect saved[0]
      expect tallies(survey.lead, survey.cache)
        == [Tally { both: Int(not saved[1]) }, Tally { both: Int(saved[1]) }]
    })
  })
}

test "an answer that's saved during a move ends up in the new department" with scenarios {
  play(() => {
    survey = small_survey()
    data = add_department(survey.lead, "Data")
    change = saving(survey.ann, survey.cache, reply_of(:pleased, :unhappy))
    simulate(only: [], () => {
      replies = tasks.map_index(2, i => if i == 0 {
        survey.ann.post_call(change)
      } else {
        survey.ann.post_call(Server.departments.choose(data))
      })

      expect replies.all(reply => reply.status() == 200)
      expect tallies(survey.lead, survey.cache) == [Tally { both: 1 }, Tally {}]
    })
  })
}

test "an answer that's saved as I withdraw them all stays, and the others go together or not at all"
    with scenarios {
  play(() => {
    survey = answered_survey()
    (ann, queue) = (survey.ann, add_feature(survey.lead, "Queue"))
    answer(ann, add_feature(survey.lead, "Farm"), :pleased, :unhappy)
    (agreed, change) = (withdrawing_all(ann), saving(ann, queue, reply_of(:pleased, :unhappy)))
    simulate(only: [], () => {
      // She confirms on two devices.
      saved = tasks.map_index(3, i => if i == 0 {
        ann.post_call(change).status() == 200
      } else {
        ann.post_call(agreed).status() == 200
      })

      expect saved[0] and not (saved[1] and saved[2])
      expect answered_by(ann)
        == if saved[1] or saved[2] { ["Queue"] } else { ["Cache", "Queue", "Farm"] }
    })
  })
}

test "of withdrawing all my answers and a decision that rests on one, exactly one succeeds"
    with scenarios {
  play(() => {
    survey = answered_survey()
    queue = add_feature(survey.lead, "Queue")
    answer(survey.ann, queue, :pleased, :unhappy)
    (agreed, keeping) = (withdrawing_all(survey.ann), deciding(survey.lead, queue, :provide))
    simulate(only: [], () => {
      saved = tasks.map_index(2, i => if i == 0 {
        survey.ann.post_call(agreed).status() == 200
      } else {
        survey.lead.post_call(keeping).status() == 200
      })

      expect saved[0] != saved[1]
      expect tallies(survey.lead, survey.cache) == [Tally { delight: Int(saved[1]) }]
      expect tallies(survey.lead, queue) == [Tally { both: Int(saved[1]) }]
    })
  })
}

test "two leads start a round at once, and just one starts" with scenarios {
  play(() => {
    leads = [answered_survey().lead, invited("lee", :lead).0]
    names = ["Winter", "Frost"]
    simulate(only: [], () => {
      started = tasks.map_index(
        2,
        i => leads[i].post_call(Server.rounds.start(1, names[i])).status() == 200,
      )
      expect started[0] != started[1]
      round = current_round(leads[0])
      expect round.number == 2 and round.name == names[Int(started[1])]
    })
  })
}

test "two of the team list the same feature at once, and it's listed once" with scenarios {
  play(() => {
    team = [small_survey().lead, invited("pat", :team).0]
    adding = Server.features.add(Wording { name: "Queue", kind: :proposed })
    simulate(only: [], () => {
      _ = tasks.map_index(2, i => team[i].post_call(adding))
      expect team[0].send(Server.features.managed()).map(it => it.prompt.wording.name)
        == ["Cache", "Queue"]
    })
  })
}

test "a hand-written request can't save half an answer, or answer as a visitor" with scenarios {
  play(() => {
    survey = small_survey()
    seen =
      `"seen":{"id":"ID","wording":{"name":"Cache","kind":"existing"}}`.replace("ID", survey.cache)
    request =
      `{"round":1,SEEN,"change":{"now":{"pair":{"with_it":"pleased"REST}}}}`.replace("SEEN", seen)
    (half, whole) =
      (request.replace("REST", ""), request.replace("REST", `,"without_it":"unhappy"`))
    expect survey.ann.post("/_calls/answers/save", half).status() == 400
    expect anonymous().post("/_calls/answers/save", whole).status() == 401
    expect saved_reply(survey.ann, survey.cache) is none

    expect survey.ann.post("/_calls/answers/save", whole).status() == 200
    expect saved_reply(survey.ann, survey.cache) == reply_of(:pleased, :unhappy)
  })
}

test "the results are the same after a restart" with scenarios {
  play(() => {
    lead = surveyed_company().lead
    before = lead.send(Server.results.report())
    kill()
    start([])
    expect lead.send(Server.results.report()) == before
  })
}

test "someone who is disabled can't answer, but what they said still counts" with scenarios {
  play(() => {
    (survey, (bo, bo_id)) = (small_survey(), invited("bo"))
    bo.send(Server.departments.choose(survey.web))
    answer(bo, survey.cache, :pleased, :unhappy)
    change = saving(bo, survey.cache, reply_of(:unhappy, :pleased))
    survey.lead.send(Server.people.set_disabled(bo_id, true))
    expect bo.send(change) fails e and e.kind is :signed_out
    expect tallies(survey.lead, survey.cache) == [Tally { both: 1 }]
  })
}

test "each role is offered just its own screens, and is told why it can't open another's"
    with scenarios, test_tabs {
  play(() => {
    survey = small_survey()
    (engineer, team) = (survey.ann.open_tab("/"), invited("pat", :team).0.open_tab("/"))
    links = css("nav[aria-label=Main] a")
    expect engineer.texts(links) == ["Answers", "Decisions"]
    expect team.texts(links) == ["Answers", "Decisions", "Features", "Departments", "People"]
    expect survey.lead.open_tab("/").texts(links).has("Results")

    team.visit("/results")
    expect team.texts(css("h1")) == ["Only a platform lead can do that."]
    engineer.visit("/features")
    expect engineer.texts(css("h1")) == ["You don't have permission to do that."]
  })
}
