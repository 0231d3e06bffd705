import test_tabs { css }
import server/scenarios { TestClient, becomes_true, wait }
import ../share/tally { Tally }
import ./answers { SavedReply, Survey, answer, reply_of, saved_reply, saving, small_survey }
import ./departments { Department, add_department, engineer_in, rename_department }
import ./features { add_feature, prompt_of, rename_feature }
import ./form { pick }
import ./main { play }
import ./people { invited }
import ./results { tallies }
import ./rounds { start_round }

// The call that a lead's page would make if it were opened now.
pub fn deciding(lead: TestClient, id: Str, choice: Choice, note: Str = "") -> calls.ExportCall<()> {
  standing = lead.send(Server.results.of_feature(id)).standing
  Server.decisions.decide(Seen.of(standing), choice, note)
}

const closed = "A decision has been made about this feature, so it's closed."

test "a decided feature keeps its wording and its answers until it's reopened" with scenarios {
  play(() => {
    survey = small_survey()
    (lead, cache, ann) = (survey.lead, survey.cache, survey.ann)
    answer(ann, cache, :pleased, :unhappy)
    late_save = saving(ann, cache, reply_of(:unhappy, :pleased))
    lead.send(deciding(lead, cache, :provide))

    saved = SavedReply { round: 1, feature_id: cache, reply: reply_of(:pleased, :unhappy) }
    expect ann.send(late_save) fails e and e.message == closed
    expect ann.send(Server.answers.withdraw(Seen.of(saved))) fails e and e.message == closed
    expect rename_feature(lead, cache, "Other") fails e and e.message == closed
    expect lead.send(deciding(lead, cache, :forgo)) fails e and e.message == closed

    lead.send(Server.decisions.reopen(Seen.of(prompt_of(lead, cache))))
    _ = ann.send(late_save)
    expect saved_reply(ann, cache) == reply_of(:unhappy, :pleased)
  })
}

test "a decided feature isn't deleted, even if it has no answers" with scenarios {
  play(() => {
    survey = small_survey()
    survey.lead.send(deciding(survey.lead, survey.cache, :forgo))
    deleting = Server.features.delete(Seen.of(prompt_of(survey.lead, survey.cache)))
    expect survey.lead.send(deleting) fails e and e.message == closed
  })
}

test "someone who moves leaves their answers on decided features behind" with scenarios {
  play(() => {
    survey = small_survey()
    (lead, ann) = (survey.lead, survey.ann)
    (data, queue) = (add_department(lead, "Data"), add_feature(lead, "Queue"))
    for id in [copy survey.cache, copy queue] { answer(ann, id, :pleased, :unhappy) }
    lead.send(deciding(lead, survey.cache, :provide))
    ann.send(Server.departments.choose(data))
    expect tallies(lead, survey.cache) == [Tally {}, Tally { both: 1 }]
    expect tallies(lead, queue) == [Tally { both: 1 }, Tally {}]

    web = lead.send(Server.departments.managed())[1]
    expect web.headcount == 0 and not web.may_delete
    expect lead.send(Server.departments.delete(Seen.of(web.department))) fails e
      and e.kind is :invalid
  })
}

test "after a reopening, an answer stays behind until its author saves it or chooses a department"
    with scenarios {
  play(() => {
    survey = small_survey()
    (lead, cache, ann) = (survey.lead, survey.cache, survey.ann)
    data = add_department(lead, "Data")
    answer(ann, cache, :pleased, :unhappy)
    lead.send(deciding(lead, cache, :provide))
    ann.send(Server.departments.choose(data))
    lead.send(Server.decisions.reopen(Seen.of(prompt_of(lead, cache))))
    expect tallies(lead, cache) == [Tally {}, Tally { both: 1 }]

    if each(true, false) {
      answer(ann, cache, :pleased, :unhappy)
    } else {
      ann.send(Server.departments.choose(data))
    }

    expect tallies(lead, cache) == [Tally { both: 1 }, Tally {}]
  })
}

test "a feature isn't retired by a lead who hasn't seen that a department needs it" with scenarios {
  play(() => {
    survey = small_survey()
    retiring = deciding(survey.lead, survey.cache, :forgo)
    answer(survey.ann, survey.cache, :indifferent, :unhappy)
    expect survey.lead.send(retiring) fails e
      and e.message.contains("Look again before you decide.")

    // An answer that leaves the same departments in need stops nothing.
    answer(survey.ann, survey.cache, :pleased, :indifferent)
    survey.lead.send(retiring)
  })
}

test "renaming a department that needs a feature doesn't stop its decision" with scenarios {
  play(() => {
    survey = small_survey()
    (lead, cache) = (survey.lead, survey.cache)
    data = add_department(lead, "Data")
    for engineer in [copy survey.ann, engineer_in(data, "bo")] {
      answer(engineer, cache, :pleased, :unhappy)
    }

    keeping = deciding(lead, cache, :provide)
    _ = lead.send(Server.departments.rename(survey.web, calls.Edit.of("Web", "Apps")))
    expect lead.send(keeping) succeeds
  })
}

test "a late reopening doesn't undo a newer decision" with scenarios {
  play(() => {
    survey = small_survey()
    (lead, cache) = (survey.lead, survey.cache)
    lead.send(deciding(lead, cache, :provide))
    reopening = Server.decisions.reopen(Seen.of(prompt_of(lead, cache)))
    lead.send(reopening)
    lead.send(deciding(lead, cache, :provide))
    expect lead.send(reopening) fails e and e.code == "changed_elsewhere"
  })
}

test "only a lead decides or reopens" with scenarios {
  play(() => {
    survey = small_survey()
    decision = deciding(survey.lead, survey.cache, :forgo)
    others = [copy survey.ann, invited("pat", :team).0]
    for other in others { expect other.send(decision) fails e and e.kind is :forbidden }
    survey.lead.send(decision)
    reopening = Server.decisions.reopen(Seen.of(prompt_of(survey.lead, survey.cache)))
    for other in others {
      expect other.send(reopening) fails e and e.kind is :forbidden
    }
  })
}

// ## Through the page

test "a lead is warned before retiring what's needed, and engineers read the decision"
    with scenarios, test_tabs {
  play(() => {
    survey = small_survey()
    answer(survey.ann, survey.cache, :indifferent, :unhappy)
    office = survey.lead.open_tab("/results/{survey.cache}")
    office.click("Keep it")
    expect office.count(css(".alert")) == 0
    office.click("Retire it")
    expect office.has_text(css(".alert"), "Web can't live without this.")
    office.type("Why", "The new build system has its own.")
    office.click("Publish the decision")
    expect office.texts(css(".decision .badge")) == ["Retiring"]

    tab = survey.ann.open_tab("/")
    expect tab.has_text(css("main"), "There's nothing to answer just now.")
    tab.click("Decisions")
    expect tab.texts(css("article :is(h2, .badge, .prose, .reading)"))
      == ["Cache", "Retiring", "The new build system has its own.", "Necessity"]

    office.click("Reopen")
    office.click("Reopen it")
    expect becomes_true(15s, () => tab.is_visible("Nothing has been decided yet."))
  })
}

test "decisions are listed with the latest first" with scenarios, test_tabs {
  play(() => {
    survey = small_survey()
    lead = survey.lead
    wording = features.Wording { name: "Previews", kind: :proposed }
    (previews, queue) = (lead.send(Server.features.add(wording)), add_feature(lead, "Queue"))
    lead.send(deciding(lead, previews, :provide))
    lead.send(deciding(lead, queue, :forgo))
    lead.send(deciding(lead, survey.cache, :provide))
    tab = survey.ann.open_tab("/decisions")
    expect tab.texts(css("article :is(h2, .badge)"))
      == ["Cache", "Keeping", "Queue", "Retiring", "Previews", "Building"]
    expect tab.texts(css("article small"))[0] == "Decided on Mar 1, 2027"
  })
}

test "an answer that's overtaken by the decision is refused, and the engineer is told"
    with scenarios, test_tabs {
  play(() => {
    survey = small_survey()
    tab = survey.ann.open_tab("/answer/{survey.cache}")
    pick(tab, "Pleased", "Unhappy")
    tab.set_network(:late_request(2s))
    tab.click("Save and continue")
    survey.lead.send(deciding(survey.lead, survey.cache, :forgo))
    wait(10s)
    expect tab.is_visible("This has been decided, so it's closed to answers")
    expect tab.is_visible("You didn't answer this one.")
    expect saved_reply(survey.ann, survey.cache) is none
  })
}

test "an engineer is told of a rewording, even if the feature is decided before they're back"
    with scenarios, test_tabs {
  play(() => {
    survey = small_survey()
    answer(survey.ann, survey.cache, :indifferent, :unhappy)
    rename_feature(survey.lead, survey.cache, "Mandatory sign-off")
    survey.lead.send(deciding(survey.lead, survey.cache, :provide))
    tab = survey.ann.open_tab("/decisions")
    expect tab.texts(css(".own-answer > span")) == ["Necessity", "Reworded since"]
  })
}

// ## An answer that's left behind

// Ann answers from Web, and moves to Data once Cache has been decided.
fn left_behind() -> Survey {
  survey = small_survey()
  answer(survey.ann, survey.cache, :indifferent, :unhappy)
  survey.lead.send(deciding(survey.lead, survey.cache, :provide))
  survey.ann.send(Server.departments.choose(add_department(survey.lead, "Data")))
  survey
}

test "an answer on a decided feature says where it counts, until its author moves back"
    with scenarios, test_tabs {
  play(() => {
    survey = left_behind()
    tab = survey.ann.open_tab(each("/decisions", "/answer/{survey.cache}"))
    expect tab.texts(css(".own-answer > span")) == ["Necessity", "Counted in Web"]
    expect not tab.screen().contains("Save again")

    survey.ann.send(Server.departments.choose(survey.web))
    expect becomes_true(15s, () => tab.texts(css(".own-answer > span")) == ["Necessity"])
  })
}

test "after a reopening, its author is told where an answer counts and how to move it"
    with scenarios, test_tabs {
  play(() => {
    Survey { lead, web, cache, ann } = left_behind()
    lead.send(Server.decisions.reopen(Seen.of(prompt_of(lead, cache))))
    rename_department(lead, web, "Frontend")
    expect tallies(lead, cache) == [Tally {}, Tally { necessity: 1 }]  // Data, and then Frontend

    tab = ann.open_tab("/")
    expect tab.is_visible("Counted in Frontend")
    tab.click("Cache")
    expect tab.texts(css("form .alert")) == ["Counted in Frontend. Save again to count it in Data."]

    tab.click("Save and continue")
    expect tab.address() == "/" and not tab.screen().contains("Counted in")
    expect tallies(lead, cache) == [Tally { necessity: 1 }, Tally {}]
  })
}

test "nobody sees a mark on an answer that moved with them, or on someone else's"
    with scenarios, test_tabs {
  play(() => {
    Survey { lead, web, cache, .. } = left_behind()
    (bo, queue) = (engineer_in(web, "bo"), add_feature(lead, "Queue"))
    answer(bo, queue, :pleased, :unhappy)
    bo.send(Server.departments.choose(bo.send(Server.departments.list())[0].id))
    tab = each(copy bo, copy lead).open_tab("/")
    for address in ["/", "/decisions", "/answer/{cache}", "/answer/{queue}", "/results/{cache}"] {
      tab.visit(address)
      expect not tab.screen().contains("Counted in")
    }
  })
}

// ## A decision from a closed round

test "my answer is the one from the round that decided it, with that round's names"
    with scenarios, test_tabs {
  play(() => {
    Survey { lead, web, cache, ann } = small_survey()
    answer(ann, cache, :pleased, :indifferent)
    start_round(lead, "Autumn")
    answer(ann, cache, :indifferent, :unhappy)
    lead.send(deciding(lead, cache, :provide))
    tab = ann.open_tab(each("/decisions", "/answer/{cache}"))
    expect tab.texts(css(".own-answer")) == ["Your answer: Necessity"]

    start_round(lead, "Winter")
    rename_department(lead, web, "Frontend")
    tab.reload()
    expect tab.texts(css(".own-answer")) == ["Your answer in Autumn: Necessity"]
    expect not tab.is_visible("Reopen")

    ann.send(Server.departments.choose(add_department(lead, "Data")))
    lead.send(Server.departments.delete(Seen.of(Department { id: web, name: "Frontend" })))
    tab.reload()
    expect tab.texts(css(".own-answer > span")) == ["Necessity", "Counted in Web"]
  })
}

test "a lead reopens it into the current round, where it has no answers" with scenarios, test_tabs {
  play(() => {
    Survey { lead, cache, ann, .. } = left_behind()
    start_round(lead, "Autumn")
    office = lead.open_tab("/results/{cache}")
    expect office.texts(css("h1")) == ["That feature isn't in Autumn."]
    office.visit("/results/{cache}?round=1")
    office.click("the list of decisions")
    expect office.is_visible("You didn't answer this one in Round 1.")
    office.click("Reopen")
    office.click("Reopen it")

    expect tallies(lead, cache) == [Tally {}, Tally {}]
    tab = ann.open_tab("/")
    expect tab.is_visible("You've answered 0 of 1") and not tab.screen().contains("Counted in")
    lead.send(deciding(lead, cache, :forgo))
    tab.click("Decisions")
    expect tab.is_visible("You didn't answer this one.")
    expect lead.send(Server.results.of_feature(cache, 1)).prompt.decision?.choice == :provide
  })
}
