import calls { Seen }
import test_tabs { BrowserTab, css }
import server/scenarios { TestClient, anonymous, becomes_true, wait }
import ../share/tally { Tally }
import ./answers { SavedReply, Survey, answer, reply_of, saved_reply, saving, small_survey }
import ./decisions { deciding }
import ./departments { add_department, engineer_in }
import ./features { add_feature }
import ./form { pick }
import ./main { play }
import ./people { invited, set_disabled_by_name }
import ./results { tallies }

pub fn current_round(client: TestClient) -> Round { client.send(Server.rounds.current()) }

pub fn rename_round(lead: TestClient, name: Str) {
  round = current_round(lead)
  _ = lead.send(Server.rounds.rename(round.number, Edit.of(round.name, name)))
}

pub fn start_round(lead: TestClient, name: Str) {
  lead.send(Server.rounds.start(current_round(lead).number, name))
}

// Ann has said that Cache is a delight, which is enough to let Round 1 close.
pub fn answered_survey() -> Survey {
  survey = small_survey()
  answer(survey.ann, survey.cache, :pleased, :indifferent)
  survey
}

test "a new site is in Round 1, which a lead renames for everyone" with scenarios, test_tabs {
  play(() => {
    survey = small_survey()
    (tab, office) = (survey.ann.open_tab("/"), survey.lead.open_tab("/results"))
    current = css("header .current-round")
    expect tab.texts(current) == ["Current round: Round 1"]

    office.click("Manage rounds")
    office.click("Rename the current round")
    office.type("Name", "W".repeat(41))
    office.click("Save")
    expect office.has_text(css("dialog"), "Name the round, in up to 40 characters.")
    office.type("Name", "Spring")
    office.click("Save")
    expect becomes_true(15s, () => tab.texts(current) == ["Current round: Spring"])
  })
}

test "only a lead renames or starts a round, and a visitor isn't told its name" with scenarios {
  play(() => {
    for other in [answered_survey().ann, invited("pat", :team).0] {
      expect rename_round(other, "Mine") fails e and e.kind is :forbidden
      expect start_round(other, "Mine") fails e and e.kind is :forbidden
    }

    expect current_round(anonymous()) fails e and e.kind is :signed_out
  })
}

test "a new round has the open features and no answers, and can't close until it has one"
    with scenarios {
  play(() => {
    Survey { lead, cache, ann, .. } = answered_survey()
    lead.send(deciding(lead, add_feature(lead, "Queue"), :provide))
    start_round(lead, "Autumn")
    expect lead.send(Server.results.report()).features.map(it => it.prompt.id) == [cache]
    expect tallies(lead, cache) == [Tally {}] and saved_reply(ann, cache) is none
    expect start_round(lead, "Winter") fails e
      and e.message == "Nobody has answered in Autumn yet, so it can't be closed."

    answer(ann, cache, :pleased, :pleased)
    start_round(lead, "Winter")
    expect current_round(ann) == Round { number: 3, name: "Winter", is_closed: false }
  })
}

test "a round can't take the name of any other, however it's typed" with scenarios {
  play(() => {
    Survey { lead, cache, ann, .. } = answered_survey()
    start_round(lead, "Autumn")
    answer(ann, cache, :pleased, :unhappy)
    taken = "Another round has that name."
    for name in ["Round 1", "round  1", " Round\u{a0}1", "Rou\u{200b}nd 1"] {
      expect start_round(lead, name) fails e and e.message == taken
      expect rename_round(lead, name) fails e and e.message == taken
    }

    expect start_round(lead, "AUTUMN") fails e and e.message == taken
    rename_round(lead, "AUTUMN")
    rename_round(lead, "Fall")
    start_round(lead, "Autumn")
  })
}

pub const round_1_has_closed =
  "Round 1 has closed, so nothing was changed. The current round is Autumn."

// Ann gives the same answer in both rounds, so the round is all that's out of date in these calls.
test "whatever was meant for a round since closed is refused, saying why" with scenarios {
  play(() => {
    Survey { lead, cache, ann, .. } = answered_survey()
    late_save = saving(ann, cache, reply_of(:unhappy, :pleased))
    late_decision = deciding(lead, cache, :forgo)
    saved = SavedReply { round: 1, feature_id: cache, reply: reply_of(:pleased, :indifferent) }
    start_round(lead, "Autumn")
    if each(true, false) { answer(ann, cache, :pleased, :indifferent) }
    before = lead.send(Server.results.report())

    why = round_1_has_closed
    expect ann.send(late_save) fails e and e.message == why
    expect ann.send(Server.answers.withdraw(Seen.of(saved))) fails e and e.message == why
    expect lead.send(late_decision) fails e and e.message == why
    expect lead.send(Server.rounds.start(1, "Winter")) fails e and e.message == why
    expect lead.send(Server.rounds.rename(1, Edit.of("Autumn", "Fall"))) fails e
      and e.message == why
    expect lead.send(Server.rounds.start(3, "Winter")) fails e and e.kind is :not_found
    expect lead.send(Server.results.report()) == before
  })
}

test "renaming a round stops nothing that was meant for it" with scenarios {
  play(() => {
    Survey { lead, cache, ann, .. } = answered_survey()
    (save, decision) =
      (saving(ann, cache, reply_of(:unhappy, :pleased)), deciding(lead, cache, :forgo))
    rename_round(lead, "Summer")
    _ = ann.send(save)
    lead.send(decision)
    expect lead.send(Server.rounds.start(1, "Autumn")) succeeds
  })
}

// ## People who are disabled

// Results and the list of departments have to agree.
fn headcounts(lead: TestClient) -> List<Int> {
  counts = lead.send(Server.results.report()).turnout.map(it => it.headcount)
  expect lead.send(Server.departments.managed()).map(it => it.headcount) == counts
  counts
}

test "someone is left out of each round that they're disabled for from its start" with scenarios {
  play(() => {
    Survey { lead, web, cache, ann } = answered_survey()
    _ = engineer_in(web, "ed")
    set_disabled_by_name(lead, "ed", true)
    expect headcounts(lead) == [2]
    for name in ["Autumn", "Winter"] {
      start_round(lead, name)
      answer(ann, cache, :pleased, :unhappy)
      expect headcounts(lead) == [1]
    }

    for is_disabled in [false, true] {
      set_disabled_by_name(lead, "ed", is_disabled)
      expect headcounts(lead) == [2]
    }

    start_round(lead, "Spring")
    expect [1, 2, 3, 4].map(round => lead.send(Server.results.report(round)).turnout[0].headcount)
      == [2, 1, 2, 1]
  })
}

test "someone who is left out keeps their department, so it can't be deleted"
    with scenarios, test_tabs {
  play(() => {
    lead = answered_survey().lead
    _ = engineer_in(add_department(lead, "Data"), "ed")
    set_disabled_by_name(lead, "ed", true)
    start_round(lead, "Autumn")
    expect lead.open_tab("/departments").texts(css("main li small"))
      == ["0 people, and 1 disabled since before this round", "1 person"]

    data = lead.send(Server.departments.managed())[0]
    expect not data.may_delete
    expect lead.send(Server.departments.delete(Seen.of(data.department))) fails e
      and e.kind is :invalid
  })
}

// ## Through the page

// Fills in all of the dialog but its confirmation.
fn name_next_round(office: BrowserTab, name: Str) {
  office.click("Manage rounds")
  office.click("Start the next round")
  office.type("The next round's name", name)
}

test "a lead names the next round, and has to confirm that this one closes for good"
    with scenarios, test_tabs {
  play(() => {
    lead = answered_survey().lead
    office = lead.open_tab("/results")
    name_next_round(office, "round  1")
    office.click("Start it")
    expect office.count(css("dialog .field-error")) == 1 and current_round(lead).number == 1

    office.click("Close Round 1 for good")
    office.click("Start it")
    expect office.has_text(css("dialog"), "Another round has that name.")
    office.type("The next round's name", "Autumn")
    office.click("Start it")
    expect office.texts(css("header .current-round")) == ["Current round: Autumn"]
    expect office.texts(css(".stats dd")) == ["0 of 1", "0", "0"]
  })
}

test "a dialog that was opened for one round doesn't close or rename the next"
    with scenarios, test_tabs {
  play(() => {
    Survey { lead, cache, ann, .. } = answered_survey()
    (office, is_starting) = (lead.open_tab("/results"), each(true, false))
    if is_starting {
      name_next_round(office, "Frost")
      office.click("Close Round 1 for good")
    } else {
      office.click("Manage rounds")
      office.click("Rename the current round")
      office.type("Name", "Frost")
    }

    start_round(invited("lee", :lead).0, "Autumn")
    answer(ann, cache, :pleased, :unhappy)
    wait(15s)
    office.click(if is_starting { "Start it" } else { "Save" })
    expect office.has_text(css("dialog"), round_1_has_closed)
    expect current_round(lead).name == "Autumn"
  })
}

test "a save or a withdrawal that's overtaken by the next round is refused, saying why"
    with scenarios, test_tabs {
  play(() => {
    Survey { lead, cache, ann, .. } = answered_survey()
    tab = ann.open_tab("/answer/{cache}")
    is_saving = each(true, false)
    if is_saving { pick(tab, "Unhappy", "Pleased") } else { tab.click("Withdraw") }
    tab.set_network(:late_request(2s))
    tab.click(if is_saving { "Save and continue" } else { "Withdraw it" })
    start_round(lead, "Autumn")
    wait(5s)
    expect tab.screen().contains(round_1_has_closed)
    expect saved_reply(ann, cache) is none
  })
}
