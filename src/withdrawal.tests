// Withdrawing all my answers at once.
import calls { Seen }
import test_tabs { BrowserTab, css }
import server/scenarios { TestClient, anonymous, becomes_true, kill, start, wait }
import ../share/tally { Tally }
import ./answers { SavedReply, Survey, Withdrawal, answer, reply_of, saved_reply, small_survey }
import ./decisions { deciding }
import ./departments { add_department, engineer_in }
import ./features { add_feature, prompt_of, rename_feature }
import ./form { pick }
import ./main { play }
import ./people { invited }
import ./results { tallies }
import ./rounds { answered_survey, round_1_has_closed, start_round }
import ./tables { tiles_on, turnout_on }

// The call that a page would make, if it asked now and the engineer agreed.
pub fn withdrawing_all(engineer: TestClient) -> calls.ExportCall<Int> {
  Server.answers.withdraw_all(Seen.of(engineer.send(Server.answers.withdrawable())))
}

// The names of the open features that they've answered about.
pub fn answered_by(engineer: TestClient) -> List<Text> {
  questions = engineer.send(Server.answers.questions())
  questions.filter(it => it.reply is not none).map(it => it.prompt.wording.name)
}

const edited_since =
  "You've given, changed or withdrawn an answer since you were asked, so nothing was withdrawn."

const decided_since = "A feature that you answered has been decided or reopened since you were asked, so nothing was withdrawn."

test "nobody withdraws another's answers, even by sending the very call that would" with scenarios {
  play(() => {
    Survey { lead, web, cache, ann } = answered_survey()
    anns = withdrawing_all(ann)
    other = each(engineer_in(web, "bo"), invited("pat", :team).0, copy lead)
    expect other.send(anns) fails e and e.code == "changed_elsewhere"

    // With an answer like hers, it's the call that withdraws their own.
    other.send(Server.departments.choose(web))
    answer(other, cache, :pleased, :indifferent)
    expect other.send(anns) == 1
    expect answered_by(other) == [] and answered_by(ann) == ["Cache"]
    expect ann.send(anns) == 1
  })
}

test "answers on decided features and in closed rounds stay, and aren't among those asked about"
    with scenarios {
  play(() => {
    Survey { lead, cache, ann, .. } = answered_survey()
    queue = add_feature(lead, "Queue")
    start_round(lead, "Autumn")
    for id in [copy cache, copy queue] { answer(ann, id, :pleased, :unhappy, comment: "Vital") }
    lead.send(deciding(lead, queue, :provide))
    closed = lead.send(Server.results.report(1))

    // A hand-written request can't add the decided one, or name the closed round.
    asked = ann.send(Server.answers.withdrawable())
    expect asked.feature_ids == [cache]
    both = Withdrawal { ..asked, feature_ids: [cache, queue] }
    expect ann.send(Server.answers.withdraw_all(Seen.of(both))) fails e
      and e.message == decided_since
    expect ann.send(Server.answers.withdraw_all(Seen.of(Withdrawal { ..asked, round: 1 }))) fails e
      and e.message == round_1_has_closed

    expect ann.send(withdrawing_all(ann)) == 1
    expect tallies(lead, cache) == [Tally {}] and tallies(lead, queue) == [Tally { both: 1 }]
    expect lead.send(Server.results.report(1)) == closed
  })
}

type Meanwhile =
  | withdraws_one
  | saves_one_again
  | changes_a_comment
  | changes_and_changes_back
  | withdraws_and_gives_again
  | gives_and_withdraws
  | one_is_decided
  | one_is_reopened
  | one_is_decided_and_one_reopened
  | round_closes

pub fn withdraw_one(engineer: TestClient, feature_id: Str) {
  reply = saved_reply(engineer, feature_id) else panic("there's no such answer")
  engineer.send(Server.answers.withdraw(Seen.of(SavedReply { round: 1, feature_id, reply })))
}

test "whatever changes the answers that I was asked about, none goes and I'm told why"
    with scenarios {
  play(() => {
    Survey { lead, cache, ann, .. } = answered_survey()
    [docs, farm, queue] =
      ["Docs", "Farm", "Queue"].map(name => add_feature(lead, name)) else panic("there are three")
    for id in [copy docs, copy farm] { answer(ann, id, :pleased, :indifferent) }
    lead.send(deciding(lead, docs, :provide))
    reopening = Server.decisions.reopen(Seen.of(prompt_of(lead, docs)))
    (agreed, meanwhile) = (withdrawing_all(ann), each(Meanwhile.all))
    match meanwhile {
      :withdraws_one => withdraw_one(ann, cache)
      :saves_one_again => answer(ann, cache, :pleased, :indifferent)
      :changes_a_comment => answer(ann, cache, :pleased, :indifferent, comment: "Handy")
      :changes_and_changes_back => {
        answer(ann, cache, :unhappy, :pleased)
        answer(ann, cache, :pleased, :indifferent)
      }
      :withdraws_and_gives_again => {
        withdraw_one(ann, cache)
        answer(ann, cache, :pleased, :indifferent)
      }
      :gives_and_withdraws => {
        answer(ann, queue, :pleased, :indifferent)
        withdraw_one(ann, queue)
      }
      :one_is_decided => lead.send(deciding(lead, cache, :provide))
      :one_is_reopened => lead.send(reopening)
      :one_is_decided_and_one_reopened => {
        lead.send(deciding(lead, cache, :provide))
        lead.send(reopening)
      }
      :round_closes => start_round(lead, "Autumn")
    }

    before = lead.send(Server.results.report(1))
    expect ann.send(agreed) fails e
      and e.message == match meanwhile {
        :round_closes => round_1_has_closed
        :one_is_decided | :one_is_reopened | :one_is_decided_and_one_reopened => decided_since
        else => edited_since
      }

    expect lead.send(Server.results.report(1)) == before
  })
}

test "a move, a rewording, a colleague's answer or a restart doesn't stop it" with scenarios {
  play(() => {
    Survey { lead, web, cache, ann } = answered_survey()
    agreed = withdrawing_all(ann)
    ann.send(Server.departments.choose(add_department(lead, "Data")))
    rename_feature(lead, cache, "Build cache")
    answer(engineer_in(web, "bo"), cache, :pleased, :unhappy)
    lead.send(deciding(lead, add_feature(lead, "Queue"), :provide))
    kill()
    start([])
    expect ann.send(agreed) == 1
    expect tallies(lead, cache) == [Tally {}, Tally { both: 1 }]
  })
}

test "a request that comes again doesn't take a new answer, even one that's just like the old"
    with scenarios {
  play(() => {
    Survey { cache, ann, .. } = answered_survey()
    (same_call, agreed) = (ann.with_header("idempotency-key", "k1"), withdrawing_all(ann))
    expect same_call.send(agreed) == 1
    answer(ann, cache, :pleased, :indifferent)
    expect same_call.send(agreed) == 1
    expect ann.send(agreed) fails e and e.message == edited_since
    expect saved_reply(ann, cache) == reply_of(:pleased, :indifferent)
  })
}

test "a crash leaves all of my answers, or none" with scenarios {
  play(() => {
    Survey { lead, ann, .. } = answered_survey()
    for name in ["Farm", "Queue"] { answer(ann, add_feature(lead, name), :pleased, :unhappy) }
    (same_call, agreed) = (ann.with_header("idempotency-key", "k1"), withdrawing_all(ann))
    _ = simulate(() => same_call.post_call(agreed))
    expect answered_by(ann).size is 0 | 3

    expect same_call.send(agreed) == 3
    kill()
    start([])
    expect answered_by(ann) == []
  })
}

// ## Through the page

const button = "Withdraw all my answers"

// Presses the button, and returns the question.
fn ask(tab: BrowserTab) -> Text {
  tab.click(button)
  tab.texts(css("dialog h2")).join("")
}

// Ann, Bo and Cy are in Web, and Di is in Data. `tab` is Ann's account, and `office` is Results.
data Site {
  lead: TestClient,
  ann: TestClient,
  cy: TestClient,
  cache: Text,
  farm: Text,
  queue: Text,
  tab: BrowserTab,
  office: BrowserTab,
}

fn answered_site() -> Site {
  Survey { lead, web, cache, ann } = small_survey()
  (farm, queue) = (add_feature(lead, "Farm"), add_feature(lead, "Queue"))
  answer(ann, cache, :indifferent, :unhappy, comment: "Vital")
  answer(ann, farm, :pleased, :indifferent)
  answer(ann, queue, :pleased, :pleased)
  answer(engineer_in(web, "bo"), cache, :pleased, :indifferent)
  answer(engineer_in(add_department(lead, "Data"), "di"), cache, :indifferent, :indifferent)
  (cy, tab, office) = (engineer_in(web, "cy"), ann.open_tab("/account"), lead.open_tab("/results"))
  Site { lead, ann, cy, cache, farm, queue, tab, office }
}

const unanswered: List<Text> = ["No answers", "No answers", "No answers"]

fn Site.ann_cancels(self) {
  expect not @cy.open_tab("/account").is_visible(button)
  expect ask(@tab) == "Withdraw your 3 answers?"
  @tab.click("Cancel")
  expect answered_by(@ann) == ["Cache", "Farm", "Queue"]
  @office.visit("/results")
  expect tiles_on(@office, @cache) == [
    "Necessity Delight Irrelevant Tie, 1 each of 3",
    "Irrelevant 1 of 1, thin",
    "Necessity Delight Tie, 1 each of 2, thin",
  ]
  expect turnout_on(@office) == ["Data: 1 of 1", "Web: 2 of 3"]
}

fn Site.ann_confirms(self) {
  expect ask(@tab) == "Withdraw your 3 answers?"
  @tab.click("Withdraw")
  expect @tab.is_visible("Withdrew 3 answers.") and not @tab.is_visible(button)
  @expect_no_trace_of_anns()
  kill()
  start([])
  @expect_no_trace_of_anns()
}

fn Site.expect_no_trace_of_anns(self) {
  @tab.visit("/account")
  expect not @tab.is_visible(button) and @tab.texts(css("[aria-pressed=true]")) == ["Web"]
  @tab.visit("/")
  expect @tab.is_visible("You've answered 0 of 3")
  @office.visit("/results")
  expect tiles_on(@office, @cache) == [
    "Delight Irrelevant Tie, 1 each of 2, thin",
    "Irrelevant 1 of 1, thin",
    "Delight 1 of 1, thin",
  ]
  expect tiles_on(@office, @farm) == unanswered and tiles_on(@office, @queue) == unanswered
  expect turnout_on(@office) == ["Data: 1 of 1", "Web: 1 of 3"]
  expect @lead.send(Server.results.comments(@cache)) == []
  expect @lead.send(Server.results.report()).features.all(it => it.overall.set_aside == 0)
}

fn Site.ann_is_refused_twice(self) {
  @tab.click("Cache")
  expect @tab.count(css("input:checked")) == 0 and @tab.value("Anything to add?") == ""
  for _ in 0..2 {
    pick(@tab, "Indifferent", "Unhappy")
    @tab.click("Save and continue")
  }

  @tab.click("Your account")
  expect ask(@tab) == "Withdraw your 2 answers?"
  answer(@ann, @farm, :pleased, :indifferent)
  @tab.click("Withdraw")
  expect @tab.screen().contains(edited_since) and answered_by(@ann) == ["Cache", "Farm"]

  // This time, the page has heard of the change before she confirms.
  expect ask(@tab) == "Withdraw your 2 answers?" and not @tab.screen().contains(edited_since)
  answer(@ann, @queue, :pleased, :unhappy)
  wait(15s)
  expect @tab.is_visible("Withdraw your 2 answers?")
  @tab.click("Withdraw")
  expect @tab.screen().contains(edited_since) and answered_by(@ann) == ["Cache", "Farm", "Queue"]
}

fn Site.anns_reply_is_lost(self) {
  expect ask(@tab) == "Withdraw your 3 answers?"
  @tab.set_network(:lost_reply(1))
  @tab.click("Withdraw")
  expect answered_by(@ann) == [] and not @tab.is_visible("Withdrew 3 answers.")
  answer(@ann, @cache, :pleased, :indifferent)
  expect becomes_true(45s, () => @tab.is_visible("Withdrew 3 answers."))
  expect saved_reply(@ann, @cache) == reply_of(:pleased, :indifferent)
}

fn Site.the_lead_withdraws(self) {
  @office.visit("/account")
  @office.click("Data")
  answer(@lead, @farm, :indifferent, :unhappy)
  agreed = withdrawing_all(@lead)
  expect anonymous().send(agreed) fails e and e.kind is :signed_out

  expect becomes_true(15s, () => @office.is_visible(button))
  expect ask(@office) == "Withdraw your 1 answer?"
  @office.click("Withdraw")
  expect @office.is_visible("Withdrew 1 answer.")
  @office.visit("/results")
  expect tiles_on(@office, @farm) == unanswered
  expect tallies(@lead, @cache) == [Tally { irrelevant: 1 }, Tally { delight: 2 }]
}

// Each step follows on from the last.
test "Ann withdraws all her answers, answers again, and is refused while they're changing"
    with scenarios, test_tabs {
  set_time_limit(5m)
  play(() => {
    site = answered_site()
    site.ann_cancels()
    site.ann_confirms()
    site.ann_is_refused_twice()
    site.anns_reply_is_lost()
    site.the_lead_withdraws()
  })
}

// Presses the button, but the question takes two seconds to come.
fn press_slowly(tab: BrowserTab) {
  tab.set_network(:late_request(2s), only: "answers/withdrawable")
  tab.click(button)
}

test "a change from before I'm asked is in the question, whether or not the page had heard of it"
    with scenarios, test_tabs {
  play(() => {
    Survey { lead, ann, .. } = answered_survey()
    tab = ann.open_tab("/account")
    is_pressed_first = each(true, false)
    if is_pressed_first { press_slowly(tab) }
    answer(ann, add_feature(lead, "Queue"), :pleased, :unhappy)
    wait(15s)
    if not is_pressed_first { tab.click(button) }
    expect tab.is_visible("Withdraw your 2 answers?")
    tab.click("Withdraw")
    expect tab.is_visible("Withdrew 2 answers.") and answered_by(ann) == []
  })
}

test "I'm told if my answers have gone, before the question comes or while it's open"
    with scenarios, test_tabs {
  play(() => {
    Survey { cache, ann, .. } = answered_survey()
    tab = ann.open_tab("/account")
    if each(true, false) {
      press_slowly(tab)
      withdraw_one(ann, cache)
      wait(15s)
      expect tab.count(css("dialog")) == 0 and tab.is_visible("You have no answers to withdraw.")
    } else {
      expect ask(tab) == "Withdraw your 1 answer?"
      withdraw_one(ann, cache)
      wait(15s)
      tab.click("Withdraw")
      expect tab.screen().contains(edited_since) and not tab.is_visible(button)
    }
  })
}

test "I'm told which answers stay, and those alone get me no button" with scenarios, test_tabs {
  play(() => {
    Survey { lead, cache, ann, .. } = answered_survey()
    stays = "Answers on decided features and in closed rounds can't be withdrawn"
    tab = ann.open_tab("/account")
    tab.click(button)
    expect tab.has_text(css("dialog"), stays)

    is_decided = each(true, false)
    if is_decided {
      lead.send(deciding(lead, cache, :provide))
    } else {
      start_round(lead, "Autumn")
    }

    wait(15s)
    tab.click("Withdraw")
    expect tab.screen().contains(if is_decided { decided_since } else { round_1_has_closed })
    expect tab.has_text(css("main"), stays) and not tab.is_visible(button)
  })
}

test "I'm warned that withdrawing can give me away" with scenarios, test_tabs {
  play(() => {
    ann = answered_survey().ann
    tab = ann.open_tab("/account")
    expect ask(tab) == "Withdraw your 1 answer?"
    expect tab.texts(css("dialog p")) == [
      "Any comments go too. Answers on decided features and in closed rounds can't be withdrawn, so leads still see those. A lead who compares the results before and after may be able to tell which answers were yours.",
    ]

    tab.click("Cancel")
    expect answered_by(ann) == ["Cache"]
    tab.click(button)
    tab.click("Withdraw")
    expect tab.is_visible("Withdrew 1 answer.")

    tab.click("Answers")
    expect tab.texts(css("aside p"))[0].ends_with("when you answered, moved or withdrew.")
  })
}
