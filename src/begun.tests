// An answer or a decision that's been begun and not saved, through reloads, links and other
// devices.
import test_tabs { BrowserTab, css, open_tab }
import server/scenarios { wait }
import ../share/readings { Feeling, Pair }
import ../share/tally { Tally }
import ./account { sign_in_by_form }
import ./answers { Reply, Survey, answer, reply_of, saved_reply, saving, small_survey }
import ./decisions { deciding }
import ./departments { add_department, engineer_in }
import ./features { add_feature, prompt_of, rename_feature }
import ./form { Entered, Entry, Means, enter, entered_on, pick, reading_on }
import ./main { play }
import ./results { tallies }
import ./rounds { answered_survey, round_1_has_closed, start_round }
import ./withdrawal { withdraw_one }

// ## Coming back to the form

test "an answer that was begun with the keys is back after a reload, and isn't saved"
    with scenarios, test_tabs {
  play(() => {
    Survey { lead, cache, ann, .. } = small_survey()
    tab = ann.open_tab("/answer/{cache}")
    tab.press("1")
    if each(true, false) { tab.press("6") } else { tab.click("Unhappy without it") }
    tab.type("Anything to add?", "We lose a day a week.")
    tab.reload()
    expect tab.is_checked("Pleased with it") and tab.is_checked("Unhappy without it")
    expect tab.value("Anything to add?") == "We lose a day a week."
    expect tab.texts(css(".preview .reading")) == ["Both"]
    expect lead.send(Server.results.report()).turnout.map(it => it.answered) == [0]
  })
}

test "a feeling that was picked and then changed is back after a reload" with scenarios, test_tabs {
  play(() => {
    Survey { cache, ann, .. } = small_survey()
    (tab, means) = (ann.open_tab("/answer/{cache}"), each(Means.key, Means.click))
    for feeling in [Feeling.unhappy, Feeling.pleased] {
      _ = enter(tab, :without_it(feeling, means), entered_on(tab))
    }

    tab.reload()
    expect entered_on(tab).without_it == :pleased
  })
}

test "a begun answer is back after a reload, though the last one's message was dismissed"
    with scenarios, test_tabs {
  play(() => {
    Survey { lead, cache, ann, .. } = small_survey()
    farm = add_feature(lead, "Farm")
    tab = ann.open_tab("/answer/{cache}")
    pick(tab, "Indifferent", "Unhappy")
    tab.click("Save and continue")

    is_dismissed_first = each(true, false)
    if is_dismissed_first { tab.click(css(".toasts button")) }
    if each(true, false) {
      pick(tab, "Pleased", "Unhappy")
    } else {
      for key in ["1", "6"] { tab.press_in("Skip", key) }
    }

    if not is_dismissed_first { tab.click(css(".toasts button")) }
    tab.type("Anything to add?", "Handy")
    tab.reload()
    expect tab.texts(css("h1")) == ["Farm"] and reading_on(tab) == "Both"
    expect tab.value("Anything to add?") == "Handy" and not tab.screen().contains("changed")
    expect tallies(lead, farm) == [Tally {}]
  })
}

test "a changed feeling is back after a reload, though a withdrawal was cancelled"
    with scenarios, test_tabs {
  play(() => {
    Survey { lead, cache, ann, .. } = small_survey()
    answer(ann, cache, :indifferent, :unhappy)
    tab = ann.open_tab("/answer/{cache}")
    tab.click("Withdraw")
    tab.click("Cancel")
    tab.click("Pleased with it")
    tab.reload()
    expect reading_on(tab) == "Both" and tallies(lead, cache) == [Tally { necessity: 1 }]
  })
}

test "each feature has a begun answer of its own, and discarding one leaves the other"
    with scenarios, test_tabs {
  play(() => {
    Survey { lead, cache, ann, .. } = small_survey()
    farm = add_feature(lead, "Farm")
    tab = ann.open_tab("/answer/{cache}")
    pick(tab, "Pleased", "Unhappy")
    tab.type("Anything to add?", "Handy")
    tab.click("Go to Farm")
    expect entered_on(tab) == Entered(none)
    tab.click("Unhappy with it")

    tab.click("Go to Cache")
    expect entered_on(tab) == Entered(reply_of(:pleased, :unhappy, "Handy"))
    tab.click("Discard")
    expect entered_on(tab) == Entered(none)

    tab.click("Go to Farm")
    expect entered_on(tab) == Entered { with_it: :unhappy, without_it: none, comment: "" }
    expect saved_reply(ann, cache) is none and saved_reply(ann, farm) is none
  })
}

// What can come and go while the form is open, and has nothing to do with what's in it.
type Distraction = dismisses | lets_fade | cancels_withdrawal | escapes_withdrawal | looks_away

fn distract(tab: BrowserTab, distraction: Distraction) {
  (dismiss, can_withdraw) = (css(".toasts button"), tab.is_visible("Withdraw"))
  match distraction {
    :dismisses => if tab.is_visible(dismiss) { tab.click(dismiss) }
    :lets_fade => wait(10s)
    :cancels_withdrawal => if can_withdraw {
      tab.click("Withdraw")
      tab.click("Cancel")
    }
    :escapes_withdrawal => if can_withdraw {
      tab.click("Withdraw")
      tab.press("escape")
    }
    :looks_away => {
      tab.click("Decisions")
      tab.back()
    }
  }
}

data Step { entry: Entry?, pause: Pause }
type Pause = nothing | reload | distraction(Distraction)
type Steps = List<Step> where it.size <= 5

test "the form comes back as it was left, however it was filled in and whatever came and went" (
  saved: Pair?,
  follows_a_save: Bool,
  steps: Steps,
  leaves_by_link: Bool,
) with scenarios, test_tabs {
  set_time_limit(5m)
  play(() => {
    Survey { lead, cache, ann, .. } = small_survey()
    if saved is some(pair) { answer(ann, cache, pair.with_it, pair.without_it) }
    tab = ann.open_tab("/answer/{if follows_a_save { add_feature(lead, "Farm") } else { cache }}")
    if follows_a_save {
      pick(tab, "Pleased", "Unhappy")
      tab.click("Save and continue")
      if saved is not none { tab.click("Cache") }
    }

    reply = saved.map(pair => Reply { pair })
    var held = Entered(reply)
    for step in steps {
      if step.entry is some(entry) { held = enter(tab, entry, held) }
      match step.pause {
        :nothing => {}
        :reload => tab.reload()
        :distraction(distraction) => distract(tab, distraction)
      }
    }

    if leaves_by_link {
      tab.click("Decisions")
      tab.back()
    } else {
      tab.reload()
    }

    expect entered_on(tab) == held and saved_reply(ann, cache) == reply
  })
}

// ## How long it lasts

// Ann's saved answer is necessity, and her form reads Both, with a comment.
pub fn begin_over_necessity(survey: Survey) -> BrowserTab {
  answer(survey.ann, survey.cache, :indifferent, :unhappy)
  tab = open_tab("/answer/{survey.cache}")
  sign_in_by_form(tab, "ann", "a-password")
  tab.click("Pleased with it")
  tab.type("Anything to add?", "Handy")
  tab
}

type Ending = saves | skips | discards | withdraws | signs_out | signs_out_in_another_tab

test "nothing of a begun answer is left once I've saved it or given it up"
    with scenarios, test_tabs {
  set_time_limit(5m)
  play(() => {
    survey = small_survey()
    (tab, ending) = (begin_over_necessity(survey), each(Ending.all))
    if ending == :discards or each(true, false) { tab.reload() }
    match ending {
      :saves => tab.click("Save and continue")
      :skips => tab.click("Skip")
      :discards => tab.click("Discard")
      :withdraws => {
        tab.click("Withdraw")
        tab.click("Withdraw it")
      }
      :signs_out => tab.click("Sign out")
      :signs_out_in_another_tab => open_tab("/").click("Sign out")
    }

    if ending is :signs_out | :signs_out_in_another_tab {
      tab.visit("/")
      sign_in_by_form(tab, "ann", "a-password")
    }

    tab.visit("/answer/{survey.cache}")
    expect not tab.screen().contains("saved")
    expect (reading_on(tab), tab.value("Anything to add?")) == match ending {
      :saves => ("Both", "Handy")
      :withdraws => ("", "")
      else => ("Necessity", "")
    }
  })
}

test "a begun answer outlasts its tab, and the end of a session" with scenarios, test_tabs {
  play(() => {
    survey = small_survey()
    var tab = begin_over_necessity(survey)
    if each(true, false) {
      tab.close()
      tab = open_tab("/answer/{survey.cache}")
    } else {
      _ = survey.ann.send(Server.account.change_password("a-password", "another-password"))
      tab.reload()
      sign_in_by_form(tab, "ann", "another-password")
    }

    expect reading_on(tab) == "Both" and tab.value("Anything to add?") == "Handy"
    expect tab.has_text(css("form"), "You typed this earlier, and it hasn't been saved.")
  })
}

test "whoever signs in after my session has ended isn't shown my begun answer"
    with scenarios, test_tabs {
  play(() => {
    Survey { lead, ann, .. } = small_survey()
    _ = engineer_in(add_department(lead, "Data"), "di")
    tab = open_tab("/answer/{add_feature(lead, "Farm")}")
    sign_in_by_form(tab, "ann", "a-password")
    pick(tab, "Pleased", "Unhappy")
    tab.type("Anything to add?", "Handy")
    _ = ann.send(Server.account.change_password("a-password", "another-password"))
    tab.reload()

    sign_in_by_form(tab, "di", "a-password")
    expect tab.texts(css("h1")) == ["Farm"] and entered_on(tab) == Entered(none)
    expect not tab.screen().contains("Handy")
  })
}

test "a begun answer is back after a save that was refused or never arrived"
    with scenarios, test_tabs {
  play(() => {
    survey = small_survey()
    tab = begin_over_necessity(survey)
    if each(true, false) {
      rename_feature(survey.lead, survey.cache, "Build cache")
    } else {
      tab.set_network(:offline)
    }

    tab.click("Save and continue")
    wait(45s)
    tab.set_network(:ok)
    tab.reload()
    expect reading_on(tab) == "Both" and tab.value("Anything to add?") == "Handy"
    expect tallies(survey.lead, survey.cache) == [Tally { necessity: 1 }]
  })
}

// ## When its round or its feature closes

test "a form that's open when its round closes starts blank, and says why"
    with scenarios, test_tabs {
  play(() => {
    Survey { lead, web, cache, ann } = answered_survey()
    engineer = each(copy ann, engineer_in(web, "bo"))
    tab = engineer.open_tab("/answer/{cache}")
    pick(tab, "Unhappy", "Pleased")
    tab.type("Anything to add?", "Too slow.")
    start_round(lead, "Autumn")
    wait(15s)
    expect tab.has_text(css(".alert"), "Round 1 has closed")
    if each(true, false) { tab.reload() }
    expect tab.count(css("input:checked")) == 0 and tab.value("Anything to add?") == ""
    tab.click("Save and continue")
    expect saved_reply(engineer, cache) is none

    pick(tab, "Pleased", "Unhappy")
    tab.click("Save and continue")
    expect saved_reply(engineer, cache) == reply_of(:pleased, :unhappy)
  })
}

test "an answer that was begun in a closed round isn't put back in the next"
    with scenarios, test_tabs {
  play(() => {
    Survey { lead, web, cache, .. } = answered_survey()
    tab = engineer_in(web, "bo").open_tab("/answer/{cache}")
    pick(tab, "Unhappy", "Pleased")
    tab.click("Decisions")
    start_round(lead, "Autumn")
    wait(15s)
    tab.back()
    expect tab.texts(css("h1")) == ["Cache"] and tab.count(css("input:checked")) == 0
  })
}

test "a begun comment can still be read once its round or its feature has closed"
    with scenarios, test_tabs {
  play(() => {
    survey = small_survey()
    tab = begin_over_necessity(survey)
    if each(true, false) {
      start_round(survey.lead, "Autumn")
    } else {
      survey.lead.send(deciding(survey.lead, survey.cache, :provide))
    }

    tab.reload()
    expect tab.has_text(css("main"), "Handy") and tab.count(css("input:checked")) == 0
    tab.click("Discard")
    expect not tab.screen().contains("Handy")
  })
}

// ## When my saved answer has changed

fn says_it_changed(tab: BrowserTab) -> Bool {
  tab.count(css("form .alert.warning"), showing: "while you were editing") == 1
}

test "a save from a second device waits for the engineer to choose" with scenarios, test_tabs {
  play(() => {
    Survey { cache, ann, .. } = small_survey()
    tab = ann.open_tab("/answer/{cache}")
    pick(tab, "Pleased", "Indifferent")
    answer(ann, cache, :unhappy, :pleased)
    tab.click("Save and continue")
    expect saved_reply(ann, cache) == reply_of(:unhappy, :pleased)
    expect tab.has_text(css("main"), "while you were editing")
  })
}

test "after a reload or Back, the form has the pair that I began, and says if my answer changed"
    with scenarios, test_tabs {
  play(() => {
    Survey { lead, cache, ann, .. } = small_survey()
    answer(ann, cache, :indifferent, :unhappy)
    tab = ann.open_tab("/answer/{cache}")
    tab.click("Pleased with it")

    (is_changed, leaves_by_link) = (each(true, false), each(false, true))
    if leaves_by_link { tab.click("Decisions") }
    if is_changed { answer(ann, cache, :indifferent, :indifferent) }
    if leaves_by_link { tab.back() } else { tab.reload() }
    expect reading_on(tab) == "Both" and says_it_changed(tab) == is_changed
    expect tallies(lead, cache)
      == [if is_changed { Tally { irrelevant: 1 } } else { Tally { necessity: 1 } }]

    // Back may draw the old answer first. The change then comes to an open form, and stops a press.
    tab.click("Save and continue")
    if is_changed and leaves_by_link and tab.address() != "/" {
      wait(1s)
      tab.click("Save and continue")
    }

    expect tallies(lead, cache) == [Tally { both: 1 }]
  })
}

test "an open form keeps my pair when my answer changes, and stops the first Save"
    with scenarios, test_tabs {
  play(() => {
    survey = small_survey()
    (ann, cache, tab) = (survey.ann, survey.cache, begin_over_necessity(survey))
    answer(ann, cache, :indifferent, :indifferent, comment: "Slow")
    wait(15s)
    expect tab.texts(css("form .alert p")) == [
      "Your saved answer changed while you were editing, and is now indifferent with it, indifferent without it. Saving will replace it.",
      "Its comment is “Slow”",
    ]

    tab.click("Save and continue")
    expect reading_on(tab) == "Both" and tallies(survey.lead, cache) == [Tally { irrelevant: 1 }]
    if each(true, false) { tab.reload() }
    expect says_it_changed(tab)

    keeps_mine = each(true, false)
    if not keeps_mine { tab.click("Use the saved answer") }
    wait(1s)
    tab.click("Save and continue")
    expect tab.address() == "/"
      and saved_reply(ann, cache)
        == if keeps_mine {
          reply_of(:pleased, :unhappy, "Handy")
        } else {
          reply_of(:indifferent, :indifferent, "Slow")
        }
  })
}

test "the form says if my answer has been withdrawn since I began" with scenarios, test_tabs {
  play(() => {
    survey = small_survey()
    tab = begin_over_necessity(survey)
    withdraw_one(survey.ann, survey.cache)
    tab.reload()
    expect tab.has_text(css("form .alert"), "was withdrawn while you were editing")
    tab.click("Clear the form")
    expect entered_on(tab) == Entered(none) and not says_it_changed(tab)
  })
}

test "withdrawing all my answers leaves a begun one, with the comment that it began from"
    with scenarios, test_tabs {
  play(() => {
    Survey { lead, cache, ann, .. } = small_survey()
    answer(ann, cache, :indifferent, :unhappy, comment: "Vital")
    tab = ann.open_tab("/answer/{cache}")
    for step in ["Pleased with it", "Your account", "Withdraw all my answers", "Withdraw"] {
      tab.click(step)
    }

    expect tab.is_visible("Withdrew 1 answer.") and lead.send(Server.results.comments(cache)) == []
    for step in ["Answers", "Cache"] { tab.click(step) }
    expect reading_on(tab) == "Both" and tab.value("Anything to add?") == "Vital"
    expect tab.is_visible(
      "Your saved answer was withdrawn while you were editing. Saving will give a new one."
    )

    tab.click("Clear the form")
    tab.reload()
    expect entered_on(tab) == Entered(none)
  })
}

test "half a pair gives way to a whole one that I've saved since" with scenarios, test_tabs {
  play(() => {
    Survey { cache, ann, .. } = small_survey()
    tab = ann.open_tab("/answer/{cache}")
    tab.click("Pleased with it")
    tab.type("Anything to add?", "Handy")
    answer(ann, cache, :indifferent, :indifferent)
    tab.reload()
    expect reading_on(tab) == "Irrelevant" and says_it_changed(tab)
    tab.click("Save and continue")
    expect saved_reply(ann, cache) == reply_of(:indifferent, :indifferent, "Handy")
  })
}

test "typing my comment again, just as it was, begins the pair that's shown"
    with scenarios, test_tabs {
  play(() => {
    Survey { cache, ann, .. } = small_survey()
    tab = ann.open_tab("/answer/{cache}")
    for with_it in [Feeling.pleased, Feeling.indifferent] {
      tab.type("Anything to add?", "Handy")
      answer(ann, cache, with_it, :unhappy)
      tab.reload()
      expect entered_on(tab) == Entered(reply_of(:pleased, :unhappy, "Handy"))
      expect says_it_changed(tab)
    }
  })
}

test "the buttons show the pair that would be saved, after a click on one that's already chosen"
    with scenarios, test_tabs {
  play(() => {
    Survey { cache, ann, .. } = small_survey()
    answer(ann, cache, :unhappy, :indifferent)
    tab = ann.open_tab("/answer/{cache}")
    tab.click("Unhappy with it")
    answer(ann, cache, :indifferent, :unhappy)
    wait(15s)
    expect entered_on(tab) == Entered(reply_of(:indifferent, :unhappy))
    tab.click("Indifferent with it")
    tab.press("1")
    expect entered_on(tab) == Entered(reply_of(:pleased, :unhappy))
  })
}

// Half a pair gives way to a saved answer, though a comment that was typed stays.
fn or_whole(begun: Entered, saved: Reply?) -> Entered {
  if saved is none or (begun.with_it is not none and begun.without_it is not none) { return begun }
  if begun.comment.is_empty() { return Entered(saved) }
  Entered { ..Entered(saved), comment: begun.comment }
}

// How the first device comes by a change that's made on the other.
type Route = by_itself | by_reload | by_back | by_link

// Each turn may have an edit on the first device, then a change on the other, and then a press.
data Turn { edit_here: Entry?, elsewhere: Elsewhere, route: Route, press: Press }
type Press = nothing | save | give_up
type Elsewhere = nothing | saves(Pair) | comments(Pair) | withdraws
type Turns = List<Turn> where 1 <= it.size <= 4

fn Survey.change_elsewhere(self, tab: BrowserTab, change: Elsewhere, route: Route) {
  if route is :by_back | :by_link { tab.click("Answers") }
  match change {
    :nothing => {}
    :saves(pair) => _ = @ann.send(saving(@ann, @cache, Reply { pair }))
    :comments(pair) => _ = @ann.send(saving(@ann, @cache, Reply { pair, comment: "Slow" }))
    :withdraws => if saved_reply(@ann, @cache) is not none { withdraw_one(@ann, @cache) }
  }

  match route {
    :by_itself => wait(15s)
    :by_reload => tab.reload()
    :by_back => tab.back()
    :by_link => tab.click("Cache")
  }
}

test "the form holds just what I chose, and replaces a newer answer only once it has told me" (
  first: Pair?,
  turns: Turns,
) with scenarios, test_tabs {
  set_time_limit(5m)
  play(() => {
    survey = small_survey()
    (ann, cache) = (survey.ann, survey.cache)
    if first is some(pair) { answer(ann, cache, pair.with_it, pair.without_it) }
    tab = ann.open_tab("/answer/{cache}")

    // What she has begun, if anything, and what was saved when she began it.
    var begun: (Entered, Reply?)? = none
    for turn in turns {
      if turn.edit_here is some(entry) {
        held = entered_on(tab)
        began_from = if begun is some(earlier) { earlier.1 } else { saved_reply(ann, cache) }
        edited = enter(tab, entry, held)

        // Picking the feeling that's already chosen isn't an edit, but typing the same words is.
        if edited != held or entry is :new_comment(_) { begun = (edited, began_from) }
      }

      survey.change_elsewhere(tab, turn.elsewhere, turn.route)
      saved = saved_reply(ann, cache)
      (mine, began_from) = begun else (Entered(saved), saved)
      held = or_whole(mine, saved)
      expect entered_on(tab) == held and says_it_changed(tab) == (began_from != saved)
      if turn.press == :give_up and began_from != saved {
        tab.click(css("form .alert button"))
        expect entered_on(tab) == Entered(saved) and not says_it_changed(tab)
        begun = none
      }

      if turn.press != :save or held.with_it is none or held.without_it is none { continue }

      // The first press may be stopped, but only for a change.
      tab.click("Save and continue")
      if began_from != saved and tab.address() != "/" {
        expect saved_reply(ann, cache) == saved and entered_on(tab) == held
        wait(1s)
        tab.click("Save and continue")
      }

      expect tab.address() == "/" and Entered(saved_reply(ann, cache)) == held
      tab.click("Cache")
      begun = none
    }
  })
}

// ## A lead's begun decision

fn has_blank_decision(office: BrowserTab) -> Bool {
  office.count(css("form input:checked")) == 0 and office.value("Why") == ""
}

test "a begun decision is back after a reload, though a reopening was confirmed just before"
    with scenarios, test_tabs {
  play(() => {
    Survey { lead, cache, ann, .. } = small_survey()
    answer(ann, cache, :indifferent, :unhappy)
    lead.send(deciding(lead, cache, :provide))
    office = lead.open_tab("/results/{cache}")
    for step in ["Reopen", "Reopen it", "Retire it"] { office.click(step) }
    office.type("Why", "Too dear")
    office.reload()
    expect office.is_checked("Retire it") and office.value("Why") == "Too dear"
    expect office.has_text(css("form .alert.warning"), "Web can't live without this.")
    expect prompt_of(lead, cache).decision is none

    // Once it's published, it's no longer a draft.
    office.click("Publish the decision")
    expect prompt_of(lead, cache).decision?.note == "Too dear"
    for step in ["Reopen", "Reopen it"] { office.click(step) }
    expect has_blank_decision(office)
  })
}

test "a begun decision is back after a reload, until the lead discards it or signs out"
    with scenarios, test_tabs {
  play(() => {
    Survey { lead, cache, .. } = small_survey()
    office = open_tab("/results/{cache}")
    sign_in_by_form(office, "lead", "a-password")
    office.click("Retire it")
    office.type("Why", "Too dear")
    office.reload()
    expect office.is_checked("Retire it") and office.value("Why") == "Too dear"

    if each(true, false) {
      office.click("Discard")
      expect has_blank_decision(office)
      office.reload()
    } else {
      office.click("Sign out")
      sign_in_by_form(office, "lead", "a-password")
      office.visit("/results/{cache}")
    }

    expect has_blank_decision(office) and prompt_of(lead, cache).decision is none
  })
}

test "a decision that's begun in one round isn't published in the next" with scenarios, test_tabs {
  play(() => {
    Survey { lead, cache, .. } = answered_survey()
    tab = lead.open_tab("/results/{cache}{each("", "?round=1")}")
    tab.click("Retire it")
    is_sent = each(true, false)
    if is_sent {
      tab.set_network(:late_request(2s))
      tab.click("Publish the decision")
    }

    start_round(lead, "Autumn")
    wait(if is_sent { 5s } else { 15s })
    expect tab.screen().contains(if is_sent { round_1_has_closed } else { "Round 1 has closed" })
    expect tab.count(css("input:checked")) == 0 and prompt_of(lead, cache).decision is none
  })
}
