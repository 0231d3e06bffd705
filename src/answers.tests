import test_tabs { css }
import server/scenarios { TestClient, kill, start, wait }
import ../share/readings { Feeling, Pair }
import ./account { joined, signed_in }
import ./departments { add_department, engineer_in }
import ./features { add_feature, rename_feature }
import ./form { pick }
import ./main { play }
import ./rounds { answered_survey, start_round }

pub fn reply_of(with_it: Feeling, without_it: Feeling, comment: Str = "") -> Reply {
  Reply { pair: Pair { with_it, without_it }, comment }
}

// The call that an up-to-date page would make.
pub fn saving(engineer: TestClient, feature_id: Str, reply: Reply) -> calls.ExportCall<Reply?> {
  shown = engineer.send(Server.answers.question(feature_id))
  Server.answers.save(shown.round.number, Seen.of(shown.prompt), Edit.of(shown.reply, some(reply)))
}

pub fn answer(
  engineer: TestClient,
  feature_id: Str,
  with_it: Feeling,
  without_it: Feeling,
  comment: Str = "",
) {
  _ = engineer.send(saving(engineer, feature_id, reply_of(with_it, without_it, comment)))
}

pub fn saved_reply(engineer: TestClient, feature_id: Str) -> Reply? {
  engineer.send(Server.answers.question(feature_id)).reply
}

// One department and one feature, which is all that many scenes need.
pub data Survey { lead: TestClient, web: Text, cache: Text, ann: TestClient }

pub fn small_survey() -> Survey {
  lead = signed_in("lead")
  (web, cache) = (add_department(lead, "Web"), add_feature(lead, "Cache"))
  Survey { lead, web, cache, ann: engineer_in(web, "ann") }
}

test "each engineer gives, changes and withdraws only their own answer" with scenarios {
  play(() => {
    Survey { lead, web, cache, ann } = small_survey()
    bo = engineer_in(web, "bo")
    answer(ann, cache, :pleased, :unhappy)
    expect saved_reply(bo, cache) is none and saved_reply(lead, cache) is none

    // Bo and the lead send the very call that would withdraw Ann's answer if she sent it.
    anns = SavedReply { round: 1, feature_id: cache, reply: reply_of(:pleased, :unhappy) }
    for other in [copy bo, copy lead] { other.send(Server.answers.withdraw(Seen.of(anns))) }
    answer(bo, cache, :unhappy, :pleased)
    answer(bo, cache, :indifferent, :pleased)
    expect saved_reply(ann, cache) == anns.reply

    ann.send(Server.answers.withdraw(Seen.of(anns)))
    expect saved_reply(ann, cache) is none
    expect saved_reply(bo, cache) == reply_of(:indifferent, :pleased)
  })
}

test "an answer needs a department, a feature and something to say" with scenarios {
  play(() => {
    Survey { cache, ann, .. } = small_survey()
    expect answer(joined("bo"), cache, :pleased, :unhappy) fails e
      and e.message == "Choose your department before you answer."

    prompt = ann.send(Server.answers.question(cache)).prompt
    expect ann.send(Server.answers.save(1, Seen.of(prompt), Edit.of(none, none))) fails e
      and e.message == "Answer both questions."

    change = Edit.of(none, some(reply_of(:pleased, :unhappy)))
    expect ann.send(
      Server.answers.save(1, Seen.of(Prompt { ..prompt, id: "none" }), change)
    ) fails e and e.message == "That feature has been deleted."
  })
}

test "a late save or withdrawal doesn't undo a newer answer" with scenarios {
  play(() => {
    Survey { cache, ann, .. } = small_survey()
    answer(ann, cache, :pleased, :indifferent)
    late_save = saving(ann, cache, reply_of(:unhappy, :pleased))
    as_it_was = SavedReply { round: 1, feature_id: cache, reply: reply_of(:pleased, :indifferent) }
    answer(ann, cache, :indifferent, :unhappy)
    expect ann.send(late_save) fails e and e.code == "changed_elsewhere"
    expect ann.send(Server.answers.withdraw(Seen.of(as_it_was))) fails e
      and e.code == "changed_elsewhere"
    expect saved_reply(ann, cache) == reply_of(:indifferent, :unhappy)
  })
}

test "a crash leaves both halves of the old answer, or both of the new" with scenarios {
  play(() => {
    Survey { cache, ann, .. } = small_survey()
    (first, second) = (reply_of(:pleased, :indifferent), reply_of(:indifferent, :unhappy))
    _ = ann.send(saving(ann, cache, first))
    (same_call, change) = (ann.with_header("idempotency-key", "k1"), saving(ann, cache, second))
    _ = simulate(() => same_call.post_call(change))
    after_fault = saved_reply(ann, cache)
    expect after_fault == first or after_fault == second

    _ = same_call.send(change)
    kill()
    start([])
    expect saved_reply(ann, cache) == second
  })
}

// ## Through the page

test "a newcomer chooses a department, and is led through the features" with scenarios, test_tabs {
  play(() => {
    lead = small_survey().lead
    _ = (add_feature(lead, "Queue"), add_feature(lead, "Docs"))
    tab = joined("bo").open_tab("/")
    tab.click("Web")
    expect tab.is_visible("You've answered 0 of 3")

    tab.click("Start")
    pick(tab, "Indifferent", "Unhappy")
    expect tab.texts(css(".preview .reading")) == ["Necessity"]
    tab.click("Save and continue")
    expect tab.texts(css("h1")) == ["Queue"] and not tab.is_checked("Indifferent with it")
    tab.click("Skip")
    pick(tab, "Pleased", "Indifferent")
    tab.click("Save and continue")
    expect tab.texts(css("h1")) == ["Queue"]
    tab.click("Skip")

    expect tab.is_visible("You've answered 2 of 3")
    expect tab.texts(css("[aria-label='To answer'] a")) == ["Queue"]
    expect tab.texts(css("[aria-label=Answered] a")) == ["Cache", "Docs"]
    expect tab.texts(css("[aria-label=Answered] .reading")) == ["Necessity", "Delight"]
    expect tab.is_visible("Indifferent with it, unhappy without it")
  })
}

test "the questions suit the feature, and its marks show where the engineer is"
    with scenarios, test_tabs {
  play(() => {
    Survey { lead, cache, ann, .. } = small_survey()
    _ = lead.send(Server.features.add(features.Wording { name: "Previews", kind: :proposed }))
    answer(ann, cache, :pleased, :indifferent)
    tab = ann.open_tab("/answer/{cache}")
    expect tab.texts(css("legend")) == [
      "How would you feel with it, if it stayed?",
      "How would you feel without it, if it were gone?",
    ]

    tab.click("Go to Previews")
    expect tab.texts(css("legend")) == [
      "How would you feel with it, if it were built?",
      "How would you feel without it, if it never came?",
    ]
    expect tab.name_of(css(".steps [aria-current]")) == "Go to Previews"
    expect tab.name_of(css(".steps [data-reading=delight]")) == "Go to Cache"
  })
}

test "half an answer isn't saved, and a contradiction is saved after a warning"
    with scenarios, test_tabs {
  play(() => {
    Survey { cache, ann, .. } = small_survey()
    tab = ann.open_tab("/answer/{cache}")
    tab.click("Save and continue")
    tab.click("Unhappy with it")
    tab.click("Save and continue")
    expect tab.count(css(".field-error")) == 1 and saved_reply(ann, cache) is none

    tab.click("Unhappy without it")
    expect tab.has_text(css(".preview"), "is a contradiction, so it isn't counted")
    tab.click("Save and continue")
    expect saved_reply(ann, cache) == reply_of(:unhappy, :unhappy)
    expect tab.texts(css("[aria-label=Answered] .reading")) == ["Set aside"]
    expect tab.is_visible("That's all of them. Thank you!")
  })
}

test "a comment that's too long is refused, and stays in the form with both feelings"
    with scenarios, test_tabs {
  play(() => {
    Survey { cache, ann, .. } = small_survey()
    tab = ann.open_tab("/answer/{cache}")
    pick(tab, "Pleased", "Unhappy")
    tab.type("Anything to add?", "x".repeat(501))
    tab.click("Save and continue")
    expect tab.is_visible("Keep this to 500 characters.") and saved_reply(ann, cache) is none
    expect tab.is_checked("Pleased with it") and tab.is_checked("Unhappy without it")
    expect tab.value("Anything to add?") == "x".repeat(501)

    tab.type("Anything to add?", "x".repeat(500))
    tab.click("Save and continue")
    expect saved_reply(ann, cache) == reply_of(:pleased, :unhappy, "x".repeat(500))
  })
}

test "an engineer changes one half of an answer, and then withdraws it" with scenarios, test_tabs {
  play(() => {
    Survey { cache, ann, .. } = small_survey()
    answer(ann, cache, :pleased, :indifferent)
    tab = ann.open_tab("/")
    tab.click("Cache")
    expect tab.is_checked("Pleased with it") and tab.is_checked("Indifferent without it")
    tab.click("Unhappy without it")
    tab.type("Anything to add?", "It halves our builds.")
    tab.click("Save and continue")
    expect saved_reply(ann, cache) == reply_of(:pleased, :unhappy, "It halves our builds.")

    tab.click("Cache")
    tab.click("Withdraw")
    tab.click("Withdraw it")
    expect saved_reply(ann, cache) is none and tab.is_visible("You've answered 0 of 1")
  })
}

test "a survey can be answered with the keyboard alone" with scenarios, test_tabs {
  play(() => {
    Survey { lead, cache, ann, .. } = small_survey()
    queue = add_feature(lead, "Queue")
    tab = ann.open_tab("/answer/{cache}")
    for key in ["1", "5", "ctrl+enter", "3", "2", "6"] { tab.press(key) }
    tab.press_in("Anything to add?", "4")  // In a comment, a digit is only a digit.
    tab.press("ctrl+enter")
    expect saved_reply(ann, cache) == reply_of(:pleased, :indifferent)
    expect saved_reply(ann, queue)?.pair == Pair { with_it: :indifferent, without_it: :unhappy }
  })
}

test "an answer is saved whatever the network does" with scenarios, test_tabs {
  play(() => {
    Survey { cache, ann, .. } = small_survey()
    tab = ann.open_tab("/answer/{cache}")
    pick(tab, "Pleased", "Unhappy")
    tab.set_network(each(:lost_request(1), :lost_reply(1), :repeat(5s)))
    tab.click("Save and continue")
    wait(45s)
    expect saved_reply(ann, cache) == reply_of(:pleased, :unhappy) and tab.address() == "/"
  })
}

test "the grid of pairs has each reading in its place" with scenarios, test_tabs {
  play(() => {
    expect joined("ann").open_tab("/").texts(css(".pair-grid tbody td")) == [
      "Set aside", "Delight", "Both",
      "Unwanted", "Irrelevant", "Necessity",
      "Unwanted", "Unwanted", "Set aside",
    ]
  })
}

// ## Answering again

test "the form quotes my own latest answer from an earlier round, and says if it's been reworded"
    with scenarios, test_tabs {
  play(() => {
    Survey { lead, web, cache, ann } = answered_survey()
    (tab, quote) = (ann.open_tab("/answer/{cache}"), css(".quote > :not(button)"))
    expect tab.texts(quote) == []

    start_round(lead, "Autumn")
    rename_feature(lead, cache, "Build cache")
    answer(ann, cache, :unhappy, :unhappy)
    tab.reload()
    expect tab.texts(quote)
      == ["In Round 1 you said: pleased with it, indifferent without it", "Reworded since"]

    // Only Bo answers in Winter.
    start_round(lead, "Winter")
    answer(engineer_in(web, "bo"), cache, :pleased, :unhappy)
    start_round(lead, "Spring")
    tab.reload()
    expect tab.texts(quote) == ["In Autumn you said: unhappy with it, unhappy without it"]
    expect engineer_in(web, "cy").open_tab("/answer/{cache}").texts(quote) == []
  })
}

test "Same again fills in both feelings, leaves the comment alone, and saves nothing"
    with scenarios, test_tabs {
  play(() => {
    Survey { lead, cache, ann, .. } = small_survey()
    answer(ann, cache, :pleased, :indifferent, comment: "Handy")
    start_round(lead, "Autumn")
    tab = ann.open_tab("/answer/{cache}")
    expect tab.count(css("input:checked")) == 0 and tab.value("Anything to add?") == ""

    comment = each("", "Still handy")
    tab.type("Anything to add?", comment)
    if each(true, false) { pick(tab, "Unhappy", "Pleased") }
    tab.click("Same again")
    if each(true, false) { tab.reload() }
    expect tab.is_checked("Pleased with it") and tab.is_checked("Indifferent without it")
    expect saved_reply(ann, cache) is none

    tab.click("Save and continue")
    expect saved_reply(ann, cache) == reply_of(:pleased, :indifferent, comment)
  })
}
