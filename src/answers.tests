import test_tabs { BrowserTab, css }
import server/scenarios { TestClient, kill, start, wait }
import ../share/readings { Feeling, Pair }
import ./account { joined, signed_in }
import ./departments { add_department, engineer_in }
import ./features { add_feature, rename_feature }
import ./main { play }
import ./results
import ./rounds { answered_survey, start_round }

pub fn reply_of(with_it: Feeling, without_it: Feeling, comment: Str = "") -> Reply {
  Reply { pair: Pair { with_it, without_it }, comment }
}

// The call that an up-to-date page would make.
pub fn saving(engineer: TestClient, feature_id: Str, reply: Reply) -> calls.ExportCall<Reply?> {
  shown = engineer.send(Server.answers.question(feature_id))
  Server.answers.save(shown.round.number, Seen.of(shown.prompt), Edit.of(shown.reply, some(reply)))
}

pub fn answer(
  engineer: TestClient,
  feature_id: Str,
  with_it: Feeling,
  without_it: Feeling,
  comment: Str = "",
) {
  _ = engineer.send(saving(engineer, feature_id, reply_of(with_it, without_it, comment)))
}

pub fn saved_reply(engineer: TestClient, feature_id: Str) -> Reply? {
  engineer.send(Server.answers.question(feature_id)).reply
}

// One department and one feature, which is all that many scenes need.
pub data Survey { lead: TestClient, web: Text, cache: Text, ann: TestClient }

pub fn small_survey() -> Survey {
  lead = signed_in("lead")
  (web, cache) = (add_department(lead, "Web"), add_feature(lead, "Cache"))
  Survey { lead, web, cache, ann: engineer_in(web, "ann") }
}

test "each engineer gives, changes and withdraws only their own answer" with scenarios {
  play(() => {
    Survey { lead, web, cache, ann } = small_survey()
    bo = engineer_in(web, "bo")
    answer(ann, cache, :pleased, :unhappy)
    expect saved_reply(bo, cache) is none and saved_reply(lead, cache) is none

    // Bo and the lead send the very call that would withdraw Ann's answer if she sent it.
    anns = SavedReply { round: 1, feature_id: cache, reply: reply_of(:pleased, :unhappy) }
    for other in [copy bo, copy lead] { other.send(Server.answers.withdraw(Seen.of(anns))) }
    answer(bo, cache, :unhappy, :pleased)
    answer(bo, cache, :indifferent, :pleased)
    expect saved_reply(ann, cache) == anns.reply

    ann.send(Server.answers.withdraw(Seen.of(anns)))
    expect saved_reply(ann, cache) is none
    expect saved_reply(bo, cache) == reply_of(:indifferent, :pleased)
  })
}

test "an answer needs a department, a feature and something to say" with scenarios {
  play(() => {
    Survey { cache, ann, .. } = small_survey()
    expect answer(joined("bo"), cache, :pleased, :unhappy) fails e
      and e.message == "Choose your department before you answer."

    prompt = ann.send(Server.answers.question(cache)).prompt
    expect ann.send(Server.answers.save(1, Seen.of(prompt), Edit.of(none, none))) fails e
      and e.message == "Answer both questions."

    change = Edit.of(none, some(reply_of(:pleased, :unhappy)))
    expect ann.send(
      Server.answers.save(1, Seen.of(Prompt { ..prompt, id: "none" }), change)
    ) fails e and e.message == "That feature has been deleted."
  })
}

test "a late save or withdrawal doesn't undo a newer answer" with scenarios {
  play(() => {
    Survey { cache, ann, .. } = small_survey()
    answer(ann, cache, :pleased, :indifferent)
    late_save = saving(ann, cache, reply_of(:unhappy, :pleased))
    as_it_was = SavedReply { round: 1, feature_id: cache, reply: reply_of(:pleased, :indifferent) }
    answer(ann, cache, :indifferent, :unhappy)
    expect ann.send(late_save) fails e and e.code == "changed_elsewhere"
    expect ann.send(Server.answers.withdraw(Seen.of(as_it_was))) fails e
      and e.code == "changed_elsewhere"
    expect saved_reply(ann, cache) == reply_of(:indifferent, :unhappy)
  })
}

test "a crash leaves both halves of the old answer, or both of the new" with scenarios {
  play(() => {
    Survey { cache, ann, .. } = small_survey()
    (first, second) = (reply_of(:pleased, :indifferent), reply_of(:indifferent, :unhappy))
    _ = ann.send(saving(ann, cache, first))
    (same_call, change) = (ann.with_header("idempotency-key", "k1"), saving(ann, cache, second))
    _ = simulate(() => same_call.post_call(change))
    after_fault = saved_reply(ann, cache)
    expect after_fault == first or after_fault == second

    _ = same_call.send(change)
    kill()
    start([])
    expect saved_reply(ann, cache) == second
  })
}

// ## Through the page

pub fn pick(tab: BrowserTab, with_it: Str, without_it: Str) {
  tab.click("{with_it} with it")
  tab.click("{without_it} without it")
}

test "a newcomer chooses a department, and is led through the features" with scenarios, test_tabs {
  play(() => {
    lead = small_survey().lead
    _ = (add_feature(lead, "Queue"), add_feature(lead, "Docs"))
    tab = joined("bo").open_tab("/")
    tab.click("Web")
    expect tab.is_visible("You've answered 0 of 3")

    tab.click("Start")
    pick(tab, "Indifferent", "Unhappy")
    expect tab.texts(css(".preview .reading")) == ["Necessity"]
    tab.click("Save and continue")
    expect tab.texts(css("h1")) == ["Queue"] and not tab.is_checked("Indifferent with it")
    tab.click("Skip")
    pick(tab, "Pleased", "Indifferent")
    tab.click("Save and continue")
    expect tab.texts(css("h1")) == ["Queue"]
    tab.click("Skip")

    expect tab.is_visible("You've answered 2 of 3")
    expect tab.texts(css("[aria-label='To answer'] a")) == ["Queue"]
    expect tab.texts(css("[aria-label=Answered] a")) == ["Cache", "Docs"]
    expect tab.texts(css("[aria-label=Answered] .reading")) == ["Necessity", "Delight"]
    expect tab.is_visible("Indifferent with it, unhappy without it")
  })
}

test "the questions suit the feature, and its marks show where the engineer is"
    with scenarios, test_tabs {
  play(() => {
    Survey { lead, cache, ann, .. } = small_survey()
    _ = lead.send(Server.features.add(features.Wording { name: "Previews", kind: :proposed }))
    answer(ann, cache, :pleased, :indifferent)
    tab = ann.open_tab("/answer/{cache}")
    expect tab.texts(css("legend")) == [
      "How would you feel with it, if it stayed?",
      "How would you feel without it, if it were gone?",
    ]

    tab.click("Go to Previews")
    expect tab.texts(css("legend")) == [
      "How would you feel with it, if it were built?",
      "How would you feel without it, if it never came?",
    ]
    expect tab.name_of(css(".steps [aria-current]")) == "Go to Previews"
    expect tab.name_of(css(".steps [data-reading=delight]")) == "Go to Cache"
  })
}

test "half an answer isn't saved, and a contradiction is saved after a warning"
    with scenarios, test_tabs {
  play(() => {
    Survey { cache, ann, .. } = small_survey()
    tab = ann.open_tab("/answer/{cache}")
    tab.click("Save and continue")
    tab.click("Unhappy with it")
    tab.click("Save and continue")
    expect tab.count(css(".field-error")) == 1 and saved_reply(ann, cache) is none

    tab.click("Unhappy without it")
    expect tab.has_text(css(".preview"), "is a contradiction, so it isn't counted")
    tab.click("Save and continue")
    expect saved_reply(ann, cache) == reply_of(:unhappy, :unhappy)
    expect tab.texts(css("[aria-label=Answered] .reading")) == ["Set aside"]
    expect tab.is_visible("That's all of them. Thank you!")
  })
}

test "a comment that's too long is refused, and stays in the form with both feelings"
    with scenarios, test_tabs {
  play(() => {
    Survey { cache, ann, .. } = small_survey()
    tab = ann.open_tab("/answer/{cache}")
    pick(tab, "Pleased", "Unhappy")
    tab.type("Anything to add?", "x".repeat(501))
    tab.click("Save and continue")
    expect tab.is_visible("Keep this to 500 characters.") and saved_reply(ann, cache) is none
    expect tab.is_checked("Pleased with it") and tab.is_checked("Unhappy without it")
    expect tab.value("Anything to add?") == "x".repeat(501)

    tab.type("Anything to add?", "x".repeat(500))
    tab.click("Save and continue")
    expect saved_reply(ann, cache) == reply_of(:pleased, :unhappy, "x".repeat(500))
  })
}

test "an engineer changes one half of an answer, and then withdraws it" with scenarios, test_tabs {
  play(() => {
    Survey { cache, ann, .. } = small_survey()
    answer(ann, cache, :pleased, :indifferent)
    tab = ann.open_tab("/")
    tab.click("Cache")
    expect tab.is_checked("Pleased with it") and tab.is_checked("Indifferent without it")
    tab.click("Unhappy without it")
    tab.type("Anything to add?", "It halves our builds.")
    tab.click("Save and continue")
    expect saved_reply(ann, cache) == reply_of(:pleased, :unhappy, "It halves our builds.")

    tab.click("Cache")
    tab.click("Withdraw")
    tab.click("Withdraw it")
    expect saved_reply(ann, cache) is none and tab.is_visible("You've answered 0 of 1")
  })
}

test "a survey can be answered with the keyboard alone" with scenarios, test_tabs {
  play(() => {
    Survey { lead, cache, ann, .. } = small_survey()
    queue = add_feature(lead, "Queue")
    tab = ann.open_tab("/answer/{cache}")
    for key in ["1", "5", "ctrl+enter", "3", "2", "6"] { tab.press(key) }
    tab.press_in("Anything to add?", "4")  // In a comment, a digit is only a digit.
    tab.press("ctrl+enter")
    expect saved_reply(ann, cache) == reply_of(:pleased, :indifferent)
    expect saved_reply(ann, queue)?.pair == Pair { with_it: :indifferent, without_it: :unhappy }
  })
}

test "an answer that was begun with the keys is back after a reload, and isn't saved"
    with scenarios, test_tabs {
  play(() => {
    Survey { lead, cache, ann, .. } = small_survey()
    tab = ann.open_tab("/answer/{cache}")
    tab.press("1")
    if each(true, false) { tab.press("6") } else { tab.click("Unhappy without it") }
    tab.type("Anything to add?", "We lose a day a week.")
    tab.reload()
    expect tab.is_checked("Pleased with it") and tab.is_checked("Unhappy without it")
    expect tab.value("Anything to add?") == "We lose a day a week."
    expect tab.texts(css(".preview .reading")) == ["Both"]
    expect lead.send(Server.results.report()).turnout.map(it => it.answered) == [0]
  })
}

test "a feeling that was picked and then changed is back after a reload" with scenarios, test_tabs {
  play(() => {
    Survey { cache, ann, .. } = small_survey()
    (tab, means) = (ann.open_tab("/answer/{cache}"), each(Means.key, Means.click))
    for feeling in [Feeling.unhappy, Feeling.pleased] {
      choose(tab, "without_it", 4, feeling, means)
    }

    tab.reload()
    expect chosen(tab, "without_it") == :pleased
  })
}

type Means = key | click

type Entry =
  | with_it(Feeling, Means)
  | without_it(Feeling, Means)
  | comment(u8)
  | reload
  | distraction(Distraction)

type Entries = List<Entry> where it.size <= 5

fn choose(tab: BrowserTab, half: Str, first_key: Int, feeling: Feeling, means: Means) {
  match means {
    :key => tab.press_in("Skip", "{first_key + Int(feeling)}")  // outside the comment
    :click => tab.click(css("input[name={half}][value={feeling.name}]"))
  }
}

pub fn chosen(tab: BrowserTab, half: Str) -> Feeling? {
  Feeling.all.first_where(it => tab.is_checked(css("input[name={half}][value={it.name}]")))
}

// What can come and go while the form is open, and has nothing to do with what's in it.
type Distraction = dismisses | lets_fade | cancels_withdrawal | escapes_withdrawal | looks_away

fn distract(tab: BrowserTab, distraction: Distraction) {
  (dismiss, can_withdraw) = (css(".toasts button"), tab.is_visible("Withdraw"))
  match distraction {
    :dismisses => if tab.is_visible(dismiss) { tab.click(dismiss) }
    :lets_fade => wait(10s)
    :cancels_withdrawal => if can_withdraw {
      tab.click("Withdraw")
      tab.click("Cancel")
    }
    :escapes_withdrawal => if can_withdraw {
      tab.click("Withdraw")
      tab.press("escape")
    }
    :looks_away => {
      tab.click("Decisions")
      tab.back()
    }
  }
}

test "the form comes back as it was left, however it was filled in and whatever came and went" (
  saved: Pair?,
  follows_a_save: Bool,
  entries: Entries,
  leaves_by_link: Bool,
) with scenarios, test_tabs {
  set_time_limit(5m)
  play(() => {
    Survey { lead, cache, ann, .. } = small_survey()
    if saved is some(pair) { answer(ann, cache, pair.with_it, pair.without_it) }
    tab = ann.open_tab("/answer/{if follows_a_save { add_feature(lead, "Farm") } else { cache }}")
    if follows_a_save {
      pick(tab, "Pleased", "Unhappy")
      tab.click("Save and continue")
      if saved is not none { tab.click("Cache") }
    }

    var with_it = saved?.with_it, without_it = saved?.without_it, comment = ""
    for entry in entries {
      match entry {
        :with_it(feeling, means) => {
          choose(tab, "with_it", 1, feeling, means)
          with_it = feeling
        }
        :without_it(feeling, means) => {
          choose(tab, "without_it", 4, feeling, means)
          without_it = feeling
        }
        :comment(days) => {
          comment = "We lose {days} days."
          tab.type("Anything to add?", comment)
        }
        :reload => tab.reload()
        :distraction(distraction) => distract(tab, distraction)
      }
    }

    if leaves_by_link {
      tab.click("Decisions")
      tab.back()
    } else {
      tab.reload()
    }

    expect (chosen(tab, "with_it"), chosen(tab, "without_it")) == (with_it, without_it)
    expect tab.value("Anything to add?") == comment
    expect saved_reply(ann, cache) == saved.map(pair => Reply { pair })
  })
}

test "an answer is saved whatever the network does" with scenarios, test_tabs {
  play(() => {
    Survey { cache, ann, .. } = small_survey()
    tab = ann.open_tab("/answer/{cache}")
    pick(tab, "Pleased", "Unhappy")
    tab.set_network(each(:lost_request(1), :lost_reply(1), :repeat(5s)))
    tab.click("Save and continue")
    wait(45s)
    expect saved_reply(ann, cache) == reply_of(:pleased, :unhappy) and tab.address() == "/"
  })
}

test "a save from a second device waits for the engineer to choose" with scenarios, test_tabs {
  play(() => {
    Survey { cache, ann, .. } = small_survey()
    tab = ann.open_tab("/answer/{cache}")
    pick(tab, "Pleased", "Indifferent")
    answer(ann, cache, :unhappy, :pleased)
    tab.click("Save and continue")
    expect saved_reply(ann, cache) == reply_of(:unhappy, :pleased)
    expect tab.has_text(css("main"), "while you were editing")
  })
}

test "the grid of pairs has each reading in its place" with scenarios, test_tabs {
  play(() => {
    expect joined("ann").open_tab("/").texts(css(".pair-grid tbody td")) == [
      "Set aside", "Delight", "Both",
      "Unwanted", "Irrelevant", "Necessity",
      "Unwanted", "Unwanted", "Set aside",
    ]
  })
}

test "a phone shows all of a feature's name, even if it has no spaces" with scenarios, test_tabs {
  play(() => {
    survey = small_survey()
    id = add_feature(survey.lead, "experimental_remote_cache_compression")
    tab = survey.ann.open_tab("/answer/{id}")
    tab.resize(390, 800)
    expect not tab.overflows_horizontally(css("html"))
  })
}

// ## Answering again

test "the form quotes my own latest answer from an earlier round, and says if it's been reworded"
    with scenarios, test_tabs {
  play(() => {
    Survey { lead, web, cache, ann } = answered_survey()
    (tab, quote) = (ann.open_tab("/answer/{cache}"), css(".quote > :not(button)"))
    expect tab.texts(quote) == []

    start_round(lead, "Autumn")
    rename_feature(lead, cache, "Build cache")
    answer(ann, cache, :unhappy, :unhappy)
    tab.reload()
    expect tab.texts(quote)
      == ["In Round 1 you said: pleased with it, indifferent without it", "Reworded since"]

    // Only Bo answers in Winter.
    start_round(lead, "Winter")
    answer(engineer_in(web, "bo"), cache, :pleased, :unhappy)
    start_round(lead, "Spring")
    tab.reload()
    expect tab.texts(quote) == ["In Autumn you said: unhappy with it, unhappy without it"]
    expect engineer_in(web, "cy").open_tab("/answer/{cache}").texts(quote) == []
  })
}

test "Same again fills in both feelings, leaves the comment alone, and saves nothing"
    with scenarios, test_tabs {
  play(() => {
    Survey { lead, cache, ann, .. } = small_survey()
    answer(ann, cache, :pleased, :indifferent, comment: "Handy")
    start_round(lead, "Autumn")
    tab = ann.open_tab("/answer/{cache}")
    expect tab.count(css("input:checked")) == 0 and tab.value("Anything to add?") == ""

    comment = each("", "Still handy")
    tab.type("Anything to add?", comment)
    if each(true, false) { pick(tab, "Unhappy", "Pleased") }
    tab.click("Same again")
    if each(true, false) { tab.reload() }
    expect tab.is_checked("Pleased with it") and tab.is_checked("Indifferent without it")
    expect saved_reply(ann, cache) is none

    tab.click("Save and continue")
    expect saved_reply(ann, cache) == reply_of(:pleased, :indifferent, comment)
  })
}
