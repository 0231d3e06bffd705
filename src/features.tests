import test_tabs { css }
import server/scenarios { TestClient, anonymous, becomes_true, wait }
import ./account { joined, signed_in }
import ./answers { answer, saved_reply, small_survey }
import ./form { pick }
import ./main { play }
import ./people { invited }

// Lists a feature that exists today, and returns its id.
pub fn add_feature(team: TestClient, name: Str) -> Text {
  team.send(Server.features.add(Wording { name, kind: :existing }))
}

pub fn prompt_of(client: TestClient, id: Str) -> Prompt {
  client.send(Server.answers.question(id)).prompt
}

pub fn rename_feature(team: TestClient, id: Str, name: Str) {
  before = prompt_of(team, id).wording
  _ = team.send(Server.features.reword(id, Edit.of(before, Wording { ..before, name })))
}

test "the platform team lists, edits and deletes features" with scenarios, test_tabs {
  play(() => {
    survey = small_survey()
    answer(survey.ann, survey.cache, :pleased, :pleased)
    tab = invited("pat", :team).0.open_tab("/features")
    tab.click("List a feature")
    tab.type("Name", "cache")
    tab.click("No, but we might add it")
    tab.click("List it")
    expect tab.has_text(css("dialog"), "Another feature has that name.")
    tab.type("Name", "Bisect bot")
    tab.click("List it")
    expect tab.texts(css("tbody strong")) == ["Cache", "Bisect bot"]
    expect tab.texts(css("tbody td:nth-child(2)")) == ["Might keep", "Might add"]
    expect tab.texts(css("tbody td:nth-child(3)")) == ["1", "0"]

    tab.click("Change Cache")
    expect not tab.is_visible("Delete")
    tab.click("Edit")
    tab.type("Description", "Shares build outputs.")
    tab.click("Save")
    expect prompt_of(survey.ann, survey.cache).wording.description == "Shares build outputs."

    tab.click("Change Bisect bot")
    tab.click("Delete")
    tab.click("Delete it")
    expect tab.texts(css("tbody strong")) == ["Cache"]
  })
}

test "a feature isn't deleted once it has an answer, even a contradictory one" with scenarios {
  play(() => {
    survey = small_survey()
    deleting = Server.features.delete(Seen.of(prompt_of(survey.lead, survey.cache)))
    answer(survey.ann, survey.cache, :pleased, :pleased)
    expect survey.lead.send(deleting) fails e and e.message.contains("Someone has answered")
  })
}

test "an answer to words that have just changed is stopped until they've been read"
    with scenarios, test_tabs {
  play(() => {
    survey = small_survey()
    tab = survey.ann.open_tab("/answer/{survey.cache}")
    pick(tab, "Pleased", "Unhappy")
    tab.set_network(each(:ok, :late_request(3s)))
    rename_feature(survey.lead, survey.cache, "No cache")
    tab.click("Save and continue")
    wait(20s)
    expect saved_reply(survey.ann, survey.cache) is none and tab.texts(css("h1")) == ["No cache"]

    tab.set_network(:ok)
    tab.click("Save and continue")
    expect saved_reply(survey.ann, survey.cache) is not none
  })
}

test "an engineer is told of a rewording until they save again" with scenarios, test_tabs {
  play(() => {
    survey = small_survey()
    answer(survey.ann, survey.cache, :pleased, :unhappy)
    rename_feature(survey.lead, survey.cache, "Cache")
    tab = survey.ann.open_tab("/")
    expect not tab.is_visible("Reworded since")

    rename_feature(survey.lead, survey.cache, "Remote cache")
    expect becomes_true(15s, () => tab.is_visible("Reworded since"))
    tab.click("Remote cache")
    tab.click("Save and continue")
    expect tab.address() == "/" and not tab.is_visible("Reworded since")
  })
}

test "two features can't share a name, whatever its capitals" with scenarios {
  play(() => {
    lead = signed_in("lead")
    _ = add_feature(lead, "Remote cache")
    expect add_feature(lead, " remote CACHE") fails e
      and e.message == "Another feature has that name."
  })
}

test "a feature can't take another's name by its spaces" with scenarios {
  play(() => {
    lead = signed_in("lead")
    (_, cache) = (add_feature(lead, "Merge queue"), add_feature(lead, "Cache"))
    taken = "Another feature has that name."
    expect add_feature(lead, "Merge  queue") fails e and e.message == taken
    expect rename_feature(lead, cache, "Merge  queue") fails e and e.message == taken
  })
}

test "an engineer can't list a feature, and a visitor can't see any" with scenarios {
  play(() => {
    expect add_feature(joined("ann"), "Pony") fails e and e.kind is :forbidden
    expect anonymous().send(Server.answers.questions()) fails e and e.kind is :signed_out
  })
}
