import test_tabs { css }
import server/scenarios { TestClient, anonymous, becomes_true }
import ./answers { small_survey }
import ./main { play }
import ./people { invited }

pub fn current_round(client: TestClient) -> Round { client.send(Server.rounds.current()) }

pub fn rename_round(lead: TestClient, name: Str) {
  _ = lead.send(Server.rounds.rename(Edit.of(current_round(lead).name, name)))
}

test "a new site is in Round 1, which a lead renames for everyone" with scenarios, test_tabs {
  play(() => {
    survey = small_survey()
    (tab, office) = (survey.ann.open_tab("/"), survey.lead.open_tab("/results"))
    current = css("header .current-round")
    expect tab.texts(current) == ["Current round: Round 1"]

    office.click("Manage rounds")
    office.click("Rename this round")
    office.type("Name", "W".repeat(41))
    office.click("Save")
    expect office.has_text(css("dialog"), "Name the round, in up to 40 characters.")
    office.type("Name", "Spring")
    office.click("Save")
    expect becomes_true(15s, () => tab.texts(current) == ["Current round: Spring"])
  })
}

test "only a lead renames a round, and a visitor isn't told its name" with scenarios {
  play(() => {
    for other in [small_survey().ann, invited("pat", :team).0] {
      expect rename_round(other, "Mine") fails e and e.kind is :forbidden
    }

    expect current_round(anonymous()) fails e and e.kind is :signed_out
  })
}
