import test_tabs { css }
import server/scenarios { TestClient, anonymous }
import ./account { joined, signed_in }
import ./main { play }
import ./people { invited }

// Lists a feature that exists today, and returns its id.
pub fn add_feature(team: TestClient, name: Str) -> Text {
  team.send(Server.features.add(Wording { name, kind: :existing }))
}

test "the platform team lists features, in order" with scenarios, test_tabs {
  play(() => {
    tab = invited("pat", :team).0.open_tab("/features")
    for name in ["Remote cache", "Merge queue"] {
      tab.type("Name", name)
      tab.click("Add")
    }

    expect tab.texts(css("main li")) == ["Remote cache", "Merge queue"]
  })
}

test "two features can't share a name, whatever its capitals" with scenarios {
  play(() => {
    lead = signed_in("lead")
    _ = add_feature(lead, "Remote cache")
    expect add_feature(lead, " remote CACHE") fails e
      and e.message == "Another feature has that name."
  })
}

test "an engineer can't list a feature, and a visitor can't see any" with scenarios {
  play(() => {
    expect add_feature(joined("ann"), "Pony") fails e and e.kind is :forbidden
    expect anonymous().send(Server.features.list()) fails e and e.kind is :signed_out
  })
}
