import test_tabs { css }
import server/scenarios { TestClient }
import ./account { joined, signed_in }
import ./main { play }

// Adds a department, and returns its id.
pub fn add_department(team: TestClient, name: Str) -> Text {
  team.send(Server.departments.add(name))
}

pub fn rename_department(team: TestClient, id: Str, name: Str) {
  department = team.send(Server.departments.list()).first_where(it => it.id == id)
  before = department?.name else panic("no such department")
  _ = team.send(Server.departments.rename(id, Edit.of(before, name)))
}

// Returns a new engineer who has chosen that department.
pub fn engineer_in(department_id: Str, name: Str) -> TestClient {
  engineer = joined(name)
  engineer.send(Server.departments.choose(department_id))
  engineer
}

test "the team adds, renames and deletes departments, and sees how many are in each"
    with scenarios, test_tabs {
  play(() => {
    lead = signed_in("lead")
    web = add_department(lead, "Web")
    _ = (engineer_in(web, "ann"), engineer_in(web, "bo"))
    tab = lead.open_tab("/departments")
    for name in ["data", "Mobile"] {
      tab.type("New department", name)
      tab.click("Add department")
    }

    expect tab.texts(css("main li strong")) == ["data", "Mobile", "Web"]
    expect tab.texts(css("main li small")) == ["0 people", "0 people", "2 people"]
    expect not tab.is_visible("Delete Web")

    tab.click("Rename data")
    tab.type("Name", "MOBILE")
    tab.click("Save")
    expect tab.has_text(css("main"), "Another department has that name.")
    tab.type("Name", "Data")
    tab.click("Save")
    tab.click("Delete Mobile")
    tab.click(css("dialog .danger"))
    expect tab.texts(css("main li strong")) == ["Data", "Web"]
  })
}

test "on a new server, the team is shown what to do and an engineer is told why they can't answer"
    with scenarios, test_tabs {
  play(() => {
    expect joined("ann")
      .open_tab("/")
      .is_visible("The platform team hasn't listed any departments yet.")
    office = signed_in("lead").open_tab("/")
    office.click("Add your company's departments.")
    expect office.has_text(css("main"), "There are no departments yet")
  })
}

test "an engineer chooses a department, and then another" with scenarios, test_tabs {
  play(() => {
    lead = signed_in("lead")
    _ = (add_department(lead, "Web"), add_department(lead, "Data"))
    tab = joined("ann").open_tab("/account")
    expect tab.count(css("[aria-pressed=true]")) == 0
    tab.click("Web")
    tab.click("Data")
    expect tab.texts(css("[aria-pressed=true]")) == ["Data"]
    expect lead.send(Server.departments.managed()).map(it => it.headcount) == [1, 0]
  })
}

test "a department isn't deleted once someone has chosen it, or chosen once it's deleted"
    with scenarios {
  play(() => {
    lead = signed_in("lead")
    (web, data) = (add_department(lead, "Web"), add_department(lead, "Data"))
    ann = engineer_in(web, "ann")
    expect lead.send(Server.departments.delete(Seen.of(Department {
      id: web,
      name: "Web",
    }))) fails e and e.message == "Web has people or answers in it, so it can't be deleted."

    lead.send(Server.departments.delete(Seen.of(Department { id: data, name: "Data" })))
    expect ann.send(Server.departments.choose(data)) fails e
      and e.message == "That department has been deleted."
  })
}

test "a department can't take another's name by its spaces, or by what can't be seen"
    with scenarios {
  play(() => {
    lead = signed_in("lead")
    (dev_ops, web) = (add_department(lead, "Dev Ops"), add_department(lead, "Web"))
    taken = "Another department has that name."
    for name in ["dev  ops", "Dev\u{a0}Ops", "W\u{200b}eb"] {
      expect add_department(lead, name) fails e and e.message == taken
    }

    expect rename_department(lead, web, "Dev  Ops") fails e and e.message == taken
    _ = add_department(lead, "DevOps")
    rename_department(lead, dev_ops, "Dev ops")
    expect lead.send(Server.departments.list()).map(it => it.name) == ["Dev ops", "DevOps", "Web"]
  })
}
