// The platform team's list of departments.
import calls
import editing { Draft }
import widgets/dialog
import ../../src/departments { Department, ManagedDepartment }
import ./layout { Shell }

view DepartmentsScreen() at "/departments" in Shell {
  live listed = await Server.departments.managed()

  <title>"Departments"</title>
  <header>
    <hgroup>
      <h1>"Departments"</h1>
      <p>"Everyone picks one of these before they answer, and the results are split by them."</p>
    </hgroup>
  </header>
  <form
    class="row"
    on.submit={
      _ = await Server.departments.add(form)
      form.reset()
    }
  >
    <div>
      <input name="name" aria-label="New department" placeholder="Such as Mobile" required/>
    </div>
    <button class="primary">"Add department"</button>
  </form>
  if @listed.is_empty() {
    <p class="empty">"There are no departments yet, so nobody can answer. Add the first above."</p>
  }
  <ul class="list" tabindex="-1">
    for managed in @listed key managed.department.id { <DepartmentRow managed={managed}/> }
  </ul>
}

view DepartmentRow(managed: ManagedDepartment) {
  live department = managed.department
  live shown_department = calls.deciding_on(@department)
  var is_renaming = false

  <li tabindex="-1">
    if @is_renaming {
      <RenameForm department={@department} on.close={@is_renaming = false}/>
    } else {
      <div>
        <strong>{@department.name}</strong>
        <small>
          {managed.headcount.with_noun("person", "people")}
          if managed.left_out > 0 { ", and {managed.left_out} disabled since before this round" }
        </small>
      </div>
      if managed.may_delete {
        <button
          class="ghost"
          aria-label="Delete {@department.name}"
          on.click={
            question = "Delete {@department.name}?"
            if await dialog.confirm(question, accept: "Delete", is_destructive: true) {
              await Server.departments.delete(@shown_department.seen)
            }
          }
        >
          "Delete"
        </button>
      }
      <button class="ghost" aria-label="Rename {@department.name}" on.click={@is_renaming = true}>
        "Rename"
      </button>
    }
  </li>
}

view RenameForm(department: Department, on.close) {
  var draft = Draft.of(department.name)

  <form
    class="row"
    edits={edit @draft}
    key={department.id}
    on.submit={
      await Server.departments.rename(department.id, form)
      on.close()
    }
  >
    <div><input aria-label="Name" value={edit @draft} required autofocus/></div>
    <button class="primary">"Save"</button>
    <button type="button" on.click={on.close()}>"Cancel"</button>
  </form>
}
