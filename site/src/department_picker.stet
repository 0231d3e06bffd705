// Where someone says which department they're in.
import ../../src/departments { Department }

pub view DepartmentPicker(choices: [Department], current: Department?) {
  if choices.is_empty() {
    <p class="empty">"The platform team hasn't listed any departments yet."</p>
  }
  <div class="row department-picker" role="group" aria-label="Your department">
    for department in choices {
      <button
        aria-pressed={current?.id == department.id}
        on.click={await Server.departments.choose(department.id)}
      >
        {department.name}
      </button>
    }
  </div>
}
