// The company's departments, and which one each person is in.
import calls { Edit, Seen }
import unicode
import server/backend { Staff, Tx, User }
import ./access
import ./rows
import ./state { State }

pub type DepartmentName = rows.DepartmentName

pub data Department { key id: Text, name: DepartmentName }

// A department as the platform team sees it.
pub data ManagedDepartment { department: Department, headcount: Int, may_delete: Bool }

// In alphabetical order.
pub fn all(db: State) -> List<Department> {
  db.departments.all_by(it => it.name).map(row => Department { id: row.key(), name: row.value() })
}

export query list(_user: User, db: State) -> List<Department> { all(db) }

export query mine(user: User, db: State) -> Department? { own(db, user) }

pub fn own(db: State, user: User) -> Department? {
  id = try access.own_department_id(db, user)
  Department { id, name: find(db, id) }
}

export mutation choose(edit db: State, edit tx: Tx, id: Text) {
  if not db.departments.has(id) { fail gone() }
  db.placements.put(tx.user_id, id)

  // Their answers move with them, unless a decision already rests on them.
  for feature_id in db.features.all().keys() {
    if db.is_decided(feature_id) { continue }
    _ = db.answers.update((feature_id, tx.user_id), answer => { answer.department_id = id })
  }
}

// ## For the platform team

export query managed(_: Staff, db: State) -> List<ManagedDepartment> {
  all(db).map(department => ManagedDepartment {
    department,
    headcount: db.headcount(department.id),
    may_delete: db.is_unused(department.id),
  })
}

export mutation add(_: Staff, edit db: State, edit tx: Tx, name: DepartmentName) -> Text {
  id = tx.new_id()
  check_name_is_free(db, id, name)
  db.departments.insert(id, name)
  id
}

export mutation rename(
  _: Staff,
  edit db: State,
  id: Text,
  change: Edit<DepartmentName>,
) -> DepartmentName {
  name = change.over(find(db, id))
  check_name_is_free(db, id, name)
  db.departments.put(id, name)
  name
}

export mutation delete(_: Staff, edit db: State, seen: Seen<Department>) {
  id = seen.value.id
  name = db.departments.get(id) else return
  seen.check_unchanged(Department { id, name })
  if not db.is_unused(id) {
    fail calls.invalid("{name} has people or answers in it, so it can't be deleted.")
  }

  db.departments.remove(id)
}

pub fn find(db: State, id: Str) -> DepartmentName { db.departments.get(id) else fail gone() }

fn gone() -> calls.CallError { calls.not_found("That department has been deleted.") }

fn check_name_is_free(db: State, id: Str, name: Str) {
  (holder_id, _) = db.departments.find(it => it.name, unicode.name_key(name)) else return
  if holder_id != id {
    fail calls.invalid("Another department has that name.", field: "name")
  }
}
