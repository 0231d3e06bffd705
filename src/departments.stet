// The company's departments, and which one each person is in.
import calls { Edit, Seen }
import unicode
import server/backend { Staff, Tx, User }
import ./figures
import ./rows { Answer, AnswerKey }
import ./state { State }

pub type DepartmentName = rows.DepartmentName
pub type Turnout = rows.Turnout

pub data Department { key id: Text, name: DepartmentName }

// A department as the platform team sees it. Those who are `left_out` aren't in its `headcount`.
pub data ManagedDepartment {
  department: Department,
  headcount: Int,
  left_out: Int,
  may_delete: Bool,
}

// Whether the list has each of that round's departments once, and nothing else.
pub spec fn is_full_list(db: State, round: Int, listed: [Department]) -> Bool {
  listed.all_distinct(it => it.id)
    and every department in listed { db.department_in(round, department.id) == department.name }
    and every id: Text {
      db.department_in(round, id) is none or listed.any(it => it.id == id)
    }
}

// In alphabetical order.
pub fn all(db: State) -> List<Department> {
  claim is_full_list(db, db.round.number, result)

  listed = db.departments.all().to_list().map(((id, name)) => Department { id, name })
  listed.sorted_by(it => unicode.name_key(it.name))
}

// In alphabetical order, by the names that they have in that round.
pub fn in_round(db: State, round: Int) -> List<Department> {
  claim is_full_list(db, round, result)

  db.read_round(
    round,
    today: () => all(db),
    kept: closed => closed.departments.map((id, it) => Department { id, name: it.name }),
  ) else []
}

pub fn turnout_in(db: State, round: Int) -> List<Turnout> {
  db.read_round(round, today: () => turnout(db), kept: closed => closed.departments.values())
    else []
}

// In the current round. Everyone counts in their own department, wherever their answers do.
pub fn turnout(db: State) -> List<Turnout> {
  claim is_full_list(db, db.round.number, result.map(it => Department { id: it.id, name: it.name }))
  claim every shown in result { figures.is_true_turnout(db, shown) }

  authors = respondents(db)
  all(db).map(department => turnout_of(db, department, authors))
}

fn respondents(db: State) -> Set<Text> {
  claim every id: Text { result.has(id) == figures.has_answered(db, id) }

  Set.of(db.answers.all().under(db.round.number).keys().map(key => copy key.2))
}

fn turnout_of(db: State, department: Department, authors: Set<Text>) -> Turnout {
  proved require every id: Text { authors.has(id) == figures.has_answered(db, id) }
  claim result.id == department.id and result.name == department.name
  claim figures.is_true_turnout(db, result)

  counted = counted_people(db, department.id)
  Turnout {
    id: department.id,
    name: department.name,
    answered: counted.count(id => authors.has(id)),
    headcount: counted.size,
  }
}

// The ids of those in a department's headcount: its people who aren't left out of this round.
fn counted_people(db: State, department_id: Str) -> List<Text> {
  spec counted =
    db.placements.entries().filter(row => row.1 == department_id and db.left_out.row(row.0) is none)
  claim result == counted.map(row => row.0)

  people = db.placements.all_with_key(it => it.department, department_id).keys()
  found = people.filter(id => not db.left_out.has(id))

  // The index and the table's entries have the same people, and both are in the order of their ids.
  prove every id in found { db.placements.entries().has((id, Text(department_id))) }
  prove every id in found { counted.has((id, Text(department_id))) }
  prove every row in counted { found.has(row.0) }
  proof same_members_sorted(found, counted.map(row => row.0), (a, b) => a < b)
  found
}

export query list(_user: User, db: State) -> List<Department> { all(db) }

export query mine(user: User, db: State) -> Department? { chosen_by(db, user.id) }

pub fn chosen_by(db: State, user_id: Str) -> Department? {
  id = try db.placements.get(user_id)
  Department { id, name: find(db, id) }
}

export mutation choose(edit db: State, edit tx: Tx, id: Text) {
  claim succeeds == (old db).departments.has(id)
  claim if succeeds { db.placements.row(tx.user_id) == id }

  // No answer is added or lost, and the only difference is where the user's open ones count.
  claim if succeeds {
    every key: AnswerKey {
      is_open = db.features.row(key.1) is some(feature) and feature.decision is none
      if key.0 == db.round.number
          and key.2 == tx.user_id
          and is_open
          and (old db).answers.row(key) is some(was) {
        db.answers.row(key) == Answer { ..was, department_id: id }
      } else {
        db.answers.row(key) == (old db).answers.row(key)
      }
    }
  }

  if not db.departments.has(id) { fail gone() }
  db.placements.put(tx.user_id, id)

  // Their answers in this round move with them, unless a decision already rests on them.
  feature_ids = db.features.all().keys()
  for done, feature_id in feature_ids {
    invariant every key: AnswerKey {
      is_moved = key.0 == db.round.number
        and key.2 == tx.user_id
        and feature_ids[..done].has(key.1)
        and not db.is_decided(key.1)
      if is_moved and (old db).answers.row(key) is some(was) {
        db.answers.row(key) == Answer { ..was, department_id: id }
      } else {
        db.answers.row(key) == (old db).answers.row(key)
      }
    }

    if db.is_decided(feature_id) { continue }
    _ = db.answers.update((db.round.number, feature_id, tx.user_id), answer => {
      answer.department_id = id
    })
  }
}

// ## For the platform team

export query managed(_: Staff, db: State) -> List<ManagedDepartment> {
  all(db).map(department => {
    headcount = counted_people(db, department.id).size
    ManagedDepartment {
      department,
      headcount,
      left_out: db.people_in(department.id) - headcount,
      may_delete: db.is_unused(department.id),
    }
  })
}

export mutation add(_: Staff, edit db: State, edit tx: Tx, name: DepartmentName) -> Text {
  id = tx.new_id()
  check_name_is_free(db, id, name)
  db.departments.insert(id, name)
  id
}

export mutation rename(
  _: Staff,
  edit db: State,
  id: Text,
  change: Edit<DepartmentName>,
) -> DepartmentName {
  name = change.over(find(db, id))
  check_name_is_free(db, id, name)
  db.departments.put(id, name)
  name
}

export mutation delete(_: Staff, edit db: State, seen: Seen<Department>) {
  id = seen.value.id
  name = db.departments.get(id) else return
  seen.check_unchanged(Department { id, name })
  if not db.is_unused(id) {
    fail calls.invalid("{name} has people or answers in it, so it can't be deleted.")
  }

  db.departments.remove(id)
}

pub fn find(db: State, id: Str) -> DepartmentName { db.departments.get(id) else fail gone() }

pub fn name_in(db: State, round: Int, id: Str) -> DepartmentName {
  db.department_in(round, id) else fail gone()
}

fn gone() -> calls.CallError { calls.not_found("That department has been deleted.") }

// A department may always keep the name that it has.
fn check_name_is_free(db: State, id: Str, name: Str) {
  if db.departments.get(id) != name and db.another_department_has(id, name) {
    fail calls.invalid("Another department has that name.", field: "name")
  }
}
