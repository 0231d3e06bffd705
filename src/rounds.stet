// The survey is asked in rounds. One is always current, until a lead starts the next.
import calls { Edit }
import server/backend { Staff, Tx, User }
import ./departments
import ./features
import ./figures
import ./roles { Role }
import ./rows { AnswerKey, ClosedRound, CurrentRound, name_key }
import ./state { State }

pub type RoundName = rows.RoundName

pub data Round { key number: Int, name: RoundName, is_closed: Bool }

pub fn find(db: State, number: Int) -> Round {
  db.read_round(
    number,
    today: () => Round { number, name: db.round.name, is_closed: false },
    kept: closed => Round { number, name: closed.name, is_closed: true },
  ) else fail calls.not_found("There's no such round.")
}

// A query that names no round is about the current one.
pub fn asked_for(db: State, number: Int?) -> Round { find(db, number else db.round.number) }

// A call says which round it's meant for, since it may arrive after that has closed.
pub fn check_is_current(db: State, number: Int) {
  claim succeeds == (number == db.round.number)

  round = find(db, number)
  if round.is_closed {
    fail calls.invalid(
      "{round.name} has closed, so nothing was changed. The current round is {db.round.name}."
    )
  }
}

export query current(_user: User, db: State) -> Round { find(db, db.round.number) }

// For a lead to pick from, with the latest first.
export query list(staff: Staff, db: State) -> List<Round> {
  roles.check_is_lead(staff.role)
  (db.closed_rounds.all().keys() + [db.round.number]).reversed().map(number => find(db, number))
}

export mutation rename(
  _: Staff,
  edit db: State,
  edit tx: Tx,
  round: Int,
  change: Edit<RoundName>,
) -> RoundName {
  claim if succeeds {
    round == (old db).round.number and db.round == CurrentRound { number: round, name: result }
  }

  roles.check_is_lead(tx.role)
  check_is_current(db, round)
  name = change.over(db.round.name)
  if db.a_closed_round_has(name) { fail name_taken() }
  db.round.name = name
  name
}

// Closes the round that's numbered `closing`, and starts the next. No answer is moved or copied.
export mutation start(_: Staff, edit db: State, edit tx: Tx, closing: Int, name: RoundName) {
  claim succeeds
    == (old tx.role >= Role.lead.rank()
      and closing == (old db).round.number
      and (old db).answers.count_under(closing) > 0
      and name_key(name) != name_key((old db).round.name)
      and not (old db).a_closed_round_has(name))

  // The closed round has just the features, departments and headcounts that it had a moment ago.
  claim if succeeds {
    db.round == CurrentRound { number: closing + 1, name }
      and db.closed_rounds.row(closing) is some(closed)
      and closed.name == (old db).round.name
      and every _, shown in closed.departments { figures.is_true_turnout(old db, shown) }
      and every id: Text {
        db.feature_in(closing, id) == (old db).feature_in(closing, id)
          and db.department_in(closing, id) == (old db).department_in(closing, id)
      }
  }

  // The new one has every open feature, and no answers.
  claim identical(db.features, (old db).features)
  claim if succeeds and (old db).is_valid() {
    every key: AnswerKey { key.0 <= closing or db.answers.row(key) is none }
  }

  roles.check_is_lead(tx.role)
  check_is_current(db, closing)
  if db.answers.count_under(closing) == 0 {
    fail calls.invalid("Nobody has answered in {db.round.name} yet, so it can't be closed.")
  }

  if name_key(name) == name_key(db.round.name) or db.a_closed_round_has(name) { fail name_taken() }
  db.closed_rounds.insert(closing, ClosedRound {
    name: db.round.name,
    features: Map.of(features.in_round(db, closing), row => row),
    departments: Map.of(departments.turnout(db), it => (it.id, it)),
  })

  db.round = CurrentRound { number: closing + 1, name }

  // Those who were left out of the last round are still disabled, so they stay left out.
  for id in db.placements.all().keys() {
    if tx.members.get(id)?.disabled == true { db.left_out.put(id, ()) }
  }
}

fn name_taken() -> calls.CallError { calls.invalid("Another round has that name.", field: "name") }
