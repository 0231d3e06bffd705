// The survey is asked in rounds. One is always current, and a lead names it.
import calls { Edit }
import server/backend { Staff, Tx, User }
import ./roles
import ./rows
import ./state { State }

pub type RoundName = rows.RoundName

pub data Round { key number: Int, name: RoundName }

export query current(_user: User, db: State) -> Round {
  Round { number: db.round.number, name: db.round.name }
}

export mutation rename(
  _: Staff,
  edit db: State,
  edit tx: Tx,
  change: Edit<RoundName>,
) -> RoundName {
  roles.check_is_lead(tx.role)
  db.round.name = change.over(db.round.name)
  db.round.name
}
