// The platform team's list of features that it might keep or add.
import calls
import unicode
import server/backend { Staff, Tx, User }
import ./access
import ./rows { Feature }
import ./state { State }

pub type Kind = rows.Kind
pub type Wording = rows.Wording

// A feature as it's put to an engineer.
pub data Prompt { key id: Text, wording: Wording }

pub fn Prompt.new(id: Str, feature: Feature) -> Prompt { Prompt { id, wording: feature.wording } }

pub fn find(db: State, id: Str) -> Feature {
  db.features.get(id) else fail calls.not_found("That feature has been deleted.")
}

export query list(user: User, db: State) -> List<Prompt> {
  access.features(db, user).map(((id, feature)) => Prompt(id, feature))
}

export mutation add(_: Staff, edit db: State, edit tx: Tx, wording: Wording) -> Text {
  id = tx.new_id()
  check_name_is_free(db, id, wording.name)
  db.features.insert(id, Feature { wording })
  id
}

fn check_name_is_free(db: State, id: Str, name: Str) {
  (holder_id, _) = db.features.find(it => it.name, unicode.name_key(name)) else return
  if holder_id != id {
    fail calls.invalid("Another feature has that name.", field: "name")
  }
}
