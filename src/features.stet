// The platform team's list of features that it might keep or add.
import calls { Edit, Seen }
import server/backend { Staff, Tx, User }
import ./figures
import ./rows { Feature }
import ./state { State }

pub type Decision = rows.Decision
pub type Kind = rows.Kind
pub type Wording = rows.Wording

// A feature as it's put to an engineer.
pub data Prompt { key id: Text, wording: Wording, decision: Decision? }

pub fn Prompt.new(id: Str, feature: Feature) -> Prompt {
  Prompt { id, wording: feature.wording, decision: feature.decision }
}

pub fn find(db: State, id: Str) -> Feature {
  db.features.get(id) else fail calls.not_found("That feature has been deleted.")
}

pub fn find_open(db: State, id: Str) -> Feature {
  feature = find(db, id)
  if feature.decision is not none {
    fail calls.invalid("A decision has been made about this feature, so it's closed.")
  }

  feature
}

// A round's features, in the order that they were listed.
pub fn in_round(db: State, round: Int) -> List<(Text, Feature)> {
  claim every row in result { db.feature_in(round, row.0) == row.1 }
  claim result.map(row => row.0) == figures.feature_ids(db, round)

  db.read_round(
    round,
    today: () => db.features.all().to_list().filter(row => row.1.is_in_current(round)),
    kept: closed => closed.features.map((id, feature) => (copy id, copy feature)),
  ) else []
}

// A feature as the platform team sees it.
pub data ManagedFeature { prompt: Prompt, answer_count: Int }

export query managed(_: Staff, db: State) -> List<ManagedFeature> {
  db.features.all().to_list().map(((id, feature)) => ManagedFeature {
    prompt: Prompt(id, feature),
    answer_count: db.answer_count(id),
  })
}

export mutation add(_: Staff, edit db: State, edit tx: Tx, wording: Wording) -> Text {
  id = tx.new_id()
  check_name_is_free(db, id, wording.name)
  db.features.insert(id, Feature { wording })
  id
}

export mutation reword(_: Staff, edit db: State, id: Text, change: Edit<Wording>) -> Wording {
  feature = find_open(db, id)
  wording = change.over(feature.wording)
  check_name_is_free(db, id, wording.name)

  // Engineers are told of each new revision, so saving the form as it was mustn't make one.
  if wording != feature.wording {
    db.features.put(id, Feature { ..feature, wording, revision: feature.revision + 1 })
  }

  wording
}

export mutation delete(_: Staff, edit db: State, seen: Seen<Prompt>) {
  id = seen.value.id
  if not db.features.has(id) { return }
  seen.check_unchanged(Prompt(id, find_open(db, id)))
  if db.answer_count(id) > 0 {
    fail calls.invalid("Someone has answered about this feature, so it can't be deleted.")
  }

  db.features.remove(id)
}

// A feature may always keep the name that it has.
fn check_name_is_free(db: State, id: Str, name: Str) {
  if db.features.get(id)?.wording.name != name and db.another_feature_has(id, name) {
    fail calls.invalid("Another feature has that name.", field: "name")
  }
}
