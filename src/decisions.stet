// A lead decides what happens to a feature, which closes it, and can reopen it.
import calls { Seen }
import server/backend { Staff, Tx }
import ./access
import ./features
import ./results { Standing }
import ./rows { Decision, Feature }
import ./state { State }

pub type Choice = rows.Choice
pub type Remark = rows.Remark

export mutation decide(
  _: Staff,
  edit db: State,
  edit tx: Tx,
  seen: Seen<Standing>,
  choice: Choice,
  note: Remark,
) {
  id = seen.value.prompt.id
  seen.check_unchanged(
    results.standing(db, access.lead(tx.role), id),
    message: "This feature, or who can't live without it, has just changed. Look again before you decide.",
  )

  feature = features.find_open(db, id)
  db.features.put(id, Feature {
    ..feature,
    decision: Decision { choice, note, decided_at: tx.now },
  })
}

export mutation reopen(_: Staff, edit db: State, edit tx: Tx, seen: Seen<features.Prompt>) {
  _ = access.lead(tx.role)
  id = seen.value.id
  feature = features.find(db, id)
  seen.check_unchanged(features.Prompt(id, feature))
  db.features.put(id, Feature { ..feature, decision: none })
}
