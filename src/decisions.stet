// A lead decides what happens to a feature, which closes it, and can reopen it.
import calls { Seen }
import server/backend { Staff, Tx }
import ./access
import ./features
import ./figures
import ./results { Standing }
import ./roles { Role }
import ./rounds
import ./rows { Decision, Feature }
import ./state { State }

pub type Choice = rows.Choice
pub type Remark = rows.Remark

export mutation decide(
  staff: Staff,
  edit db: State,
  edit tx: Tx,
  seen: Seen<Standing>,
  choice: Choice,
  note: Remark,
) {
  // The lead saw the wording as it is, and just the departments that can't live without it now.
  // Nothing else stops a lead from deciding an open feature.
  claim succeeds
    == (min(staff.role, old tx.role) >= Role.lead.rank()
      and seen.value.round == (old db).round.number
      and figures.is_true_standing(old db, seen.value)
      and not (old db).is_decided(seen.value.prompt.id))

  claim if succeeds and (old db).features.row(seen.value.prompt.id) is some(was) {
    db.features.row(seen.value.prompt.id) == Feature {
      ..was,
      decision: Decision { choice, note, decided_at: tx.now, round: db.round.number },
    }
  }

  claim db.features.differs_only_at((old db).features, seen.value.prompt.id)

  roles.check_is_lead(tx.role)  // The rules go by tx, and a proof can't tell that it's the staff's.
  rounds.check_is_current(db, seen.value.round)
  id = seen.value.prompt.id
  standing = results.standing(db, access.lead(staff), id)
  proof figures.true_standings_agree(db, standing, seen.value)
  seen.check_unchanged(
    standing,
    message: "This feature, or who can't live without it, has just changed. Look again before you decide.",
  )

  feature = features.find_open(db, id)
  db.features.put(id, Feature {
    ..feature,
    decision: Decision { choice, note, decided_at: tx.now, round: db.round.number },
  })
}

// A feature that an earlier round decided joins the current one.
export mutation reopen(_: Staff, edit db: State, edit tx: Tx, seen: Seen<features.Prompt>) {
  // It's only ever the decision that the lead saw that's removed.
  claim if succeeds {
    (old db).features.row(seen.value.id)?.decision == seen.value.decision
      and not db.is_decided(seen.value.id)
  }

  claim if succeeds { db.feature_in(db.round.number, seen.value.id) is not none }
  claim if (old db).is_valid() and (old db).feature_in(db.round.number, seen.value.id) is none {
    every author_id: Text {
      db.answers.row((db.round.number, seen.value.id, author_id)) is none
    }
  }

  claim db.features.differs_only_at((old db).features, seen.value.id)

  roles.check_is_lead(tx.role)
  id = seen.value.id
  feature = features.find(db, id)
  seen.check_unchanged(features.Prompt(id, feature))
  db.features.put(id, Feature { ..feature, decision: none })
}
