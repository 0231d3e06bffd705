// How the saved data may change. Each method says whether a change keeps one rule, and takes effect
// once it's listed in `State.rules`.
import ./roles { Role }
import ./rows { Answer, Feature }
import ./state { State }

// What one change did, and who made it.
pub data StateChange { before: read State, after: read State, user_id: Text, role: Int }

fn StateChange.is_by(self, least: Role) -> Bool { @role >= least.rank() }

// ## People

pub fn StateChange.may_set_names(self) -> Bool {
  @after.names.all_changes(@before.names, (id, _, _) => id == @user_id) or @is_by(:team)
}

pub fn StateChange.only_own_placement(self) -> Bool {
  @after.placements.all_changes(@before.placements, (id, _, _) => id == @user_id)
}

pub fn StateChange.left_out_at_start(self) -> Bool {
  @after.left_out.all_changes(@before.left_out, (_, _, now) => {
    if now is none { @is_by(:team) } else { @starts_round() }
  })
}

// ## Features and departments

pub fn StateChange.only_team_lists(self) -> Bool {
  @after.features.all_changes(@before.features, (_, _, _) => @is_by(:team))
    and @after.departments.all_changes(@before.departments, (_, _, _) => @is_by(:team))
}

// This isn't an invariant, since a pair that was saved before this rule may keep its names.
pub fn StateChange.names_differ(self) -> Bool {
  features_differ = @after.features.all_changes(@before.features, (id, was, now) => {
    name = now?.wording.name else return true
    was?.wording.name == name or not @after.another_feature_has(id, name)
  })

  features_differ and @after.departments.all_changes(@before.departments, (id, was, now) => {
    name = now else return true
    was == name or not @after.another_department_has(id, name)
  })
}

// An answer is marked as outdated when its revision isn't its feature's.
pub fn StateChange.tracks_wording(self) -> Bool {
  @after.features.all_changes(@before.features, (_, old_feature, new_feature) => {
    (was, now) = (old_feature else return true, new_feature else return true)
    now.revision == was.revision + Int(now.wording != was.wording)
  })
}

// ## Decisions

pub fn StateChange.only_lead_decides(self) -> Bool {
  @after.features.all_changes(@before.features, (_, was, now) => {
    was?.decision == now?.decision or @is_by(:lead)
  })
}

// So a decided feature isn't reworded or deleted either.
pub fn StateChange.only_reopens(self) -> Bool {
  @after.features.all_changes(@before.features, (_, old_feature, now) => {
    was = old_feature else return true
    was.decision is none or now == Feature { ..was, decision: none }
  })
}

pub fn StateChange.only_open_answers(self) -> Bool {
  @after.answers.all_changes(@before.answers, ((_, id, _), _, _) => not @before.is_decided(id))
}

pub fn StateChange.decided_now(self) -> Bool {
  @after.features.all_changes(@before.features, (_, was, now) => {
    decision = now?.decision else return true
    was?.decision == decision or decision.round == @after.round.number
  })
}

// ## Answers

pub fn StateChange.only_own_answers(self) -> Bool {
  @after.answers.all_changes(@before.answers, ((_, _, author_id), _, _) => author_id == @user_id)
    and @after.answers.all_new_values(@before.answers, it => it.reply.owner, id => id == @user_id)
}

pub fn StateChange.is_filed_right(self) -> Bool {
  @after.answers.all_changes(@before.answers, ((_, _, author_id), _, now) => {
    now is none or now?.department_id == @after.placements.get(author_id)
  })
}

pub fn StateChange.answers_follow(self) -> Bool {
  round = @after.round.number
  @after.placements.all_changes(@before.placements, (author_id, _, placement) => {
    department_id = placement else return true
    @after.features.all().keys().all(id => {
      was = @before.answers.get((round, id, author_id)) else return true
      @before.is_decided(id)
        or @after.answers.get((round, id, author_id)) == Answer { ..was, department_id }
    })
  })
}

pub fn StateChange.in_current_round(self) -> Bool {
  @after.answers.all_changes(@before.answers, ((number, _, _), _, _) => {
    number == @before.round.number and number == @after.round.number
  })
}

pub fn StateChange.counts_edits(self) -> Bool {
  counts_each = @after.answers.all_changes(@before.answers, ((_, _, author_id), was, now) => {
    was?.reply == now?.reply or @after.edits_by(author_id) > @before.edits_by(author_id)
  })

  counts_each and @after.answer_edits.all_changes(@before.answer_edits, (id, _, _) => {
    id == @user_id and @after.edits_by(id) >= @before.edits_by(id)
  })
}

// ## Rounds

fn StateChange.starts_round(self) -> Bool { @after.round.number != @before.round.number }

pub fn StateChange.only_lead_runs_rounds(self) -> Bool {
  @after.round == @before.round or @is_by(:lead)
}

pub fn StateChange.closes_for_good(self) -> Bool {
  closing = @before.round.number
  closes_no_other = @after.closed_rounds.all_changes(@before.closed_rounds, (number, was, _) => {
    was is none and number == closing and @starts_round()
  })

  if not @starts_round() { return closes_no_other }
  closes_no_other and @after.round.number == closing + 1 and @after.closed_rounds.has(closing)
}

pub fn StateChange.round_name_is_free(self) -> Bool {
  @after.round == @before.round or not @after.a_closed_round_has(@after.round.name)
}
