// What the server saves, and the rules that it follows. Rows are held in memory, and each change is
// synced to a log on disk before the reply is sent.
import server/members
import server/saved_state
import server/store
import ./roles { Role }
import ./rows {
  Answer, AnswerIndexes, AnswerKey, ClosedRound, CurrentRound, DepartmentIndexes, DepartmentName,
  Feature, FeatureIndexes, PlacementIndexes, RoundIndexes, UserName, name_key,
}

pub type Placements = store.Table<Text, Text, store.InMemory, PlacementIndexes>

pub type State {
  // By user id. Show these to others, and not email addresses.
  pub names: store.Table<Text, UserName> = store.Table(),
  pub features: store.Table<Text, Feature, store.InMemory, FeatureIndexes> = store.Table(),
  pub departments: store.Table<Text, DepartmentName, store.InMemory, DepartmentIndexes> =
    store.Table(),

  // The id of each person's department, by user id.
  pub placements: Placements = store.Table(),
  pub answers: store.Table<AnswerKey, Answer, store.InMemory, AnswerIndexes> = store.Table(),
  pub round: CurrentRound = CurrentRound { number: 1, name: "Round 1" },
  pub closed_rounds: store.Table<Int, ClosedRound, store.InMemory, RoundIndexes> = store.Table(),

  // The ids of those who were disabled when the current round started, and still are.
  pub left_out: store.Table<Text, ()> = store.Table(),

  // By user id. It goes up each time that they save or withdraw, so it shows even a change that
  // they've since undone.
  pub answer_edits: store.Table<Text, Int> = store.Table(),
}

pub State is store.Tables { answers as store.key_version(2, by: rows.in_first_round) }

pub fn State.edits_by(self, user_id: Str) -> Int { @answer_edits.get(user_id) else 0 }

pub fn State.count_edit(edit self, user_id: Str) {
  @answer_edits.put(user_id, @edits_by(user_id) + 1)
}

// With those who are left out of the current round.
pub fn State.people_in(self, department_id: Str) -> Int {
  @placements.count_by(it => it.department, department_id)
}

pub fn State.headcount(self, department_id: Str) -> Int {
  count_present(@placements, @left_out, department_id)
}

// This isn't given the State, so the proofs in privacy.stet can tell that it reads no answer.
fn count_present(
  placements: Placements,
  left_out: store.Table<Text, ()>,
  department_id: Str,
) -> Int {
  placements
    .all_with_key(it => it.department, department_id)
    .keys()
    .count(id => not left_out.has(id))
}

// The rules and the mutations both call these, so only their claims would notice a mistake. The
// answers that they count are the current round's.

pub fn State.is_unused(self, department_id: Str) -> Bool {
  claim result
    == (every id: Text { @placements.row(id) != department_id } and every key: AnswerKey {
      key.0 != @round.number or @answers.row(key)?.department_id != department_id
    })

  @people_in(department_id) == 0
    and @answers.count_by(it => it.department, (@round.number, department_id)) == 0
}

pub fn State.is_decided(self, feature_id: Str) -> Bool {
  claim result == (@features.row(feature_id) is some(feature) and feature.decision is not none)

  @features.get(feature_id)?.decision is not none
}

pub fn State.answer_count(self, feature_id: Str) -> Int {
  claim result == @answers.count_in(:under((@round.number, feature_id)))
  claim if result == 0 {
    every author_id: Text { @answers.row((@round.number, feature_id, author_id)) is none }
  }

  @answers.count_under((@round.number, feature_id))
}

pub fn State.another_feature_has(self, id: Str, name: Str) -> Bool {
  claim result == any other: Text {
    other != id and @features.row(other) is some(it) and name_key(it.wording.name) == name_key(name)
  }

  @features.all_with_key(it => it.name, name_key(name)).keys().any(other => other != id)
}

pub fn State.another_department_has(self, id: Str, name: Str) -> Bool {
  claim result == any other: Text {
    other != id and @departments.row(other) is some(it) and name_key(it) == name_key(name)
  }

  @departments.all_with_key(it => it.name, name_key(name)).keys().any(other => other != id)
}

pub fn State.a_closed_round_has(self, name: Str) -> Bool {
  claim result == any number: Int {
    @closed_rounds.row(number) is some(it) and name_key(it.name) == name_key(name)
  }

  @closed_rounds.all_with_key(it => it.name, name_key(name)).keys().any(_ => true)
}

// A feature as that round has it, if it does.
pub fn State.feature_in(self, round: Int, id: Str) -> Feature? {
  claim result
    == if round != @round.number {
      @closed_rounds.row(round)?.features.get(id)
    } else if @features.row(id) is some(it)
        and (it.decision is none or it.decision?.round == round) {
          some(it)
        } else {
          none
        }

  if round != @round.number {
    return try @closed_rounds.read(round, it => copy it.features.get(id))
  }

  feature = try @features.get(id)
  if feature.last_round(round) == round { feature } else { none }
}

// A department's name in that round, if it was there.
pub fn State.department_in(self, round: Int, id: Str) -> DepartmentName? {
  claim result
    == if round == @round.number {
      @departments.row(id)
    } else {
      @closed_rounds.row(round)?.departments.get(id)?.name
    }

  if round == @round.number { return @departments.get(id) }
  try @closed_rounds.read(round, closed => copy closed.departments.get(id)?.name)
}

// Every answer's round has begun, and has a feature and a department to count it under. The
// invariants keep this true.
pub spec fn State.is_valid(self) -> Bool {
  every key: AnswerKey {
    if @answers.row(key) is some(answer) {
      key.0 <= @round.number
        and @feature_in(key.0, key.1) is not none
        and @department_in(key.0, answer.department_id) is not none
    }
  }
}

pub proof fn new_state_is_valid() { claim State {}.is_valid() }

pub const database = saved_state.Database<State>.new()

// Users sign in with an email address that they've shown is theirs. Their session is in a cookie.
pub const store_options: saved_state.Options = saved_state.Options {
  members: members.Options {
    token_transport: :cookie,
    names: :confirmed_emails,
    // So that a lead who leaves can be removed by another.
    top_role: Role.lead.rank(),
  },
}

pub State is saved_state.Stored {
  keeps_members = true
  keeps_jobs = true
  staff_role = Role.team.rank()  // The lowest rank for an export that takes `Staff`.

  // This runs after every change, and nothing is saved if a rule is broken. Each `proved require`
  // has `stet prove` show that no mutation can break its rule, including any that's added later.
  fn rules(before: State, after: State, edit tx: saved_state.Tx) {
    State {
      names,
      features,
      departments,
      placements,
      answers,
      round,
      closed_rounds,
      left_out,
      answer_edits,
    } = after

    is_team = tx.role >= Role.team.rank()

    only_own_name = names.all_changes(before.names, (member_id, _, _) => member_id == tx.user_id)
    tx.guard_rule("only the platform team can set someone else's name", only_own_name or is_team)

    only_team_lists = features.all_changes(before.features, (_, _, _) => is_team)
      and departments.all_changes(before.departments, (_, _, _) => is_team)
    kept_lists =
      tx.keeps_rule("only the platform team changes the features and departments", only_team_lists)
    proved require kept_lists

    // This isn't an invariant, since a pair that was saved before this rule may keep its names.
    names_differ = features.all_changes(before.features, (id, old_feature, new_feature) => {
      name = new_feature?.wording.name else return true
      old_feature?.wording.name == name or not after.another_feature_has(id, name)
    })
      and departments.all_changes(before.departments, (id, old_name, new_name) => {
        name = new_name else return true
        old_name == name or not after.another_department_has(id, name)
      })

    kept_names = tx.keeps_rule("no feature or department is given another's name", names_differ)
    proved require kept_names

    only_own_placement = placements.all_changes(before.placements, (id, _, _) => id == tx.user_id)
    kept_placements = tx.keeps_rule("everyone chooses their own department", only_own_placement)
    proved require kept_placements

    only_own_answers = answers.all_changes(
      before.answers,
      ((_, _, author_id), _, _) => author_id == tx.user_id,
    )
      and answers.all_new_values(
        before.answers,
        answer => answer.reply.owner,
        id => id == tx.user_id,
      )
    kept_answers = tx.keeps_rule("only I can give, change or withdraw my answer", only_own_answers)
    proved require kept_answers

    only_lead_decides = features.all_changes(before.features, (_, old_feature, new_feature) => {
      old_feature?.decision == new_feature?.decision or tx.role >= Role.lead.rank()
    })

    kept_decisions = tx.keeps_rule("only a lead decides or reopens a feature", only_lead_decides)
    proved require kept_decisions

    stays_closed = answers.all_changes(
      before.answers,
      ((_, id, _), _, _) => not before.is_decided(id),
    )
      and features.all_changes(before.features, (_, old_feature, new_feature) => {
        old_feature?.decision is none or new_feature?.wording == old_feature?.wording
      })

    kept_closed = tx.keeps_rule("a decided feature keeps its wording and its answers", stays_closed)
    proved require kept_closed

    stays_decided = features.all_changes(before.features, (_, old_feature, new_feature) => {
      was = old_feature else return true
      was.decision is none or new_feature == Feature { ..was, decision: none }
    })

    kept_decided = tx.keeps_rule("all that can happen to a decision is reopening", stays_decided)
    proved require kept_decided

    // An answer is marked as outdated when its revision isn't its feature's.
    tracks_wording = features.all_changes(before.features, (_, old_feature, new_feature) => {
      (was, now) = (old_feature else return true, new_feature else return true)
      now.revision == was.revision + Int(now.wording != was.wording)
    })

    kept_revisions = tx.keeps_rule("each rewording is a new revision", tracks_wording)
    proved require kept_revisions

    is_filed_right = answers.all_changes(before.answers, ((_, _, author_id), _, answer) => {
      answer is none or answer?.department_id == placements.get(author_id)
    })

    kept_filing = tx.keeps_rule("an answer is saved in its author's department", is_filed_right)
    proved require kept_filing

    answers_follow = placements.all_changes(before.placements, (author_id, _, placement) => {
      department_id = placement else return true
      features.all().keys().all(id => {
        was = before.answers.get((round.number, id, author_id)) else return true
        before.is_decided(id)
          or answers.get((round.number, id, author_id)) == Answer { ..was, department_id }
      })
    })

    kept_moves = tx.keeps_rule("my open answers move with me, just as they are", answers_follow)
    proved require kept_moves

    only_lead_runs_rounds = round == before.round or tx.role >= Role.lead.rank()
    kept_rounds = tx.keeps_rule("only a lead renames or starts a round", only_lead_runs_rounds)
    proved require kept_rounds

    in_current_round = answers.all_changes(before.answers, ((number, _, _), _, _) => {
      number == before.round.number and number == round.number
    })

    kept_answers_in_round =
      tx.keeps_rule("only the current round's answers change", in_current_round)
    proved require kept_answers_in_round

    has_started = round.number != before.round.number
    closes_for_good = closed_rounds.all_changes(before.closed_rounds, (number, was, _) => {
      was is none and number == before.round.number and has_started
    })
      and (not has_started
        or (round.number == before.round.number + 1 and closed_rounds.has(before.round.number)))
    kept_closings =
      tx.keeps_rule("a round closes as the next starts, and for good", closes_for_good)
    proved require kept_closings

    left_out_at_start = left_out.all_changes(before.left_out, (_, _, now) => {
      if now is none { is_team } else { has_started }
    })

    kept_headcounts = tx.keeps_rule(
      "people are left out as a round starts, until the team says otherwise",
      left_out_at_start,
    )
    proved require kept_headcounts

    is_name_free = round == before.round or not after.a_closed_round_has(round.name)
    kept_round_names = tx.keeps_rule("no round is given another's name", is_name_free)
    proved require kept_round_names

    decided_now = features.all_changes(before.features, (_, old_feature, new_feature) => {
      decision = new_feature?.decision else return true
      old_feature?.decision == decision or decision.round == round.number
    })

    kept_decision_rounds = tx.keeps_rule("a decision is made in the current round", decided_now)
    proved require kept_decision_rounds

    counts_edits = answers.all_changes(before.answers, ((_, _, author_id), was, now) => {
      was?.reply == now?.reply or after.edits_by(author_id) > before.edits_by(author_id)
    })
      and answer_edits.all_changes(before.answer_edits, (id, _, _) => {
        id == tx.user_id and after.edits_by(id) >= before.edits_by(id)
      })

    kept_edits = tx.keeps_rule("my count of edits rises with each, and never falls", counts_edits)
    proved require kept_edits
  }

  // These are proved too, and a release tests them on the rows that it starts with.
  fn invariants(before: State, after: State, edit checks: saved_state.Checks) {
    State { features, departments, placements, answers, round, .. } = after

    departments_exist = placements.all_new_values(
      before.placements,
      id => id,
      id => departments.has(id),
    )
      and answers.all_changes(before.answers, ((number, _, _), _, answer) => {
        id = answer?.department_id else return true
        after.department_in(number, id) is not none
      })
      and departments.all_changes(
        before.departments,
        (id, _, _) => departments.has(id) or after.is_unused(id),
      )
    kept_departments = checks.keeps_rule("a department that's in use exists", departments_exist)
    proved require kept_departments

    features_exist = answers.all_changes(
      before.answers,
      ((number, id, _), _, answer) => answer is none
        or (number <= round.number and after.feature_in(number, id) is not none),
    )
      and features.all_changes(
        before.features,
        (id, _, _) => after.feature_in(round.number, id) is not none or after.answer_count(id) == 0,
      )
    kept_features = checks.keeps_rule("a feature that has answers exists", features_exist)
    proved require kept_features

    // These two steps are for a start, when every saved answer counts as new.
    prove if checks.have_passed() {
      every key: AnswerKey {
        if answers.row(key) is not none and before.answers.row(key) is none {
          key.0 <= round.number and after.feature_in(key.0, key.1) is not none
        }
      }
    }

    prove if checks.have_passed() {
      every key: AnswerKey {
        if answers.row(key) is some(answer) and before.answers.row(key) is none {
          after.department_in(key.0, answer.department_id) is not none
        }
      }
    }

    proved require if before.is_valid() and checks.have_passed() { after.is_valid() }
  }
}
