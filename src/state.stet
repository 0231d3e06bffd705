// What the server saves, and the rules that it follows. Rows are held in memory, and each change is
// synced to a log on disk before the reply is sent.
import server/members
import server/saved_state
import server/store
import ./roles { Role }
import ./rows {
  Answer, AnswerIndexes, AnswerKey, ClosedRound, CurrentRound, DepartmentIndexes, DepartmentName,
  Feature, FeatureIndexes, PlacementIndexes, RoundIndexes, UserName, name_key,
}
import ./state_rules { StateChange }

pub type Placements = store.Table<Text, Text, store.InMemory, PlacementIndexes>

pub type State {
  // By user id. Show these to others, and not email addresses.
  pub names: store.Table<Text, UserName> = store.Table(),
  pub features: store.Table<Text, Feature, store.InMemory, FeatureIndexes> = store.Table(),
  pub departments: store.Table<Text, DepartmentName, store.InMemory, DepartmentIndexes> =
    store.Table(),

  // The id of each person's department, by user id.
  pub placements: Placements = store.Table(),
  pub answers: store.Table<AnswerKey, Answer, store.InMemory, AnswerIndexes> = store.Table(),
  pub round: CurrentRound = CurrentRound { number: 1, name: "Round 1" },
  pub closed_rounds: store.Table<Int, ClosedRound, store.InMemory, RoundIndexes> = store.Table(),

  // The ids of those who were disabled when the current round started, and still are.
  pub left_out: store.Table<Text, ()> = store.Table(),

  // By user id. It goes up each time that they save or withdraw, so it shows even a change that
  // they've since undone.
  pub answer_edits: store.Table<Text, Int> = store.Table(),
}

pub State is store.Tables { answers as store.key_version(2, by: rows.in_first_round) }

pub fn State.edits_by(self, user_id: Str) -> Int { @answer_edits.get(user_id) else 0 }

pub fn State.count_edit(edit self, user_id: Str) {
  @answer_edits.put(user_id, @edits_by(user_id) + 1)
}

// With those who are left out of the current round.
pub fn State.people_in(self, department_id: Str) -> Int {
  @placements.count_by(it => it.department, department_id)
}

// The rules and the mutations both call these, so only their claims would notice a mistake. The
// answers that they count are the current round's.

pub fn State.is_unused(self, department_id: Str) -> Bool {
  claim result
    == (every id: Text { @placements.row(id) != department_id } and every key: AnswerKey {
      key.0 != @round.number or @answers.row(key)?.department_id != department_id
    })

  @people_in(department_id) == 0
    and @answers.count_by(it => it.department, (@round.number, department_id)) == 0
}

pub fn State.is_decided(self, feature_id: Str) -> Bool {
  claim result == (@features.row(feature_id) is some(feature) and feature.decision is not none)

  @features.get(feature_id)?.decision is not none
}

pub fn State.answer_count(self, feature_id: Str) -> Int {
  claim result == @answers.count_in(:under((@round.number, feature_id)))
  claim if result == 0 {
    every author_id: Text { @answers.row((@round.number, feature_id, author_id)) is none }
  }

  @answers.count_under((@round.number, feature_id))
}

pub fn State.another_feature_has(self, id: Str, name: Str) -> Bool {
  claim result == any other: Text {
    other != id and @features.row(other) is some(it) and name_key(it.wording.name) == name_key(name)
  }

  @features.all_with_key(it => it.name, name_key(name)).keys().any(other => other != id)
}

pub fn State.another_department_has(self, id: Str, name: Str) -> Bool {
  claim result == any other: Text {
    other != id and @departments.row(other) is some(it) and name_key(it) == name_key(name)
  }

  @departments.all_with_key(it => it.name, name_key(name)).keys().any(other => other != id)
}

pub fn State.a_closed_round_has(self, name: Str) -> Bool {
  claim result == any number: Int {
    @closed_rounds.row(number) is some(it) and name_key(it.name) == name_key(name)
  }

  @closed_rounds.all_with_key(it => it.name, name_key(name)).keys().any(_ => true)
}

// The current round is read from today's tables, and a closed one from the copy that it kept. This
// is the one place that chooses between them. It returns none if there's no such round.
pub fn State.read_round<T: Owned>(
  self,
  round: Int,
  today: fn() -> T,
  kept: fn(ClosedRound) -> T,
) -> T? {
  if round == @round.number { some(today()) } else { @closed_rounds.read(round, kept) }
}

// A feature as that round has it, if it does.
pub fn State.feature_in(self, round: Int, id: Str) -> Feature? {
  claim result
    == if round != @round.number {
      @closed_rounds.row(round)?.features.get(id)
    } else if @features.row(id) is some(it)
        and (it.decision is none or it.decision?.round == round) {
          some(it)
        } else {
          none
        }

  try @read_round(
    round,
    today: () => {
      feature = try @features.get(id)
      if feature.is_in_current(round) { some(feature) } else { none }
    },
    kept: closed => copy closed.features.get(id),
  )
}

// A department's name in that round, if it was there.
pub fn State.department_in(self, round: Int, id: Str) -> DepartmentName? {
  claim result
    == if round == @round.number {
      @departments.row(id)
    } else {
      @closed_rounds.row(round)?.departments.get(id)?.name
    }

  try @read_round(
    round,
    today: () => @departments.get(id),
    kept: closed => copy closed.departments.get(id)?.name,
  )
}

// Every answer's round has begun, and has a feature and a department to count it under. The
// invariants keep this true.
pub spec fn State.is_valid(self) -> Bool {
  every key: AnswerKey {
    if @answers.row(key) is some(answer) {
      key.0 <= @round.number
        and @feature_in(key.0, key.1) is not none
        and @department_in(key.0, answer.department_id) is not none
    }
  }
}

pub proof fn new_state_is_valid() { claim State {}.is_valid() }

pub const database = saved_state.Database<State>.new()

// Users sign in with an email address that they've shown is theirs. Their session is in a cookie.
pub const store_options: saved_state.Options = saved_state.Options {
  members: members.Options {
    token_transport: :cookie,
    names: :confirmed_emails,
    // So that a lead who leaves can be removed by another.
    top_role: Role.lead.rank(),
  },
}

pub State is saved_state.Stored {
  keeps_members = true
  keeps_jobs = true
  staff_role = Role.team.rank()  // The lowest rank for an export that takes `Staff`.

  // This runs after every change, and nothing is saved if a rule is broken. Each `proved require`
  // has `stet prove` show that no mutation can break its rule, including any that's added later.
  fn rules(before: State, after: State, edit tx: saved_state.Tx) {
    // A new table won't compile until it's listed here, as a reminder to give it rules.
    State {
      names: _,
      features: _,
      departments: _,
      placements: _,
      answers: _,
      round: _,
      closed_rounds: _,
      left_out: _,
      answer_edits: _,
    } = after

    change = StateChange { before, after, user_id: tx.user_id, role: tx.role }

    // People. The first of these is only checked as it runs.
    tx.guard_rule("only the platform team can set someone else's name", change.may_set_names())
    kept_placements =
      tx.keeps_rule("everyone chooses their own department", change.only_own_placement())
    proved require kept_placements
    kept_headcounts = tx.keeps_rule(
      "people are left out as a round starts, until the team says otherwise",
      change.left_out_at_start(),
    )
    proved require kept_headcounts

    // Features and departments
    kept_lists = tx.keeps_rule(
      "only the platform team changes the features and departments",
      change.only_team_lists(),
    )
    proved require kept_lists
    kept_names =
      tx.keeps_rule("no feature or department is given another's name", change.names_differ())
    proved require kept_names
    kept_revisions = tx.keeps_rule("each rewording is a new revision", change.tracks_wording())
    proved require kept_revisions

    // Decisions
    kept_deciders =
      tx.keeps_rule("only a lead decides or reopens a feature", change.only_lead_decides())
    proved require kept_deciders
    kept_decided_features =
      tx.keeps_rule("all that can happen to a decided feature is reopening", change.only_reopens())
    proved require kept_decided_features
    kept_decided_answers =
      tx.keeps_rule("a decided feature keeps its answers", change.only_open_answers())
    proved require kept_decided_answers
    kept_decision_rounds =
      tx.keeps_rule("a decision is made in the current round", change.decided_now())
    proved require kept_decision_rounds

    // Answers
    kept_answers =
      tx.keeps_rule("only I can give, change or withdraw my answer", change.only_own_answers())
    proved require kept_answers
    kept_filing =
      tx.keeps_rule("an answer is saved in its author's department", change.is_filed_right())
    proved require kept_filing
    kept_moves =
      tx.keeps_rule("my open answers move with me, just as they are", change.answers_follow())
    proved require kept_moves
    kept_answers_in_round =
      tx.keeps_rule("only the current round's answers change", change.in_current_round())
    proved require kept_answers_in_round
    kept_edits =
      tx.keeps_rule("my count of edits rises with each, and never falls", change.counts_edits())
    proved require kept_edits

    // Rounds
    kept_rounds =
      tx.keeps_rule("only a lead renames or starts a round", change.only_lead_runs_rounds())
    proved require kept_rounds
    kept_closings =
      tx.keeps_rule("a round closes as the next starts, and for good", change.closes_for_good())
    proved require kept_closings
    kept_round_names =
      tx.keeps_rule("no round is given another's name", change.round_name_is_free())
    proved require kept_round_names
  }

  // These are proved too, and a release tests them on the rows that it starts with.
  fn invariants(before: State, after: State, edit checks: saved_state.Checks) {
    State { features, departments, placements, answers, round, .. } = after

    departments_exist = placements.all_new_values(
      before.placements,
      id => id,
      id => departments.has(id),
    )
      and answers.all_changes(before.answers, ((number, _, _), _, answer) => {
        id = answer?.department_id else return true
        after.department_in(number, id) is not none
      })
      and departments.all_changes(
        before.departments,
        (id, _, _) => departments.has(id) or after.is_unused(id),
      )
    kept_departments = checks.keeps_rule("a department that's in use exists", departments_exist)
    proved require kept_departments

    features_exist = answers.all_changes(
      before.answers,
      ((number, id, _), _, answer) => answer is none
        or (number <= round.number and after.feature_in(number, id) is not none),
    )
      and features.all_changes(
        before.features,
        (id, _, _) => after.feature_in(round.number, id) is not none or after.answer_count(id) == 0,
      )
    kept_features = checks.keeps_rule("a feature that has answers exists", features_exist)
    proved require kept_features

    // These two steps are for a start, when every saved answer counts as new.
    prove if checks.have_passed() {
      every key: AnswerKey {
        if answers.row(key) is not none and before.answers.row(key) is none {
          key.0 <= round.number and after.feature_in(key.0, key.1) is not none
        }
      }
    }

    prove if checks.have_passed() {
      every key: AnswerKey {
        if answers.row(key) is some(answer) and before.answers.row(key) is none {
          after.department_in(key.0, answer.department_id) is not none
        }
      }
    }

    proved require if before.is_valid() and checks.have_passed() { after.is_valid() }
  }
}
