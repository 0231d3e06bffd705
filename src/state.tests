// These tests break each rule on purpose. The mutations never do, so nothing else would notice if a
// rule were weakened or removed.
import server/private_rows { Private }
import ../share/readings { Pair }
import ./rows { Decision, Reply, Turnout, Wording }

fn feature_named(name: Str) -> Feature { Feature { wording: Wording { name, kind: :existing } } }

fn decided(name: Str) -> Feature {
  Feature {
    ..feature_named(name),
    decision: Decision { choice: :provide, note: "", decided_at: Moment.epoch() },
  }
}

fn answer_by(owner: Str, department_id: Str = "web") -> Answer {
  reply = Reply { pair: Pair { with_it: :pleased, without_it: :unhappy } }
  Answer { department_id, revision: 1, reply: Private(owner, reply) }
}

// Ann is in Web. Bo has answered about both features, for Mobile, and nobody is in that any more.
// Di's department doesn't exist, which no change could bring about.
fn sample_state() -> State {
  var sample = State {}
  sample.features.insert("cache", feature_named("Cache"))
  sample.features.insert("docs", decided("Docs"))
  for id in ["web", "data", "mobile"] { sample.departments.insert(id, id) }
  sample.placements.insert("ann", "web")
  sample.placements.insert("di", "lost")
  for id in ["cache", "docs"] {
    sample.answers.insert((1, id, "bo"), answer_by("bo", "mobile"))
  }

  sample
}

// Returns the name of the rule that stops `user_id` from making this edit to the sample, if any.
fn broken_rule(user_id: Str, role: Role, make_edit: fn(edit State)) -> Text? {
  broken_from(sample_state(), user_id, role, make_edit)
}

fn broken_from(before: State, user_id: Str, role: Role, make_edit: fn(edit State)) -> Text? {
  var after = copy before, tx = saved_state.fake_tx(user_id, Moment.epoch(), role.rank())
  after.count_edit(user_id)  // as a save or a withdrawal would
  make_edit(edit after)
  saved_state.run_rules(before, after, edit tx)
  tx.broken_rule.map(rule => "{rule.text()}")
}

test "only the platform team can set someone else's name" {
  expect broken_rule("ann", :engineer, db => db.names.put("ann", "Ann")) is none
  expect broken_rule("pat", :team, db => db.names.put("ann", "Ann")) is none
  expect broken_rule("bo", :engineer, db => db.names.put("ann", "Ann"))
    == "only the platform team can set someone else's name"
}

test "only the platform team changes the features and departments" {
  rule = "only the platform team changes the features and departments"
  id = each("cache", "data", "new")
  queue = Feature { ..feature_named("Queue"), revision: 2 }
  expect broken_rule("pat", :team, db => db.features.put(id, queue)) is none
  expect broken_rule("pat", :team, db => db.departments.put(id, "Games")) is none
  expect broken_rule("ann", :engineer, db => db.features.put(id, queue)) == rule
  expect broken_rule("ann", :engineer, db => db.departments.put(id, "Games")) == rule
}

test "no feature or department is given another's name" {
  rule = "no feature or department is given another's name"
  docs = Feature { ..feature_named(each("Docs", "do\u{ad}cs")), revision: 2 }
  expect broken_rule("pat", :team, db => db.features.put(each("cache", "new"), docs)) == rule
  name = each("web", "W\u{200b}eb")
  expect broken_rule("pat", :team, db => db.departments.put(each("data", "new"), name)) == rule
  expect broken_rule("pat", :team, db => db.departments.put("web", name)) is none
}

test "everyone chooses their own department" {
  expect broken_rule("ann", :engineer, db => db.placements.put("ann", "data")) is none
  expect broken_rule("lee", :lead, db => db.placements.put("ann", "data"))
    == "everyone chooses their own department"
}

test "a department that's in use exists" {
  rule = "a department that's in use exists"
  expect broken_rule("pat", :team, db => db.departments.remove("data")) is none
  expect broken_rule("pat", :team, db => db.departments.remove("web")) == rule
  expect broken_rule("ann", :engineer, db => db.placements.put("ann", "nowhere")) == rule
  expect broken_rule("pat", :team, db => db.departments.remove("mobile")) == rule
  expect broken_rule(
    "di",
    :engineer,
    db => db.answers.put((1, "cache", "di"), answer_by("di", "lost")),
  ) == rule
}

test "only I can give, change or withdraw my answer" {
  rule = "only I can give, change or withdraw my answer"
  expect broken_rule("ann", :engineer, db => db.answers.put((1, "cache", "ann"), answer_by("ann")))
    is none
  expect broken_rule("bo", :engineer, db => db.answers.remove((1, "cache", "bo"))) is none

  role = each(Role.engineer, Role.lead)
  expect broken_rule("ann", role, db => db.answers.remove((1, "cache", "bo"))) == rule
  expect broken_rule("ann", role, db => db.answers.put((1, "cache", "ann"), answer_by("bo")))
    == rule
  theirs = answer_by(each("ann", "bo"))
  expect broken_rule("ann", role, db => db.answers.put((1, "cache", each("bo", "cy")), theirs))
    == rule
}

test "an answer is saved in its author's department" {
  (author, department_id) = each(("ann", "data"), ("bo", "web"))  // Bo hasn't got one.
  answer = answer_by(author, department_id)
  expect broken_rule(author, :engineer, db => db.answers.put((1, "cache", author), answer))
    == "an answer is saved in its author's department"
}

// Bo moves to Web, and leaves this as his answer about the open feature.
fn broken_by_move(answer: Answer?) -> Text? {
  broken_rule("bo", :engineer, db => {
    db.placements.put("bo", "web")
    db.answers.remove((1, "cache", "bo"))
    if answer is some(kept) { db.answers.put((1, "cache", "bo"), kept) }
  })
}

test "my open answers move with me, just as they are" {
  rule = "my open answers move with me, just as they are"
  moved = answer_by("bo", "web")
  expect broken_by_move(moved) is none
  expect broken_by_move(answer_by("bo", "mobile")) == rule
  expect broken_by_move(none) == rule
  expect broken_by_move(Answer { ..moved, revision: 2 }) == rule
  other_reply = Reply { pair: Pair { with_it: :unhappy, without_it: :pleased } }
  expect broken_by_move(Answer { ..moved, reply: Private("bo", other_reply) }) == rule
}

test "a feature that has answers exists" {
  rule = "a feature that has answers exists"
  expect broken_rule("lee", :lead, db => db.features.remove("cache")) == rule
  expect broken_rule("ann", :engineer, db => db.answers.put((1, "pony", "ann"), answer_by("ann")))
    == rule
}

test "only a lead decides or reopens a feature" {
  (id, feature) = each(("cache", decided("Cache")), ("docs", feature_named("Docs")))
  expect broken_rule("lee", :lead, db => db.features.put(id, feature)) is none
  expect broken_rule("pat", :team, db => db.features.put(id, feature))
    == "only a lead decides or reopens a feature"
}

test "a decided feature keeps its answers" {
  rule = "a decided feature keeps its answers"
  expect broken_rule("bo", :engineer, db => db.answers.remove((1, "docs", "bo"))) == rule
  author = each("ann", "bo")
  expect broken_rule(
    author,
    :engineer,
    db => db.answers.put((1, "docs", author), answer_by(author)),
  ) == rule
}

test "all that can happen to a decided feature is reopening" {
  rule = "all that can happen to a decided feature is reopening"
  expect broken_rule("lee", :lead, db => db.features.put("docs", feature_named("Docs"))) is none

  published = decided("Docs").decision else panic("it's decided")
  replacement = each(
    Decision { ..published, choice: :forgo },
    Decision { ..published, note: "On second thoughts" },
    Decision { ..published, decided_at: Moment.epoch() + 1s },
  )
  replaced = Feature { ..decided("Docs"), decision: replacement }
  expect broken_rule("lee", :lead, db => db.features.put("docs", replaced)) == rule

  // Not even a reopening can reword it.
  reworded = Feature { ..each(decided("Manuals"), feature_named("Manuals")), revision: 2 }
  expect broken_rule("lee", :lead, db => db.features.put("docs", reworded)) == rule
  expect broken_rule("lee", :lead, db => db.features.remove("docs")) == rule
}

test "each rewording is a new revision" {
  rule = "each rewording is a new revision"
  reworded = Feature { ..feature_named("Queue"), revision: 2 }
  expect broken_rule("pat", :team, db => db.features.put("cache", reworded)) is none
  expect broken_rule("pat", :team, db => db.features.put("cache", feature_named("Queue"))) == rule
  not_reworded = Feature { ..feature_named("Cache"), revision: 2 }
  expect broken_rule("pat", :team, db => db.features.put("cache", not_reworded)) == rule
}

test "only a lead renames or starts a round" {
  expect broken_rule("lee", :lead, db => { db.round.name = "Spring" }) is none
  expect broken_rule("pat", :team, db => { db.round.name = "Spring" })
    == "only a lead renames or starts a round"
}

test "only the current round's answers change" {
  expect broken_rule("ann", :engineer, db => db.answers.put((2, "cache", "ann"), answer_by("ann")))
    == "only the current round's answers change"
}

fn start_autumn(edit db: State) {
  db.closed_rounds.put(1, ClosedRound {
    name: db.round.name,
    features: db.features.all().to_map(),
    departments: Map.of(
      ["mobile"],
      id => (Text(id), Turnout { id, name: id, answered: 0, headcount: 0 }),
    ),
  })

  db.round = CurrentRound { number: 2, name: "Autumn" }
}

// The same as broken_rule, once the sample's round has closed.
fn broken_in_autumn(user_id: Str, role: Role, make_edit: fn(edit State)) -> Text? {
  var before = sample_state()
  start_autumn(edit before)
  broken_from(before, user_id, role, make_edit)
}

test "not even its author can change an answer in a closed round" {
  rule = "only the current round's answers change"
  expect broken_in_autumn("bo", :engineer, db => db.answers.remove((1, "cache", "bo"))) == rule
  anns = answer_by("ann")
  expect broken_in_autumn("ann", :engineer, db => db.answers.put((1, "cache", "ann"), anns)) == rule
  expect broken_in_autumn("ann", :engineer, db => db.answers.put((2, "cache", "ann"), anns)) is none
}

test "a round closes as the next starts, and for good" {
  rule = "a round closes as the next starts, and for good"
  expect broken_rule("lee", :lead, db => start_autumn(edit db)) is none
  expect broken_rule("lee", :lead, db => { db.round.number = 2 }) == rule
  number = each(1, 3)
  expect broken_rule("lee", :lead, db => {
    start_autumn(edit db)
    db.round.number = number
  }) == rule

  expect broken_in_autumn("lee", :lead, db => { db.round.number = 1 }) == rule
  expect broken_in_autumn("lee", :lead, db => db.closed_rounds.remove(1)) == rule
  expect broken_in_autumn("lee", :lead, db => {
    _ = db.closed_rounds.update(1, round => { round.name = "Summer" })
  }) == rule
}

test "no round is given another's name" {
  expect broken_in_autumn("lee", :lead, db => { db.round.name = "round  1" })
    == "no round is given another's name"
}

test "a decision is made in the current round" {
  expect broken_in_autumn("lee", :lead, db => db.features.put("cache", decided("Cache")))
    == "a decision is made in the current round"
}

test "a closed round's answers keep no feature or department from being deleted" {
  expect broken_in_autumn("pat", :team, db => db.features.remove("cache")) is none
  expect broken_in_autumn("pat", :team, db => db.departments.remove("mobile")) is none
}

test "people are left out as a round starts, until the team says otherwise" {
  rule = "people are left out as a round starts, until the team says otherwise"
  expect broken_rule("lee", :lead, db => db.left_out.put("ann", ())) == rule

  var before = sample_state()
  before.left_out.put("ann", ())
  expect broken_from(before, "pat", :team, db => db.left_out.remove("ann")) is none
  expect broken_from(before, "bo", :engineer, db => db.left_out.remove("ann")) == rule
}

test "my count of edits rises with each, and never falls" {
  rule = "my count of edits rises with each, and never falls"
  var before = sample_state()
  before.placements.put("bo", "mobile")
  before.answer_edits.put("bo", 5)
  expect broken_from(before, "bo", :engineer, db => db.answer_edits.put("bo", 4)) == rule
  expect broken_from(before, "bo", :engineer, db => db.answer_edits.remove("bo")) == rule
  expect broken_from(before, "lee", :lead, db => db.count_edit("bo")) == rule

  // Bo withdraws, changes or gives an answer, and his count stays as it was.
  before.features.put("queue", feature_named("Queue"))
  other_reply = Reply { pair: Pair { with_it: :unhappy, without_it: :pleased } }
  other = Answer { ..answer_by("bo", "mobile"), reply: Private("bo", other_reply) }
  (id, is_withdrawn) = each(("cache", true), ("cache", false), ("queue", false))
  expect broken_from(before, "bo", :engineer, db => {
    if is_withdrawn {
      db.answers.remove((1, id, "bo"))
    } else {
      db.answers.put((1, id, "bo"), other)
    }

    db.answer_edits.put("bo", 5)
  }) == rule
}
