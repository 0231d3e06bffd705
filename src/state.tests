// These tests break each rule on purpose. The mutations never do, so nothing else would notice if a
// rule were weakened or removed.
import ./rows { Wording }

fn feature_named(name: Str) -> Feature { Feature { wording: Wording { name, kind: :existing } } }

fn sample_state() -> State {
  var sample = State {}
  sample.features.insert("cache", feature_named("Cache"))
  for id in ["web", "data"] { sample.departments.insert(id, id) }
  sample.placements.insert("ann", "web")
  sample
}

// Returns the name of the rule that stops `user_id` from making this edit to the sample, if any.
fn broken_rule(user_id: Str, role: Role, make_edit: fn(edit State)) -> Text? {
  before = sample_state()
  var after = copy before, tx = saved_state.fake_tx(user_id, Moment.epoch(), role.rank())
  make_edit(edit after)
  saved_state.run_rules(before, after, edit tx)
  tx.broken_rule.map(rule => "{rule.text()}")
}

test "only the platform team can set someone else's name" {
  expect broken_rule("ann", :engineer, db => db.names.put("ann", "Ann")) is none
  expect broken_rule("pat", :team, db => db.names.put("ann", "Ann")) is none
  expect broken_rule("bo", :engineer, db => db.names.put("ann", "Ann"))
    == "only the platform team can set someone else's name"
}

test "only the platform team changes the features and departments" {
  rule = "only the platform team changes the features and departments"
  id = each("cache", "data", "new")
  expect broken_rule("pat", :team, db => db.features.put(id, feature_named("Queue"))) is none
  expect broken_rule("pat", :team, db => db.departments.put(id, "Mobile")) is none
  expect broken_rule("ann", :engineer, db => db.features.put(id, feature_named("Queue"))) == rule
  expect broken_rule("ann", :engineer, db => db.departments.put(id, "Mobile")) == rule
}

test "everyone chooses their own department" {
  expect broken_rule("ann", :engineer, db => db.placements.put("ann", "data")) is none
  expect broken_rule("lee", :lead, db => db.placements.put("ann", "data"))
    == "everyone chooses their own department"
}

test "a department that's in use exists" {
  rule = "a department that's in use exists"
  expect broken_rule("pat", :team, db => db.departments.remove("data")) is none
  expect broken_rule("pat", :team, db => db.departments.remove("web")) == rule
  expect broken_rule("ann", :engineer, db => db.placements.put("ann", "nowhere")) == rule
}
