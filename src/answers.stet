// Someone's own answers. No export here takes a person's id, so none can reach anyone else's.
import calls { Edit, Seen }
import server/backend { Tx, User }
import server/private_rows { Private }
import ../share/readings { Pair }
import ./access
import ./departments
import ./features { Prompt }
import ./rounds { Round }
import ./rows { Answer, AnswerKey, Feature }
import ./state { State }

pub type Reply = rows.Reply

// A feature, and what the user said about it in `round`, which is the current one unless an earlier
// one decided it. `counted_in` names the department that their answer counts in, if that isn't
// their own.
pub data Question {
  prompt: Prompt,
  round: Round,
  reply: Reply?,
  is_reworded: Bool,
  counted_in: Text?,
}

// What the user said in an earlier round, and whether the feature has been reworded since.
pub data EarlierAnswer { round: Round, pair: Pair, is_reworded: Bool }

// A reply as the user saw it when they chose to withdraw it.
pub data SavedReply { round: Int, feature_id: Text, reply: Reply }

// The open features, in the order that they were listed.
export query questions(user: User, db: State) -> List<Question> {
  claim if succeeds {
    every shown in result { says_where_it_counts(db, user, shown) }
  }

  all(db, user).filter(question => question.prompt.decision is none)
}

// The features that have been decided, with the latest decision first.
export query decided(user: User, db: State) -> List<Question> {
  claim if succeeds {
    every shown in result { says_where_it_counts(db, user, shown) }
  }

  latest_decided_first(all(db, user))
}

fn latest_decided_first(asked: [Question]) -> List<Question> {
  claim every shown in result { asked.has(shown) }

  closed = asked.filter(question => question.prompt.decision is not none)
  closed.sorted_by(question => question.prompt.decision?.decided_at else Moment.epoch()).reversed()
}

export query question(user: User, db: State, feature_id: Text) -> Question {
  claim if succeeds { says_where_it_counts(db, user, result) }

  describe(db, user, feature_id, features.find(db, feature_id))
}

// The user's latest answer from an earlier round, for the form to quote.
export query earlier(user: User, db: State, feature_id: Text) -> EarlierAnswer? {
  claim if db.is_valid() { succeeds == db.features.has(feature_id) }
  claim if succeeds and result is some(quoted) {
    quoted.round.number < db.round.number
      and access.own_reply(db, user, quoted.round.number, feature_id)?.pair == quoted.pair
      and quoted.is_reworded
        == (db.answers.row((quoted.round.number, feature_id, user.id))?.revision
          != db.features.row(feature_id)?.revision)
  }

  claim if succeeds {
    every round in (result?.round.number else 0) + 1..db.round.number {
      db.answers.row((round, feature_id, user.id)) is none
    }
  }

  feature = features.find(db, feature_id)
  round = try last_answered_in(db, user, feature_id)
  reply = access.own_reply(db, user, round, feature_id) else panic("an answer is its author's")
  EarlierAnswer {
    round: rounds.find(db, round),
    pair: reply.pair,
    is_reworded: is_reworded(db, user, round, feature_id, feature),
  }
}

// The latest closed round in which the user answered about a feature.
fn last_answered_in(db: State, user: User, feature_id: Str) -> Int? {
  claim if result is some(found) {
    1 <= found < db.round.number and db.answers.row((found, feature_id, user.id)) is not none
  }

  claim every round in (result else 0) + 1..db.round.number {
    db.answers.row((round, feature_id, user.id)) is none
  }

  for round in reverse 1..db.round.number {
    if db.answers.has((round, feature_id, user.id)) { return round }
  }

  none
}

// The user is told which department their answer counts in, just when that isn't their own. It's
// their answer from the round that decided the feature, if one has.
spec fn says_where_it_counts(db: State, user: User, shown: Question) -> Bool {
  round = shown.prompt.decision?.round else db.round.number
  if shown.round.number != round { return false }
  answer = db.answers.row((round, shown.prompt.id, user.id)) else return shown.counted_in is none
  if db.placements.row(user.id) == answer.department_id { return shown.counted_in is none }
  shown.counted_in is some(name) and db.department_in(round, answer.department_id) == name
}

fn all(db: State, user: User) -> List<Question> {
  access.features(db, user).map(((id, feature)) => describe(db, user, id, feature))
}

fn describe(db: State, user: User, id: Str, feature: Feature) -> Question {
  round = feature.last_round(db.round.number)
  Question {
    prompt: Prompt(id, feature),
    round: rounds.find(db, round),
    reply: access.own_reply(db, user, round, id),
    is_reworded: is_reworded(db, user, round, id, feature),
    counted_in: other_department(db, user, round, id),
  }
}

fn is_reworded(db: State, user: User, round: Int, id: Str, feature: Feature) -> Bool {
  db.answers.get((round, id, user.id)) is some(answer) and answer.revision != feature.revision
}

// This compares ids, since two departments' names may look alike.
fn other_department(db: State, user: User, round: Int, feature_id: Str) -> Text? {
  answer = try db.answers.get((round, feature_id, user.id))
  if db.placements.get(user.id) == answer.department_id { return none }
  departments.name_in(db, round, answer.department_id)
}

// `seen` keeps anyone from answering words that they haven't read, and `change` keeps a late save
// from undoing one that they've made on another device.
export mutation save(
  user: User,
  edit db: State,
  edit tx: Tx,
  round: Int,
  seen: Seen<Prompt>,
  change: Edit<Reply?>,
) -> Reply? {
  spec key = (round, seen.value.id, old tx.user_id)
  spec sent = reply_sent(change, access.own_reply(old db, user, round, seen.value.id))

  // An up-to-date page is never refused, whichever pair it sends, and any other always is.
  claim succeeds == (sent is not none and may_answer(old db, round, old tx.user_id, seen.value))

  // What's saved is what was sent, and it's about the wording that its author read.
  claim if succeeds and sent is some(reply) {
    result == reply
      and db.answers.row(key)?.reply == Private(tx.user_id, reply)
      and db.answers.row(key)?.revision == db.features.row(key.1)?.revision
  }

  claim db.answers.differs_only_at((old db).answers, key)

  rounds.check_is_current(db, round)
  id = seen.value.id
  feature = features.find_open(db, id)
  seen.check_unchanged(
    Prompt(id, feature),
    message: "This feature has just been reworded. Read it again, and then save.",
  )

  department = departments.chosen_by(db, tx.user_id)
    else fail calls.invalid("Choose your department before you answer.")
  reply = change.over(access.own_reply(db, user, round, id))
    else fail calls.invalid("Answer both questions.")
  answer = Answer {
    department_id: department.id,
    revision: feature.revision,
    reply: Private(tx.user_id, reply),
  }

  db.answers.put((round, id, tx.user_id), answer)
  db.count_edit(tx.user_id)
  reply
}

// It's none if the form was blank, or began from an answer that has since changed.
fn reply_sent(change: Edit<Reply?>, saved: Reply?) -> Reply? {
  change.over(saved) catch _ { none }
}

// The round is current, the author has a department, and the feature is open and worded as they saw
// it.
spec fn may_answer(db: State, round: Int, author_id: Str, seen: Prompt) -> Bool {
  feature = db.features.row(seen.id) else return false
  department_id = db.placements.row(author_id) else return false
  round == db.round.number
    and db.departments.has(department_id)
    and feature.decision is none
    and seen == Prompt { id: seen.id, wording: feature.wording, decision: none }
}

export mutation withdraw(user: User, edit db: State, edit tx: Tx, seen: Seen<SavedReply>) {
  spec key = (seen.value.round, seen.value.feature_id, old tx.user_id)
  claim db.answers.differs_only_at((old db).answers, key)
  claim if key.0 != (old db).round.number { fails }
  claim if key.0 == (old db).round.number
      and access.own_reply(old db, user, key.0, key.1) == seen.value.reply
      and (old db).features.has(key.1)
      and not (old db).is_decided(key.1) {
    succeeds and db.answers.row(key) is none
  } else {
    identical(db.answers, (old db).answers)
  }

  SavedReply { round, feature_id, .. } = seen.value
  rounds.check_is_current(db, round)
  reply = access.own_reply(db, user, round, feature_id) else return
  _ = features.find_open(db, feature_id)
  seen.check_unchanged(SavedReply { round, feature_id, reply })
  db.answers.remove((round, feature_id, tx.user_id))
  db.count_edit(tx.user_id)
}

// ## Withdrawing them all

// The answers that someone is asked about, by their features. `edits` is their count of saves and
// withdrawals at that moment.
pub data Withdrawal { round: Int, feature_ids: List<Text>, edits: Int }

export query withdrawable(user: User, db: State) -> Withdrawal {
  claim succeeds and is_up_to_date(db, user.id, result)

  withdrawal_for(db, user.id)
}

// Answers on decided features stay as they were counted, and so do those in closed rounds.
fn withdrawal_for(db: State, user_id: Str) -> Withdrawal {
  claim succeeds and is_up_to_date(db, user_id, result)

  round = db.round.number
  feature_ids = db.features.all().keys().filter(id => {
    db.answers.has((round, id, user_id)) and not db.is_decided(id)
  })

  Withdrawal { round, feature_ids, edits: db.edits_by(user_id) }
}

// It lists each of the author's answers on the current round's open features once, and they've made
// no edit since.
pub spec fn is_up_to_date(db: State, author_id: Str, asked: Withdrawal) -> Bool {
  asked.round == db.round.number
    and asked.edits == (db.answer_edits.row(author_id) else 0)
    and asked.feature_ids.strictly_sorted((a, b) => a < b)
    and every id: Text {
      is_open = db.features.row(id) is some(feature) and feature.decision is none
      asked.feature_ids.has(id)
        == (is_open and db.answers.row((asked.round, id, author_id)) is not none)
    }
}

pub proof fn up_to_date_is_unique(db: State, author_id: Str, one: Withdrawal, other: Withdrawal) {
  require is_up_to_date(db, author_id, one)
  claim if is_up_to_date(db, author_id, other) { one == other }

  if is_up_to_date(db, author_id, other) {
    same_members_sorted(one.feature_ids, other.feature_ids, (a, b) => a < b)
  }
}

// Returns how many went.
export mutation withdraw_all(edit db: State, edit tx: Tx, seen: Seen<Withdrawal>) -> Int {
  claim succeeds == is_up_to_date(old db, old tx.user_id, seen.value)
  claim if succeeds { result == seen.value.feature_ids.size }

  // Those that the user agreed to go together or not at all, and no other answer is touched.
  claim every key: AnswerKey {
    is_agreed =
      key.0 == seen.value.round and seen.value.feature_ids.has(key.1) and key.2 == old tx.user_id
    db.answers.row(key) == if succeeds and is_agreed { none } else { (old db).answers.row(key) }
  }

  // They keep their name and their department.
  claim identical(db, State { ..old db, answers: db.answers, answer_edits: db.answer_edits })

  rounds.check_is_current(db, seen.value.round)
  current = withdrawal_for(db, tx.user_id)
  proof up_to_date_is_unique(db, tx.user_id, current, seen.value)
  change = if current.edits != seen.value.edits {
    "You've given, changed or withdrawn an answer"
  } else {
    "A feature that you answered has been decided or reopened"
  }

  seen.check_unchanged(current, message: "{change} since you were asked, so nothing was withdrawn.")
  for id in current.feature_ids { db.answers.remove((current.round, id, tx.user_id)) }
  db.count_edit(tx.user_id)
  current.feature_ids.size
}
