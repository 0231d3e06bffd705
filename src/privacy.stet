// Proves that only a lead can tell what someone else's answer says. Each function changes what one
// answer says, and compares an export's replies before and after, including its refusals. Nothing
// calls this code. Add each new export that reads the answers.
import calls { Edit, Seen }
import server/backend { Staff, Tx, User }
import server/private_rows { Private }
import ./answers { SavedReply, Withdrawal }
import ./decisions
import ./departments { Department }
import ./features { Prompt }
import ./results { Standing }
import ./roles { Role }
import ./rounds { RoundName }
import ./rows { Answer, AnswerKey, Choice, Remark, Reply }
import ./state { State }

// Something else that the answer with this key might have said.
pub data Secret { key: AnswerKey, reply: Reply }

fn Secret.author_id(self) -> Str { @key.2 }

fn with_secret(db: State, secret: Secret) -> State {
  var other = copy db
  if db.answers.get(secret.key) is some(answer) {
    other.answers.put(secret.key, Answer {
      ..answer,
      reply: Private(answer.reply.owner, secret.reply),
    })
  }

  other
}

type Outcome<T, E> = replied(T) | refused(E)

fn outcome<T, E>(call: fn() -> T fails E) -> Outcome<T, E> {
  :replied(call() catch refusal { return :refused(refusal) })
}

fn hides<T, E>(db: State, secret: Secret, query: fn(State) -> T fails E) -> ProofOnly<Bool> {
  other = with_secret(db, secret)
  (first, second) = (outcome(() => query(db)), outcome(() => query(other)))
  proof_only(identical(first, second))
}

fn write_hides<T, E>(
  db: State,
  tx: Tx,
  secret: Secret,
  mutation: fn(edit State, edit Tx) -> T fails E,
) -> ProofOnly<Bool> {
  var one = copy db, other = with_secret(db, secret), one_tx = copy tx, other_tx = copy tx

  // allow(lost-edit): only the reply is compared.
  first = outcome(() => mutation(edit one, edit one_tx))

  // allow(lost-edit): only the reply is compared.
  second = outcome(() => mutation(edit other, edit other_tx))
  proof_only(identical(first, second))
}

pub fn questions_hide(db: State, secret: Secret, user: User) -> ProofOnly<Bool> fails nothing {
  claim result

  if user.id == secret.author_id() { return proof_only(true) }
  hides(db, secret, it => answers.questions(user, it))
}

pub fn decided_questions_hide(db: State, secret: Secret, user: User) -> ProofOnly<Bool>
    fails nothing {
  claim result

  if user.id == secret.author_id() { return proof_only(true) }
  hides(db, secret, it => answers.decided(user, it))
}

pub fn question_hides(db: State, secret: Secret, user: User, id: Text) -> ProofOnly<Bool>
    fails nothing {
  claim result

  if user.id == secret.author_id() { return proof_only(true) }
  hides(db, secret, it => answers.question(user, it, id))
}

pub fn quotes_hide(db: State, secret: Secret, user: User, id: Text) -> ProofOnly<Bool>
    fails nothing {
  claim result

  if user.id == secret.author_id() { return proof_only(true) }
  hides(db, secret, it => answers.earlier(user, it, id))
}

pub fn departments_hide(db: State, secret: Secret, user: User) -> ProofOnly<Bool> fails nothing {
  claim result

  listed = hides(db, secret, it => departments.list(user, it))
  own = hides(db, secret, it => departments.mine(user, it))
  proof_only(listed and own)
}

pub fn headcounts_hide(db: State, secret: Secret, staff: Staff) -> ProofOnly<Bool> fails nothing {
  claim result

  hides(db, secret, it => departments.managed(staff, it))
}

pub fn rounds_hide(db: State, secret: Secret, user: User, staff: Staff) -> ProofOnly<Bool>
    fails nothing {
  claim result

  current = hides(db, secret, it => rounds.current(user, it))
  listed = hides(db, secret, it => rounds.list(staff, it))
  proof_only(current and listed)
}

pub fn features_hide(db: State, secret: Secret, staff: Staff) -> ProofOnly<Bool> fails nothing {
  claim result

  hides(db, secret, it => features.managed(staff, it))
}

pub fn results_hide(
  db: State,
  secret: Secret,
  staff: Staff,
  id: Text,
  round: Int?,
) -> ProofOnly<Bool> fails nothing {
  claim result

  if staff.role >= Role.lead.rank() { return proof_only(true) }
  report = hides(db, secret, it => results.report(staff, it, round))
  one = hides(db, secret, it => results.of_feature(staff, it, id, round))
  comments = hides(db, secret, it => results.comments(staff, it, id, round))
  earlier = hides(db, secret, it => results.earlier(staff, it, id, round))
  proof_only(report and one and comments and earlier)
}

pub fn answering_hides(
  db: State,
  tx: Tx,
  secret: Secret,
  user: User,
  round: Int,
  seen: Seen<Prompt>,
  change: Edit<Reply?>,
  saved: Seen<SavedReply>,
) -> ProofOnly<Bool> fails nothing {
  claim result

  if user.id == secret.author_id() { return proof_only(true) }
  saving = write_hides(
    db,
    tx,
    secret,
    (it, its_tx) => answers.save(user, edit it, edit its_tx, round, seen, change),
  )
  withdrawing =
    write_hides(db, tx, secret, (it, its_tx) => answers.withdraw(user, edit it, edit its_tx, saved))
  proof_only(saving and withdrawing)
}

pub fn withdrawable_hides(db: State, secret: Secret, user: User) -> ProofOnly<Bool> fails nothing {
  claim result

  first = outcome(() => answers.withdrawable(user, db))
  second = outcome(() => answers.withdrawable(user, with_secret(db, secret)))
  if (first, second) is (:replied(one), :replied(other)) {
    proof answers.up_to_date_is_unique(db, user.id, one, other)
  }

  proof_only(identical(first, second))
}

pub fn withdrawing_all_hides(
  db: State,
  tx: Tx,
  secret: Secret,
  seen: Seen<Withdrawal>,
) -> ProofOnly<Bool> fails nothing {
  claim result

  write_hides(db, tx, secret, (it, its_tx) => answers.withdraw_all(edit it, edit its_tx, seen))
}

pub fn moving_hides(db: State, tx: Tx, secret: Secret, id: Text) -> ProofOnly<Bool> fails nothing {
  claim result

  write_hides(db, tx, secret, (it, its_tx) => departments.choose(edit it, edit its_tx, id))
}

pub fn deleting_hides(
  db: State,
  tx: Tx,
  secret: Secret,
  staff: Staff,
  feature: Seen<Prompt>,
  department: Seen<Department>,
) -> ProofOnly<Bool> fails nothing {
  claim result

  of_feature = write_hides(db, tx, secret, (it, _) => features.delete(staff, edit it, feature))
  of_department =
    write_hides(db, tx, secret, (it, _) => departments.delete(staff, edit it, department))
  proof_only(of_feature and of_department)
}

pub fn starting_hides(
  db: State,
  tx: Tx,
  secret: Secret,
  staff: Staff,
  closing: Int,
  name: RoundName,
) -> ProofOnly<Bool> fails nothing {
  claim result

  write_hides(
    db,
    tx,
    secret,
    (it, its_tx) => rounds.start(staff, edit it, edit its_tx, closing, name),
  )
}

// Otherwise the team could find out who needs a feature, by guessing until a refusal changed.
pub fn deciding_hides(
  db: State,
  tx: Tx,
  secret: Secret,
  staff: Staff,
  seen: Seen<Standing>,
  choice: Choice,
  note: Remark,
) -> ProofOnly<Bool> fails nothing {
  claim result

  if staff.role >= Role.lead.rank() { return proof_only(true) }
  write_hides(
    db,
    tx,
    secret,
    (it, its_tx) => decisions.decide(staff, edit it, edit its_tx, seen, choice, note),
  )
}
