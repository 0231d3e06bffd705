// Who may see and do what. An export that takes `Staff` is for the platform team, and every other
// test of who the user is belongs in this file.
import server/backend { Staff, User }
import server/private_rows { Private }
import ./roles { Role }
import ./rows { Answer, AnswerKey, Feature, Reply }
import ./state { State }

// Everyone who is signed in may read every feature. They come in the order that they were listed.
pub fn features(db: State, _user: User) -> List<(Text, Feature)> { db.features.all().to_list() }

// What the user said about a feature in that round, if anything.
pub fn own_reply(db: State, user: User, round: Int, feature_id: Str) -> Reply? {
  claim if result is not none {
    db.answers.row((round, feature_id, user.id))?.reply.owner == user.id
  }

  claim every reply: Reply {
    (result == reply)
      == (db.answers.row((round, feature_id, user.id))?.reply == Private(user.id, reply))
  }

  answer = try db.answers.get((round, feature_id, user.id))
  copy answer.reply.read(private_rows.read_as(user.id))
}

// ## Results

// Shows that the caller is a platform lead. Only this module can make one, and only from a Staff,
// which the server makes for whoever sent the request. So no export can claim a rank for itself.
pub check Lead {}

pub fn lead(caller: Staff) -> Lead {
  claim succeeds == (caller.role >= Role.lead.rank())

  roles.check_is_lead(caller.role)
  Lead {}
}

// An answer without its author.
pub data Ballot { department_id: Text, revision: Int, reply: Reply }

// A round's answers about a feature, whoever gave them and whichever wording they read.
pub spec fn saved_ballots(db: State, round: Int, feature_id: Str) -> [Ballot] {
  db.answers.entries()
    .filter(row => row.0.0 == round and row.0.1 == feature_id)
    .map(row => unseal(row.1))
}

pub fn ballots(db: State, _lead: Lead, round: Int, feature_id: Str) -> List<Ballot> {
  claim result == saved_ballots(db, round, feature_id)

  // Only the proof keeps the keys, since copying them would make a report much slower.
  var found = List<Ballot>()
  spec var walked: [(AnswerKey, Answer)] = []
  for row in db.answers.all().under((round, feature_id)) {
    invariant identical(found, walked.map(it => unseal(it.1)))
    invariant every it in walked {
      it.0.0 == round and it.0.1 == feature_id and identical(db.answers.row(it.0), some(it.1))
    }

    invariant walked.strictly_sorted((a, b) => a.0 < b.0)
    invariant every it in walked {
      every key: AnswerKey { not _rest.rows_left().has(key) or it.0 < key }
    }

    invariant every key: AnswerKey {
      if key.0 == round and key.1 == feature_id and db.answers.row(key) is some(answer) {
        _rest.rows_left().has(key) or walked.has((key, answer))
      }
    }

    found.push(unseal(row.value()))
    spec walked = walked + [(row.key(), row.value())]
  }

  // The walk and the table's entries have the same rows, and both are in the order of their keys.
  spec wanted = db.answers.entries().filter(row => row.0.0 == round and row.0.1 == feature_id)
  prove every row in walked { db.answers.entries().has(row) }
  prove every row in walked { wanted.has(row) }
  prove every row in wanted { walked.has(row) }
  prove wanted.strictly_sorted((a, b) => a.0 < b.0)
  proof same_members_sorted(walked, wanted, (a, b) => a.0 < b.0)
  found
}

fn unseal(answer: Answer) -> Ballot {
  // A ballot is the answer as it was saved, less its author.
  claim result.department_id == answer.department_id and result.revision == answer.revision
  claim Private(answer.reply.owner, result.reply) == answer.reply

  Ballot {
    department_id: answer.department_id,
    revision: answer.revision,
    reply: answer.reply.read(private_rows.read_as(answer.reply.owner))
      else panic("it's read as its owner"),
  }
}
