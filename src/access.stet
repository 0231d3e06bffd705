// Who may see and do what. An export that takes `Staff` is for the platform team, and every other
// test of who the user is belongs in this file.
import server/backend { Staff, User }
import server/private_rows { Private }
import ./roles { Role }
import ./rows { Answer, Feature, Reply }
import ./state { State }

// Everyone who is signed in may read every feature. They come in the order that they were listed.
pub fn features(db: State, _user: User) -> List<(Text, Feature)> { db.features.all().to_list() }

// What the user said about a feature, if anything.
pub fn own_reply(db: State, user: User, feature_id: Str) -> Reply? {
  claim if result is not none {
    db.answers.row((feature_id, user.id))?.reply.owner == user.id
  }

  claim every reply: Reply {
    (result == reply) == (db.answers.row((feature_id, user.id))?.reply == Private(user.id, reply))
  }

  answer = try db.answers.get((feature_id, user.id))
  copy answer.reply.read(private_rows.read_as(user.id))
}

// ## Results

// Shows that the caller is a platform lead. Only this module can make one, and only from a Staff,
// which the server makes for whoever sent the request. So no export can claim a rank for itself.
pub check Lead {}

pub fn lead(caller: Staff) -> Lead {
  claim succeeds == (caller.role >= Role.lead.rank())

  roles.check_is_lead(caller.role)
  Lead {}
}

// An answer without its author.
pub data Ballot { department_id: Text, revision: Int, reply: Reply }

// Every saved answer about a feature, whoever gave it and whichever wording they read.
pub spec fn saved_ballots(db: State, feature_id: Str) -> [Ballot] {
  db.answers.entries().filter(row => row.0.0 == feature_id).map(row => unseal(row.1))
}

pub fn ballots(db: State, _lead: Lead, feature_id: Str) -> List<Ballot> {
  claim result == saved_ballots(db, feature_id)

  found = db.answers.all().under(feature_id).to_list()
  spec wanted = db.answers.entries().filter(row => row.0.0 == feature_id)
  prove every row in found { row.0.0 == feature_id and db.answers.row(row.0) == row.1 }
  prove every row in found { db.answers.entries().has(row) }
  prove every row in found { wanted.has(row) }
  prove every row in wanted { found.has(row) }
  prove found.strictly_sorted((a, b) => a.0 < b.0)
  prove wanted.strictly_sorted((a, b) => a.0 < b.0)
  proof same_members_sorted(found, wanted, (a, b) => a.0 < b.0)
  found.map(row => unseal(row.1))
}

fn unseal(answer: Answer) -> Ballot {
  // A ballot is the answer as it was saved, less its author.
  claim result.department_id == answer.department_id and result.revision == answer.revision
  claim Private(answer.reply.owner, result.reply) == answer.reply

  Ballot {
    department_id: answer.department_id,
    revision: answer.revision,
    reply: answer.reply.read(private_rows.read_as(answer.reply.owner))
      else panic("it's read as its owner"),
  }
}
