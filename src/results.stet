// What the platform lead sees. Everything here is worked out afresh from the saved answers.
import server/backend { Staff }
import ../share/breakdown { DepartmentTally, Vote }
import ../share/readings { Reading }
import ../share/tally { Tally }
import ./access { Ballot, Lead }
import ./departments { Department }
import ./features { Prompt }
import ./rows { Feature }
import ./state { State }

// What a lead's decision rests on. `dependents` has the ids of the departments that can't live
// without the feature.
pub data Standing { prompt: Prompt, dependents: List<Text> }

// `outdated` counts the answers that were given before the feature was last reworded.
pub data FeatureResult {
  prompt: Prompt,
  overall: Tally,
  departments: List<DepartmentTally>,
  outdated: Int,
  standing: Standing,
}

// `headcount` is how many have chosen a department, and `respondents` have answered at least once.
pub data Report {
  features: List<FeatureResult>,
  departments: List<Department>,
  headcount: Int,
  respondents: Int,
}

pub data Comment { department: Text, reading: Reading?, text: Text }

export query report(staff: Staff, db: State) -> Report {
  lead = access.lead(staff)
  all_departments = departments.all(db)
  Report {
    features: db.features.all().map(row => {
      summarize(row.key(), row.value(), all_departments, access.ballots(db, lead, row.key()))
    }),
    departments: all_departments,
    headcount: db.placements.size(),
    respondents: Set.of(db.answers.all().keys().map(((_, author_id)) => copy author_id)).size,
  }
}

pub fn standing(db: State, lead: Lead, id: Str) -> Standing {
  summarize(id, features.find(db, id), departments.all(db), access.ballots(db, lead, id)).standing
}

export query of_feature(staff: Staff, db: State, id: Text) -> FeatureResult {
  ballots = access.ballots(db, access.lead(staff), id)
  summarize(id, features.find(db, id), departments.all(db), ballots)
}

export query comments(staff: Staff, db: State, id: Text) -> List<Comment> {
  ballots = access.ballots(db, access.lead(staff), id)
  var found = ballots.filter(ballot => not ballot.reply.comment.is_blank()).map(ballot => Comment {
    department: departments.find(db, ballot.department_id),
    reading: ballot.reply.pair.reading(),
    text: ballot.reply.comment,
  })

  // Ballots come in the order that their authors joined, which would tell a lead who wrote what.
  found.sort_by(
    it => (
      it.department[..],
      it.reading.map(reading => Int(reading)) else Reading.all.size,
      it.text[..],
    )
  )
  found
}

fn summarize(
  id: Str,
  feature: Feature,
  all_departments: [Department],
  ballots: [Ballot],
) -> FeatureResult {
  // No answer is lost or counted twice, and every department is reported.
  claim result.overall.counted() + result.overall.set_aside == ballots.size
  claim result.departments.map(it => it.id) == all_departments.map(it => it.id)
  claim every department in result.departments {
    every reading: Reading {
      department.tally.count(reading) == ballots.count(
        it => it.department_id == department.id and it.reply.pair.reading() == reading
      )
    }
  }

  claim every department in result.departments {
    department.tally.set_aside
      == ballots.count(it => it.department_id == department.id and it.reply.pair.reading() is none)
  }

  claim result.standing.dependents
    == result.departments.filter(it => it.tally.cannot_live_without()).map(it => it.id)

  votes =
    ballots.map(ballot => Vote { department_id: ballot.department_id, pair: ballot.reply.pair })
  prompt = Prompt(id, feature)
  tallies =
    all_departments.map(department => DepartmentTally(department.id, department.name, votes))
  FeatureResult {
    prompt,
    overall: Tally.of(votes.map(vote => vote.pair)),
    departments: tallies,
    outdated: ballots.count(ballot => ballot.revision != feature.revision),
    standing: Standing { prompt, dependents: breakdown.dependents(tallies).map(it => it.id) },
  }
}
