// What the platform lead sees. Everything here is worked out afresh from the saved answers.
import server/backend { Staff }
import ../share/breakdown { DepartmentTally, Vote }
import ../share/readings { Reading }
import ../share/tally { Tally }
import ./access { Ballot, Lead }
import ./departments { Department, Turnout }
import ./features { Prompt }
import ./figures
import ./roles { Role }
import ./rows { Feature }
import ./state { State }

// What a lead's decision rests on. `dependents` has the ids of the departments that can't live
// without the feature.
pub data Standing { round: Int, prompt: Prompt, dependents: Set<Text> }

// `outdated` counts the answers that were given before the feature was last reworded.
pub data FeatureResult {
  prompt: Prompt,
  overall: Tally,
  departments: List<DepartmentTally>,
  outdated: Int,
  standing: Standing,
}

pub data Report {
  features: List<FeatureResult>,
  departments: List<Department>,
  turnout: List<Turnout>,
}

pub data Comment { department: Text, reading: Reading?, text: Text }

export query report(staff: Staff, db: State) -> Report {
  claim succeeds == (staff.role >= Role.lead.rank())
  claim if succeeds {
    result.features.map(it => it.prompt.id) == db.features.entries().map(row => row.0)
  }

  claim if succeeds {
    every shown in result.features { figures.is_true_result(db, shown) }
  }

  claim if succeeds and db.is_valid() {
    every shown in result.features { figures.departments_add_up(shown) }
  }

  claim if succeeds { departments.is_full_list(db, result.departments) }

  lead = access.lead(staff)
  all_departments = departments.all(db)
  Report {
    features: features.in_round(db, db.round.number)
      .map(((id, feature)) => work_out(db, lead, id, feature, all_departments)),
    departments: all_departments,
    turnout: departments.turnout(db),
  }
}

pub fn standing(db: State, lead: Lead, id: Str) -> Standing {
  claim succeeds == db.features.has(id)
  claim if succeeds {
    result.prompt.id == id and figures.is_true_standing(db, result)
  }

  work_out(db, lead, id, features.find(db, id), departments.all(db)).standing
}

export query of_feature(staff: Staff, db: State, id: Text) -> FeatureResult {
  claim succeeds == (staff.role >= Role.lead.rank() and db.features.has(id))
  claim if succeeds {
    result.prompt.id == id and figures.is_true_result(db, result)
  }

  claim if succeeds and db.is_valid() { figures.departments_add_up(result) }

  lead = access.lead(staff)
  work_out(db, lead, id, features.find(db, id), departments.all(db))
}

export query comments(staff: Staff, db: State, id: Text) -> List<Comment> {
  claim if succeeds { staff.role >= Role.lead.rank() }
  claim if staff.role >= Role.lead.rank() and db.is_valid() { succeeds }
  claim if succeeds { is_permutation(result, figures.saved_comments(db, id)) }

  // Their order goes by nothing but what they show, so it can't point to who wrote which.
  claim if succeeds {
    every i in 1..result.size { figures.may_precede(result[i - 1], result[i]) }
  }

  ballots = access.ballots(db, access.lead(staff), db.round.number, id)
  var found = ballots.filter(ballot => not ballot.reply.comment.is_blank()).map(ballot => Comment {
    department: departments.find(db, ballot.department_id),
    reading: ballot.reply.pair.reading(),
    text: ballot.reply.comment,
  })

  // Ballots come in the order that their authors joined, which would tell a lead who wrote what.
  found.sort_by(
    it => (
      it.department[..],
      it.reading.map(reading => Int(reading)) else Reading.all.size,
      it.text[..],
    )
  )
  found
}

fn work_out(
  db: State,
  lead: Lead,
  id: Str,
  feature: Feature,
  all_departments: [Department],
) -> FeatureResult {
  proved require db.features.row(id) == feature and departments.is_full_list(db, all_departments)
  claim result.prompt.id == id and figures.is_true_result(db, result)
  claim if db.is_valid() { figures.departments_add_up(result) } by {
    figures.true_results_add_up(db, result)
  }

  ballots = access.ballots(db, lead, db.round.number, id)
  shown = summarize(db.round.number, id, feature, all_departments, ballots)

  // These steps carry what summarize claims about its lists over to the saved rows.
  prove shown.departments.size == all_departments.size
  prove every i, it in shown.departments { it.id == all_departments[i].id }
  prove every it in shown.departments {
    db.departments.row(it.id) == it.name and figures.counts_its_own(it, ballots)
  }

  prove every other: Text {
    db.departments.row(other) is none or shown.departments.any(it => it.id == other)
  }

  prove every it in shown.departments {
    it.tally.cannot_live_without() == figures.cannot_live_without(it.id, ballots)
  }

  prove figures.is_true_standing(db, shown.standing)
  shown
}

fn summarize(
  round: Int,
  id: Str,
  feature: Feature,
  all_departments: [Department],
  ballots: [Ballot],
) -> FeatureResult {
  // No answer is lost or counted twice, and every department is reported.
  claim result.overall.counted() + result.overall.set_aside == ballots.size
  claim figures.counts_all(result.overall, ballots)
  claim result.departments.map(it => it.id) == all_departments.map(it => it.id)
  claim every i, department in result.departments {
    department.name == all_departments[i].name and figures.counts_its_own(department, ballots)
  }

  claim every other: Text {
    result.standing.dependents.has(other)
      == result.departments.any(it => it.id == other and it.tally.cannot_live_without())
  }

  votes =
    ballots.map(ballot => Vote { department_id: ballot.department_id, pair: ballot.reply.pair })
  prompt = Prompt(id, feature)
  tallies =
    all_departments.map(department => DepartmentTally(department.id, department.name, votes))
  FeatureResult {
    prompt,
    overall: Tally.of(votes.map(vote => vote.pair)),
    departments: tallies,
    outdated: ballots.count(ballot => ballot.revision != feature.revision),
    standing: Standing {
      round,
      prompt,
      dependents: Set.of(breakdown.dependents(tallies).map(it => it.id)),
    },
  }
}
