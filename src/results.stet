// What the platform lead sees. Everything here is worked out afresh from the saved answers,
// and for a closed round, from the features and departments that it kept.
import calls
import server/backend { Staff }
import ../share/breakdown { DepartmentTally, Vote }
import ../share/readings { Reading }
import ../share/tally { Tally }
import ./access { Ballot, Lead }
import ./changes { Change }
import ./departments { Department, Turnout }
import ./features { Prompt }
import ./figures
import ./roles { Role }
import ./rounds { Round }
import ./rows { Feature }
import ./state { State }

// What a lead's decision rests on. `dependents` has the ids of the departments that can't live
// without the feature.
pub data Standing { round: Int, prompt: Prompt, dependents: Set<Text> }

// `outdated` counts the answers that were given before the feature was last reworded.
pub data FeatureResult {
  round: Round,
  prompt: Prompt,
  overall: Tally,
  departments: List<DepartmentTally>,
  outdated: Int,
  standing: Standing,
}

pub data Report {
  round: Round,
  features: List<FeatureResult>,
  departments: List<Department>,
  turnout: List<Turnout>,
  changes: List<Change>,
}

pub data Comment { department: Text, reading: Reading?, text: Text }

export query report(staff: Staff, db: State, round: Int? = none) -> Report {
  spec number = round else db.round.number
  claim succeeds == (staff.role >= Role.lead.rank() and figures.has_round(db, number))
  claim if succeeds {
    result.round.number == number
      and result.features.map(it => it.prompt.id) == figures.feature_ids(db, number)
  }

  claim if succeeds {
    every shown in result.features {
      shown.round == result.round and figures.is_true_result(db, shown)
    }
  }

  claim if succeeds and db.is_valid() {
    every shown in result.features { figures.departments_add_up(shown) }
  }

  claim if succeeds { departments.is_full_list(db, number, result.departments) }
  claim if succeeds and number == db.round.number {
    departments.is_full_list(db, number, result.turnout.map(it => Department {
      id: it.id,
      name: it.name,
    })) and every shown in result.turnout { figures.is_true_turnout(db, shown) }
  }

  claim if succeeds and number != db.round.number {
    result.turnout == db.closed_rounds.row(number)?.departments.values()
  }

  // The rest of what a line says is claimed in changes.stet.
  claim if succeeds {
    every line in result.changes {
      line.after.round == result.round
        and figures.is_compared_with(db, number, line.feature_id, line.before.round.number)
    }
  }

  lead = access.lead(staff)
  picked = rounds.asked_for(db, round)
  all_departments = departments.in_round(db, picked.number)
  worked_out = features.in_round(db, picked.number)
    .map(((id, feature)) => work_out(db, lead, picked, id, feature, all_departments))
  Report {
    round: picked,
    changes: worked_out.flat_map(later => changes_to(db, lead, later)),
    features: worked_out,
    departments: all_departments,
    turnout: departments.turnout_in(db, picked.number),
  }
}

// In the current round.
pub fn standing(db: State, lead: Lead, id: Str) -> Standing {
  claim succeeds == (db.feature_in(db.round.number, id) is not none)
  claim if succeeds {
    result.round == db.round.number
      and result.prompt.id == id
      and figures.is_true_standing(db, result)
  }

  result_in(db, lead, rounds.find(db, db.round.number), id).standing
}

export query of_feature(staff: Staff, db: State, id: Text, round: Int? = none) -> FeatureResult {
  spec number = round else db.round.number
  claim succeeds == (staff.role >= Role.lead.rank() and db.feature_in(number, id) is not none)
  claim if succeeds {
    result.round.number == number and result.prompt.id == id and figures.is_true_result(db, result)
  }

  claim if succeeds and db.is_valid() { figures.departments_add_up(result) }

  lead = access.lead(staff)
  result_in(db, lead, rounds.asked_for(db, round), id)
}

// What a feature's result in this round is compared with.
export query earlier(staff: Staff, db: State, id: Text, round: Int? = none) -> FeatureResult? {
  spec number = round else db.round.number
  claim succeeds == (staff.role >= Role.lead.rank() and figures.has_round(db, number))
  claim if succeeds { figures.is_true_earlier(db, number, id, result) }

  lead = access.lead(staff)
  earlier_result(db, lead, rounds.asked_for(db, round).number, id)
}

export query comments(staff: Staff, db: State, id: Text, round: Int? = none) -> List<Comment> {
  spec wanted = round else db.round.number
  claim if succeeds { staff.role >= Role.lead.rank() }
  claim if staff.role >= Role.lead.rank() and db.is_valid() { succeeds }
  claim if succeeds {
    is_permutation(result, figures.saved_comments(db, wanted, id))
  }

  // Their order goes by nothing but what they show, so it can't point to who wrote which.
  claim if succeeds {
    every i in 1..result.size { figures.may_precede(result[i - 1], result[i]) }
  }

  number = round else db.round.number
  ballots = access.ballots(db, access.lead(staff), number, id)
  var found = ballots.filter(ballot => not ballot.reply.comment.is_blank()).map(ballot => Comment {
    department: departments.name_in(db, number, ballot.department_id),
    reading: ballot.reply.pair.reading(),
    text: ballot.reply.comment,
  })

  // Ballots come in the order that their authors joined, which would tell a lead who wrote what.
  found.sort_by(
    it => (
      it.department[..],
      it.reading.map(reading => Int(reading)) else Reading.all.size,
      it.text[..],
    )
  )
  found
}

fn result_in(db: State, lead: Lead, round: Round, id: Str) -> FeatureResult {
  feature = db.feature_in(round.number, id) else {
    if not round.is_closed { _ = features.find(db, id) }  // This says so if it has been deleted.
    fail calls.not_found("That feature isn't in {round.name}.")
  }

  work_out(db, lead, round, id, feature, departments.in_round(db, round.number))
}

fn earlier_result(db: State, lead: Lead, round: Int, id: Str) -> FeatureResult? {
  claim succeeds and figures.is_true_earlier(db, round, id, result)

  for number in reverse 1..round {
    if db.feature_in(number, id) is none { continue }
    if access.ballots(db, lead, number, id).any(it => it.reply.pair.reading() is not none) {
      return result_in(db, lead, rounds.find(db, number), id)
    }
  }

  none
}

fn changes_to(db: State, lead: Lead, later: FeatureResult) -> List<Change> {
  claim succeeds and every line in result {
    line.after.round == later.round
      and figures.is_compared_with(
        db, later.round.number, line.feature_id, line.before.round.number,
      )
  }

  compared = earlier_result(db, lead, later.round.number, later.prompt.id) else return []
  changes.between(compared, later)
}

fn work_out(
  db: State,
  lead: Lead,
  round: Round,
  id: Str,
  feature: Feature,
  all_departments: [Department],
) -> FeatureResult {
  proved require db.feature_in(round.number, id) == feature
  proved require departments.is_full_list(db, round.number, all_departments)
  claim result.round == round and result.prompt.id == id and figures.is_true_result(db, result)
  claim if db.is_valid() { figures.departments_add_up(result) } by {
    figures.true_results_add_up(db, result)
  }

  ballots = access.ballots(db, lead, round.number, id)
  shown = summarize(round, id, feature, all_departments, ballots)

  // These steps carry what summarize claims about its lists over to the saved rows.
  prove shown.departments.size == all_departments.size
  prove every i, it in shown.departments { it.id == all_departments[i].id }
  prove every it in shown.departments {
    db.department_in(round.number, it.id) == it.name and figures.counts_its_own(it, ballots)
  }

  prove every other: Text {
    db.department_in(round.number, other) is none or shown.departments.any(it => it.id == other)
  }

  prove every it in shown.departments {
    it.tally.cannot_live_without() == figures.cannot_live_without(it.id, ballots)
  }

  prove figures.is_true_standing(db, shown.standing)
  shown
}

fn summarize(
  round: Round,
  id: Str,
  feature: Feature,
  all_departments: [Department],
  ballots: [Ballot],
) -> FeatureResult {
  // No answer is lost or counted twice, and every department is reported.
  claim result.overall.counted() + result.overall.set_aside == ballots.size
  claim figures.counts_all(result.overall, ballots)
  claim result.departments.map(it => it.id) == all_departments.map(it => it.id)
  claim every i, department in result.departments {
    department.name == all_departments[i].name and figures.counts_its_own(department, ballots)
  }

  claim every other: Text {
    result.standing.dependents.has(other)
      == result.departments.any(it => it.id == other and it.tally.cannot_live_without())
  }

  votes =
    ballots.map(ballot => Vote { department_id: ballot.department_id, pair: ballot.reply.pair })
  prompt = Prompt(id, feature)
  tallies =
    all_departments.map(department => DepartmentTally(department.id, department.name, votes))
  FeatureResult {
    round,
    prompt,
    overall: Tally.of(votes.map(vote => vote.pair)),
    departments: tallies,
    outdated: ballots.count(ballot => ballot.revision != feature.revision),
    standing: Standing {
      round: round.number,
      prompt,
      dependents: Set.of(breakdown.dependents(tallies).map(it => it.id)),
    },
  }
}
