// What the lead's figures have to be, given the saved rows. Only claims use this file. It's written
// from NOTES.md, and mustn't call the code that it judges.
import ../share/breakdown { DepartmentTally }
import ../share/readings { Reading }
import ../share/tally { Tally }
import ./access { Ballot, saved_ballots }
import ./changes { Change }
import ./features { Prompt }
import ./results { Comment, FeatureResult, Standing }
import ./rows { Turnout }
import ./state { State }

// The current round has the features that are open, or were decided in it.
pub spec fn feature_ids(db: State, round: Int) -> [Text] {
  if round == db.round.number {
    db.features.entries()
      .filter(row => row.1.decision is none or row.1.decision?.round == round)
      .map(row => row.0)
  } else if db.closed_rounds.row(round) is some(closed) {
    closed.features.keys()
  } else {
    []
  }
}

pub spec fn has_round(db: State, round: Int) -> Bool {
  round == db.round.number or db.closed_rounds.row(round) is not none
}

// In these two, a reading of none stands for what's set aside.
spec fn count_overall(ballots: [Ballot], reading: Reading?) -> Int {
  ballots.count(it => it.reply.pair.reading() == reading)
}

spec fn count_in(ballots: [Ballot], department_id: Str, reading: Reading?) -> Int {
  ballots.count(it => it.department_id == department_id and it.reply.pair.reading() == reading)
}

pub spec fn counts_all(overall: Tally, ballots: [Ballot]) -> Bool {
  overall.set_aside == count_overall(ballots, none)
    and every reading: Reading { overall.count(reading) == count_overall(ballots, reading) }
}

pub spec fn counts_its_own(department: DepartmentTally, ballots: [Ballot]) -> Bool {
  department.tally.set_aside == count_in(ballots, department.id, none) and every reading: Reading {
    department.tally.count(reading) == count_in(ballots, department.id, reading)
  }
}

pub spec fn cannot_live_without(department_id: Str, ballots: [Ballot]) -> Bool {
  unhappy_without =
    count_in(ballots, department_id, :necessity) + count_in(ballots, department_id, :both)
  unhappy_without > count_in(ballots, department_id, :delight)
    and unhappy_without > count_in(ballots, department_id, :irrelevant)
    and unhappy_without > count_in(ballots, department_id, :unwanted)
}

// It has the feature as its round has it, and just the departments that can't live without it.
pub spec fn is_true_standing(db: State, standing: Standing) -> Bool {
  (round, id) = (standing.round, standing.prompt.id)
  feature = db.feature_in(round, id) else return false
  standing.prompt == Prompt { id, wording: feature.wording, decision: feature.decision }
    and every department_id: Text {
      standing.dependents.has(department_id)
        == (db.department_in(round, department_id) is not none
          and cannot_live_without(department_id, saved_ballots(db, round, id)))
    }
}

pub proof fn true_standings_agree(db: State, one: Standing, other: Standing) {
  claim if one.round == other.round
      and one.prompt.id == other.prompt.id
      and is_true_standing(db, one) {
    is_true_standing(db, other) == (one == other)
  }
}

// It has every department once, and each of its figures counts just the saved answers it should.
pub spec fn is_true_result(db: State, shown: FeatureResult) -> Bool {
  round = shown.round.number
  feature = db.feature_in(round, shown.prompt.id) else return false
  ballots = saved_ballots(db, round, shown.prompt.id)
  shown.prompt == shown.standing.prompt
    and round == shown.standing.round
    and is_true_standing(db, shown.standing)
    and counts_all(shown.overall, ballots)
    and shown.outdated == ballots.count(ballot => ballot.revision != feature.revision)
    and shown.departments.all_distinct(it => it.id)
    and every id: Text {
      db.department_in(round, id) is none or shown.departments.any(it => it.id == id)
    }
    and every department in shown.departments {
      db.department_in(round, department.id) == department.name
        and counts_its_own(department, ballots)
    }
}

// ## No answer falls between departments, or counts in two

pub spec fn departments_add_up(shown: FeatureResult) -> Bool {
  shown.departments.sum(it => it.tally.set_aside) == shown.overall.set_aside
    and every reading: Reading {
      shown.departments.sum(it => it.tally.count(reading)) == shown.overall.count(reading)
    }
}

pub proof fn true_results_add_up(db: State, shown: FeatureResult) {
  require db.is_valid(), is_true_result(db, shown)
  claim departments_add_up(shown)

  round = shown.round.number
  ballots = saved_ballots(db, round, shown.prompt.id)
  prove every ballot in ballots { db.department_in(round, ballot.department_id) is not none }
  prove every ballot in ballots {
    shown.departments.count(it => it.id == ballot.department_id) == 1
  }

  counts_add_up(shown.departments, ballots, none)
  prove every reading: Reading {
    shown.departments.sum(it => it.tally.count(reading)) == shown.overall.count(reading)
  } by {
    counts_add_up(shown.departments, ballots, reading)
  }
}

proof fn counts_add_up(departments: [DepartmentTally], ballots: [Ballot], reading: Reading?) {
  require every ballot in ballots { departments.count(it => it.id == ballot.department_id) == 1 }
  claim departments.sum(it => count_in(ballots, it.id, reading)) == count_overall(ballots, reading)

  // Each ballot that has this reading adds 1 to its own department, and 0 to the others.
  sum_by_rows_or_columns(
    departments,
    ballots,
    (it, ballot) => Int(ballot.department_id == it.id and ballot.reply.pair.reading() == reading),
    it => count_in(ballots, it.id, reading),
    ballot => Int(ballot.reply.pair.reading() == reading),
  )
}

// ## Comparing rounds

pub spec fn has_counted_answer(db: State, round: Int, feature_id: Str) -> Bool {
  db.feature_in(round, feature_id) is not none
    and saved_ballots(db, round, feature_id).any(it => it.reply.pair.reading() is not none)
}

// `earlier` is the latest round before this one that counted an answer about the feature.
pub spec fn is_compared_with(db: State, round: Int, id: Str, earlier: Int) -> Bool {
  earlier < round
    and has_counted_answer(db, earlier, id)
    and every number in earlier + 1..round { not has_counted_answer(db, number, id) }
}

pub spec fn is_true_earlier(db: State, round: Int, id: Str, earlier: FeatureResult?) -> Bool {
  shown = earlier else return every number in 1..round { not has_counted_answer(db, number, id) }
  shown.prompt.id == id
    and is_true_result(db, shown)
    and is_compared_with(db, round, id, shown.round.number)
}

spec fn leads(tally: Tally, reading: Reading) -> Bool {
  every other: Reading { tally.count(other) <= tally.count(reading) }
}

pub spec fn is_a_change(before: Tally, after: Tally) -> Bool {
  if before.counted() == 0 or after.counted() == 0 { return false }
  before.cannot_live_without() != after.cannot_live_without()
    or any reading: Reading { leads(before, reading) != leads(after, reading) }
}

// It has one department's figures from each round, under the later names, with the right marks.
pub spec fn is_true_change(earlier: FeatureResult, later: FeatureResult, line: Change) -> Bool {
  line.feature_id == later.prompt.id
    and line.feature == later.prompt.wording.name
    and line.before.round == earlier.round
    and line.after.round == later.round
    and earlier.departments.any(it => it.id == line.department_id and it.tally == line.before.tally)
    and later.departments.any(
      it => it.id == line.department_id
        and it.name == line.department
        and it.tally == line.after.tally
    )
    and line.is_thin == (min(line.before.tally.counted(), line.after.tally.counted()) <= 2)
    and line.is_reworded == (earlier.prompt.wording != later.prompt.wording)
}

// ## Turnout

pub spec fn has_answered(db: State, user_id: Str) -> Bool {
  db.answers.entries().any(row => row.0.0 == db.round.number and row.0.2 == user_id)
}

pub spec fn is_true_turnout(db: State, shown: Turnout) -> Bool {
  people =
    db.placements.entries().filter(row => row.1 == shown.id and db.left_out.row(row.0) is none)
  shown.headcount == people.size and shown.answered == people.count(row => has_answered(db, row.0))
}

// ## Comments

pub spec fn saved_comments(db: State, round: Int, feature_id: Str) -> [Comment] {
  saved_ballots(db, round, feature_id)
    .filter(it => not it.reply.comment.is_blank())
    .map(it => Comment {
      department: db.department_in(round, it.department_id) else "",
      reading: it.reply.pair.reading(),
      text: it.reply.comment,
    })
}

// They go by department, then by reading, and then by text. So only identical comments can tie.
pub spec fn may_precede(first: Comment, second: Comment) -> Bool {
  if first.department != second.department { return first.department < second.department }
  if first.reading == second.reading { return first.text <= second.text }
  later = second.reading else return true
  first.reading is some(earlier) and Int(earlier) < Int(later)
}
