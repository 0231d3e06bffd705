// What the lead's figures have to be, given the saved rows. Only claims use this file. It's written
// from NOTES.md, and mustn't call the code that it judges.
import ../share/breakdown { DepartmentTally }
import ../share/readings { Reading }
import ../share/tally { Tally }
import ./access { Ballot, saved_ballots }
import ./features { Prompt }
import ./results { FeatureResult, Standing }
import ./state { State }

// In these two, a reading of none stands for what's set aside.
spec fn count_overall(ballots: [Ballot], reading: Reading?) -> Int {
  ballots.count(it => it.reply.pair.reading() == reading)
}

spec fn count_in(ballots: [Ballot], department_id: Str, reading: Reading?) -> Int {
  ballots.count(it => it.department_id == department_id and it.reply.pair.reading() == reading)
}

pub spec fn counts_all(overall: Tally, ballots: [Ballot]) -> Bool {
  overall.set_aside == count_overall(ballots, none)
    and every reading: Reading { overall.count(reading) == count_overall(ballots, reading) }
}

pub spec fn counts_its_own(department: DepartmentTally, ballots: [Ballot]) -> Bool {
  department.tally.set_aside == count_in(ballots, department.id, none) and every reading: Reading {
    department.tally.count(reading) == count_in(ballots, department.id, reading)
  }
}

pub spec fn cannot_live_without(department_id: Str, ballots: [Ballot]) -> Bool {
  unhappy_without =
    count_in(ballots, department_id, :necessity) + count_in(ballots, department_id, :both)
  unhappy_without > count_in(ballots, department_id, :delight)
    and unhappy_without > count_in(ballots, department_id, :irrelevant)
    and unhappy_without > count_in(ballots, department_id, :unwanted)
}

// It has the feature as it's saved, and just the departments that can't live without it.
pub spec fn is_true_standing(db: State, standing: Standing) -> Bool {
  id = standing.prompt.id
  feature = db.features.row(id) else return false
  standing.prompt == Prompt { id, wording: feature.wording, decision: feature.decision }
    and every department_id: Text {
      standing.dependents.has(department_id)
        == (db.departments.row(department_id) is not none
          and cannot_live_without(department_id, saved_ballots(db, id)))
    }
}

// It has every department once, and each of its figures counts just the saved answers it should.
pub spec fn is_true_result(db: State, shown: FeatureResult) -> Bool {
  feature = db.features.row(shown.prompt.id) else return false
  ballots = saved_ballots(db, shown.prompt.id)
  shown.prompt == shown.standing.prompt
    and is_true_standing(db, shown.standing)
    and counts_all(shown.overall, ballots)
    and shown.outdated == ballots.count(ballot => ballot.revision != feature.revision)
    and shown.departments.all_distinct(it => it.id)
    and every id: Text {
      db.departments.row(id) is none or shown.departments.any(it => it.id == id)
    }
    and every department in shown.departments {
      db.departments.row(department.id) == department.name and counts_its_own(department, ballots)
    }
}
