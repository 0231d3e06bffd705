// What changed between two rounds' results for one feature.
import ../share/breakdown { DepartmentTally, tally_of }
import ../share/tally { Tally }
import ./figures
import ./results { FeatureResult }
import ./rounds { Round }

// A department's answers in one round. `is_outdated` says that the feature was reworded after some
// of that round's answers.
pub data Side { round: Round, tally: Tally, is_outdated: Bool }

// A line of "What changed", with the later round's names.
pub data Change {
  feature_id: Text,
  feature: Text,
  department_id: Text,
  department: Text,
  before: Side,
  after: Side,
  is_thin: Bool,
  is_reworded: Bool,
}

// In the order of the later round's departments.
pub fn between(earlier: FeatureResult, later: FeatureResult) -> List<Change> {
  claim result.map(it => it.department_id)
    == later.departments
      .filter(it => figures.is_a_change(tally_of(earlier.departments, it.id), it.tally))
      .map(it => it.id)

  claim every line in result { figures.is_true_change(earlier, later, line) }

  // Silence is never taken for a change of mind, and a new need is never passed over.
  claim every line in result {
    line.before.tally.counted() > 0 and line.after.tally.counted() > 0
  }

  claim every department in later.departments {
    was = tally_of(earlier.departments, department.id)
    if was.counted() > 0
        and not was.cannot_live_without()
        and department.tally.cannot_live_without() {
      result.any(it => it.department_id == department.id)
    }
  }

  later.departments
    .filter(it => differ(tally_of(earlier.departments, it.id), it.tally))
    .map(it => line_for(earlier, later, it))
}

fn differ(before: Tally, after: Tally) -> Bool {
  claim result == figures.is_a_change(before, after)

  before.counted() > 0
    and after.counted() > 0
    and (before.leading() != after.leading()
      or before.cannot_live_without() != after.cannot_live_without())
}

fn line_for(earlier: FeatureResult, later: FeatureResult, department: DepartmentTally) -> Change {
  was = tally_of(earlier.departments, department.id)
  Change {
    feature_id: later.prompt.id,
    feature: later.prompt.wording.name,
    department_id: department.id,
    department: department.name,
    before: Side { round: earlier.round, tally: was, is_outdated: earlier.outdated > 0 },
    after: Side { round: later.round, tally: department.tally, is_outdated: later.outdated > 0 },
    is_thin: was.is_thin() or department.tally.is_thin(),
    is_reworded: earlier.prompt.wording != later.prompt.wording,
  }
}
