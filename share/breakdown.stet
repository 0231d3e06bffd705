// How one feature's answers fall across the departments.
import ./readings { Pair, Reading }
import ./tally { Tally }

pub data Vote { department_id: Text, pair: Pair }

pub data DepartmentTally { key id: Text, name: Text, tally: Tally }

pub fn DepartmentTally.new(id: Str, name: Str, votes: [Vote]) -> DepartmentTally {
  // A department's figures count its own answers, and no others.
  claim result.id == id and result.name == name
  claim every reading: Reading {
    result.tally.count(reading)
      == votes.count(vote => vote.department_id == id and vote.pair.reading() == reading)
  }

  claim result.tally.set_aside
    == votes.count(vote => vote.department_id == id and vote.pair.reading() is none)

  pairs = votes.filter(vote => vote.department_id == id).map(vote => vote.pair)
  DepartmentTally { id, name, tally: Tally.of(pairs) }
}

// It's empty for a department that isn't listed.
pub fn tally_of(departments: [DepartmentTally], id: Str) -> Tally {
  claim departments.any(it => it.id == id and it.tally == result)
    or (result == Tally {} and departments.all(it => it.id != id))

  departments.first_where(it => it.id == id)?.tally else Tally {}
}

// The departments that can't live without the feature.
pub fn dependents(departments: [DepartmentTally]) -> List<DepartmentTally> {
  claim every department: DepartmentTally {
    result.has(department)
      == (departments.has(department) and department.tally.cannot_live_without())
  }

  claim result.size == departments.count(it => it.tally.cannot_live_without())

  departments.filter(department => department.tally.cannot_live_without())
}

// The department that can't live without the feature, if there's just one.
pub fn sole_dependent(departments: [DepartmentTally]) -> DepartmentTally? {
  claim (result is not none) == (departments.count(it => it.tally.cannot_live_without()) == 1)
  claim if result is some(found) { departments.has(found) and found.tally.cannot_live_without() }

  found = dependents(departments)
  if found.size == 1 { found[0] } else { none }
}

// The departments with no counted answer, which might turn out to need the feature too.
pub fn unheard(departments: [DepartmentTally]) -> List<DepartmentTally> {
  claim every department: DepartmentTally {
    result.has(department)
      == (departments.has(department)
        and every reading: Reading { department.tally.count(reading) == 0 })
  }

  departments.filter(department => department.tally.counted() == 0)
}
