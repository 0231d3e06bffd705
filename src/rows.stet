// The rows that the server saves, and their indexes. A form shows the message after each `where`.
import unicode
import server/private_rows { Private }
import server/store
import ../share/readings { Pair }

pub type UserName = Text
  where not it.is_blank() and it.char_count() <= 100, "Enter a name of up to 100 characters."

// Two features or departments share a name if their keys are equal. Older releases saved such
// pairs, so an index of these keys mustn't be unique, or the server wouldn't start on their data.
pub fn name_key(name: Str) -> Text {
  var visible = Text(name)
  for unseen in ["\u{200b}", "\u{2060}", "\u{feff}", "\u{ad}"] {
    visible = visible.replace(unseen, "")
  }

  unicode.name_key(unicode.words(visible).join(" "))
}

// ## Rounds

pub type RoundName = Text
  where not it.is_blank() and it.char_count() <= 40, "Name the round, in up to 40 characters."

// Rounds are numbered from 1, in the order that they were started.
pub data CurrentRound { number: Int, name: RoundName }

// What a round had when it closed, by which its answers are still read. Features are in the order
// that they were listed, and departments in alphabetical order.
pub data ClosedRound {
  name: RoundName,
  features: Map<Text, Feature>,
  departments: Map<Text, Turnout>,
}

pub data RoundIndexes { name: store.Index<Text> }

pub RoundIndexes is store.Indexes<Int, ClosedRound> {
  fn add_keys(edit self, _number: Int, round: ClosedRound) { @name.add(name_key(round.name)) }
}

// ## Features

pub type FeatureName = Text
  where not it.is_blank() and it.char_count() <= 80, "Name the feature, in up to 80 characters."

pub type Remark = Text where it.char_count() <= 500, "Keep this to 500 characters."

// Whether the team might keep the feature, or might add it.
pub type Kind = existing | proposed

// All that an engineer reads before answering.
pub data Wording { name: FeatureName, description: Remark = "", kind: Kind }

// To provide a feature is to keep or build it, and to forgo it is to retire it or leave it unbuilt.
pub type Choice = provide | forgo

// A decision that was saved before there were rounds is from the first.
pub data Decision { choice: Choice, note: Remark, decided_at: Moment, round: Int = 1 }

// `revision` goes up each time that the wording changes. A feature is open until it has a decision.
pub data Feature { wording: Wording, revision: Int = 1, decision: Decision? = none }

// The round that decided it is its last. An open feature is in the current one.
pub fn Feature.last_round(self, current: Int) -> Int { @decision?.round else current }

pub fn Feature.is_in_current(self, current: Int) -> Bool { @last_round(current) == current }

pub data FeatureIndexes { name: store.Index<Text> }

pub FeatureIndexes is store.Indexes<Text, Feature> {
  fn add_keys(edit self, _id: Text, feature: Feature) { @name.add(name_key(feature.wording.name)) }
}

// ## Departments

pub type DepartmentName = Text
  where not it.is_blank() and it.char_count() <= 40, "Name the department, in up to 40 characters."

pub data DepartmentIndexes { name: store.Index<Text> }

pub DepartmentIndexes is store.Indexes<Text, DepartmentName> {
  fn add_keys(edit self, _id: Text, name: DepartmentName) { @name.add(name_key(name)) }
}

pub data PlacementIndexes { department: store.Index<Text> }

pub PlacementIndexes is store.Indexes<Text, Text> {
  fn add_keys(edit self, _user_id: Text, department_id: Text) { @department.add(department_id) }
}

// How many of a department's people have answered anything in a round.
pub data Turnout { key id: Text, name: DepartmentName, answered: Int, headcount: Int }

// ## Answers

// What an engineer said.
pub data Reply { pair: Pair, comment: Remark = "" }

// `revision` is that of the wording that was answered. Only access.stet can look inside `reply`.
pub data Answer { department_id: Text, revision: Int, reply: Private<Reply> }

// A round's number, a feature's id and then its author's. So an answer is in just one round, and
// nobody can have two for one feature there.
pub type AnswerKey = (Int, Text, Text)

// An answer that was saved before there were rounds is in the first.
pub fn in_first_round(key: (Text, Text)) -> AnswerKey? { (1, key.0, key.1) }

// By round, and then by department.
pub data AnswerIndexes { department: store.Index<(Int, Text)> }

pub AnswerIndexes is store.Indexes<AnswerKey, Answer> {
  fn add_keys(edit self, key: AnswerKey, answer: Answer) {
    @department.add((key.0, answer.department_id))
  }
}
