// What the screens call things.
import ../../share/readings { Feeling, Pair, Reading }
import ../../src/decisions { Choice }
import ../../src/features { Kind, Prompt }
import ../../src/rounds { Round }

pub table feeling_label(feeling: Feeling) -> Str {
  :pleased     => "Pleased"
  :indifferent => "Indifferent"
  :unhappy     => "Unhappy"
}

// As in "pleased with it, unhappy without it".
pub fn pair_in_words(pair: Pair) -> Text {
  "{pair.with_it.name} with it, {pair.without_it.name} without it"
}

pub fn capitalized(phrase: Str) -> Text { "{phrase[..1].upper_ascii()}{phrase[1..]}" }

// In these, none stands for a pair that's set aside.
pub table reading_label(reading: Reading?) -> Str {
  some(:necessity)  => "Necessity"
  some(:both)       => "Both"
  some(:delight)    => "Delight"
  some(:irrelevant) => "Irrelevant"
  some(:unwanted)   => "Unwanted"
  none              => "Set aside"
}

pub table reading_meaning(reading: Reading?) -> Str {
  some(:necessity)  => "Taken for granted, and missed if it were gone."
  some(:both)       => "A necessity and a delight: enjoyed, and missed if it were gone."
  some(:delight)    => "A pleasant extra, which wouldn't be missed."
  some(:irrelevant) => "It makes no difference either way."
  some(:unwanted)   => "Life would be better without it."
  none              => "The same feeling with it and without it is a contradiction, so it isn't counted."
}

pub fn status_label(prompt: Prompt) -> Text {
  status_of(prompt.wording.kind, prompt.decision?.choice)
}

table status_of(kind: Kind, choice: Choice?) -> Str {
  :existing | none           => "Might keep"
  :existing | some(:provide) => "Keeping"
  :existing | some(:forgo)   => "Retiring"
  :proposed | none           => "Might add"
  :proposed | some(:provide) => "Building"
  :proposed | some(:forgo)   => "Not building"
}

pub table choice_label(kind: Kind, choice: Choice) -> Str {
  :existing | :provide => "Keep it"
  :existing | :forgo   => "Retire it"
  :proposed | :provide => "Build it"
  :proposed | :forgo   => "Don't build it"
}

pub fn closed_note(round: Round) -> Text { "{round.name} has closed. This is how it stood then." }

// As in "Data, Mobile and Web".
pub fn listed(names: [Text]) -> Text {
  last = names.last() else return ""
  if names.size == 1 { return last }
  "{names[..names.size - 1].join(", ")} and {last}"
}

expect listed(["Data", "Mobile", "Web"]) == "Data, Mobile and Web"
