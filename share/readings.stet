// How a pair of feelings is read. This is the Kano model, with three answers to each question.

pub type Feeling = pleased | indifferent | unhappy

// Both halves of an answer. There's no way to write down just one.
pub data Pair { with_it: Feeling, without_it: Feeling }

pub type Reading = necessity | both | delight | irrelevant | unwanted

// Returns none for a contradictory pair, which is set aside.
pub fn Pair.reading(self) -> Reading? {
  claim (result is none) == (@with_it == @without_it and @with_it != :indifferent)

  // Someone who'd be unhappy to lose a feature is never counted as able to do without it, and
  // nobody else is counted as needing it.
  claim if result is some(found) { (found is :necessity | :both) == (@without_it == :unhappy) }

  // Someone who'd rather not have a feature is always heard, and nobody else counts against it.
  claim if result is some(found) {
    (found == :unwanted) == (@with_it == :unhappy or @without_it == :pleased)
  }

  claim if result is some(found) { (found is :delight | :both) == (@with_it == :pleased) }

  read_pair(@with_it, @without_it)
}

table read_pair(with_it: Feeling, without_it: Feeling) -> Reading? {
  :pleased     | :pleased     => none
  :pleased     | :indifferent => :delight
  :pleased     | :unhappy     => :both
  :indifferent | :pleased     => :unwanted
  :indifferent | :indifferent => :irrelevant
  :indifferent | :unhappy     => :necessity
  :unhappy     | :pleased     => :unwanted
  :unhappy     | :indifferent => :unwanted
  :unhappy     | :unhappy     => none
}
