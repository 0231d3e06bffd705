// What a group's answers about one feature add up to.
import ./readings { Pair, Reading }

// A result that rests on fewer counted answers than this is marked as thin.
pub const enough_answers = 3

pub data Tally {
  necessity: Size = 0,
  both: Size = 0,
  delight: Size = 0,
  irrelevant: Size = 0,
  unwanted: Size = 0,
  set_aside: Size = 0,
}

pub fn Tally.of(pairs: [Pair]) -> Tally {
  // Each pair is either set aside or in exactly one category, which is its own.
  claim result.counted() + result.set_aside == pairs.size
  claim result.set_aside == pairs.count(pair => pair.reading() is none)
  claim every reading: Reading {
    result.count(reading) == pairs.count(pair => pair.reading() == reading)
  }

  // The page's "would be unhappy without it" and "pleased with it" are what people really said.
  claim result.unhappy_without()
    == pairs.count(pair => pair.without_it == :unhappy and pair.with_it != :unhappy)
  claim result.pleased_with()
    == pairs.count(pair => pair.with_it == :pleased and pair.without_it != :pleased)

  var tally = Tally {}
  for pair in pairs {
    match pair.reading() {
      some(:necessity) => tally.necessity += 1
      some(:both) => tally.both += 1
      some(:delight) => tally.delight += 1
      some(:irrelevant) => tally.irrelevant += 1
      some(:unwanted) => tally.unwanted += 1
      none => tally.set_aside += 1
    }
  }

  tally
}

pub fn Tally.count(self, reading: Reading) -> Int {
  match reading {
    :necessity => @necessity
    :both => @both
    :delight => @delight
    :irrelevant => @irrelevant
    :unwanted => @unwanted
  }
}

// How many answers weren't set aside.
pub fn Tally.counted(self) -> Int { @necessity + @both + @delight + @irrelevant + @unwanted }

pub fn Tally.is_thin(self) -> Bool {
  claim result == (@counted() == 1 or @counted() == 2)

  0 < @counted() < enough_answers
}

pub fn Tally.unhappy_without(self) -> Int { @necessity + @both }
pub fn Tally.pleased_with(self) -> Int { @delight + @both }

// The readings that the most answers have. That's several in a tie, and none if nothing counts.
pub fn Tally.leading(self) -> List<Reading> {
  claim every reading: Reading {
    result.has(reading)
      == (@count(reading) > 0 and every other: Reading { @count(other) <= @count(reading) })
  }

  claim result.all_distinct(reading => reading)  // A repeat would be shown as a tie.

  most = max(max(@necessity, @both), max(@delight, max(@irrelevant, @unwanted)))
  Reading.all.filter(reading => most > 0 and @count(reading) == most)
}

// Necessity and both are added together here, since a need that's split between them could
// otherwise lose the lead to "irrelevant", and go unnoticed.
pub fn Tally.cannot_live_without(self) -> Bool {
  claim result == every other: Reading {
    other is :necessity | :both or @necessity + @both > @count(other)
  }

  // A need is never missed if most people have it, and never reported if nobody does.
  claim if 2 * @unhappy_without() > @counted() { result }
  claim if @unhappy_without() == 0 { not result }

  @unhappy_without() > max(@delight, max(@irrelevant, @unwanted))
}

// `part` as a share of the counted answers, to the nearest whole percent.
pub fn Tally.percent(self, part: Int) -> Int? {
  claim (result is none) == (@counted() == 0)
  claim if part >= 0 and result is some(share) {
    (2 * share - 1) * @counted() <= 200 * part < (2 * share + 1) * @counted()
  }

  whole = @counted()
  if whole == 0 { none } else { (200 * part + whole) / (2 * whole) }
}
