test "the nine pairs make one of each reading, but three unwanted and two set aside" {
  pairs = readings.Feeling.all.flat_map(with_it => {
    readings.Feeling.all.map(without_it => Pair { with_it, without_it })
  })

  expect Tally.of(pairs)
    == Tally { necessity: 1, both: 1, delight: 1, irrelevant: 1, unwanted: 3, set_aside: 2 }
}

test "the commonest reading leads, and a tie keeps all of them" {
  expect Tally { necessity: 2, delight: 3, unwanted: 1 }.leading() == [:delight]
  expect Tally { necessity: 2, delight: 1, unwanted: 2 }.leading() == [:necessity, :unwanted]
  expect Tally {}.leading().is_empty()
}

test "contradictions change nothing but their own count" (pairs: List<Pair>) {
  noise: List<Pair> = [
    Pair { with_it: :pleased, without_it: :pleased },
    Pair { with_it: :unhappy, without_it: :unhappy },
  ]

  (quiet, noisy) = (Tally.of(pairs), Tally.of(pairs + noise))
  expect noisy == Tally { ..quiet, set_aside: quiet.set_aside + 2 }
  expect noisy.leading() == quiet.leading()
  expect noisy.cannot_live_without() == quiet.cannot_live_without()
}

test "a need that's split between necessity and both is still a need" {
  split = Tally { necessity: 3, both: 3, irrelevant: 4 }
  expect split.leading() == [:irrelevant] and split.cannot_live_without()
}

test "one voice is enough in a department of one, but a tie isn't" {
  expect Tally { necessity: 1, set_aside: 5 }.cannot_live_without()
  expect not Tally { necessity: 1, unwanted: 1 }.cannot_live_without()
  expect not Tally { set_aside: 5 }.cannot_live_without()
}

test "shares are rounded, and leave out what's set aside" {
  tally = Tally { necessity: 2, delight: 1, set_aside: 7 }
  expect tally.percent(2) == 67 and tally.percent(1) == 33
  expect Tally { set_aside: 1 }.percent(0) is none
}

test "one or two counted answers are thin" {
  expect Tally { both: each(1, 2), set_aside: 4 }.is_thin()
  expect not Tally { both: each(0, 3) }.is_thin()
}
