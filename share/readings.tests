fn readings_when(with_it: Feeling) -> List<Reading?> {
  Feeling.all.map(without_it => Pair { with_it, without_it }.reading())
}

// Each line goes through pleased, indifferent and unhappy without the feature.
test "all nine pairs are read as NOTES.md says" {
  expect readings_when(:pleased) == [none, some(:delight), some(:both)]
  expect readings_when(:indifferent) == [some(:unwanted), some(:irrelevant), some(:necessity)]
  expect readings_when(:unhappy) == [some(:unwanted), some(:unwanted), none]
}
