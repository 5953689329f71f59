test "a rumor reads as a sentence" {
  rumor = Rumor {
    who: Person { villager: :baker },
    deed: :hugged,
    whom: Person { villager: :goat, kin: :granny },
    place: :mill,
    times: :exactly(2),
  }

  expect rumor.sentence() == "The baker hugged the goat's granny at the mill twice."
}

expect Times.counted(12).text() == "a dozen times"
expect Times.counted(13).text() == "countless times"

test "rumors that differ never read the same" (a: Rumor, b: Rumor) {
  for other in [
    Rumor { ..a, who: b.who },
    Rumor { ..a, deed: b.deed },
    Rumor { ..a, whom: b.whom },
    Rumor { ..a, place: b.place },
    Rumor { ..a, times: b.times },
  ] {
    expect (a.sentence() == other.sentence()) == (a == other)
  }
}

test "each place and each number has its own words" {
  expect Place.all.map(place => place.text).join(", ")
    == "in the bakery, in the church, at the mill, at the forge, at the manor, in the barn"
  expect List
      .filled_by(12, below => Times.counted(below + 1).text().trim_suffix(" times"))
      .join(", ")
    == "once, twice, three, four, five, six, seven, eight, nine, ten, eleven, a dozen"
}
