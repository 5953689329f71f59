import ./rumor { Person }

const card = Rumor {
  who: Person { villager: :baker },
  deed: :hugged,
  whom: Person { villager: :vicar },
  place: :mill,
  times: :exactly(2),
}

test "a near miss is still a miss" {
  expect points(card, card) == 7
  expect points(card, Rumor { ..card, times: :exactly(3) }) == 4
  expect points(card, Rumor { ..card, who: Person { villager: :baker, kin: :cousin } }) == 4
  expect points(card, Rumor { ..card, who: card.whom, whom: card.who }) == 3
}
