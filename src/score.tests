import ./fixtures { baker_hugged_vicar }
import ./rumor { Person }

test "a near miss is still a miss" {
  card = baker_hugged_vicar
  expect points(card, card) == 7
  expect points(card, Rumor { ..card, times: :exactly(3) }) == 4
  expect points(card, Rumor { ..card, who: Person { villager: :baker, kin: :cousin } }) == 4
  expect points(card, Rumor { ..card, who: card.whom, whom: card.who }) == 3
}
