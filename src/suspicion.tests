import random
import ./deal { Deal }
import ./score

test "before a rival knocks, every card but one's own is as likely" {
  var rng = random.new(1)
  var round = Round.new(Deal.new(edit rng), 2, 0)
  round.knock(round.deal.street[0])
  expect card_chances(round, 1, own_card: 2) == [0.2, 0.2, 0.0, 0.2, 0.2, 0.2]
}

test "whatever a rival does, only one's own card is ruled out" {
  var rng = random.new(each(0..8))
  var round = Round.new(Deal.new(edit rng), 3, rng.below(3))
  for door in rng.sample(round.deal.street, 6) { round.knock(door) }

  chances = card_chances(round, 1, own_card: 0)
  expect chances[0] == 0.0 and chances[1..].all(chance => chance > 0.0)
  expect (chances.sum() - 1.0).abs() < 1e-9
}

test "a gossip considers each way to deal the other cards" {
  var rng = random.new(1)
  possible = theories(Round.new(Deal.new(edit rng), 3, 1), own_seat: 1, own_card: 4)
  expect Set.of(possible.map(theory => theory.cards)).size == 20 and possible.size == 20
  expect possible.all(theory => theory.cards[1] == 4 and Set.of(theory.cards).size == 3)
}

test "a player who heads straight for their card is usually found out" {
  var right = 0
  for seed in 0..40 {
    var rng = random.new(seed)
    var round = Round.new(Deal.new(edit rng), 2, seed % 2)
    card = rng.between(1, 5)
    aim = round.deal.cards[card].aim
    while not round.is_over() {
      doors = round.open_doors()
      door = if round.seat_to_knock() == 0 {
        doors.max_by(door => score.points(aim, door.retell(round.rumor())))
      } else {
        rng.choice(doors)
      }

      round.knock(door else panic("no doors"))
    }

    if best_guesses(round, own_seat: 1, own_card: 0)[0].card == card { right += 1 }
  }

  expect right >= 28  // Blind guesses would get 8.
}
