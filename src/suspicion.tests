import random
import ./fixtures { draw_round, grabbed_door, round_in_play }

test "before a rival knocks, every card but one's own is as likely" {
  var round = round_in_play(seed: 1)
  round.knock(round.deal.street[0])
  expect card_chances(round, 1, own_card: 2) == [0.2, 0.2, 0.0, 0.2, 0.2, 0.2]
}

test "whatever a rival does, only one's own card is ruled out" {
  round = round_in_play(seed: each(0..8), player_count: 3, first_seat: each(0..3), knocks: 6)
  chances = card_chances(round, 1, own_card: 0)
  expect chances[0] == 0.0 and chances[1..].all(chance => chance > 0.0)
  expect (chances.sum() - 1.0).abs() < 1e-9
}

test "a gossip considers each way to deal the other cards" {
  round = round_in_play(seed: 1, player_count: 3, first_seat: 1)
  possible = theories(round, own_seat: 1, own_card: 4)
  expect Set.of(possible.map(theory => theory.cards)).size == 20 and possible.size == 20
  expect possible.all(theory => theory.cards[1] == 4 and Set.of(theory.cards).size == 3)
}

test "a player who heads straight for their card is usually found out" {
  var right = 0
  for seed in 0..40 {
    var rng = random.new(seed)
    var round = draw_round(edit rng, player_count: 2, first_seat: seed % 2)
    card = rng.between(1, 5)
    aim = round.deal.cards[card].aim
    while not round.is_over() {
      door = if round.seat_to_knock() == 0 {
        grabbed_door(round, aim)
      } else {
        rng.choice(round.open_doors()) else panic("no doors")
      }

      round.knock(door)
    }

    if best_guesses(round, own_seat: 1, own_card: 0)[0].card == card { right += 1 }
  }

  expect right >= 28  // Blind guesses would get 8.
}
