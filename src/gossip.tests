import random
import ./deal { Deal }
import ./score

test "a dozy gossip with the last knock takes a door that makes its card come true" (seed: Int) {
  var rng = random.new(seed)
  var round = Round.new(Deal.new(edit rng), 2, 0)
  card = round.deal.cards[0]
  for door in card.route[..5] { round.knock(door) }

  expect choose_door(round, 0, :dozy).retell(round.rumor()) == card.aim
}

// A gossip's margin over 40 rounds against a player who always grabs the most points at once.
fn margin_over_grabber(wits: Wits) -> Int {
  var margin = 0
  for seed in 0..40 {
    var rng = random.new(seed / 2)
    var round = Round.new(Deal.new(edit rng), 2, seed % 2)
    hands = rng.sample([0, 1, 2, 3, 4, 5], 2)
    aims = hands.map(card => round.deal.cards[card].aim)
    while not round.is_over() {
      door = if round.seat_to_knock() == 0 {
        choose_door(round, hands[0], wits)
      } else {
        round.open_doors().max_by(door => score.points(aims[1], door.retell(round.rumor())))
          else panic("no doors")
      }

      round.knock(door)
    }

    margin += lead(aims, 0, round.rumor())
  }

  margin
}

test "a sharp gossip beats a hasty player, by more than a dozy one does" {
  set_time_limit(120s)
  sharp = margin_over_grabber(:sharp)
  dozy = margin_over_grabber(:dozy)
  expect sharp >= 40 and sharp > dozy
}
