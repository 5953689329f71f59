import random
import ./fixtures { draw_round, grabbed_door, round_in_play }
import ./score

const first_of_many = Standings { totals: [0, 0], is_last_round: false }

test "an easy gossip with the last knock takes a door that makes its card come true" (seed: Int) {
  var round = round_in_play(seed)
  card = round.deal.cards[0]
  for door in card.route[..5] { round.knock(door) }

  expect choose_door(round, first_of_many, 0, :easy).retell(round.rumor()) == card.aim
}

// A gossip's margin over 40 rounds against a player who always grabs the most points at once.
fn margin_over_grabber(wits: Wits) -> Int {
  var margin = 0
  for seed in 0..40 {
    var rng = random.new(seed / 2)
    var round = draw_round(edit rng, player_count: 2, first_seat: seed % 2)
    hands = rng.sample([0, 1, 2, 3, 4, 5], 2)
    aims = hands.map(card => round.deal.cards[card].aim)
    while not round.is_over() {
      door = if round.seat_to_knock() == 0 {
        choose_door(round, first_of_many, hands[0], wits)
      } else {
        grabbed_door(round, aims[1])
      }

      round.knock(door)
    }

    margin += lead(aims, 0, round.rumor())
  }

  margin
}

test "a sharp gossip beats a hasty player, by more than an easy one does" {
  set_time_limit(120s)
  sharp = margin_over_grabber(:sharp)
  easy = margin_over_grabber(:easy)
  expect sharp >= 40 and sharp > easy
}

// Both cases come up: doors that aren't sure are passed over, and several sure ones are weighed.
test "a sharp gossip weighs the sure doors, or else all, and takes the first of the best" {
  set_time_limit(120s)
  player_count = each(2, 3)
  var turned_aside = 0, weighed = 0
  for seed in 0..25 {
    round = round_in_play(seed, player_count, knocks: 5)

    // The last seat knocks, and is from 2 points behind its rivals to 4 ahead.
    possible = suspicion.theories(round, player_count - 1, own_card: 0)
    ranked = round.open_doors().sorted_by(door => -promise(round, door, possible))
    for own_total in 1..=7 {
      totals = List.filled(player_count - 1, 3) + [own_total]
      sure = ranked.filter(door => possible.all(theory => {
        aims = theory.cards.map(card => round.deal.cards[card].aim)
        points = aims.map(aim => score.points(aim, door.retell(round.rumor())))
        points[..player_count - 1].all(theirs => 3 + theirs < own_total + points[player_count - 1])
      }))

      chosen = choose_door(round, Standings { totals, is_last_round: true }, 0, :sharp)
      expect chosen == (sure.first() else ranked[0])
      if chosen != ranked[0] { turned_aside += 1 }
      if sure.size > 1 and chosen != round.open_doors().first_where(door => sure.has(door)) {
        weighed += 1
      }
    }
  }

  expect turned_aside > 0 and weighed > 0
}
