import random
import ./deal { Deal }
import ./rumor { Person }

const opening = Rumor {
  who: Person { villager: :baker },
  deed: :hugged,
  whom: Person { villager: :vicar },
  place: :mill,
  times: :exactly(2),
}

// Seat 0 makes the fifth knock, and seat 1 the last.
fn round_of_two() -> Round {
  var rng = random.new(0)
  Round.new(Deal.new(edit rng), 2, 0)
}

test "looking further ahead avoids a door that sets up a rival" {
  // Dot gives seat 0 its four, but Thea would then give seat 1 its seven. If Thea goes first,
  // nobody gets their number.
  aims = [Rumor { ..opening, times: :exactly(4) }, Rumor { ..opening, times: :exactly(7) }]
  position = Position { rumor: opening, open_doors: [:dot, :thea], knocks: 4 }
  expect position.best_play(round_of_two(), aims, 1).times == :exactly(4)
  expect position.best_play(round_of_two(), aims, 2).times == :exactly(10)
}

// The textbook minimax, over real rounds: the margin of card A over card B at the last door.
fn minimax(round: Round) -> Int {
  cards = round.deal.cards
  if round.is_over() {
    return score.points(cards[0].aim, round.rumor()) - score.points(cards[1].aim, round.rumor())
  }

  var margins = List<Int>()
  for door in round.open_doors() {
    var next = copy round
    next.knock(door)
    margins.push(minimax(next))
  }

  (if round.seat_to_knock() == 0 { margins.max() } else { margins.min() }) else panic("no doors")
}

test "the best play of two players is minimax" (seed: Int) {
  var rng = random.new(seed)
  var round = Round.new(Deal.new(edit rng), 2, rng.below(2))
  for door in rng.sample(round.deal.street, rng.between(2, 6)) { round.knock(door) }

  aims = round.deal.cards[..2].map(card => card.aim)
  expect lead(aims, 0, Position.now(round).best_play(round, aims, 6)) == minimax(round)
}
