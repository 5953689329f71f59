import ./fixtures { baker_hugged_vicar, round_in_play }

test "looking further ahead avoids a door that sets up a rival" {
  opening = baker_hugged_vicar
  round = round_in_play(seed: 0)  // Seat 0 makes the fifth knock, and seat 1 the last.

  // Dot gives seat 0 its four, but Thea would then give seat 1 its seven. If Thea goes first,
  // nobody gets their number.
  aims = [Rumor { ..opening, times: :exactly(4) }, Rumor { ..opening, times: :exactly(7) }]
  position = Position { rumor: opening, open_doors: [:dot, :thea], knocks: 4 }
  expect position.best_play(round, aims, 1).times == :exactly(4)
  expect position.best_play(round, aims, 2).times == :exactly(10)
}

// The textbook minimax, over real rounds: the margin of card A over card B at the last door.
fn minimax(round: Round) -> Int {
  cards = round.deal.cards
  if round.is_over() {
    return score.points(cards[0].aim, round.rumor()) - score.points(cards[1].aim, round.rumor())
  }

  var margins = List<Int>()
  for door in round.open_doors() {
    var next = copy round
    next.knock(door)
    margins.push(minimax(next))
  }

  (if round.seat_to_knock() == 0 { margins.max() } else { margins.min() }) else panic("no doors")
}

type SeatOfTwo = Int where 0 <= it <= 1
type LaterKnocks = Int where 2 <= it <= 6

test "the best play of two players is minimax" (
  seed: Int,
  first_seat: SeatOfTwo,
  knocks: LaterKnocks,
) {
  round = round_in_play(seed, player_count: 2, first_seat, knocks)
  aims = round.deal.cards[..2].map(card => card.aim)
  expect lead(aims, 0, Position.now(round).best_play(round, aims, 6)) == minimax(round)
}
