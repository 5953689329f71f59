import ./round { PlayerCount }

fn new_game(player_count: PlayerCount, round_count: Int, seed: Int) -> Game {
  players = List.filled_by(player_count, seat => Player { name: "P{seat}", mind: :human })
  Game.new(players, round_count, seed)
}

test "a card that comes true in every round wins the game" (seed: Int, player_count: PlayerCount) {
  var game = new_game(player_count, 4, seed), first_seats = List<Int>()
  loop {
    first_seats.push(game.round.first_seat)
    route = game.card_of(1).route
    for door in route { game.knock(door) }
    if game.is_over() { break }
    game.start_next_round()
  }

  expect game.totals[1] == 28
  expect game.leaders() == [1]
  expect first_seats == if player_count == 2 { [0, 1, 0, 1] } else { [0, 1, 2, 0] }
}

test "players with the same total share the lead" {
  expect Game { ..new_game(3, 1, 0), totals: [5, 2, 5] }.leaders() == [0, 2]
}
