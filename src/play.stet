// Runs a game at the terminal, a whole line at a time.
import ./game { Game }
import ./screen

pub fn run(edit game: Game) {
  loop {
    play_round(edit game)
    if game.is_over() { break }
    game.start_next_round()
  }

  Console.print(screen.verdict(game))
}

fn play_round(edit game: Game) {
  Console.print("\n{screen.round_start(game)}")
  while not game.round.is_over() {
    Console.print("\n{screen.turn_start(game)}")
    seat = game.round.seat_to_knock()
    :gossip(wits) = game.players[seat].mind else panic("only gossips play so far")
    mutter(game, seat)
    game.knock(game.gossip_door(wits)) catch _ { panic("a gossip picks an open door") }
    Console.print(screen.retelling(game))
  }

  Console.print("")
  for seat in 0..game.players.size { mutter(game, seat) }
  Console.print(screen.round_end(game))
}

fn mutter(game: Game, seat: Size) {
  if game.players[seat].mind is :gossip(:sharp) {
    for line in screen.suspicions(game, seat) { Console.print(line) }
  }
}
