// What a sharp gossip says aloud about its rivals' cards.
import ./game { Game, look_alike }
import ./screen { letter }
import ./suspicion

table hedge(percent: Int) -> Str {
  0..=39  => "at a guess"
  40..=69 => "I'd wager"
  else    => "or I'll eat my hat"
}

// What the gossip in that seat says about each rival who has knocked so far.
pub fn suspicions(game: Game, seat: Size) -> List<Text> {
  guesses = suspicion.best_guesses(game.round, seat, game.hand_of(seat))
  var lines = List<Text>()
  for knock in 0..min(game.round.route.size, game.players.size) {
    rival = game.round.seat_at(knock)
    if rival == seat { continue }
    guess = guesses[rival]
    percent = (guess.chance * 100.0).to_int() else panic("a chance is from 0 to 1")
    wager = "{game.players[rival].name} has card {letter(guess.card)}, {hedge(percent)}."
    lines.push("{game.players[seat].name} mutters, \"{wager}\"")
  }

  lines
}

// A gossip says the same whatever cards its rivals hold.
pub proof fn gossips_only_guess(a: Game, b: Game, seat: Size) {
  require look_alike(a, b), seat < a.players.size, a.hand_of(seat) == b.hand_of(seat)

  claim suspicions(a, seat) == suspicions(b, seat)
}
