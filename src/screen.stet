// The words that the game prints. Each function returns whole lines, without a final newline.
import ./deal { CardIndex, route_length }
import ./game { Game }
import ./neighbors { Neighbor }
import ./round { Round }
import ./score { Part }
import ./suspicion

fn letter(card: CardIndex) -> Str { "ABCDEF"[card..card + 1] }

fn route_names(route: [Neighbor]) -> Text { route.map(neighbor => neighbor.title).join(", ") }

pub fn board(round: Round) -> Text {
  var text = "The cards on the notice board:"
  for card, pinned in round.deal.cards { text += "\n  {letter(card)}  {pinned.aim.sentence()}" }
  text
}

pub fn round_start(game: Game) -> Text {
  """
    === Round {game.round_number} of {game.round_count} ===
    {board(game.round)}

    The rumor begins:
      {game.round.deal.opening.sentence()}
    """
}

pub fn secret_card(game: Game, seat: Size) -> Text {
  "{game.players[seat].name} holds card {letter(game.hands[seat])}:\n  {game.card_of(seat).aim.sentence()}"
}

pub fn turn_start(game: Game) -> Text {
  player = game.players[game.round.seat_to_knock()]
  "--- Knock {game.round.route.size + 1} of {route_length}: {player.name} ---"
}

// Reports the knock that was just made.
pub fn retelling(game: Game) -> Text {
  neighbor = game.round.route.last() else panic("somebody has knocked")
  player = game.players[game.round.seat_at(game.round.route.size - 1)]
  "{player.name} tells {neighbor.title}, who {neighbor.habit}:\n  {game.round.rumor().sentence()}"
}

table hedge(percent: Int) -> Str {
  0..=39  => "at a guess"
  40..=69 => "I'd wager"
  else    => "or I'll eat my hat"
}

// What the gossip in that seat says about each rival who has knocked so far.
pub fn suspicions(game: Game, seat: Size) -> List<Text> {
  var lines = List<Text>()
  for knock in 0..min(game.round.route.size, game.players.size) {
    rival = game.round.seat_at(knock)
    if rival == seat { continue }
    guess = suspicion.best_guess(game.round, rival, game.hands[seat])
    percent = (guess.chance * 100.0).to_int() else panic("a chance is from 0 to 1")
    wager = "{game.players[rival].name} has card {letter(guess.card)}, {hedge(percent)}."
    lines.push("{game.players[seat].name} mutters, \"{wager}\"")
  }

  lines
}

fn reveal_card(game: Game, seat: Size) -> Text {
  card = game.card_of(seat)
  rumor = game.round.rumor()
  scored = game.points_of(seat).with_noun("point", "points")
  if card.aim == rumor {
    return "{secret_card(game, seat)}\n  Word for word! {scored}."
  }

  matched = Part.all.filter(part => part.matches(card.aim, rumor)).map(part => part.title)
  """
    {secret_card(game, seat)}
      {scored}. Matches: {if matched.is_empty() { "none" } else { matched.join(", ") }}.
      It could have come true by {route_names(card.route)}.
    """
}

pub fn round_end(game: Game) -> Text {
  var text =
    "By the last doorstep, the whole village knows it:\n  {game.round.rumor().sentence()}\n"
  var totals = List<Text>()
  for seat, player in game.players {
    text += "\n{reveal_card(game, seat)}"
    totals.push("{player.name} {game.totals[seat]}")
  }

  "{text}\n\nScores: {totals.join(", ")}"
}

pub fn verdict(game: Game) -> Text {
  names = game.leaders().map(seat => game.players[seat].name).join(" and ")
  if game.leaders().size == 1 {
    "{names} wins, and is the talk of the village."
  } else {
    "{names} share the win."
  }
}
