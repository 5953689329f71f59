// Turns the cards over at the end of a round, and names the winner at the end of the game.
import ./game { Game, look_alike }
import ./neighbors { Neighbor }
import ./score { Part }
import ./screen { secret_card }
import ./swap_words

fn route_names(route: [Neighbor]) -> Text { route.map(neighbor => neighbor.title).join(", ") }

fn reveal_card(game: Game, seat: Size) -> Text {
  card = game.card_of(seat)
  rumor = game.round.rumor()
  scored = game.points_of(seat).with_noun("point", "points")
  var held = secret_card(game, seat)
  if game.swap_of(seat) is some(swap) { held += "\n{swap_words.reveal_line(swap)}" }
  if card.aim == rumor { return "{held}\n  Word for word! {scored}." }

  matched = Part.all.filter(part => part.matches(card.aim, rumor)).map(part => part.title)
  """
    {held}
      {scored}. Matches: {if matched.is_empty() { "none" } else { matched.join(", ") }}.
      It could have come true by {route_names(card.route)}.
    """
}

// A swapped card is reported by what it replaced, and not by when.
pub proof fn a_reveal_never_says_when(a: Game, b: Game, seat: Size) {
  require look_alike(a, b), seat < a.players.size, a.hand_of(seat) == b.hand_of(seat)
  require a.swap_of(seat)?.old_card == b.swap_of(seat)?.old_card

  claim reveal_card(a, seat) == reveal_card(b, seat)
}

pub fn round_end(game: Game) -> Text {
  claim never uses Game.swap_of except [reveal_card]

  var text =
    "By the last doorstep, the whole village knows it:\n  {game.round.rumor().sentence()}\n"
  var totals = List<Text>()
  for seat, player in game.players {
    text += "\n{reveal_card(game, seat)}"
    totals.push("{player.name} {game.totals[seat]}")
  }

  "{text}\n\nScores: {totals.join(", ")}"
}

pub fn verdict(game: Game) -> Text {
  names = game.leaders().map(seat => game.players[seat].name).join(" and ")
  if game.leaders().size == 1 {
    "{names} wins, and is the talk of the village."
  } else {
    "{names} share the win."
  }
}
