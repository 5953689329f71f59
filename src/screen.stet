// The notice board, the headings and the prompts. The rest of the game's words are in help.stet,
// preview.stet, story.stet, swap_words.stet, muttering.stet and results.stet. In all of them, what
// there is to print is returned as whole lines, with no newline at the end.
import ./deal { CardIndex, route_length }
import ./game { Game, Player, look_alike }
import ./hopes
import ./neighbors { Neighbor }
import ./round { Refusal, Round }
import ./rumor { Rumor }

pub fn letter(card: CardIndex) -> Str { "ABCDEF"[card..card + 1] }

fn door_numbers(route: [Neighbor], street: [Neighbor]) -> Text {
  route.map(door => "{(street.find(door) else panic("a route keeps to its street")) + 1}").join(" ")
}

fn board_line(card: CardIndex, aim: Rumor) -> Text { "  {letter(card)}  {aim.sentence()}" }

pub fn board(round: Round) -> Text {
  var text = "The cards on the notice board:"
  for card, pinned in round.deal.cards { text += "\n{board_line(card, pinned.aim)}" }
  text
}

// A Round doesn't know who holds which card, so this is the same for everyone.
pub fn hope_list(round: Round) -> Text {
  var text = "What each card can still score:"
  for card, pinned in round.deal.cards {
    hope = hopes.best(round, pinned.aim)
    doors_ahead = door_numbers(hope.route[round.route.size..], round.deal.street)
    text += "\n{board_line(card, pinned.aim)}"
    text += "\n     At best {hope.points.with_noun("point", "points")}, by {doors_ahead}."
  }

  text
}

pub fn round_start(game: Game) -> Text {
  """
    === Round {game.round_number} of {game.round_count} ===
    {board(game.round)}

    The rumor begins:
      {game.round.deal.opening.sentence()}
    """
}

pub fn name_prompt(holder: Player) -> Text {
  "\n{holder.name}, type your name when the others have looked away."
}

pub fn name_reminder(holder: Player) -> Text {
  "Type {holder.name} to see the card, or quit to leave."
}

pub fn secret_card(game: Game, seat: Size) -> Text {
  claim result.ends_with(game.card_of(seat).aim.sentence())

  "{game.players[seat].name} holds card {letter(game.hand_of(seat))}:\n  {game.card_of(seat).aim.sentence()}"
}

pub proof fn a_peek_shows_no_other_card(a: Game, b: Game, seat: Size) {
  require look_alike(a, b), seat < a.players.size, a.hand_of(seat) == b.hand_of(seat)

  claim secret_card(a, seat) == secret_card(b, seat)
}

pub fn turn_start(game: Game) -> Text {
  player = game.players[game.round.seat_to_knock()]
  "--- Knock {game.round.route.size + 1} of {route_length}: {player.name} ---"
}

pub fn prompt(game: Game) -> Text {
  "{game.players[game.round.seat_to_knock()].name}, which door? (a number, try, hopes, swap, card, board, help or quit)"
}

pub fn refusal(reason: Refusal, neighbor: Neighbor) -> Text {
  match reason {
    :round_is_over => "The rumor stops at the sixth door, before it reaches {neighbor.title}."
    :not_on_street => "{neighbor.title} doesn't live on this street."
    :already_heard => "{neighbor.title} has heard it already, and won't listen twice."
  }
}
