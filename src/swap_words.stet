// What the game prints about a swap: the question, the refusals, the hint and the two reports.
import ./game { Game, Swap, has_two_people }
import ./hopes
import ./screen { letter }

pub const too_late = "It's too late to swap on your last knock."
pub const swapped_already = "You've swapped once this round already."
pub const question = "Type a letter to swap, or press Enter to keep your card."

pub fn outcome(has_swapped: Bool) -> Str {
  if has_swapped { "You've swapped." } else { "You keep your card." }
}

// Tells the player whose turn it is that their card is worth swapping, unless others would see.
pub fn hint(game: Game) -> Text? {
  claim (result is none)
    == (has_two_people(game.players)
      or not game.may_swap()
      or hopes.can_come_true(game.round, game.card_of(game.round.seat_to_knock()).aim))
  claim if result is some(line) { not line.is_empty() }

  if game.is_screen_shared() or not game.may_swap() { return none }
  seat = game.round.seat_to_knock()
  if hopes.can_come_true(game.round, game.card_of(seat).aim) { return none }
  "Card {letter(game.hand_of(seat))} can't come true now. Type swap to take another."
}

// The story's line, if the player whose turn it is swapped after just that many knocks. On a shared
// screen there's none, since it would tell everyone of the swap and the card.
pub fn story_line(game: Game, knocks: Size) -> Text? {
  if game.is_screen_shared() { return none }
  seat = game.round.seat_to_knock()
  swap = try game.swap_of(seat)
  if swap.knocks_before != knocks { return none }
  "{game.players[seat].name} swaps card {letter(swap.old_card)} for card {letter(game.hand_of(seat))}."
}

// Goes under the player's card, when that's turned over.
pub fn reveal_line(swap: Swap) -> Text { "  Swapped from card {letter(swap.old_card)}." }
