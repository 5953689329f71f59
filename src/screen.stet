// The words that the game prints. Each function returns whole lines, without a final newline.
import ./deal { CardIndex, route_length }
import ./game { Game, Player, has_two_people, look_alike, same_secrets }
import ./hopes
import ./neighbors { Neighbor, follow, passed_along }
import ./round { Refusal, Round }
import ./rumor { Rumor }
import ./score { Part }
import ./suspicion
import ./swap_words

pub fn letter(card: CardIndex) -> Str { "ABCDEF"[card..card + 1] }

fn route_names(route: [Neighbor]) -> Text { route.map(neighbor => neighbor.title).join(", ") }

fn door_numbers(route: [Neighbor], street: [Neighbor]) -> Text {
  route.map(door => "{(street.find(door) else panic("a route keeps to its street")) + 1}").join(" ")
}

fn board_line(card: CardIndex, aim: Rumor) -> Text { "  {letter(card)}  {aim.sentence()}" }

pub fn board(round: Round) -> Text {
  var text = "The cards on the notice board:"
  for card, pinned in round.deal.cards { text += "\n{board_line(card, pinned.aim)}" }
  text
}

// A Round doesn't know who holds which card, so this is the same for everyone.
pub fn hope_list(round: Round) -> Text {
  var text = "What each card can still score:"
  for card, pinned in round.deal.cards {
    hope = hopes.best(round, pinned.aim)
    doors_ahead = door_numbers(hope.route[round.route.size..], round.deal.street)
    text += "\n{board_line(card, pinned.aim)}"
    text += "\n     At best {hope.points.with_noun("point", "points")}, by {doors_ahead}."
  }

  text
}

pub fn round_start(game: Game) -> Text {
  """
    === Round {game.round_number} of {game.round_count} ===
    {board(game.round)}

    The rumor begins:
      {game.round.deal.opening.sentence()}
    """
}

pub fn name_prompt(holder: Player) -> Text {
  "\n{holder.name}, type your name when the others have looked away."
}

pub fn name_reminder(holder: Player) -> Text {
  "Type {holder.name} to see the card, or quit to leave."
}

pub fn secret_card(game: Game, seat: Size) -> Text {
  claim result.ends_with(game.card_of(seat).aim.sentence())

  "{game.players[seat].name} holds card {letter(game.hand_of(seat))}:\n  {game.card_of(seat).aim.sentence()}"
}

pub proof fn a_peek_shows_no_other_card(a: Game, b: Game, seat: Size) {
  require look_alike(a, b), seat < a.players.size, a.hand_of(seat) == b.hand_of(seat)

  claim secret_card(a, seat) == secret_card(b, seat)
}

pub fn turn_start(game: Game) -> Text {
  player = game.players[game.round.seat_to_knock()]
  "--- Knock {game.round.route.size + 1} of {route_length}: {player.name} ---"
}

pub fn prompt(game: Game) -> Text {
  "{game.players[game.round.seat_to_knock()].name}, which door? (a number, try, hopes, swap, card, board, help or quit)"
}

pub fn refusal(reason: Refusal, neighbor: Neighbor) -> Text {
  match reason {
    :round_is_over => "The rumor stops at the sixth door, before it reaches {neighbor.title}."
    :not_on_street => "{neighbor.title} doesn't live on this street."
    :already_heard => "{neighbor.title} has heard it already, and won't listen twice."
  }
}

// The round's first knock is number 0.
fn knock_report(game: Game, knock: Size) -> Text {
  claim result.bytes == knock_in_words(game, knock)

  neighbor = game.round.route[knock]
  player = game.players[game.round.seat_at(knock)]
  told = follow(game.round.deal.opening, game.round.route[..knock + 1])
  "{player.name} tells {neighbor.title}, who {neighbor.habit}:\n  {told.sentence()}"
}

// Reports the knock that was just made.
pub fn retelling(game: Game) -> Text {
  require not game.round.route.is_empty()
  claim result.bytes == knock_in_words(game, game.round.route.size - 1)

  knock_report(game, game.round.route.size - 1)
}

pub fn story(game: Game) -> Text {
  claim result.bytes == story_in_words(game, game.round.route.size)

  // No knock is left out.
  claim every knock in 0..game.round.route.size {
    result.bytes.contains(knock_in_words(game, knock))
  }

  var text = "The story so far:\n  {game.round.deal.opening.sentence()}"
  add_any_swap(edit text, game, knocks: 0)
  for knock in 0..game.round.route.size {
    text += "\n{knock_report(game, knock)}"
    add_any_swap(edit text, game, knocks: knock + 1)
  }

  text
}

fn add_any_swap(edit text: Text, game: Game, knocks: Size) {
  claim text.bytes == (old text).bytes + swap_in_words(game, knocks)

  if swap_words.story_line(game, knocks) is some(line) { text += "\n{line}" }
}

// What the story should say of the round, as far as that many knocks.
spec fn story_in_words(game: Game, knocks: Int) -> [u8] {
  if knocks <= 0 {
    return "The story so far:\n  {game.round.deal.opening.sentence()}".bytes
      + swap_in_words(game, 0)
  }

  story_in_words(game, knocks - 1)
    + ['\n']
    + knock_in_words(game, knocks - 1)
    + swap_in_words(game, knocks)
}

spec fn knock_in_words(game: Game, knock: Int) -> [u8] {
  door = game.round.route.get(knock) else return []
  teller = game.players[(game.round.first_seat + knock) % game.players.size]
  told = passed_along(game.round.deal.opening, game.round.route[..knock + 1])
  "{teller.name} tells {door.title}, who {door.habit}:\n  {told.sentence()}".bytes
}

spec fn swap_in_words(game: Game, knocks: Int) -> [u8] {
  me = game.round.seat_to_knock()
  swap = game.swap_of(me) else return []
  if has_two_people(game.players) or swap.knocks_before != knocks { return [] }
  "\n{game.players[me].name} swaps card {letter(swap.old_card)} for card {letter(game.hand_of(me))}.".bytes
}

// The story is the same whatever the others hold and whether or not they've swapped. On a shared
// screen, that goes for me too.
pub proof fn a_story_shows_no_other_card(a: Game, b: Game) {
  require look_alike(a, b)
  require has_two_people(a.players) or same_secrets(a, b, a.round.seat_to_knock())

  claim story(a) == story(b)

  stories_agree(a, b, a.round.route.size)
}

proof fn stories_agree(a: Game, b: Game, knocks: Int) {
  require look_alike(a, b)
  require has_two_people(a.players) or same_secrets(a, b, a.round.seat_to_knock())

  claim story_in_words(a, knocks) == story_in_words(b, knocks)

  if knocks > 0 { stories_agree(a, b, knocks - 1) }
}

table hedge(percent: Int) -> Str {
  0..=39  => "at a guess"
  40..=69 => "I'd wager"
  else    => "or I'll eat my hat"
}

// What the gossip in that seat says about each rival who has knocked so far.
pub fn suspicions(game: Game, seat: Size) -> List<Text> {
  guesses = suspicion.best_guesses(game.round, seat, game.hand_of(seat))
  var lines = List<Text>()
  for knock in 0..min(game.round.route.size, game.players.size) {
    rival = game.round.seat_at(knock)
    if rival == seat { continue }
    guess = guesses[rival]
    percent = (guess.chance * 100.0).to_int() else panic("a chance is from 0 to 1")
    wager = "{game.players[rival].name} has card {letter(guess.card)}, {hedge(percent)}."
    lines.push("{game.players[seat].name} mutters, \"{wager}\"")
  }

  lines
}

// A gossip says the same whatever cards its rivals hold.
pub proof fn gossips_only_guess(a: Game, b: Game, seat: Size) {
  require look_alike(a, b), seat < a.players.size, a.hand_of(seat) == b.hand_of(seat)

  claim suspicions(a, seat) == suspicions(b, seat)
}

fn reveal_card(game: Game, seat: Size) -> Text {
  card = game.card_of(seat)
  rumor = game.round.rumor()
  scored = game.points_of(seat).with_noun("point", "points")
  var held = secret_card(game, seat)
  if game.swap_of(seat) is some(swap) { held += "\n{swap_words.reveal_line(swap)}" }
  if card.aim == rumor { return "{held}\n  Word for word! {scored}." }

  matched = Part.all.filter(part => part.matches(card.aim, rumor)).map(part => part.title)
  """
    {held}
      {scored}. Matches: {if matched.is_empty() { "none" } else { matched.join(", ") }}.
      It could have come true by {route_names(card.route)}.
    """
}

// A swapped card is reported by what it replaced, and not by when.
pub proof fn a_reveal_never_says_when(a: Game, b: Game, seat: Size) {
  require look_alike(a, b), seat < a.players.size, a.hand_of(seat) == b.hand_of(seat)
  require a.swap_of(seat)?.old_card == b.swap_of(seat)?.old_card

  claim reveal_card(a, seat) == reveal_card(b, seat)
}

pub fn round_end(game: Game) -> Text {
  claim never uses Game.swap_of except [reveal_card]

  var text =
    "By the last doorstep, the whole village knows it:\n  {game.round.rumor().sentence()}\n"
  var totals = List<Text>()
  for seat, player in game.players {
    text += "\n{reveal_card(game, seat)}"
    totals.push("{player.name} {game.totals[seat]}")
  }

  "{text}\n\nScores: {totals.join(", ")}"
}

pub fn verdict(game: Game) -> Text {
  names = game.leaders().map(seat => game.players[seat].name).join(" and ")
  if game.leaders().size == 1 {
    "{names} wins, and is the talk of the village."
  } else {
    "{names} share the win."
  }
}
