// The words that the game prints. Each function returns whole lines, without a final newline.
import unicode
import ./deal { CardIndex, route_length }
import ./game { Game, Player, has_two_people, look_alike, same_secrets }
import ./hopes
import ./neighbors { Neighbor, follow, passed_along }
import ./round { Refusal, Round }
import ./rumor { Rumor }
import ./score { Part }
import ./suspicion

fn letter(card: CardIndex) -> Str { "ABCDEF"[card..card + 1] }

fn indented_table(rows: [List<Text>]) -> Text {
  unicode.format_table(rows, []).lines().map(line => "  {line}").join("\n")
}

fn route_names(route: [Neighbor]) -> Text { route.map(neighbor => neighbor.title).join(", ") }

fn door_numbers(route: [Neighbor], street: [Neighbor]) -> Text {
  route.map(door => "{(street.find(door) else panic("a route keeps to its street")) + 1}").join(" ")
}

fn board_line(card: CardIndex, aim: Rumor) -> Text { "  {letter(card)}  {aim.sentence()}" }

pub fn board(round: Round) -> Text {
  var text = "The cards on the notice board:"
  for card, pinned in round.deal.cards { text += "\n{board_line(card, pinned.aim)}" }
  text
}

// A Round doesn't know who holds which card, so this is the same for everyone.
pub fn hope_list(round: Round) -> Text {
  var text = "What each card can still score:"
  for card, pinned in round.deal.cards {
    hope = hopes.best(round, pinned.aim)
    doors_ahead = door_numbers(hope.route[round.route.size..], round.deal.street)
    text += "\n{board_line(card, pinned.aim)}"
    text += "\n     At best {hope.points.with_noun("point", "points")}, by {doors_ahead}."
  }

  text
}

pub fn round_start(game: Game) -> Text {
  """
    === Round {game.round_number} of {game.round_count} ===
    {board(game.round)}

    The rumor begins:
      {game.round.deal.opening.sentence()}
    """
}

pub fn name_prompt(holder: Player) -> Text {
  "\n{holder.name}, type your name when the others have looked away."
}

pub fn name_reminder(holder: Player) -> Text {
  "Type {holder.name} to see the card, or quit to leave."
}

pub fn secret_card(game: Game, seat: Size) -> Text {
  claim result.ends_with(game.card_of(seat).aim.sentence())

  "{game.players[seat].name} holds card {letter(game.hand_of(seat))}:\n  {game.card_of(seat).aim.sentence()}"
}

pub proof fn a_peek_shows_no_other_card(a: Game, b: Game, seat: Size) {
  require look_alike(a, b), seat < a.players.size, a.hand_of(seat) == b.hand_of(seat)

  claim secret_card(a, seat) == secret_card(b, seat)
}

pub const too_late_to_swap = "It's too late to swap on your last knock."
pub const swapped_already = "You've swapped once this round already."
pub const swap_question = "Type a letter to swap, or press Enter to keep your card."

pub fn swap_outcome(has_swapped: Bool) -> Str {
  if has_swapped { "You've swapped." } else { "You keep your card." }
}

pub fn turn_start(game: Game) -> Text {
  player = game.players[game.round.seat_to_knock()]
  "--- Knock {game.round.route.size + 1} of {route_length}: {player.name} ---"
}

fn words(part: Part, rumor: Rumor) -> Text {
  match part {
    :who => rumor.who.text()
    :deed => rumor.deed.name
    :whom => rumor.whom.text()
    :place => rumor.place.text
    :times => rumor.times.text()
  }
}

// The new words in a retelling.
fn changes(heard: Rumor, told: Rumor) -> Text {
  changed = Part.all.filter(part => not part.matches(heard, told))
  if changed.is_empty() { return "(no change)" }
  changed.map(part => words(part, told)).join(" / ")
}

// The card of the player whose turn it is, if it's safe to leave on the screen.
fn open_aim(game: Game) -> Rumor? {
  claim (result is none) == has_two_people(game.players)
  claim if result is some(aim) {
    aim == game.round.deal.cards[game.hand_of(game.round.seat_to_knock())].aim
  }

  if game.is_screen_shared() { none } else { game.card_of(game.round.seat_to_knock()).aim }
}

// A line of the table of doors. It has a column of points only if there's a card to score by.
fn table_row(
  number: Str,
  door: Str,
  habit: Str,
  take points: Text?,
  take would_say: Text,
) -> List<Text> {
  match take points {
    some(worth) => [number, door, habit, worth, would_say]
    none => [number, door, habit, would_say]
  }
}

// The choice before the player whose turn it is. A door keeps its number all round.
pub fn doors(game: Game) -> Text {
  claim never uses Game.swap_of except [Game.may_swap]

  rumor = game.round.rumor()
  aim = open_aim(game)
  var rows: List<List<Text>> = [
    table_row("#", "Door", "Habit", aim.map(_ => Text("Pts")), "Would say"),
  ]
  for at, neighbor in game.round.deal.street {
    if game.round.route.has(neighbor) { continue }
    told = neighbor.retell(rumor)
    points = aim.map(card => "{score.points(card, told)}")
    rows.push(table_row("{at + 1}", neighbor.title, neighbor.habit, points, changes(rumor, told)))
  }

  var text = "Rumor:  {rumor.sentence()}\n"
  if aim is some(card) {
    text += "Card {letter(game.hand_of(game.round.seat_to_knock()))}: {card.sentence()}\n"
  }

  text += indented_table(rows)
  if swap_hint(game) is some(hint) { text += "\n{hint}" }
  text
}

// Tells the player whose turn it is that their card is worth swapping, unless others would see.
fn swap_hint(game: Game) -> Text? {
  claim (result is none)
    == (has_two_people(game.players)
      or not game.may_swap()
      or hopes.can_come_true(game.round, game.card_of(game.round.seat_to_knock()).aim))
  claim if result is some(hint) { not hint.is_empty() }

  if game.is_screen_shared() or not game.may_swap() { return none }
  seat = game.round.seat_to_knock()
  if hopes.can_come_true(game.round, game.card_of(seat).aim) { return none }
  "Card {letter(game.hand_of(seat))} can't come true now. Type swap to take another."
}

pub fn prompt(game: Game) -> Text {
  "{game.players[game.round.seat_to_knock()].name}, which door? (a number, try, hopes, swap, card, board, help or quit)"
}

// What would happen if these were the next doors, whoever knocked at them.
pub fn imagined(game: Game, doors_ahead: [Neighbor]) -> Text {
  var round = copy game.round, text = ""
  for neighbor in doors_ahead {
    round.knock(neighbor) catch reason { return text + refusal(reason, neighbor) }
    text += "{neighbor.title} would say:\n  {round.rumor().sentence()}\n"
  }

  aim = open_aim(game) else return text.trim_end()
  points = score.points(aim, round.rumor())
  "{text}That would be worth {points.with_noun("point", "points")} to you."
}

// On my turn I'm shown the same whatever cards the others hold, and on a shared screen, whatever I
// hold and whether or not I've swapped.
pub proof fn a_turn_shows_no_other_card(a: Game, b: Game, doors_ahead: [Neighbor]) {
  require look_alike(a, b)
  require has_two_people(a.players) or same_secrets(a, b, a.round.seat_to_knock())

  claim doors(a) == doors(b)
  claim imagined(a, doors_ahead) == imagined(b, doors_ahead)

  prove swap_hint(a) == swap_hint(b)
}

pub fn refusal(reason: Refusal, neighbor: Neighbor) -> Text {
  match reason {
    :round_is_over => "The rumor stops at the sixth door, before it reaches {neighbor.title}."
    :not_on_street => "{neighbor.title} doesn't live on this street."
    :already_heard => "{neighbor.title} has heard it already, and won't listen twice."
  }
}

// The round's first knock is number 0.
fn knock_report(game: Game, knock: Size) -> Text {
  claim result.bytes == knock_in_words(game, knock)

  neighbor = game.round.route[knock]
  player = game.players[game.round.seat_at(knock)]
  told = follow(game.round.deal.opening, game.round.route[..knock + 1])
  "{player.name} tells {neighbor.title}, who {neighbor.habit}:\n  {told.sentence()}"
}

// Reports the knock that was just made.
pub fn retelling(game: Game) -> Text {
  require not game.round.route.is_empty()
  claim result.bytes == knock_in_words(game, game.round.route.size - 1)

  knock_report(game, game.round.route.size - 1)
}

pub fn story(game: Game) -> Text {
  claim result.bytes == story_in_words(game, game.round.route.size)

  // No knock is left out.
  claim every knock in 0..game.round.route.size {
    result.bytes.contains(knock_in_words(game, knock))
  }

  var text = "The story so far:\n  {game.round.deal.opening.sentence()}"
  add_any_swap(edit text, game, knocks: 0)
  for knock in 0..game.round.route.size {
    text += "\n{knock_report(game, knock)}"
    add_any_swap(edit text, game, knocks: knock + 1)
  }

  text
}

fn add_any_swap(edit text: Text, game: Game, knocks: Size) {
  claim text.bytes == (old text).bytes + swap_in_words(game, knocks)

  if swap_report(game, knocks) is some(line) { text += "\n{line}" }
}

// The story's line, if the player whose turn it is swapped after just that many knocks. On a shared
// screen there's none, since it would tell everyone of the swap and the card.
fn swap_report(game: Game, knocks: Size) -> Text? {
  if game.is_screen_shared() { return none }
  seat = game.round.seat_to_knock()
  swap = try game.swap_of(seat)
  if swap.knocks_before != knocks { return none }
  "{game.players[seat].name} swaps card {letter(swap.old_card)} for card {letter(game.hand_of(seat))}."
}

// What the story should say of the round, as far as that many knocks.
spec fn story_in_words(game: Game, knocks: Int) -> [u8] {
  if knocks <= 0 {
    return "The story so far:\n  {game.round.deal.opening.sentence()}".bytes
      + swap_in_words(game, 0)
  }

  story_in_words(game, knocks - 1)
    + ['\n']
    + knock_in_words(game, knocks - 1)
    + swap_in_words(game, knocks)
}

spec fn knock_in_words(game: Game, knock: Int) -> [u8] {
  door = game.round.route.get(knock) else return []
  teller = game.players[(game.round.first_seat + knock) % game.players.size]
  told = passed_along(game.round.deal.opening, game.round.route[..knock + 1])
  "{teller.name} tells {door.title}, who {door.habit}:\n  {told.sentence()}".bytes
}

spec fn swap_in_words(game: Game, knocks: Int) -> [u8] {
  me = game.round.seat_to_knock()
  swap = game.swap_of(me) else return []
  if has_two_people(game.players) or swap.knocks_before != knocks { return [] }
  "\n{game.players[me].name} swaps card {letter(swap.old_card)} for card {letter(game.hand_of(me))}.".bytes
}

// The story is the same whatever the others hold and whether or not they've swapped. On a shared
// screen, that goes for me too.
pub proof fn a_story_shows_no_other_card(a: Game, b: Game) {
  require look_alike(a, b)
  require has_two_people(a.players) or same_secrets(a, b, a.round.seat_to_knock())

  claim story(a) == story(b)

  stories_agree(a, b, a.round.route.size)
}

proof fn stories_agree(a: Game, b: Game, knocks: Int) {
  require look_alike(a, b)
  require has_two_people(a.players) or same_secrets(a, b, a.round.seat_to_knock())

  claim story_in_words(a, knocks) == story_in_words(b, knocks)

  if knocks > 0 { stories_agree(a, b, knocks - 1) }
}

table hedge(percent: Int) -> Str {
  0..=39  => "at a guess"
  40..=69 => "I'd wager"
  else    => "or I'll eat my hat"
}

// What the gossip in that seat says about each rival who has knocked so far.
pub fn suspicions(game: Game, seat: Size) -> List<Text> {
  guesses = suspicion.best_guesses(game.round, seat, game.hand_of(seat))
  var lines = List<Text>()
  for knock in 0..min(game.round.route.size, game.players.size) {
    rival = game.round.seat_at(knock)
    if rival == seat { continue }
    guess = guesses[rival]
    percent = (guess.chance * 100.0).to_int() else panic("a chance is from 0 to 1")
    wager = "{game.players[rival].name} has card {letter(guess.card)}, {hedge(percent)}."
    lines.push("{game.players[seat].name} mutters, \"{wager}\"")
  }

  lines
}

// A gossip says the same whatever cards its rivals hold.
pub proof fn gossips_only_guess(a: Game, b: Game, seat: Size) {
  require look_alike(a, b), seat < a.players.size, a.hand_of(seat) == b.hand_of(seat)

  claim suspicions(a, seat) == suspicions(b, seat)
}

fn reveal_card(game: Game, seat: Size) -> Text {
  card = game.card_of(seat)
  rumor = game.round.rumor()
  scored = game.points_of(seat).with_noun("point", "points")
  var held = secret_card(game, seat)
  if game.swap_of(seat) is some(swap) { held += "\n  Swapped from card {letter(swap.old_card)}." }
  if card.aim == rumor { return "{held}\n  Word for word! {scored}." }

  matched = Part.all.filter(part => part.matches(card.aim, rumor)).map(part => part.title)
  """
    {held}
      {scored}. Matches: {if matched.is_empty() { "none" } else { matched.join(", ") }}.
      It could have come true by {route_names(card.route)}.
    """
}

// A swapped card is reported by what it replaced, and not by when.
pub proof fn a_reveal_never_says_when(a: Game, b: Game, seat: Size) {
  require look_alike(a, b), seat < a.players.size, a.hand_of(seat) == b.hand_of(seat)
  require a.swap_of(seat)?.old_card == b.swap_of(seat)?.old_card

  claim reveal_card(a, seat) == reveal_card(b, seat)
}

pub fn round_end(game: Game) -> Text {
  claim never uses Game.swap_of except [reveal_card]

  var text =
    "By the last doorstep, the whole village knows it:\n  {game.round.rumor().sentence()}\n"
  var totals = List<Text>()
  for seat, player in game.players {
    text += "\n{reveal_card(game, seat)}"
    totals.push("{player.name} {game.totals[seat]}")
  }

  "{text}\n\nScores: {totals.join(", ")}"
}

pub fn verdict(game: Game) -> Text {
  names = game.leaders().map(seat => game.players[seat].name).join(" and ")
  if game.leaders().size == 1 {
    "{names} wins, and is the talk of the village."
  } else {
    "{names} share the win."
  }
}
