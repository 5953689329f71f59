// Reports each knock as it's made, and all of them again for `story`.
import ./game { Game, has_two_people, look_alike, same_secrets }
import ./neighbors { follow, passed_along }
import ./screen { letter }
import ./swap_words

// The round's first knock is number 0.
fn knock_report(game: Game, knock: Size) -> Text {
  claim result.bytes == knock_in_words(game, knock)

  neighbor = game.round.route[knock]
  player = game.players[game.round.seat_at(knock)]
  told = follow(game.round.deal.opening, game.round.route[..knock + 1])
  "{player.name} tells {neighbor.title}, who {neighbor.habit}:\n  {told.sentence()}"
}

// Reports the knock that was just made.
pub fn retelling(game: Game) -> Text {
  require not game.round.route.is_empty()
  claim result.bytes == knock_in_words(game, game.round.route.size - 1)

  knock_report(game, game.round.route.size - 1)
}

pub fn so_far(game: Game) -> Text {
  claim result.bytes == story_in_words(game, game.round.route.size)

  // No knock is left out.
  claim every knock in 0..game.round.route.size {
    result.bytes.contains(knock_in_words(game, knock))
  }

  var text = "The story so far:\n  {game.round.deal.opening.sentence()}"
  add_any_swap(edit text, game, knocks: 0)
  for knock in 0..game.round.route.size {
    text += "\n{knock_report(game, knock)}"
    add_any_swap(edit text, game, knocks: knock + 1)
  }

  text
}

fn add_any_swap(edit text: Text, game: Game, knocks: Size) {
  claim text.bytes == (old text).bytes + swap_in_words(game, knocks)

  if swap_words.story_line(game, knocks) is some(line) { text += "\n{line}" }
}

// What the story should say of the round, as far as that many knocks.
spec fn story_in_words(game: Game, knocks: Int) -> [u8] {
  if knocks <= 0 {
    return "The story so far:\n  {game.round.deal.opening.sentence()}".bytes
      + swap_in_words(game, 0)
  }

  story_in_words(game, knocks - 1)
    + ['\n']
    + knock_in_words(game, knocks - 1)
    + swap_in_words(game, knocks)
}

spec fn knock_in_words(game: Game, knock: Int) -> [u8] {
  door = game.round.route.get(knock) else return []
  teller = game.players[(game.round.first_seat + knock) % game.players.size]
  told = passed_along(game.round.deal.opening, game.round.route[..knock + 1])
  "{teller.name} tells {door.title}, who {door.habit}:\n  {told.sentence()}".bytes
}

spec fn swap_in_words(game: Game, knocks: Int) -> [u8] {
  me = game.round.seat_to_knock()
  swap = game.swap_of(me) else return []
  if has_two_people(game.players) or swap.knocks_before != knocks { return [] }
  "\n{game.players[me].name} swaps card {letter(swap.old_card)} for card {letter(game.hand_of(me))}.".bytes
}

// The story is the same whatever the others hold and whether or not they've swapped. On a shared
// screen, that goes for me too.
pub proof fn a_story_shows_no_other_card(a: Game, b: Game) {
  require look_alike(a, b)
  require has_two_people(a.players) or same_secrets(a, b, a.round.seat_to_knock())

  claim so_far(a) == so_far(b)

  stories_agree(a, b, a.round.route.size)
}

proof fn stories_agree(a: Game, b: Game, knocks: Int) {
  require look_alike(a, b)
  require has_two_people(a.players) or same_secrets(a, b, a.round.seat_to_knock())

  claim story_in_words(a, knocks) == story_in_words(b, knocks)

  if knocks > 0 { stories_agree(a, b, knocks - 1) }
}
