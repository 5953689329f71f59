import cli
import io
import ./game { Game, has_two_people }
import ./gossip { Wits }
import ./help
import ./muttering
import ./play
import ./preview
import ./results
import ./screen
import ./seating { GossipCount }
import ./story
import ./swap_words

// Nothing else looks at a secret card. Each of these has a proof of whose card it reads, or is
// limited below.
claim never uses Game.hand_of except [
  Game.knock,
  preview.doors,
  preview.imagined,
  muttering.suspicions,
  screen.secret_card,
  swap_words.story_line,
  results.round_end,
]

// The same goes for whether and when a player has swapped, and for making a swap, even in a copy of
// the game.
claim never uses Game.swap_of except [
  preview.doors,
  swap_words.story_line,
  results.round_end,
  play.swap_in_private,
]

claim never uses Game.swap except [play.swap_in_private]

// A card also shows in the door that a gossip would pick for it, and in the totals of a copy of the
// game that's played to its end. So those calls are only for making a real knock.
claim never uses Game.gossip_door except [play.gossip_turn]
claim never uses Game.knock except [play.human_turn, play.gossip_turn]

// The doors, `try` and the story use the card of whoever is to knock, so they're never shown for a
// gossip.
claim before preview.doors(game) { game.is_human_turn() }
claim before preview.imagined(game, _) { game.is_human_turn() }
claim before story.so_far(game) { game.is_human_turn() }
claim never uses swap_words.story_line except [story.so_far]

// The cards are turned over only after the last door, and until then no gossip's card is shown.
claim before results.round_end(game) { game.round.route.size == 6 }

claim before screen.secret_card(game, seat) {
  game.round.route.size == 6 or game.players[seat].mind is :human
}

// On a shared screen, a card is shown during play only if the latest line was its holder's name.
claim before screen.secret_card(game, seat) {
  game.round.route.size == 6
    or not has_two_people(game.players)
    or (last io.Reader.read_line returned some(line)
      and seating.is_name_of(game.players[seat], line))
}

claim never uses screen.secret_card except [play.show_card, results.round_end]

// Only a gossip mutters, since its guesses say something about its own card.
claim before muttering.suspicions(game, seat) { game.players[seat].mind is :gossip(_) }

// The seed decides every card. Unless the players chose it, it's one of too many to try them all
// against the notice board.
claim before Game.new(_, _, seed) {
  (any cli.read<Options>(_, _, _, _, _) returned options { options.seed == seed })
    or any Random.below(choices) returned drawn { drawn == seed and choices >= 1 << 59 }
}

// Nobody is named the winner before the last door of the last round.
claim before results.verdict(game) {
  game.round.route.size == 6 and game.round_number == game.round_count
}

const seed_count = 1_000_000_000_000_000_000

type RoundCount = Int where it >= 1

// The comments on Options are printed by --help, so editing one changes what players see. That's
// the only place where an easy gossip is called dozy.

// By the Last Doorstep: steer a rumor from door to door until it matches your secret card.
data Options {
  names: List<Text>,      // the people who are playing
  gossips: GossipCount?,  // how many computer players join (default: enough to make two players)
  easy: Bool,             // play against dozy gossips, who don't try to thwart you
  watch: Bool,            // let the gossips play by themselves
  rounds: RoundCount?,    // how many rumors to spread (default: two for each player)
  seed: Int?,             // deal the same game again, to the same number of players
} where not watch or names.is_empty(), "--watch takes no names"

Options is cli.Cli { names as "NAME" }

fn main() -> u8 {
  options = cli.read<Options>("doorstep") catch e { return cli.report(e) }
  names: List<Text> = if options.names.is_empty() and not options.watch {
    ["Newcomer"]
  } else {
    options.names
  }

  wits = if options.easy { Wits.easy } else { Wits.sharp }
  players = seating.arrange(names, options.gossips, wits) catch problem {
    return cli.report(cli.invalid("doorstep", problem.message))
  }

  round_count = options.rounds else (2 * players.size)
  seed = options.seed else Random.below(seed_count)
  var game = Game.new(players, round_count, seed)
  var exit_code: u8 = 0
  Console.print("BY THE LAST DOORSTEP\n{help.introduction}")
  play.run(edit game) catch e {
    match e {
      play.Abandoned(_) => Console.print("The rumor dies on the doorstep. Goodbye.")
      io.Error(reason) => exit_code = io.report(1, "doorstep: {reason}")
    }
  }

  // The seed gives away every card, so it has to wait until nobody is playing.
  if options.seed is none { Console.print("To deal this game again, add --seed {seed}") }
  exit_code
}
