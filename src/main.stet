import cli
import ./game { Game, Player }
import ./play

type RoundCount = Int where it >= 1

// By the Last Doorstep: steer a rumor from door to door until it matches your secret card.
data Options {
  rounds: RoundCount = 4,  // how many rumors to spread
  seed: Int?,              // deal the same game again
}

Options is cli.Cli {}

fn main() -> u8 {
  options = cli.read<Options>("doorstep") catch e { return cli.report(e) }
  players = ["Mrs. Prattle", "Old Tattle"].map(name => Player { name, mind: :gossip(:sharp) })
  seed = options.seed else Random.below(1_000_000)
  var game = Game.new(players, options.rounds, seed)
  Console.print("BY THE LAST DOORSTEP (seed {seed})")
  play.run(edit game)
  0
}
