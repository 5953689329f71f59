import cli
import io
import ./game { Game, Player }
import ./help
import ./play

type RoundCount = Int where it >= 1

// By the Last Doorstep: steer a rumor from door to door until it matches your secret card.
data Options {
  rounds: RoundCount = 4,  // how many rumors to spread
  watch: Bool,             // let the gossips play by themselves
  seed: Int?,              // deal the same game again
}

Options is cli.Cli {}

fn main() -> u8 {
  options = cli.read<Options>("doorstep") catch e { return cli.report(e) }
  players = if options.watch {
    ["Mrs. Prattle", "Old Tattle"].map(name => Player { name, mind: :gossip(:sharp) })
  } else {
    [
      Player { name: "Newcomer", mind: :human },
      Player { name: "Mrs. Prattle", mind: :gossip(:sharp) },
    ]
  }

  seed = options.seed else Random.below(1_000_000)
  var game = Game.new(players, options.rounds, seed)
  Console.print("BY THE LAST DOORSTEP (seed {seed})\n{help.introduction}")
  play.run(edit game) catch e {
    match e {
      play.Abandoned(_) => Console.print("The rumor dies on the doorstep. Goodbye.")
      io.Error(reason) => return io.report(1, "doorstep: {reason}")
    }
  }

  0
}
