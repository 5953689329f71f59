// These tests run the real main on a simulated machine.
import server/scenarios { CommandResult, run_command }
import ./neighbors { Neighbor }

fn run_game(arguments: Str, input: Str = "") -> CommandResult {
  var outcome = CommandResult {}
  scenarios.run(main, autostart: false, () => { outcome = run_command(arguments, input: input) })
  outcome
}

// Checks a one-round transcript: six different neighbors, each followed by their whole retelling.
fn expect_every_retelling(transcript: Str, seed: Int) {
  players = ["a", "b"].map(name => Player { name, mind: :human })
  var rumor = Game.new(players, 1, seed).round.deal.opening, heard = Set<Neighbor>()
  expect transcript.contains("The rumor begins:\n  {rumor.sentence()}\n")

  lines = transcript.lines()
  for at, line in lines {
    neighbor = Neighbor.all.first_where(each_one => line.contains(" tells {each_one.title}, who "))
      else continue
    expect heard.add(neighbor)
    rumor = neighbor.retell(rumor)
    expect lines[at + 1] == "  {rumor.sentence()}"
  }

  expect heard.size == 6
  expect transcript.contains("the whole village knows it:\n  {rumor.sentence()}\n")
}

test "gossips play a round, and every retelling is printed in full" with scenarios {
  seed = each(0..3)
  outcome = run_game("--rounds 1 --seed {seed}")
  expect outcome.exit_code == 0 and outcome.stderr == ""
  expect_every_retelling(outcome.stdout, seed)
}

test "the reveal explains each score, and a tie is shared" with scenarios {
  expect run_game("--rounds 1 --seed 3").stdout.ends_with("""
    Mrs. Prattle mutters, "Old Tattle has card E, I'd wager."
    Old Tattle mutters, "Mrs. Prattle has card D, or I'll eat my hat."
    By the last doorstep, the whole village knows it:
      The goat chased the miller's cousin in the barn three times.

    Mrs. Prattle holds card D:
      The goat's cousin hugged the miller in the barn six times.
      1 point. Matches: place.
      It could have come true by Thea, Opal, Gus, Vera, Sid, Cuthbert.
    Old Tattle holds card E:
      The baker hugged the miller's cousin in the church twice.
      1 point. Matches: victim.
      It could have come true by Opal, Cuthbert, Vera, Sid, Hal, Nell.

    Scores: Mrs. Prattle 1, Old Tattle 1
    Mrs. Prattle and Old Tattle share the win.

    """)
}
