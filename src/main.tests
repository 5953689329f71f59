// Runs the real main on a simulated machine. The tests here are of starting and leaving a game.
// Those of playing it are in end_to_end/, with a file for each group of rules.
import server/scenarios { CommandResult, becomes_true, run_command, start_command }
import ./end_to_end/inputs { curious_input }
import ./end_to_end/transcript { goodbye, which_door }

pub fn run_game(arguments: Str, input: Str = "") -> CommandResult {
  var outcome = CommandResult {}
  scenarios.run(main, autostart: false, () => { outcome = run_command(arguments, input: input) })
  outcome
}

// What's printed after each line that's typed at a turn's prompt, up to the next such prompt.
pub fn replies(arguments: Str, input: Str) -> List<Text> {
  outcome = run_game(arguments, input: input)
  expect outcome.exit_code == 0 and outcome.stderr == ""

  var found = List<Text>()
  for line in outcome.stdout.lines() {
    if "{line}\n".ends_with(which_door) {
      found.push("")
    } else if not found.is_empty() {
      found[found.size - 1] += "{line}\n"
    }
  }

  found
}

test "`--help` lists the options" with scenarios {
  usage = """
    usage: doorstep [options] [NAME...]
    By the Last Doorstep: steer a rumor from door to door until it matches your secret card.
      NAME         the people who are playing
      --gossips N  how many computer players join (default: enough to make two players) (0 to 3)
      --easy       play against dozy gossips, who don't try to thwart you
      --watch      let the gossips play by themselves
      --rounds N   how many rumors to spread (default: two for each player) (at least 1)
      --seed N     deal the same game again, to the same number of players
      -h, --help

    """
  expect run_game("--help") == CommandResult { stdout: usage }
}

test "a table that can't play is refused" with scenarios {
  outcome = run_game(each("Ann --gossips 0", "--gossips 4", "Ann ann", "--watch Ann", "--rounds 0"))
  expect outcome.exit_code == 2
    and outcome.stdout == ""
    and outcome.stderr.starts_with("doorstep: ")
}

test "a refused table is told why" with scenarios {
  (arguments, reason) = each(
    ("Ann ann", "two players have the same name"),
    ("Ann Bob Cy --gossips 1", "the game is for two or three players, counting the gossips"),
  )
  expect run_game(arguments)
    == CommandResult { exit_code: 2, stderr: "doorstep: {reason} (see --help)\n" }
}

test "giving the number of gossips that would join anyway changes nothing" with scenarios {
  (usual, given) = each(("Ann", 1), ("Ann Bob", 0), ("Ann Bob Cy", 0))
  arguments = "{usual} --rounds 1 --seed 3{each("", " --easy")}"
  expect run_game("{arguments} --gossips {given}", input: curious_input(1))
    == run_game(arguments, input: curious_input(1))
}

test "a question is printed before the game waits for its answer" with scenarios {
  scenarios.run(main, autostart: false, () => {
    process = start_command("--seed 3")
    expect becomes_true(1s, () => process.stdout().contains("which door?"))
    process.type_text("quit\n")
    expect process.wait_for_exit(1m) == 0
  })
}

test "quitting, or the end of input, leaves politely and reveals nothing" with scenarios {
  outcome = run_game("--seed 3", input: each("", "quit\n5\n", "5\n"))
  expect outcome.exit_code == 0 and outcome.stdout.ends_with(goodbye)
  expect not outcome.stdout.contains("holds card")
}

test "a player can quit between rounds" with scenarios {
  printed = run_game("--seed 3", input: "5\nhal\n4\nquit\n").stdout
  expect printed.ends_with("next rumor.\n{goodbye}")
}
