// README.md's example runs as it's shown.
import server/scenarios { CommandResult }
import ../main { run_game }
import ./transcript { which_door }

const readme: Str = embed "../../README.md"

test "the round in README.md is what the game prints" with scenarios {
  arguments = "Ann --rounds 1 --seed 3"
  expect readme.contains("\n    tmp/main {arguments}\n")

  // The round is split among the text blocks, at its blank lines.
  blocks = readme.split_text("```text\n").list()[1..].map(block => block.cut_text("```").0)
  var typed = "", printed = ""
  var is_answer = false
  for line in blocks.join("\n").lines() {
    if is_answer { typed += "{line}\n" } else { printed += "{line}\n" }
    is_answer = "{line}\n".ends_with(which_door)
  }

  expect run_game(arguments, input: typed) == CommandResult { stdout: printed }
}
