// A seed deals the same game again, and stays secret until the game has ended.
import server/scenarios
import ../main { run_game }
import ../referee { expect_fair_game }
import ./inputs { curious_input }
import ./tables { Table }
import ./transcript { printed_rounds }

test "a game that's given no seed ends with the one that deals it again" with scenarios {
  table = each("--watch", "Ann")  // Ann's game is abandoned, since there's no input.
  printed = run_game("{table} --easy --rounds 1").stdout
  (played, some(seed)) =
    printed.cut_text("To deal this game again, add --seed ") else panic("the seed is printed")
  expect run_game("{table} --easy --rounds 1 --seed {seed.trim()}").stdout == played
}

test "a seed may be negative" with scenarios {
  printed = run_game("--watch --gossips 3 --easy --rounds 2 --seed -5").stdout
  expect_fair_game(printed, Table.three_gossips.names(), 2, -5)
  doors =
    printed.lines().filter_map(line => line.cut_text(" tells ").1).map(told => told.cut(',').0)
  expect doors.join(" ") == "Opal Sid Rosie Hal Homer Nell Rosie Gus Sid Thea Mabel Colin"
  expect printed.contains("\nScores: Mrs. Prattle 3, Old Tattle 2, Miss Natter 2\n")
}

test "`--help` says that a seed needs the same number of players" with scenarios {
  outcome = run_game("--help")
  expect outcome.exit_code == 0
  expect outcome.stdout.contains(
    "\n  --seed N     deal the same game again, to the same number of players\n"
  )
}

// Each round's notice board and opening sentence, and then the card that each seat held.
fn deals(table: Table, seed: Int) -> List<Text> {
  arguments = "{table.arguments} --easy --rounds 2 --seed {seed}"
  printed = run_game(arguments, input: curious_input(2)).stdout
  printed_rounds(printed).map(round => {
    hands = round.revealed.lines().filter_map(line => line.cut_text(" holds card ").1)
    "{round.knocking.cut_text("--- Knock").0}{hands.join(" ")}"
  })
}

test "a seed deals the same game to the same number of players, whoever they are" (seed: Int)
    with scenarios {
  set_time_limit(120s)
  size = each(2, 3)
  alike = Table.all.filter(table => table.size() == size)
  dealt = deals(alike[0], seed)
  expect dealt.size == 2
  for table in alike[1..] { expect deals(table, seed) == dealt }
}

test "a game doesn't begin by giving away the seed that dealt the cards" with scenarios {
  (opening, _) = run_game("Ann Bob").stdout.cut_text("Ann, type your name")
  expect not opening.bytes.any(byte => byte.is_digit())
}

test "whatever is asked, no number long enough to be a seed comes before the last line"
    with scenarios {
  set_time_limit(120s)
  table = each(Table.all)
  seed = each("", " --seed 918273645")
  lines = run_game("{table.arguments} --rounds 2{seed}", input: curious_input(2)).stdout.lines()
  expect lines.count(line => line.starts_with("Scores: ")) == 2

  for line in lines[..lines.size - 1] {
    expect line.bytes.split_where(byte => not byte.is_digit()).all(digits => digits.size <= 2)
  }
}
