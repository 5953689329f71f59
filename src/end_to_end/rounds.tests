// Taking turns, retelling the rumor and scoring it.
import server/scenarios
import ../main { run_game }
import ../referee { expect_fair_game }
import ./inputs { curious_input }
import ./tables { Table }
import ./transcript { which_door }

test "gossips play a round, and every retelling is printed in full" with scenarios {
  seed = each(0..3)
  outcome = run_game("--watch --rounds 1 --seed {seed}")
  expect outcome.exit_code == 0 and outcome.stderr == ""
  expect_fair_game(outcome.stdout, Table.two_gossips.names(), 1, seed)
}

test "a person plays a round against a gossip" with scenarios {
  outcome = run_game("--rounds 1 --seed 3", input: "5\nhal\r\n4")
  expect outcome.exit_code == 0
  expect_fair_game(outcome.stdout, ["Newcomer", "Mrs. Prattle"], 1, 3)
  expect outcome.stdout.contains("""
    --- Knock 3 of 6: Newcomer ---
    Rumor:  The miller's cousin bit the baker at the forge three times.
    Card D: The goat's cousin hugged the miller in the barn six times.
      #  Door  Habit                           Pts  Would say
      2  Sid   swaps the two people            0    the baker / the miller's cousin
      3  Gus   makes the goat the victim       0    the goat
      4  Opal  swears to the opposite deed     0    kissed
      6  Vera  moves it to the victim's home   0    in the bakery
      7  Nell  moves it to the next place      0    at the manor
      8  Thea  adds three to the number        1    six times
      9  Hal   halves the number, rounding up  0    twice
    """)
  expect outcome.stdout.ends_with(
    "Scores: Newcomer 0, Mrs. Prattle 3\nMrs. Prattle wins, and is the talk of the village.\n"
  )
}

test "the reveal explains each score, and a tie is shared" with scenarios {
  expect run_game("--watch --rounds 1 --seed 3").stdout.ends_with("""
    Mrs. Prattle mutters, "Old Tattle has card E, I'd wager."
    Old Tattle mutters, "Mrs. Prattle has card D, or I'll eat my hat."
    By the last doorstep, the whole village knows it:
      The goat chased the miller's cousin in the barn three times.

    Mrs. Prattle holds card D:
      The goat's cousin hugged the miller in the barn six times.
      1 point. Matches: place.
      It could have come true by Thea, Opal, Gus, Vera, Sid, Cuthbert.
    Old Tattle holds card E:
      The baker hugged the miller's cousin in the church twice.
      1 point. Matches: victim.
      It could have come true by Opal, Cuthbert, Vera, Sid, Hal, Nell.

    Scores: Mrs. Prattle 1, Old Tattle 1
    Mrs. Prattle and Old Tattle share the win.

    """)
}

test "a card that comes true is announced word for word" with scenarios {
  input = "Ann\n\nBob\n\nthea\nopal\ngus\nvera\nsid\ncuthbert\n"
  printed = run_game("Ann Bob --rounds 1 --seed 3", input: input).stdout
  expect printed.contains("  Word for word! 7 points.\nBob holds card E:")
  expect_fair_game(printed, ["Ann", "Bob"], 1, 3)
}

test "three people play a round, and a door that changes nothing is still told" with scenarios {
  input = "Ann\n\nBob\n\nCy\n\nColin\nMabel\nGus\nDot\nThea\nRosie\n"
  printed = run_game("Ann Bob Cy --rounds 1 --seed 19", input: input).stdout
  expect_fair_game(printed, ["Ann", "Bob", "Cy"], 1, 19)
  expect printed.contains("""
    --- Knock 1 of 6: Ann ---
    Rumor:  The smith bit the miller at the mill five times.
      #  Door   Habit                           Would say
      1  Greta  drags in the victim's granny    the miller's granny
      2  Mabel  blames the mayor                the mayor
      3  Gus    makes the goat the victim       the goat
      4  Colin  cools the deed by a step        (no change)
      5  Rosie  warms the deed by a step        chased
      6  Homer  moves it to the culprit's home  at the forge
      7  Nell   moves it to the next place      at the forge
      8  Thea   adds three to the number        eight times
      9  Dot    doubles the number              ten times
    Ann{which_door}Ann tells Colin, who cools the deed by a step:
      The smith bit the miller at the mill five times.
    """)
  expect printed.ends_with(
    "\nScores: Ann 2, Bob 4, Cy 1\nBob wins, and is the talk of the village.\n"
  )
}

test "two players play four rounds, with a pause between rounds if any is a person" with scenarios {
  table = each(Table.all.filter(other => other.size() == 2))
  printed = run_game("{table.arguments} --easy --seed 1", input: curious_input(4)).stdout
  expect printed.count("=== Round ") == 4 and printed.contains("=== Round 4 of 4 ===")
  expect printed.count("Press Enter for the next rumor.") == if table.people > 0 { 3 } else { 0 }
  expect not printed.contains("mutters")
}

test "three easy gossips play two rounds each, and voice no suspicions" with scenarios {
  printed = run_game("--watch --gossips 3 --easy --seed 1").stdout
  expect printed.contains("=== Round 6 of 6 ===") and not printed.contains("mutters")
  for name in Table.three_gossips.names() {
    expect printed.count("{name} tells ") == 12
    expect printed.count("Knock 6 of 6: {name}") == 2
  }
}

test "every kind of table plays a whole game by the rules" with scenarios {
  set_time_limit(120s)
  table = each(Table.all)
  arguments = "{table.arguments}{each("", " --easy")} --rounds 4 --seed 1"
  outcome = run_game(arguments, input: curious_input(4))
  expect outcome.exit_code == 0 and outcome.stderr == ""
  expect_fair_game(outcome.stdout, table.names(), 4, 1)
}
