// The commands that only show something. `card`, `swap` and `story` have files of their own.
import server/scenarios
import ../main { replies, run_game }
import ./inputs { curious_input }
import ./seed_3 { hopes_after_1_4, hopes_at_start, listing }
import ./tables { tables_with_a_person }
import ./transcript { goodbye, not_a_command, too_late }

test "mistakes and questions are answered, and don't use up a turn" with scenarios {
  input = "5\n5\ncuthbert\ndot\n10\nnonsense\nhelp\nboard\n\nhal\n4\n"
  printed = run_game("--rounds 1 --seed 3", input: input).stdout
  expect printed.contains("Colin has heard it already")
  expect printed.contains("Cuthbert has heard it already")
  expect printed.contains("Dot doesn't live on this street.")
  expect printed.count(not_a_command) == 2
  expect printed.contains("On your turn, type:")
  expect printed.count("The cards on the notice board:") == 2
  expect printed.count("--- Knock") == 6
  expect printed.contains("Scores: Newcomer 0, Mrs. Prattle 3\n")
}

test "`look` shows the doors again, and so does hiding a card" with scenarios {
  (table, input) = each(("Ann", "look\n"), ("Ann Bob", "Ann\n\nBob\n\ncard\nAnn\n\n"))
  expect run_game("{table} --seed 3", input: input).stdout.count("\nRumor:  ") == 2
}

test "try composes habits by the rules of the round, and knocks at no door" with scenarios {
  input = "try thea opal gus vera sid cuthbert\ntry 8 8\ntry 1 2 3 4 5 6 7\n5\nhal\n4\n"
  printed = run_game("--rounds 1 --seed 3", input: input).stdout
  expect printed.contains("""
    Cuthbert would say:
      The goat's cousin hugged the miller in the barn six times.
    That would be worth 7 points to you.
    """)
  expect printed.contains("six times.\nThea has heard it already")
  expect printed.contains("The rumor stops at the sixth door, before it reaches Nell.")
  expect printed.contains("Scores: Newcomer 0, Mrs. Prattle 3\n")
}

test "`hopes` lists what each card can still score, and takes no knock" with scenarios {
  said = replies("Ann --seed 3", "hopes\n1\nHOPES\n2\nhopes\nswap\nquit\n")
  expect said[0] == hopes_at_start and said[1].starts_with("Ann tells Cuthbert, ")
  expect said[2] == hopes_after_1_4 and said[3].starts_with("Ann tells Sid, ")
  expect said[4] == listing([
    "4 points, by 3 7",
    "2 points, by 5 6",
    "1 point, by 3 5",
    "2 points, by 3 6",
    "4 points, by 6 7",
    "2 points, by 3 5",
  ])
  expect said[5..] == [too_late, goodbye]
}

test "`hopes` needs no name on a shared screen" with scenarios {
  expect replies("Ann Bob --seed 3", "Ann\n\nBob\n\n1\n4\nhopes\n")[2..]
    == [hopes_after_1_4, goodbye]
}

const bluff_advice = """
  card can come true. Gossips guess your card from your knocks, so bluff.
  A gossip never names its own card when it guesses aloud, so take that as a clue.
  """

const easy_advice = "card can come true. Easy gossips mind their own cards, and never guess yours."

test "in an easy game, `help` says that gossips never guess, and the rest as usual" with scenarios {
  usual = replies("--seed 3", "help\nquit\n")[0]
  expect usual.contains("every\n{bluff_advice}\nOnly people swap")
  expect replies("--easy --seed 3", "help\nquit\n")
    == [usual.replace(bluff_advice, easy_advice), goodbye]
}

test "at any table, what `help` says of the gossips' guessing is what they go on to do"
    with scenarios {
  table = each(tables_with_a_person)
  arguments = "{table.arguments} --rounds 1 --seed 3{each("", " --easy")}"
  input = curious_input(1).replace("board\n", "help\n")
  printed = run_game(arguments, input: input).stdout
  helps = printed.count("On your turn, type:")
  expect helps > 0 and printed.contains("\nScores: ")

  // With no gossips at all, `help` is the usual one.
  never_guess = table.gossips > 0 and not printed.contains(" mutters, ")
  (right, wrong) = if never_guess { (easy_advice, "bluff") } else { (bluff_advice, "never guess") }
  expect printed.count("\n{right}\n") == helps and not printed.contains(wrong)
}
