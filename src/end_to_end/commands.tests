// The commands that only show something. `card`, `swap` and `story` have files of their own.
import server/scenarios { CommandResult }
import ../main { replies, run_game }
import ./inputs { curious_input }
import ./seed_3 { hopes_after_1_4, hopes_at_start, listing, notice_board }
import ./tables { tables_with_a_person }
import ./transcript { goodbye, greeting, not_a_command, too_late, which_door }

test "mistakes and questions are answered, and don't use up a turn" with scenarios {
  input = "5\n5\ncuthbert\ndot\n10\nnonsense\nhelp\nboard\n\nhal\n4\n"
  printed = run_game("--rounds 1 --seed 3", input: input).stdout
  expect printed.contains("Colin has heard it already")
  expect printed.contains("Cuthbert has heard it already")
  expect printed.contains("Dot doesn't live on this street.")
  expect printed.count(not_a_command) == 2
  expect printed.contains("On your turn, type:")
  expect printed.count("The cards on the notice board:") == 2
  expect printed.count("--- Knock") == 6
  expect printed.contains("Scores: Newcomer 0, Mrs. Prattle 3\n")
}

test "each question and mistake gets just its answer, and an empty line shows the doors"
    with scenarios {
  input = "board\ndot\n10\ntry 8 8\ntry 1 2 3 4 5 6 7\n\nquit\n"
  doors = """
    Rumor:  The miller chased the baker at the forge three times.
    Card D: The goat's cousin hugged the miller in the barn six times.
      #  Door      Habit                           Pts  Would say
      1  Cuthbert  blames the culprit's cousin     0    the miller's cousin
      2  Sid       swaps the two people            1    the baker / the miller
      3  Gus       makes the goat the victim       0    the goat
      4  Opal      swears to the opposite deed     1    hugged
      5  Colin     cools the deed by a step        0    bit
      6  Vera      moves it to the victim's home   0    in the bakery
      7  Nell      moves it to the next place      0    at the manor
      8  Thea      adds three to the number        1    six times
      9  Hal       halves the number, rounding up  0    twice

    """
  opening = """
    {greeting}
    === Round 1 of 4 ===
    {notice_board}
    The rumor begins:
      The miller chased the baker at the forge three times.

    --- Knock 1 of 6: Ann ---
    {doors}
    """
  one_door_twice = """
    Thea would say:
      The miller chased the baker at the forge six times.
    Thea has heard it already, and won't listen twice.

    """
  seven_doors = """
    Cuthbert would say:
      The miller's cousin chased the baker at the forge three times.
    Sid would say:
      The baker chased the miller's cousin at the forge three times.
    Gus would say:
      The baker chased the goat at the forge three times.
    Opal would say:
      The baker hugged the goat at the forge three times.
    Colin would say:
      The baker greeted the goat at the forge three times.
    Vera would say:
      The baker greeted the goat in the barn three times.
    The rumor stops at the sixth door, before it reaches Nell.

    """
  stranger = "Dot doesn't live on this street.\n"
  said = [
    opening,
    notice_board,
    stranger,
    not_a_command,
    one_door_twice,
    seven_doors,
    doors,
    goodbye,
  ]
  expect run_game("Ann --seed 3", input: input)
    == CommandResult { stdout: said.join("Ann{which_door}") }
}

test "`look` shows the doors again, and so does hiding a card" with scenarios {
  (table, input) = each(("Ann", "look\n"), ("Ann Bob", "Ann\n\nBob\n\ncard\nAnn\n\n"))
  expect run_game("{table} --seed 3", input: input).stdout.count("\nRumor:  ") == 2
}

test "try composes habits by the rules of the round, and knocks at no door" with scenarios {
  input = "try thea opal gus vera sid cuthbert\ntry 8 8\ntry 1 2 3 4 5 6 7\n5\nhal\n4\n"
  printed = run_game("--rounds 1 --seed 3", input: input).stdout
  expect printed.contains("""
    Cuthbert would say:
      The goat's cousin hugged the miller in the barn six times.
    That would be worth 7 points to you.
    """)
  expect printed.contains("six times.\nThea has heard it already")
  expect printed.contains("The rumor stops at the sixth door, before it reaches Nell.")
  expect printed.contains("Scores: Newcomer 0, Mrs. Prattle 3\n")
}

test "on a shared screen, `try` gives no points" with scenarios {
  tried = """
    Thea would say:
      The miller chased the baker at the forge six times.
    Opal would say:
      The miller hugged the baker at the forge six times.

    """
  expect replies("Ann Bob --easy --seed 3", "Ann\n\nBob\n\n?\ntry thea 4\nquit\n")[1..]
    == [tried, goodbye]
}

test "`hopes` lists what each card can still score, and takes no knock" with scenarios {
  said = replies("Ann --seed 3", "hopes\n1\nHOPES\n2\nhopes\nswap\nquit\n")
  expect said[0] == hopes_at_start and said[1].starts_with("Ann tells Cuthbert, ")
  expect said[2] == hopes_after_1_4 and said[3].starts_with("Ann tells Sid, ")
  expect said[4] == listing([
    "4 points, by 3 7",
    "2 points, by 5 6",
    "1 point, by 3 5",
    "2 points, by 3 6",
    "4 points, by 6 7",
    "2 points, by 3 5",
  ])
  expect said[5..] == [too_late, goodbye]
}

test "`hopes` needs no name on a shared screen" with scenarios {
  expect replies("Ann Bob --seed 3", "Ann\n\nBob\n\n1\n4\nhopes\n")[2..]
    == [hopes_after_1_4, goodbye]
}

const bluff_advice = """
  card can come true. Gossips guess your card from your knocks, so bluff.
  A gossip never names its own card when it guesses aloud, so take that as a clue.
  """

const easy_advice = "card can come true. Easy gossips mind their own cards, and never guess yours."

test "in an easy game, `help` says that gossips never guess, and the rest as usual" with scenarios {
  usual = replies("--seed 3", "help\nquit\n")[0]
  expect usual.contains("every\n{bluff_advice}\nOnly people swap")
  expect replies("--easy --seed 3", "help\nquit\n")
    == [usual.replace(bluff_advice, easy_advice), goodbye]
}

test "`?` is `help`, which is the usual one if --easy has no gossips to apply to" with scenarios {
  expect replies("Ann Bob --easy --seed 3", "Ann\n\nBob\n\n?\nquit\n")
    == replies("--seed 3", "help\nquit\n")
}

test "at any table, what `help` says of the gossips' guessing is what they go on to do"
    with scenarios {
  table = each(tables_with_a_person)
  arguments = "{table.arguments} --rounds 1 --seed 3{each("", " --easy")}"
  input = curious_input(1).replace("board\n", "help\n")
  printed = run_game(arguments, input: input).stdout
  helps = printed.count("On your turn, type:")
  expect helps > 0 and printed.contains("\nScores: ")

  // With no gossips at all, `help` is the usual one.
  never_guess = table.gossips > 0 and not printed.contains(" mutters, ")
  (right, wrong) = if never_guess { (easy_advice, "bluff") } else { (bluff_advice, "never guess") }
  expect printed.count("\n{right}\n") == helps and not printed.contains(wrong)
}
