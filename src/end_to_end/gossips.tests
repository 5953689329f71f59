// What a sharp gossip mutters, and when it takes a sure door.
import server/scenarios
import ../main { run_game }
import ./transcript { goodbye, last_doorstep }

test "a gossip doesn't swear that two rivals hold one card" with scenarios {
  printed = run_game("--watch --gossips 3 --rounds 1 --seed 210").stdout
  wagers = printed.lines().filter(line => line.starts_with("Miss Natter mutters")).last_items(2)
  for card in ["A", "B", "C", "D", "E", "F"] {
    expect wagers.size == 2 and wagers.count(wager => wager.contains(" has card {card},")) <= 1
  }
}

test "a sharp gossip takes a sure win on the game's last knock" with scenarios {
  printed = run_game("Ann --rounds 1 --seed 58", input: "Colin\nGus\nDot\n").stdout
  expect printed.contains("""
    --- Knock 6 of 6: Mrs. Prattle ---
    Mrs. Prattle mutters, "Ann has card D, I'd wager."
    Mrs. Prattle tells Rosie, who warms the deed by a step:
      The goat chased the mayor at the forge ten times.
    """)
  expect printed.ends_with(
    "\nScores: Ann 2, Mrs. Prattle 3\nMrs. Prattle wins, and is the talk of the village.\n"
  )
}

test "a sure win counts the earlier rounds, and both rivals" with scenarios {
  (arguments, input, winner, scores) = each(
    (
      "--watch --gossips 3 --seed 231",
      "",
      "Old Tattle",
      "Mrs. Prattle 10, Old Tattle 12, Miss Natter 11",
    ),
    (
      "Ann --gossips 2 --rounds 3 --seed 79",
      "Vera\nCuthbert\n\nCuthbert\nColin\n\nDot\nHomer\n",
      "Mrs. Prattle",
      "Ann 5, Mrs. Prattle 7, Old Tattle 4",
    ),
  )
  printed = run_game(arguments, input: input).stdout
  last_knock = printed.lines().last_where(line => line.contains(" tells "))
  expect last_knock == "{winner} tells Cuthbert, who blames the culprit's cousin:"
  expect printed.ends_with("\nScores: {scores}\n{winner} wins, and is the talk of the village.\n")
}

test "a swap for the gossip's own card turns its sure win into a tie" with scenarios {
  printed = run_game("Ann --rounds 1 --seed 58", input: "swap\nE\nColin\nGus\nDot\n").stdout
  card = "holds card E:\n  The goat snubbed the mayor at the manor ten times."
  expect printed.ends_with("""
    Mrs. Prattle tells Rosie, who warms the deed by a step:
      The goat chased the mayor at the forge ten times.

    Mrs. Prattle mutters, "Ann has card D, I'd wager."
    {last_doorstep}
      The goat chased the mayor at the forge ten times.

    Ann {card}
      Swapped from card A.
      3 points. Matches: culprit, victim, number.
      It could have come true by Mabel, Gus, Rosie, Sid, Vera, Dot.
    Mrs. Prattle {card}
      3 points. Matches: culprit, victim, number.
      It could have come true by Mabel, Gus, Rosie, Sid, Vera, Dot.

    Scores: Ann 3, Mrs. Prattle 3
    Ann and Mrs. Prattle share the win.

    """)
}

test "with a round still to come, a sharp gossip knocks for its lead" with scenarios {
  printed = run_game("Ann --rounds 2 --seed 58", input: "help\nColin\nGus\nDot\nquit\n").stdout
  expect printed.contains("\nMrs. Prattle tells Vera, ")
  expect printed.ends_with(
    "\nScores: Ann 4, Mrs. Prattle 4\n\nPress Enter for the next rumor.\n{goodbye}"
  )
}
