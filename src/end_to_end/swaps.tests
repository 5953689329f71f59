// Swapping a card, and keeping that secret.
import server/scenarios
import ../main { replies, run_game }
import ../referee { expect_fair_game }
import ./inputs { typed_game, write_scripts }
import ./seed_3 { card_a, card_b, card_d, card_e, hopes_after_1_4, hopes_at_start, listing }
import ./tables { Table, tables_with_a_person }
import ./transcript {
  asking, goodbye, hidden, kept, not_a_command, once_only, printed_rounds, question, swapped,
  too_late,
}

test "after a swap the new card is mine, for the doors, `try`, `card` and the score"
    with scenarios {
  said = replies("Ann --rounds 1 --seed 3", "1\nswap\ne\ntry 6 2 7 9\ncard\nswap\n6\nswap\n7\n")
  doors = """
    Rumor:  The miller's cousin hugged the baker at the forge three times.
    Card E: The baker hugged the miller's cousin in the church twice.
      #  Door   Habit                           Pts  Would say
      2  Sid    swaps the two people            3    the baker / the miller's cousin
      3  Gus    makes the goat the victim       1    the goat
      5  Colin  cools the deed by a step        0    greeted
      6  Vera   moves it to the victim's home   1    in the bakery
      7  Nell   moves it to the next place      1    at the manor
      8  Thea   adds three to the number        1    six times
      9  Hal    halves the number, rounding up  2    twice

    """
  expect said[1] == "Ann {card_d}{hopes_after_1_4}{swapped}{doors}"
  expect said[2].ends_with("That would be worth 7 points to you.\n")
  expect said[3] == "Ann {card_e}"
  expect said[4] == "Ann {card_e}{once_only}{doors}"
  expect said[6] == too_late
  expect said[7].ends_with("""
    Ann {card_e}  Swapped from card D.
      Word for word! 7 points.
    Mrs. Prattle {card_e}  Word for word! 7 points.

    Scores: Ann 7, Mrs. Prattle 7
    Ann and Mrs. Prattle share the win.

    """)
}

test "Enter or my own letter keeps my card and my swap, and other answers repeat the question"
    with scenarios {
  input = "swap c\nhopes a\n1\nswap\n\nswap\nd\nswap\nG\nAB\n3\ncard\n b \nlook\nswap\nquit\n"
  said = replies("Ann --seed 3", input)
  expect said[0] == not_a_command
  expect said[1] == said[0]

  (_, some(doors_with_d)) = said[2].cut_text("Knock 3 of 6: Ann ---\n") else panic("Ann knocks")
  expect said[3] == "Ann {card_d}{hopes_after_1_4}{kept}{doors_with_d}" and said[4] == said[3]

  doors_with_b = said[6]
  expect doors_with_b.contains(
    "\nCard B: The baker's cousin kissed the miller at the mill twice.\n"
  )
  expect said[5] == "Ann {card_d}{hopes_after_1_4}{question.repeat(4)}{swapped}{doors_with_b}"
  expect said[7..] == ["Ann {card_b}{once_only}{doors_with_b}", goodbye]
}

test "at a table of three, only my first knock is early enough to swap" with scenarios {
  said = replies("Ann --gossips 2 --rounds 1 --seed 3", "swap\nA\n2\nswap\nhopes\n3\n")
  expect said[0].starts_with("Ann {card_d}{hopes_at_start}{swapped}Rumor:  ")
  expect said[2] == too_late
  expect said[3] == listing([
    "7 points, by 3 9 8",
    "4 points, by 1 6 9",
    "2 points, by 1 3 8",
    "3 points, by 1 6 8",
    "3 points, by 3 6 9",
    "3 points, by 5 8 9",
  ])
  expect said[4].contains("Ann {card_a}  Swapped from card D.\n  Word for word! 7 points.\n")
  expect said[4].contains("Old Tattle {card_a}  Word for word! 7 points.\n")
  expect said[4].contains("Scores: Ann 7, Mrs. Prattle 2, Old Tattle 7\n")
}

test "the doors tell a lone player of a dead card for as long as they may swap it" with scenarios {
  hint = "\nCard D can't come true now. Type swap to take another.\n"
  said = replies("Ann --seed 3", "look\n1\nlook\nswap\n\n2\n")
  expect not said[0].contains("can't come true")
  for reply in said[1..4] { expect reply.ends_with("twice{hint}") }
  expect said[4].contains("Knock 5 of 6: Ann") and not said[4].contains("can't come true")

  // Card B is dead too, but there's no second swap.
  expect not replies("Ann --seed 3", "1\nswap\nb\n")[1].contains("can't come true")
}

test "on a shared screen, a swap begins with my name and is scrolled away" with scenarios {
  input = "Ann\n\nBob\n\n1\n4\nhopes\nswap\nBob\nE\nAnn\nE\n\n6\n2\n7\n9\n"
  said = replies("Ann Bob --rounds 1 --seed 3", input)
  (_, some(doors)) = said[1].cut_text("Knock 3 of 6: Ann ---\n") else panic("Ann knocks")
  expect said[3] == "{asking("Ann", 2)}Ann {card_d}{hopes_after_1_4}{swapped}{hidden}{doors}"
  expect said[7].contains("Ann {card_e}  Swapped from card D.\n  Word for word! 7 points.\n")
  expect said[7].ends_with("Scores: Ann 7, Bob 7\nAnn and Bob share the win.\n")
}

test "a second swap is refused in private, and the next round brings another" with scenarios {
  input = "Ann\n\nBob\n\n2\n1\n5\nswap\nBob\nB\n\nswap\nBob\n\n4\nswap\n6\n9\n"
    + "\nAnn\n\nBob\n\nswap\nBob\na\n\ncard\nBob\n\n1\nswap\nAnn\n"
  said = replies("Ann Bob --rounds 2 --seed 3", input)
  expect said[3].contains("{swapped}{hidden}Rumor:  ")
  expect said[4].starts_with("{asking("Bob")}Bob {card_b}{once_only}{hidden}Rumor:  ")
  expect said[6] == too_late
  expect said[8].contains("Ann {card_d}  1 point. Matches: victim.\n")
  expect said[8].contains("Bob {card_b}  Swapped from card E.\n  Word for word! 7 points.\n")

  expect said[9].starts_with("{asking("Bob")}Bob holds card F:\n")
  expect said[9].contains("{swapped}{hidden}Rumor:  ")
  expect said[10].starts_with("{asking("Bob")}Bob holds card A:\n")
  expect said[12].ends_with("At best 4 points, by 3 4 5 6 9.\n{question}{goodbye}")
}

test "keeping my card is scrolled away too, and `quit` at the question leaves" with scenarios {
  input = "Ann\n\nBob\n\nswap\nAnn\n\n\n1\nswap\nBob\nquit\nA\n"
  said = replies("Ann Bob --gossips 1 --seed 3", input)
  expect said[0].starts_with("{asking("Ann")}Ann {card_d}{hopes_at_start}{kept}{hidden}Rumor:  ")
  hopes = listing([
    "4 points, by 2 3 4 7 8",
    "3 points, by 2 5 4 6 9",
    "7 points, by 5 6 3 7 8",
    "3 points, by 2 3 4 6 8",
    "7 points, by 4 6 2 7 9",
    "4 points, by 2 3 5 8 9",
  ])
  expect said[2..] == ["{asking("Bob")}Bob {card_e}{hopes}{question}{goodbye}"]
}

// A shared screen's transcript, without what's scrolled away or follows a round's last door.
fn left_in_view(transcript: Str) -> Text {
  public = printed_rounds(transcript).map(round => round.before_reveal()).join("")
  public.split_text(hidden).map(part => part.cut_text("looked away.\n").0).join("")
}

fn knocks_and_mutters(transcript: Str) -> List<Str> {
  transcript.lines().filter(line => line.contains(" tells ") or line.contains(" mutters, "))
}

// What no swap should show in. A lone person sees their own card, so there it's only what the
// players do and say.
fn public_record(transcript: Str, table: Table) -> Text {
  if table.people == 1 { return knocks_and_mutters(transcript).join("\n") }
  view = left_in_view(transcript)
  expect view.count("--- Knock ") == 24
  expect knocks_and_mutters(view) == knocks_and_mutters(transcript)
  view
}

fn before_last_knock(record: Str) -> List<Str> { record.split_text(" tells ").list()[..24] }

// A table and a seed at which the earlier rounds' swaps change which doors are sure.
const turned_game: (Table, Int) = (:ann_bob_and_a_gossip, 14)

test "at any table, swaps are scored, and reach a rival or a gossip only through the totals"
    with scenarios {
  set_time_limit(120s)
  games = tables_with_a_person.flat_map(table => List.filled_by(2, seed => (table, seed)))
  (table, seed) = each(games + [turned_game])
  scripts = write_scripts(table, :sharp, 4, seed)
  swaps = scripts.flat_map(script => script.swaps)
  expect not swaps.is_empty()

  arguments = "{table.arguments} --rounds 4 --seed {seed}"
  always = run_game(arguments, input: typed_game(scripts, swapping_rounds: 4)).stdout
  early = run_game(arguments, input: typed_game(scripts, swapping_rounds: 3)).stdout
  not_at_all = run_game(arguments, input: typed_game(scripts, swapping_rounds: 0)).stdout
  expect_fair_game(always, table.names(), 4, seed, swaps)
  expect_fair_game(not_at_all, table.names(), 4, seed)

  // The last round's swaps aren't in the totals yet, so they change nothing.
  with_swaps = public_record(always, table)
  expect with_swaps == public_record(early, table)

  // Earlier ones are, so they may change the game's last knock, but nothing before it.
  without_swaps = public_record(not_at_all, table)
  expect before_last_knock(with_swaps) == before_last_knock(without_swaps)
  expect (with_swaps != without_swaps) == ((table, seed) == turned_game)
}
