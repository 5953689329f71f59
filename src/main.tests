// These tests run the real main on a simulated machine.
import random
import server/scenarios { CommandResult, becomes_true, run_command, start_command }
import ./end_to_end/transcript {
  asking, goodbye, greeting, hidden, kept, last_doorstep, printed_rounds, name_prompt,
  name_reminder, not_a_command, once_only, press_to_hide, question, swapped, too_late, which_door,
}
import ./end_to_end/seed_3 {
  card_a, card_b, card_d, card_e, hopes_after_1_4, hopes_at_start, listing,
}
import ./end_to_end/tables { Table, shared_screens, tables_with_a_person, tables_with_one_person }
import ./referee { Swap, expect_fair_game }

fn run_game(arguments: Str, input: Str = "") -> CommandResult {
  var outcome = CommandResult {}
  scenarios.run(main, autostart: false, () => { outcome = run_command(arguments, input: input) })
  outcome
}

test "gossips play a round, and every retelling is printed in full" with scenarios {
  seed = each(0..3)
  outcome = run_game("--watch --rounds 1 --seed {seed}")
  expect outcome.exit_code == 0 and outcome.stderr == ""
  expect_fair_game(outcome.stdout, Table.two_gossips.names(), 1, seed)
}

test "the reveal explains each score, and a tie is shared" with scenarios {
  expect run_game("--watch --rounds 1 --seed 3").stdout.ends_with("""
    Mrs. Prattle mutters, "Old Tattle has card E, I'd wager."
    Old Tattle mutters, "Mrs. Prattle has card D, or I'll eat my hat."
    By the last doorstep, the whole village knows it:
      The goat chased the miller's cousin in the barn three times.

    Mrs. Prattle holds card D:
      The goat's cousin hugged the miller in the barn six times.
      1 point. Matches: place.
      It could have come true by Thea, Opal, Gus, Vera, Sid, Cuthbert.
    Old Tattle holds card E:
      The baker hugged the miller's cousin in the church twice.
      1 point. Matches: victim.
      It could have come true by Opal, Cuthbert, Vera, Sid, Hal, Nell.

    Scores: Mrs. Prattle 1, Old Tattle 1
    Mrs. Prattle and Old Tattle share the win.

    """)
}

test "a person plays a round against a gossip" with scenarios {
  outcome = run_game("--rounds 1 --seed 3", input: "5\nhal\r\n4")
  expect outcome.exit_code == 0
  expect_fair_game(outcome.stdout, ["Newcomer", "Mrs. Prattle"], 1, 3)
  expect outcome.stdout.contains("""
    --- Knock 3 of 6: Newcomer ---
    Rumor:  The miller's cousin bit the baker at the forge three times.
    Card D: The goat's cousin hugged the miller in the barn six times.
      #  Door  Habit                           Pts  Would say
      2  Sid   swaps the two people            0    the baker / the miller's cousin
      3  Gus   makes the goat the victim       0    the goat
      4  Opal  swears to the opposite deed     0    kissed
      6  Vera  moves it to the victim's home   0    in the bakery
      7  Nell  moves it to the next place      0    at the manor
      8  Thea  adds three to the number        1    six times
      9  Hal   halves the number, rounding up  0    twice
    """)
  expect outcome.stdout.ends_with(
    "Scores: Newcomer 0, Mrs. Prattle 3\nMrs. Prattle wins, and is the talk of the village.\n"
  )
}

test "mistakes and questions are answered, and don't use up a turn" with scenarios {
  input = "5\n5\ncuthbert\ndot\n10\nnonsense\nhelp\nboard\n\nhal\n4\n"
  printed = run_game("--rounds 1 --seed 3", input: input).stdout
  expect printed.contains("Colin has heard it already")
  expect printed.contains("Cuthbert has heard it already")
  expect printed.contains("Dot doesn't live on this street.")
  expect printed.count(not_a_command) == 2
  expect printed.contains("On your turn, type:")
  expect printed.count("The cards on the notice board:") == 2
  expect printed.count("--- Knock") == 6
  expect printed.contains("Scores: Newcomer 0, Mrs. Prattle 3\n")
}

test "quitting, or the end of input, leaves politely and reveals nothing" with scenarios {
  outcome = run_game("--seed 3", input: each("", "quit\n5\n", "5\n"))
  expect outcome.exit_code == 0 and outcome.stdout.ends_with(goodbye)
  expect not outcome.stdout.contains("holds card")
}

test "a player can quit between rounds" with scenarios {
  printed = run_game("--seed 3", input: "5\nhal\n4\nquit\n").stdout
  expect printed.ends_with("next rumor.\n{goodbye}")
}

test "a question is printed before the game waits for its answer" with scenarios {
  scenarios.run(main, autostart: false, () => {
    process = start_command("--seed 3")
    expect becomes_true(1s, () => process.stdout().contains("which door?"))
    process.type_text("quit\n")
    expect process.wait_for_exit(1m) == 0
  })
}

test "try composes habits by the rules of the round, and knocks at no door" with scenarios {
  input = "try thea opal gus vera sid cuthbert\ntry 8 8\ntry 1 2 3 4 5 6 7\n5\nhal\n4\n"
  printed = run_game("--rounds 1 --seed 3", input: input).stdout
  expect printed.contains("""
    Cuthbert would say:
      The goat's cousin hugged the miller in the barn six times.
    That would be worth 7 points to you.
    """)
  expect printed.contains("six times.\nThea has heard it already")
  expect printed.contains("The rumor stops at the sixth door, before it reaches Nell.")
  expect printed.contains("Scores: Newcomer 0, Mrs. Prattle 3\n")
}

test "three dozy gossips play two rounds each, and voice no suspicions" with scenarios {
  printed = run_game("--watch --gossips 3 --easy --seed 1").stdout
  expect printed.contains("=== Round 6 of 6 ===") and not printed.contains("mutters")
  for name in Table.three_gossips.names() {
    expect printed.count("{name} tells ") == 12
    expect printed.count("Knock 6 of 6: {name}") == 2
  }
}

test "a table that can't play is refused" with scenarios {
  outcome = run_game(each("Ann --gossips 0", "--gossips 4", "Ann ann", "--watch Ann", "--rounds 0"))
  expect outcome.exit_code == 2
    and outcome.stdout == ""
    and outcome.stderr.starts_with("doorstep: ")
}

test "people who share a screen see their cards in private" with scenarios {
  input = "Ann\n\nBob\n\n" + "1\ntry 2\ncard\nBob\n\n2\n3\n4\n5\n6\n"
  printed = run_game("Ann Bob --rounds 1 --seed 3", input: input).stdout
  expect_fair_game(printed, ["Ann", "Bob"], 1, 3)

  during_play = printed_rounds(printed)[0].before_reveal()
  expect during_play.count("looked away.\nAnn {card_d}{hidden}") == 1
  expect during_play.count("looked away.\nBob {card_e}{hidden}") == 2
  expect during_play.count("holds card") == 3
  for giveaway in ["Card ", "Pts", "worth"] { expect not during_play.contains(giveaway) }
}

test "a person who plays alone sees their card at once" with scenarios {
  expect run_game("--seed 3", input: "card\n").stdout.contains("{which_door}Newcomer {card_d}")

  printed = run_game("Ann --seed 3", input: "card\nquit\n").stdout
  expect printed.starts_with("{greeting}\n=== Round 1 of 4 ===\n")
  expect printed.ends_with("Ann{which_door}Ann {card_d}Ann{which_door}{goodbye}")
}

// Asks every question before it tries each door in turn, which gets through any game.
fn curious_input(round_count: Int) -> Text {
  // If the screen is shared, `card` takes one of the names and the blank line after it.
  names = "Ann\n\nBob\n\nCy\n\n"
  doors = List.filled_by(9, at => "card\n{names}board\ntry {at + 1}\n{at + 1}\n").join("")
  doors.repeat(8 * round_count)
}

test "at any table of several people, each sees their card in private in every round"
    with scenarios {
  table = each(shared_screens)
  outcome = run_game("{table.arguments} --rounds 3 --seed 5", input: curious_input(3))
  rounds = printed_rounds(outcome.stdout)
  expect rounds.size == 3

  for round in rounds {
    during_play = round.before_reveal()
    for giveaway in ["Card ", "Pts", "worth"] { expect not during_play.contains(giveaway) }
    for name in table.names_of_people() { expect round.dealing.count("{name} holds card") == 1 }

    lines = during_play.lines()
    for at, line in lines {
      (name, some(_)) = line.cut_text(" holds card ") else continue
      expect name != "Mrs. Prattle"
      asked_at = lines[..at].find_last_where(earlier => earlier != name_reminder(name))
        else panic("something is printed before a card")

      expect lines[asked_at] == name_prompt(name)
      expect lines[at + 2..at + 103].join("\n") + "\n" == hidden
    }
  }
}

test "a card isn't shown until its holder answers, nor hidden until they've read it"
    with scenarios {
  waiting = run_game("Ann Bob --seed 3", input: each("", "quit\n")).stdout
  expect waiting.ends_with("looked away.\n{goodbye}")

  reading = run_game("Ann Bob --seed 3", input: "Ann\n").stdout
  expect reading.ends_with("{press_to_hide}{goodbye}")
}

test "every kind of table plays a whole game by the rules" with scenarios {
  set_time_limit(120s)
  table = each(Table.all)
  arguments = "{table.arguments}{each("", " --easy")} --rounds 4 --seed 1"
  outcome = run_game(arguments, input: curious_input(4))
  expect outcome.exit_code == 0 and outcome.stderr == ""
  expect_fair_game(outcome.stdout, table.names(), 4, 1)
}

test "giving the number of gossips that would join anyway changes nothing" with scenarios {
  (usual, given) = each(("Ann", 1), ("Ann Bob", 0), ("Ann Bob Cy", 0))
  arguments = "{usual} --rounds 1 --seed 3{each("", " --easy")}"
  expect run_game("{arguments} --gossips {given}", input: curious_input(1))
    == run_game(arguments, input: curious_input(1))
}

test "a card that comes true is announced word for word" with scenarios {
  input = "Ann\n\nBob\n\nthea\nopal\ngus\nvera\nsid\ncuthbert\n"
  printed = run_game("Ann Bob --rounds 1 --seed 3", input: input).stdout
  expect printed.contains("  Word for word! 7 points.\nBob holds card E:")
  expect_fair_game(printed, ["Ann", "Bob"], 1, 3)
}

test "a lone player is shown no card but their own until the last door" with scenarios {
  table = each(tables_with_one_person)
  printed = run_game("{table.arguments} --rounds 3 --seed 5", input: curious_input(3)).stdout
  rounds = printed_rounds(printed)
  expect rounds.size == 3

  for round in rounds {
    during_play = round.before_reveal()
    lines = round.revealed.lines()
    at = lines.find_where(line => line.starts_with("Ann holds card "))
      else panic("Ann's card is revealed")
    (letter, sentence) = (lines[at].trim_prefix("Ann holds card "), lines[at + 1].trim())
    beside_doors = during_play.count("\nCard {letter} {sentence}\n")
    peeks = during_play.count("\nAnn holds card {letter}\n  {sentence}\n")
    hints = during_play.count("\nCard {letter[..1]} can't come true now. ")
    expect beside_doors > 0 and beside_doors + hints == during_play.count("\nCard ")
    expect peeks > 0 and peeks == during_play.count(" holds card ")
  }
}

test "a game that's given no seed ends with the one that deals it again" with scenarios {
  table = each("--watch", "Ann")  // Ann's game is abandoned, since there's no input.
  printed = run_game("{table} --easy --rounds 1").stdout
  (played, some(seed)) =
    printed.cut_text("To deal this game again, add --seed ") else panic("the seed is printed")
  expect run_game("{table} --easy --rounds 1 --seed {seed.trim()}").stdout == played
}

test "two players play four rounds, with a pause between rounds if any is a person" with scenarios {
  table = each(Table.all.filter(other => other.size() == 2))
  printed = run_game("{table.arguments} --easy --seed 1", input: curious_input(4)).stdout
  expect printed.count("=== Round ") == 4 and printed.contains("=== Round 4 of 4 ===")
  expect printed.count("Press Enter for the next rumor.") == if table.people > 0 { 3 } else { 0 }
  expect not printed.contains("mutters")
}

test "`look` shows the doors again, and so does hiding a card" with scenarios {
  (table, input) = each(("Ann", "look\n"), ("Ann Bob", "Ann\n\nBob\n\ncard\nAnn\n\n"))
  expect run_game("{table} --seed 3", input: input).stdout.count("\nRumor:  ") == 2
}

test "a gossip doesn't swear that two rivals hold one card" with scenarios {
  printed = run_game("--watch --gossips 3 --rounds 1 --seed 210").stdout
  wagers = printed.lines().filter(line => line.starts_with("Miss Natter mutters")).last_items(2)
  for card in ["A", "B", "C", "D", "E", "F"] {
    expect wagers.size == 2 and wagers.count(wager => wager.contains(" has card {card},")) <= 1
  }
}

test "a game doesn't begin by giving away the seed that dealt the cards" with scenarios {
  (opening, _) = run_game("Ann Bob").stdout.cut_text("Ann, type your name")
  expect not opening.bytes.any(byte => byte.is_digit())
}

test "whatever is asked, no number long enough to be a seed comes before the last line"
    with scenarios {
  set_time_limit(120s)
  table = each(Table.all)
  seed = each("", " --seed 918273645")
  lines = run_game("{table.arguments} --rounds 2{seed}", input: curious_input(2)).stdout.lines()
  expect lines.count(line => line.starts_with("Scores: ")) == 2

  for line in lines[..lines.size - 1] {
    expect line.bytes.split_where(byte => not byte.is_digit()).all(digits => digits.size <= 2)
  }
}

test "one Enter too many doesn't show the next person's card" with scenarios {
  expect run_game("Ann Bob --seed 3", input: "Ann\n\n\n") == CommandResult {
    stdout: "{greeting}{asking("Ann")}Ann {card_d}{hidden}{asking("Bob", 1)}{goodbye}",
  }
}

test "one Enter too many at the scores doesn't show a card of the next round" with scenarios {
  printed = run_game("Ann Bob --seed 3", input: "Ann\n\nBob\n\n1\n2\n3\n4\n5\n6\n\n\n").stdout
  expect printed.ends_with(
    "\nScores: Ann 1, Bob 1\n\nPress Enter for the next rumor.\n{asking("Ann", 1)}{goodbye}"
  )
}

test "only the whole name shows a card, and `quit` leaves without it" with scenarios {
  expect run_game("Ann Bob --seed 3", input: "\nBob\n1\ncard\nAn\nAnn Bob\nquit\nAnn\n")
    == CommandResult { stdout: "{greeting}{asking("Ann", 6)}{goodbye}" }
}

test "`card` asks for the name too, and a door that's typed there is no knock" with scenarios {
  input = "  aNN \n\nB\u{200b}OB\n\ncard\n\n2\nAnn\n\n1\nquit\n"
  printed = run_game("Ann Bob --seed 3", input: input).stdout
  expect printed.starts_with(
    "{greeting}{asking("Ann")}Ann {card_d}{hidden}{asking("Bob")}Bob {card_e}{hidden}\n=== Round 1"
  )
  expect printed.contains("{which_door}{asking("Ann", 2)}Ann {card_d}{hidden}Rumor:  ")
  expect printed.count(" tells ") == 1 and printed.contains("\nAnn tells Cuthbert, ")
  expect printed.ends_with("Bob{which_door}{goodbye}")
}

test "a name that's typed to hide a card doesn't show the next one" with scenarios {
  input = "Mary\nmary ann\nZoë\n\nZOË\n"
  mary_ann = "{asking("Mary Ann", 1)}Mary Ann {card_d}{hidden}"
  zoe = "{asking("Zoë", 1)}Zoë {card_e}{press_to_hide}"
  expect run_game("'Mary Ann' Zoë --gossips 1 --seed 3", input: input)
    == CommandResult { stdout: "{greeting}{mary_ann}{zoe}{goodbye}" }
}

test "a dotted İ has to be typed as the prompt shows it" with scenarios {
  expect run_game("İpek Bob --seed 3", input: "ipek\nİPEK\nquit\n") == CommandResult {
    stdout: "{greeting}{asking("İpek", 1)}İpek {card_d}{press_to_hide}{goodbye}",
  }
}

test "`quit` is a name only at the prompt of a person called Quit" with scenarios {
  expect run_game("Quit Bob --seed 3", input: "quit\n\nquit\nBob\n") == CommandResult {
    stdout: "{greeting}{asking("Quit")}Quit {card_d}{hidden}{asking("Bob")}{goodbye}",
  }
}

// Lines that could be typed at any prompt, each with the person whose name it is.
const stray_lines: List<(Text, Text?)> = [
  ("Ann", "Ann"),
  (" aNN\t", "Ann"),
  ("Bob", "Bob"),
  ("\u{200b} B\u{ad}OB", "Bob"),
  ("Cy", "Cy"),
  ("cy\u{a0}", "Cy"),
  ("", none),
  ("\u{200b} ", none),
  ("An", none),
  ("Ann Bob", none),
  ("Mrs. Prattle", none),
  ("card", none),
  ("try 1", none),
  ("swap", none),
  ("b", none),
  ("sid", none),
]

test "whatever is typed on a shared screen, a card follows its holder's name and nothing else" (
  seed: Int,
) with scenarios {
  set_time_limit(120s)
  var rng = random.new(seed)
  table = shared_screens[rng.below(shared_screens.size)]
  easy = if table.gossips > 0 { " --easy" } else { "" }  // Sharp gossips would only be slower.
  choices = stray_lines + List.filled_by(9, at => ("{at + 1}", none))
  typed = List.filled_by(2000, _ => choices[rng.below(choices.size)])
  input = typed.map(((text, _)) => "{text}\n").join("")
  lines = run_game("{table.arguments}{easy} --rounds 2 --seed {seed}", input: input).stdout.lines()
  expect lines.count(line => line.starts_with("Scores: ")) == 2

  // Each question takes one line of the input, so the two can be read side by side.
  var answered = 0, is_revealing = false, holder: Text? = none
  for at, line in lines {
    if line == last_doorstep { is_revealing = true }
    if line.starts_with("Scores: ") { is_revealing = false }
    if line.cut_text(" holds card ") is (name, some(_)) { expect is_revealing or holder == name }

    holder = none
    asked = table.names_of_people()
      .first_where(name => { line == name_prompt(name) or line == name_reminder(name) })

    if asked is some(name) {
      if typed[answered].1 == name {
        expect lines[at + 1].starts_with("{name} holds card ")
        holder = name
      } else {
        expect lines[at + 1] == name_reminder(name)
      }
    }

    if asked is not none
        or line.starts_with("Press Enter")
        or line.starts_with("Type a letter")
        or line.contains(", which door?") {
      answered += 1
    }
  }
}

test "wrong answers at every prompt for a name change nothing but the reminders" (
  guesses: List<Text>,
) with scenarios {
  wrong = guesses.map(guess => "{guess.replace("\n", "")}#\n").join("") + "\n4\ntry 4\nhelp\n"
  script = "?Ann\n\n?Bob\n\ncard\n?Ann\n\n1\ncard\n?Bob\n\n2\n3\n4\n5\n6\n\n?Ann\n"
  smooth = run_game("Ann Bob --seed 3", input: script.replace("?", "")).stdout
  clumsy = run_game("Ann Bob --seed 3", input: script.replace("?", wrong)).stdout
  expect smooth.count("looked away.\n") == 5

  reminded = smooth
    .replace(asking("Ann"), asking("Ann", guesses.size + 4))
    .replace(asking("Bob"), asking("Bob", guesses.size + 4))
  expect clumsy == reminded
}

// What's printed after each line that's typed at a turn's prompt, up to the next such prompt.
fn replies(arguments: Str, input: Str) -> List<Text> {
  outcome = run_game(arguments, input: input)
  expect outcome.exit_code == 0 and outcome.stderr == ""

  var found = List<Text>()
  for line in outcome.stdout.lines() {
    if "{line}\n".ends_with(which_door) {
      found.push("")
    } else if not found.is_empty() {
      found[found.size - 1] += "{line}\n"
    }
  }

  found
}

test "`hopes` lists what each card can still score, and takes no knock" with scenarios {
  said = replies("Ann --seed 3", "hopes\n1\nHOPES\n2\nhopes\nswap\nquit\n")
  expect said[0] == hopes_at_start and said[1].starts_with("Ann tells Cuthbert, ")
  expect said[2] == hopes_after_1_4 and said[3].starts_with("Ann tells Sid, ")
  expect said[4] == listing([
    "4 points, by 3 7",
    "2 points, by 5 6",
    "1 point, by 3 5",
    "2 points, by 3 6",
    "4 points, by 6 7",
    "2 points, by 3 5",
  ])
  expect said[5..] == [too_late, goodbye]
}

test "`hopes` needs no name on a shared screen" with scenarios {
  expect replies("Ann Bob --seed 3", "Ann\n\nBob\n\n1\n4\nhopes\n")[2..]
    == [hopes_after_1_4, goodbye]
}

test "after a swap the new card is mine, for the doors, `try`, `card` and the score"
    with scenarios {
  said = replies("Ann --rounds 1 --seed 3", "1\nswap\ne\ntry 6 2 7 9\ncard\nswap\n6\nswap\n7\n")
  doors = """
    Rumor:  The miller's cousin hugged the baker at the forge three times.
    Card E: The baker hugged the miller's cousin in the church twice.
      #  Door   Habit                           Pts  Would say
      2  Sid    swaps the two people            3    the baker / the miller's cousin
      3  Gus    makes the goat the victim       1    the goat
      5  Colin  cools the deed by a step        0    greeted
      6  Vera   moves it to the victim's home   1    in the bakery
      7  Nell   moves it to the next place      1    at the manor
      8  Thea   adds three to the number        1    six times
      9  Hal    halves the number, rounding up  2    twice

    """
  expect said[1] == "Ann {card_d}{hopes_after_1_4}{swapped}{doors}"
  expect said[2].ends_with("That would be worth 7 points to you.\n")
  expect said[3] == "Ann {card_e}"
  expect said[4] == "Ann {card_e}{once_only}{doors}"
  expect said[6] == too_late
  expect said[7].ends_with("""
    Ann {card_e}  Swapped from card D.
      Word for word! 7 points.
    Mrs. Prattle {card_e}  Word for word! 7 points.

    Scores: Ann 7, Mrs. Prattle 7
    Ann and Mrs. Prattle share the win.

    """)
}

test "Enter or my own letter keeps my card and my swap, and other answers repeat the question"
    with scenarios {
  input = "swap c\nhopes a\n1\nswap\n\nswap\nd\nswap\nG\nAB\n3\ncard\n b \nlook\nswap\nquit\n"
  said = replies("Ann --seed 3", input)
  expect said[0] == not_a_command
  expect said[1] == said[0]

  (_, some(doors_with_d)) = said[2].cut_text("Knock 3 of 6: Ann ---\n") else panic("Ann knocks")
  expect said[3] == "Ann {card_d}{hopes_after_1_4}{kept}{doors_with_d}" and said[4] == said[3]

  doors_with_b = said[6]
  expect doors_with_b.contains(
    "\nCard B: The baker's cousin kissed the miller at the mill twice.\n"
  )
  expect said[5] == "Ann {card_d}{hopes_after_1_4}{question.repeat(4)}{swapped}{doors_with_b}"
  expect said[7..] == ["Ann {card_b}{once_only}{doors_with_b}", goodbye]
}

test "at a table of three, only my first knock is early enough to swap" with scenarios {
  said = replies("Ann --gossips 2 --rounds 1 --seed 3", "swap\nA\n2\nswap\nhopes\n3\n")
  expect said[0].starts_with("Ann {card_d}{hopes_at_start}{swapped}Rumor:  ")
  expect said[2] == too_late
  expect said[3] == listing([
    "7 points, by 3 9 8",
    "4 points, by 1 6 9",
    "2 points, by 1 3 8",
    "3 points, by 1 6 8",
    "3 points, by 3 6 9",
    "3 points, by 5 8 9",
  ])
  expect said[4].contains("Ann {card_a}  Swapped from card D.\n  Word for word! 7 points.\n")
  expect said[4].contains("Old Tattle {card_a}  Word for word! 7 points.\n")
  expect said[4].contains("Scores: Ann 7, Mrs. Prattle 2, Old Tattle 7\n")
}

test "on a shared screen, a swap begins with my name and is scrolled away" with scenarios {
  input = "Ann\n\nBob\n\n1\n4\nhopes\nswap\nBob\nE\nAnn\nE\n\n6\n2\n7\n9\n"
  said = replies("Ann Bob --rounds 1 --seed 3", input)
  (_, some(doors)) = said[1].cut_text("Knock 3 of 6: Ann ---\n") else panic("Ann knocks")
  expect said[3] == "{asking("Ann", 2)}Ann {card_d}{hopes_after_1_4}{swapped}{hidden}{doors}"
  expect said[7].contains("Ann {card_e}  Swapped from card D.\n  Word for word! 7 points.\n")
  expect said[7].ends_with("Scores: Ann 7, Bob 7\nAnn and Bob share the win.\n")
}

test "a second swap is refused in private, and the next round brings another" with scenarios {
  input = "Ann\n\nBob\n\n2\n1\n5\nswap\nBob\nB\n\nswap\nBob\n\n4\nswap\n6\n9\n"
    + "\nAnn\n\nBob\n\nswap\nBob\na\n\ncard\nBob\n\n1\nswap\nAnn\n"
  said = replies("Ann Bob --rounds 2 --seed 3", input)
  expect said[3].contains("{swapped}{hidden}Rumor:  ")
  expect said[4].starts_with("{asking("Bob")}Bob {card_b}{once_only}{hidden}Rumor:  ")
  expect said[6] == too_late
  expect said[8].contains("Ann {card_d}  1 point. Matches: victim.\n")
  expect said[8].contains("Bob {card_b}  Swapped from card E.\n  Word for word! 7 points.\n")

  expect said[9].starts_with("{asking("Bob")}Bob holds card F:\n")
  expect said[9].contains("{swapped}{hidden}Rumor:  ")
  expect said[10].starts_with("{asking("Bob")}Bob holds card A:\n")
  expect said[12].ends_with("At best 4 points, by 3 4 5 6 9.\n{question}{goodbye}")
}

test "keeping my card is scrolled away too, and `quit` at the question leaves" with scenarios {
  input = "Ann\n\nBob\n\nswap\nAnn\n\n\n1\nswap\nBob\nquit\nA\n"
  said = replies("Ann Bob --gossips 1 --seed 3", input)
  expect said[0].starts_with("{asking("Ann")}Ann {card_d}{hopes_at_start}{kept}{hidden}Rumor:  ")
  hopes = listing([
    "4 points, by 2 3 4 7 8",
    "3 points, by 2 5 4 6 9",
    "7 points, by 5 6 3 7 8",
    "3 points, by 2 3 4 6 8",
    "7 points, by 4 6 2 7 9",
    "4 points, by 2 3 5 8 9",
  ])
  expect said[2..] == ["{asking("Bob")}Bob {card_e}{hopes}{question}{goodbye}"]
}

test "the doors tell a lone player of a dead card for as long as they may swap it" with scenarios {
  hint = "\nCard D can't come true now. Type swap to take another.\n"
  said = replies("Ann --seed 3", "look\n1\nlook\nswap\n\n2\n")
  expect not said[0].contains("can't come true")
  for reply in said[1..4] { expect reply.ends_with("twice{hint}") }
  expect said[4].contains("Knock 5 of 6: Ann") and not said[4].contains("can't come true")

  // Card B is dead too, but there's no second swap.
  expect not replies("Ann --seed 3", "1\nswap\nb\n")[1].contains("can't come true")
}

// Two ways to type one round, with the same commands and knocks. Asked for a letter, the people in
// `swapping` pick any, and those in `keeping` press Enter.
data Script { swapping: Text = "", keeping: Text = "", swaps: List<Swap> = [] }

fn Script.add(edit self, lines: Str) {
  @swapping += lines
  @keeping += lines
}

// A script for each round. The knocks come from a Game in which nobody ever swaps.
fn write_scripts(table: Table, wits: Wits, round_count: Int, seed: Int) -> List<Script> {
  players = seating.arrange(table.names_of_people(), table.gossips, wits)
  var game = Game.new(players, round_count, seed), rng = random.new(seed), scripts = List<Script>()
  for rounds_played in 0..round_count {
    var script = Script {}
    if rounds_played > 0 {
      game.start_next_round()
      script.add("\n")
    }

    if table.people > 1 {
      script.add(table.names_of_people().map(name => "{name}\n\n").join(""))
    }

    for knock in 0..6 {
      seat = (rounds_played + knock) % players.size
      if players[seat].mind is not :human {
        game.knock(game.gossip_door(wits))
        continue
      }

      for _ in 0..rng.below(3) {
        script.add("swap\n")
        if knock >= 6 - players.size { continue }
        if table.people > 1 { script.add("{players[seat].name}\n") }

        script.keeping += "\n"
        if not script.swaps.any(made => made.seat == seat) {
          card = rng.below(6)
          script.swapping += "{Char(u8(card + 'a'))}\n"
          if card != game.hand_of(seat) { script.swaps.push(Swap { rounds_played, seat, card }) }
        }

        if table.people > 1 { script.add("\n") }
      }

      door = rng.choice(game.round.open_doors()) else panic("there are more doors than knocks")
      script.add("hopes\ntry {door.name}\nlook\n{door.name}\n")
      game.knock(door)
    }

    scripts.push(script)
  }

  scripts
}

// The whole game's input, if people swap in that many rounds and then keep their cards.
fn typed_game(scripts: [Script], swapping_rounds: Size) -> Text {
  scripts[..swapping_rounds].map(script => script.swapping).join("")
    + scripts[swapping_rounds..].map(script => script.keeping).join("")
}

// A shared screen's transcript, without what's scrolled away or follows a round's last door.
fn left_in_view(transcript: Str) -> Text {
  public = printed_rounds(transcript).map(round => round.before_reveal()).join("")
  public.split_text(hidden).map(part => part.cut_text("looked away.\n").0).join("")
}

fn knocks_and_mutters(transcript: Str) -> List<Str> {
  transcript.lines().filter(line => line.contains(" tells ") or line.contains(" mutters, "))
}

// What no swap should show in. A lone person sees their own card, so there it's only what the
// players do and say.
fn public_record(transcript: Str, table: Table) -> Text {
  if table.people == 1 { return knocks_and_mutters(transcript).join("\n") }
  view = left_in_view(transcript)
  expect view.count("--- Knock ") == 24
  expect knocks_and_mutters(view) == knocks_and_mutters(transcript)
  view
}

fn before_last_knock(record: Str) -> List<Str> { record.split_text(" tells ").list()[..24] }

// A table and a seed at which the earlier rounds' swaps change which doors are sure.
const turned_game: (Table, Int) = (:ann_bob_and_a_gossip, 14)

test "at any table, swaps are scored, and reach a rival or a gossip only through the totals"
    with scenarios {
  set_time_limit(120s)
  games = tables_with_a_person.flat_map(table => List.filled_by(2, seed => (table, seed)))
  (table, seed) = each(games + [turned_game])
  scripts = write_scripts(table, :sharp, 4, seed)
  swaps = scripts.flat_map(script => script.swaps)
  expect not swaps.is_empty()

  arguments = "{table.arguments} --rounds 4 --seed {seed}"
  always = run_game(arguments, input: typed_game(scripts, swapping_rounds: 4)).stdout
  early = run_game(arguments, input: typed_game(scripts, swapping_rounds: 3)).stdout
  not_at_all = run_game(arguments, input: typed_game(scripts, swapping_rounds: 0)).stdout
  expect_fair_game(always, table.names(), 4, seed, swaps)
  expect_fair_game(not_at_all, table.names(), 4, seed)

  // The last round's swaps aren't in the totals yet, so they change nothing.
  with_swaps = public_record(always, table)
  expect with_swaps == public_record(early, table)

  // Earlier ones are, so they may change the game's last knock, but nothing before it.
  without_swaps = public_record(not_at_all, table)
  expect before_last_knock(with_swaps) == before_last_knock(without_swaps)
  expect (with_swaps != without_swaps) == ((table, seed) == turned_game)
}

// The pieces of a story in seed 3's first round.
const story_opening = "The story so far:\n  The miller chased the baker at the forge three times.\n"

const knocks_1_4 = """
  Ann tells Cuthbert, who blames the culprit's cousin:
    The miller's cousin chased the baker at the forge three times.
  Mrs. Prattle tells Opal, who swears to the opposite deed:
    The miller's cousin hugged the baker at the forge three times.

  """

test "`story` tells the round from its opening sentence, as often as I ask" with scenarios {
  said = replies("Ann --seed 3", "story\n1\nstory\nstory\nquit\n")
  expect said[0] == story_opening and said[1].starts_with("Ann tells Cuthbert, ")
  expect said[2..] == [story_opening + knocks_1_4, story_opening + knocks_1_4, goodbye]
}

test "I may ask for the story on my last knock" with scenarios {
  said = replies("--easy --rounds 1 --seed 3", "2\n9\nstory\nquit\n")
  story = """
    {story_opening}Newcomer tells Sid, who swaps the two people:
      The baker chased the miller at the forge three times.
    Mrs. Prattle tells Opal, who swears to the opposite deed:
      The baker hugged the miller at the forge three times.
    Newcomer tells Hal, who halves the number, rounding up:
      The baker hugged the miller at the forge twice.
    Mrs. Prattle tells Gus, who makes the goat the victim:
      The baker hugged the goat at the forge twice.

    """
  expect said[2..] == [story, goodbye]
}

test "at any other question, `story` is a line like any other" with scenarios {
  script = "?\nAnn\n?\nBob\n\nswap\n?\nAnn\n?\nA\n?\n1\n2\n3\n4\n5\n6\n?\n"
  printed = run_game("Ann Bob --seed 3", input: script.replace("?", "story")).stdout
  expect printed == run_game("Ann Bob --seed 3", input: script.replace("?", "nonsense")).stdout
  expect printed.ends_with("next rumor.\n{asking("Ann")}{goodbye}")
}

test "my swap is told at the point where I made it, and later knocks come after it" with scenarios {
  said = replies("Ann --rounds 1 --seed 3", "1\nswap\ne\nstory\n6\n  STORY \n7\n")
  expect said[2] == "{story_opening}{knocks_1_4}Ann swaps card D for card E.\n"
  expect said[4] == """
    {said[2]}Ann tells Vera, who moves it to the victim's home:
      The miller's cousin hugged the baker in the bakery three times.
    Mrs. Prattle tells Hal, who halves the number, rounding up:
      The miller's cousin hugged the baker in the bakery twice.

    """
  expect said[5].contains("\nScores: Ann 7, Mrs. Prattle 7\n")
}

test "a swap before the first knock follows the opening sentence" with scenarios {
  said = replies("Ann --gossips 2 --rounds 1 --seed 3", "swap\nA\nstory\n2\nstory\n3\n")
  expect said[1] == "{story_opening}Ann swaps card D for card A.\n"
  expect said[3] == """
    {said[1]}Ann tells Sid, who swaps the two people:
      The baker chased the miller at the forge three times.
    Mrs. Prattle tells Opal, who swears to the opposite deed:
      The baker hugged the miller at the forge three times.
    Old Tattle tells Nell, who moves it to the next place:
      The baker hugged the miller at the manor three times.

    """
}

test "the story has no tries, refusals or kept cards, and I may still swap after it"
    with scenarios {
  input = "story 2\n1\n1\ntry 2 3\nswap\nstory\n\nswap\nd\nstory\nswap\nb\nswap\nstory\n"
  said = replies("Ann --seed 3", input)
  expect said[0] == not_a_command
  expect said[4].contains("{question}{kept}") and said[5].contains(kept)
  expect said[6] == story_opening + knocks_1_4
  expect said[7].contains(swapped) and said[8].contains(once_only)
  expect said[9..] == ["{story_opening}{knocks_1_4}Ann swaps card D for card B.\n", goodbye]
}

test "each round starts a new story" with scenarios {
  input = "1\nswap\ne\n6\n7\nstory\nstory\nswap\nf\nstory\nquit\n"
  said = replies("Ann --rounds 2 --seed 3", input)
  story = """
    The story so far:
      The vicar bit the smith at the mill twice.
    Mrs. Prattle tells Mabel, who blames the mayor:
      The mayor bit the smith at the mill twice.

    """
  expect said[3].contains("Press Enter for the next rumor.\n\n=== Round 2 of 2 ===\n")
  expect said[4] == story
  expect said[6..] == ["{story}Ann swaps card E for card F.\n", goodbye]
}

test "on a shared screen, the story needs no name and tells of nobody's swap, on anyone's turn"
    with scenarios {
  has_bob_swapped = each(false, true)
  bobs_command = if has_bob_swapped { "swap\nBob\nB\n\n" } else { "look\n" }
  input = "Ann\n\nBob\n\nswap\nAnn\nC\n\nstory\n1\nstory\n{bobs_command}2\nstory\nquit\n"
  said = replies("Ann Bob --seed 3", input)
  expect said[0].contains(swapped) and said[1] == story_opening
  expect said[3] == """
    {story_opening}Ann tells Cuthbert, who blames the culprit's cousin:
      The miller's cousin chased the baker at the forge three times.

    """
  expect said[4].contains(swapped) == has_bob_swapped
  story = """
    {said[3]}Bob tells Sid, who swaps the two people:
      The baker chased the miller's cousin at the forge three times.

    """
  expect said[6..] == [story, goodbye]
}

// Checks each story against what its round had printed until then. Returns the transcript as it
// would be if nobody had asked.
fn check_and_remove_stories(transcript: Str, is_screen_shared: Bool) -> Text {
  lines = transcript.lines()
  var rest = "", story = List<Text>(), held = "", at = 0
  while at < lines.size {
    line = lines[at]
    if line == "The story so far:" {
      expect lines[at + 1..at + 1 + story.size].join("\n") == story.join("\n")
      expect lines[at + 1 + story.size] == lines[at - 1]  // The same player is asked again.
      at += story.size + 2
      continue
    }

    if line == "The rumor begins:" { story = [lines[at + 1]] }
    if line.contains(" tells ") { story += [line, lines[at + 1]] }
    if line.cut_text(" holds card ") is (_, some(card)) { held = card[..1] }
    if line == "You've swapped." and not is_screen_shared {
      taken = lines[at + 2].trim_prefix("Card ")[..1]
      story.push("Ann swaps card {held} for card {taken}.")
    }

    rest += "{line}\n"
    at += 1
  }

  rest
}

test "at any table, each story repeats what its round has reported, and changes nothing else"
    with scenarios {
  set_time_limit(120s)
  table = each(tables_with_a_person)
  seed = each(0..2)
  scripts = write_scripts(table, :dozy, 4, seed)
  expect scripts.any(script => not script.swaps.is_empty())

  // The story is asked for before every swap and every knock.
  plain = typed_game(scripts, swapping_rounds: 4)
  input = plain.replace("swap\n", "story\nswap\n").replace("look\n", "look\nstory\n")
  arguments = "{table.arguments} --easy --rounds 4 --seed {seed}"
  with_stories = run_game(arguments, input: input).stdout
  expect with_stories.count("\nThe story so far:\n") == input.count("story\n")
  expect check_and_remove_stories(with_stories, is_screen_shared: table.people > 1)
    == run_game(arguments, input: plain).stdout
}

test "a sharp gossip takes a sure win on the game's last knock" with scenarios {
  printed = run_game("Ann --rounds 1 --seed 58", input: "Colin\nGus\nDot\n").stdout
  expect printed.contains("""
    --- Knock 6 of 6: Mrs. Prattle ---
    Mrs. Prattle mutters, "Ann has card D, I'd wager."
    Mrs. Prattle tells Rosie, who warms the deed by a step:
      The goat chased the mayor at the forge ten times.
    """)
  expect printed.ends_with(
    "\nScores: Ann 2, Mrs. Prattle 3\nMrs. Prattle wins, and is the talk of the village.\n"
  )
}

test "a sure win counts the earlier rounds, and both rivals" with scenarios {
  (arguments, input, winner, scores) = each(
    (
      "--watch --gossips 3 --seed 231",
      "",
      "Old Tattle",
      "Mrs. Prattle 10, Old Tattle 12, Miss Natter 11",
    ),
    (
      "Ann --gossips 2 --rounds 3 --seed 79",
      "Vera\nCuthbert\n\nCuthbert\nColin\n\nDot\nHomer\n",
      "Mrs. Prattle",
      "Ann 5, Mrs. Prattle 7, Old Tattle 4",
    ),
  )
  printed = run_game(arguments, input: input).stdout
  last_knock = printed.lines().last_where(line => line.contains(" tells "))
  expect last_knock == "{winner} tells Cuthbert, who blames the culprit's cousin:"
  expect printed.ends_with("\nScores: {scores}\n{winner} wins, and is the talk of the village.\n")
}

test "with a round still to come, a sharp gossip knocks for its lead" with scenarios {
  printed = run_game("Ann --rounds 2 --seed 58", input: "help\nColin\nGus\nDot\nquit\n").stdout
  expect printed.contains("\nMrs. Prattle tells Vera, ")
  expect printed.ends_with(
    "\nScores: Ann 4, Mrs. Prattle 4\n\nPress Enter for the next rumor.\n{goodbye}"
  )
}

const bluff_advice = """
  card can come true. Gossips guess your card from your knocks, so bluff.
  A gossip never names its own card when it guesses aloud, so take that as a clue.
  """

const easy_advice = "card can come true. Easy gossips mind their own cards, and never guess yours."

test "in an easy game, `help` says that gossips never guess, and the rest as usual" with scenarios {
  usual = replies("--seed 3", "help\nquit\n")[0]
  expect usual.contains("every\n{bluff_advice}\nOnly people swap")
  expect replies("--easy --seed 3", "help\nquit\n")
    == [usual.replace(bluff_advice, easy_advice), goodbye]
}

test "at any table, what `help` says of the gossips' guessing is what they go on to do"
    with scenarios {
  table = each(tables_with_a_person)
  arguments = "{table.arguments} --rounds 1 --seed 3{each("", " --easy")}"
  input = curious_input(1).replace("board\n", "help\n")
  printed = run_game(arguments, input: input).stdout
  helps = printed.count("On your turn, type:")
  expect helps > 0 and printed.contains("\nScores: ")

  // With no gossips at all, `help` is the usual one.
  never_guess = table.gossips > 0 and not printed.contains(" mutters, ")
  (right, wrong) = if never_guess { (easy_advice, "bluff") } else { (bluff_advice, "never guess") }
  expect printed.count("\n{right}\n") == helps and not printed.contains(wrong)
}

test "`--help` says that a seed needs the same number of players" with scenarios {
  outcome = run_game("--help")
  expect outcome.exit_code == 0
  expect outcome.stdout.contains(
    "\n  --seed N     deal the same game again, to the same number of players\n"
  )
}

// Each round's notice board and opening sentence, and then the card that each seat held.
fn deals(table: Table, seed: Int) -> List<Text> {
  arguments = "{table.arguments} --easy --rounds 2 --seed {seed}"
  printed = run_game(arguments, input: curious_input(2)).stdout
  printed_rounds(printed).map(round => {
    hands = round.revealed.lines().filter_map(line => line.cut_text(" holds card ").1)
    "{round.knocking.cut_text("--- Knock").0}{hands.join(" ")}"
  })
}

test "a seed deals the same game to the same number of players, whoever they are" (seed: Int)
    with scenarios {
  set_time_limit(120s)
  size = each(2, 3)
  alike = Table.all.filter(table => table.size() == size)
  dealt = deals(alike[0], seed)
  expect dealt.size == 2
  for table in alike[1..] { expect deals(table, seed) == dealt }
}
