// Who is shown a card, and when.
import random
import server/scenarios { CommandResult }
import ../main { run_game }
import ../referee { expect_fair_game }
import ./inputs { curious_input }
import ./seed_3 { card_d, card_e }
import ./tables { shared_screens, tables_with_one_person }
import ./transcript {
  asking, goodbye, greeting, hidden, last_doorstep, name_prompt, name_reminder, press_to_hide,
  printed_rounds, which_door,
}

test "a person who plays alone sees their card at once" with scenarios {
  expect run_game("--seed 3", input: "card\n").stdout.contains("{which_door}Newcomer {card_d}")

  printed = run_game("Ann --seed 3", input: "card\nquit\n").stdout
  expect printed.starts_with("{greeting}\n=== Round 1 of 4 ===\n")
  expect printed.ends_with("Ann{which_door}Ann {card_d}Ann{which_door}{goodbye}")
}

test "a lone player is shown no card but their own until the last door" with scenarios {
  table = each(tables_with_one_person)
  printed = run_game("{table.arguments} --rounds 3 --seed 5", input: curious_input(3)).stdout
  rounds = printed_rounds(printed)
  expect rounds.size == 3

  for round in rounds {
    during_play = round.before_reveal()
    lines = round.revealed.lines()
    at = lines.find_where(line => line.starts_with("Ann holds card "))
      else panic("Ann's card is revealed")
    (letter, sentence) = (lines[at].trim_prefix("Ann holds card "), lines[at + 1].trim())
    beside_doors = during_play.count("\nCard {letter} {sentence}\n")
    peeks = during_play.count("\nAnn holds card {letter}\n  {sentence}\n")
    hints = during_play.count("\nCard {letter[..1]} can't come true now. ")
    expect beside_doors > 0 and beside_doors + hints == during_play.count("\nCard ")
    expect peeks > 0 and peeks == during_play.count(" holds card ")
  }
}

test "people who share a screen see their cards in private" with scenarios {
  input = "Ann\n\nBob\n\n" + "1\ntry 2\ncard\nBob\n\n2\n3\n4\n5\n6\n"
  printed = run_game("Ann Bob --rounds 1 --seed 3", input: input).stdout
  expect_fair_game(printed, ["Ann", "Bob"], 1, 3)

  during_play = printed_rounds(printed)[0].before_reveal()
  expect during_play.count("looked away.\nAnn {card_d}{hidden}") == 1
  expect during_play.count("looked away.\nBob {card_e}{hidden}") == 2
  expect during_play.count("holds card") == 3
  for giveaway in ["Card ", "Pts", "worth"] { expect not during_play.contains(giveaway) }
}

test "at any table of several people, each sees their card in private in every round"
    with scenarios {
  table = each(shared_screens)
  outcome = run_game("{table.arguments} --rounds 3 --seed 5", input: curious_input(3))
  rounds = printed_rounds(outcome.stdout)
  expect rounds.size == 3

  for round in rounds {
    during_play = round.before_reveal()
    for giveaway in ["Card ", "Pts", "worth"] { expect not during_play.contains(giveaway) }
    for name in table.names_of_people() { expect round.dealing.count("{name} holds card") == 1 }

    lines = during_play.lines()
    for at, line in lines {
      (name, some(_)) = line.cut_text(" holds card ") else continue
      expect name != "Mrs. Prattle"
      asked_at = lines[..at].find_last_where(earlier => earlier != name_reminder(name))
        else panic("something is printed before a card")

      expect lines[asked_at] == name_prompt(name)
      expect lines[at + 2..at + 103].join("\n") + "\n" == hidden
    }
  }
}

test "a card isn't shown until its holder answers, nor hidden until they've read it"
    with scenarios {
  waiting = run_game("Ann Bob --seed 3", input: each("", "quit\n")).stdout
  expect waiting.ends_with("looked away.\n{goodbye}")

  reading = run_game("Ann Bob --seed 3", input: "Ann\n").stdout
  expect reading.ends_with("{press_to_hide}{goodbye}")
}

test "one Enter too many doesn't show the next person's card" with scenarios {
  expect run_game("Ann Bob --seed 3", input: "Ann\n\n\n") == CommandResult {
    stdout: "{greeting}{asking("Ann")}Ann {card_d}{hidden}{asking("Bob", 1)}{goodbye}",
  }
}

test "one Enter too many at the scores doesn't show a card of the next round" with scenarios {
  printed = run_game("Ann Bob --seed 3", input: "Ann\n\nBob\n\n1\n2\n3\n4\n5\n6\n\n\n").stdout
  expect printed.ends_with(
    "\nScores: Ann 1, Bob 1\n\nPress Enter for the next rumor.\n{asking("Ann", 1)}{goodbye}"
  )
}

test "only the whole name shows a card, and `quit` leaves without it" with scenarios {
  expect run_game("Ann Bob --seed 3", input: "\nBob\n1\ncard\nAn\nAnn Bob\nquit\nAnn\n")
    == CommandResult { stdout: "{greeting}{asking("Ann", 6)}{goodbye}" }
}

test "`card` asks for the name too, and a door that's typed there is no knock" with scenarios {
  input = "  aNN \n\nB\u{200b}OB\n\ncard\n\n2\nAnn\n\n1\nquit\n"
  printed = run_game("Ann Bob --seed 3", input: input).stdout
  expect printed.starts_with(
    "{greeting}{asking("Ann")}Ann {card_d}{hidden}{asking("Bob")}Bob {card_e}{hidden}\n=== Round 1"
  )
  expect printed.contains("{which_door}{asking("Ann", 2)}Ann {card_d}{hidden}Rumor:  ")
  expect printed.count(" tells ") == 1 and printed.contains("\nAnn tells Cuthbert, ")
  expect printed.ends_with("Bob{which_door}{goodbye}")
}

test "a name that's typed to hide a card doesn't show the next one" with scenarios {
  input = "Mary\nmary ann\nZoë\n\nZOË\n"
  mary_ann = "{asking("Mary Ann", 1)}Mary Ann {card_d}{hidden}"
  zoe = "{asking("Zoë", 1)}Zoë {card_e}{press_to_hide}"
  expect run_game("'Mary Ann' Zoë --gossips 1 --seed 3", input: input)
    == CommandResult { stdout: "{greeting}{mary_ann}{zoe}{goodbye}" }
}

test "a dotted İ has to be typed as the prompt shows it" with scenarios {
  expect run_game("İpek Bob --seed 3", input: "ipek\nİPEK\nquit\n") == CommandResult {
    stdout: "{greeting}{asking("İpek", 1)}İpek {card_d}{press_to_hide}{goodbye}",
  }
}

test "`quit` is a name only at the prompt of a person called Quit" with scenarios {
  expect run_game("Quit Bob --seed 3", input: "quit\n\nquit\nBob\n") == CommandResult {
    stdout: "{greeting}{asking("Quit")}Quit {card_d}{hidden}{asking("Bob")}{goodbye}",
  }
}

// Lines that could be typed at any prompt, each with the person whose name it is.
const stray_lines: List<(Text, Text?)> = [
  ("Ann", "Ann"),
  (" aNN\t", "Ann"),
  ("Bob", "Bob"),
  ("\u{200b} B\u{ad}OB", "Bob"),
  ("Cy", "Cy"),
  ("cy\u{a0}", "Cy"),
  ("", none),
  ("\u{200b} ", none),
  ("An", none),
  ("Ann Bob", none),
  ("Mrs. Prattle", none),
  ("card", none),
  ("try 1", none),
  ("swap", none),
  ("b", none),
  ("sid", none),
]

test "whatever is typed on a shared screen, a card follows its holder's name and nothing else" (
  seed: Int,
) with scenarios {
  set_time_limit(120s)
  var rng = random.new(seed)
  table = shared_screens[rng.below(shared_screens.size)]
  easy = if table.gossips > 0 { " --easy" } else { "" }  // Sharp gossips would only be slower.
  choices = stray_lines + List.filled_by(9, at => ("{at + 1}", none))
  typed = List.filled_by(2000, _ => choices[rng.below(choices.size)])
  input = typed.map(((text, _)) => "{text}\n").join("")
  lines = run_game("{table.arguments}{easy} --rounds 2 --seed {seed}", input: input).stdout.lines()
  expect lines.count(line => line.starts_with("Scores: ")) == 2

  // Each question takes one line of the input, so the two can be read side by side.
  var answered = 0, is_revealing = false, holder: Text? = none
  for at, line in lines {
    if line == last_doorstep { is_revealing = true }
    if line.starts_with("Scores: ") { is_revealing = false }
    if line.cut_text(" holds card ") is (name, some(_)) { expect is_revealing or holder == name }

    holder = none
    asked = table.names_of_people()
      .first_where(name => { line == name_prompt(name) or line == name_reminder(name) })

    if asked is some(name) {
      if typed[answered].1 == name {
        expect lines[at + 1].starts_with("{name} holds card ")
        holder = name
      } else {
        expect lines[at + 1] == name_reminder(name)
      }
    }

    if asked is not none
        or line.starts_with("Press Enter")
        or line.starts_with("Type a letter")
        or line.contains(", which door?") {
      answered += 1
    }
  }
}

test "wrong answers at every prompt for a name change nothing but the reminders" (
  guesses: List<Text>,
) with scenarios {
  wrong = guesses.map(guess => "{guess.replace("\n", "")}#\n").join("") + "\n4\ntry 4\nhelp\n"
  script = "?Ann\n\n?Bob\n\ncard\n?Ann\n\n1\ncard\n?Bob\n\n2\n3\n4\n5\n6\n\n?Ann\n"
  smooth = run_game("Ann Bob --seed 3", input: script.replace("?", "")).stdout
  clumsy = run_game("Ann Bob --seed 3", input: script.replace("?", wrong)).stdout
  expect smooth.count("looked away.\n") == 5

  reminded = smooth
    .replace(asking("Ann"), asking("Ann", guesses.size + 4))
    .replace(asking("Bob"), asking("Bob", guesses.size + 4))
  expect clumsy == reminded
}
