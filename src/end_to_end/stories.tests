// What `story` tells.
import server/scenarios
import ../main { replies, run_game }
import ./inputs { typed_game, write_scripts }
import ./tables { tables_with_a_person }
import ./transcript { asking, goodbye, kept, not_a_command, once_only, question, swapped }

// The pieces of a story in seed 3's first round.
const story_opening = "The story so far:\n  The miller chased the baker at the forge three times.\n"

const knocks_1_4 = """
  Ann tells Cuthbert, who blames the culprit's cousin:
    The miller's cousin chased the baker at the forge three times.
  Mrs. Prattle tells Opal, who swears to the opposite deed:
    The miller's cousin hugged the baker at the forge three times.

  """

test "`story` tells the round from its opening sentence, as often as I ask" with scenarios {
  said = replies("Ann --seed 3", "story\n1\nstory\nstory\nquit\n")
  expect said[0] == story_opening and said[1].starts_with("Ann tells Cuthbert, ")
  expect said[2..] == [story_opening + knocks_1_4, story_opening + knocks_1_4, goodbye]
}

test "I may ask for the story on my last knock" with scenarios {
  said = replies("--easy --rounds 1 --seed 3", "2\n9\nstory\nquit\n")
  story = """
    {story_opening}Newcomer tells Sid, who swaps the two people:
      The baker chased the miller at the forge three times.
    Mrs. Prattle tells Opal, who swears to the opposite deed:
      The baker hugged the miller at the forge three times.
    Newcomer tells Hal, who halves the number, rounding up:
      The baker hugged the miller at the forge twice.
    Mrs. Prattle tells Gus, who makes the goat the victim:
      The baker hugged the goat at the forge twice.

    """
  expect said[2..] == [story, goodbye]
}

test "at any other question, `story` is a line like any other" with scenarios {
  script = "?\nAnn\n?\nBob\n\nswap\n?\nAnn\n?\nA\n?\n1\n2\n3\n4\n5\n6\n?\n"
  printed = run_game("Ann Bob --seed 3", input: script.replace("?", "story")).stdout
  expect printed == run_game("Ann Bob --seed 3", input: script.replace("?", "nonsense")).stdout
  expect printed.ends_with("next rumor.\n{asking("Ann")}{goodbye}")
}

test "my swap is told at the point where I made it, and later knocks come after it" with scenarios {
  said = replies("Ann --rounds 1 --seed 3", "1\nswap\ne\nstory\n6\n  STORY \n7\n")
  expect said[2] == "{story_opening}{knocks_1_4}Ann swaps card D for card E.\n"
  expect said[4] == """
    {said[2]}Ann tells Vera, who moves it to the victim's home:
      The miller's cousin hugged the baker in the bakery three times.
    Mrs. Prattle tells Hal, who halves the number, rounding up:
      The miller's cousin hugged the baker in the bakery twice.

    """
  expect said[5].contains("\nScores: Ann 7, Mrs. Prattle 7\n")
}

test "a swap before the first knock follows the opening sentence" with scenarios {
  said = replies("Ann --gossips 2 --rounds 1 --seed 3", "swap\nA\nstory\n2\nstory\n3\n")
  expect said[1] == "{story_opening}Ann swaps card D for card A.\n"
  expect said[3] == """
    {said[1]}Ann tells Sid, who swaps the two people:
      The baker chased the miller at the forge three times.
    Mrs. Prattle tells Opal, who swears to the opposite deed:
      The baker hugged the miller at the forge three times.
    Old Tattle tells Nell, who moves it to the next place:
      The baker hugged the miller at the manor three times.

    """
}

test "the story has no tries, refusals or kept cards, and I may still swap after it"
    with scenarios {
  input = "story 2\n1\n1\ntry 2 3\nswap\nstory\n\nswap\nd\nstory\nswap\nb\nswap\nstory\n"
  said = replies("Ann --seed 3", input)
  expect said[0] == not_a_command
  expect said[4].contains("{question}{kept}") and said[5].contains(kept)
  expect said[6] == story_opening + knocks_1_4
  expect said[7].contains(swapped) and said[8].contains(once_only)
  expect said[9..] == ["{story_opening}{knocks_1_4}Ann swaps card D for card B.\n", goodbye]
}

test "each round starts a new story" with scenarios {
  input = "1\nswap\ne\n6\n7\nstory\nstory\nswap\nf\nstory\nquit\n"
  said = replies("Ann --rounds 2 --seed 3", input)
  story = """
    The story so far:
      The vicar bit the smith at the mill twice.
    Mrs. Prattle tells Mabel, who blames the mayor:
      The mayor bit the smith at the mill twice.

    """
  expect said[3].contains("Press Enter for the next rumor.\n\n=== Round 2 of 2 ===\n")
  expect said[4] == story
  expect said[6..] == ["{story}Ann swaps card E for card F.\n", goodbye]
}

test "on a shared screen, the story needs no name and tells of nobody's swap, on anyone's turn"
    with scenarios {
  has_bob_swapped = each(false, true)
  bobs_command = if has_bob_swapped { "swap\nBob\nB\n\n" } else { "look\n" }
  input = "Ann\n\nBob\n\nswap\nAnn\nC\n\nstory\n1\nstory\n{bobs_command}2\nstory\nquit\n"
  said = replies("Ann Bob --seed 3", input)
  expect said[0].contains(swapped) and said[1] == story_opening
  expect said[3] == """
    {story_opening}Ann tells Cuthbert, who blames the culprit's cousin:
      The miller's cousin chased the baker at the forge three times.

    """
  expect said[4].contains(swapped) == has_bob_swapped
  story = """
    {said[3]}Bob tells Sid, who swaps the two people:
      The baker chased the miller's cousin at the forge three times.

    """
  expect said[6..] == [story, goodbye]
}

// Checks each story against what its round had printed until then. Returns the transcript as it
// would be if nobody had asked.
fn check_and_remove_stories(transcript: Str, is_screen_shared: Bool) -> Text {
  lines = transcript.lines()
  var rest = "", story = List<Text>(), held = "", at = 0
  while at < lines.size {
    line = lines[at]
    if line == "The story so far:" {
      expect lines[at + 1..at + 1 + story.size].join("\n") == story.join("\n")
      expect lines[at + 1 + story.size] == lines[at - 1]  // The same player is asked again.
      at += story.size + 2
      continue
    }

    if line == "The rumor begins:" { story = [lines[at + 1]] }
    if line.contains(" tells ") { story += [line, lines[at + 1]] }
    if line.cut_text(" holds card ") is (_, some(card)) { held = card[..1] }
    if line == "You've swapped." and not is_screen_shared {
      taken = lines[at + 2].trim_prefix("Card ")[..1]
      story.push("Ann swaps card {held} for card {taken}.")
    }

    rest += "{line}\n"
    at += 1
  }

  rest
}

test "at any table, each story repeats what its round has reported, and changes nothing else"
    with scenarios {
  set_time_limit(120s)
  table = each(tables_with_a_person)
  seed = each(0..2)
  scripts = write_scripts(table, :easy, 4, seed)
  expect scripts.any(script => not script.swaps.is_empty())

  // The story is asked for before every swap and every knock.
  plain = typed_game(scripts, swapping_rounds: 4)
  input = plain.replace("swap\n", "story\nswap\n").replace("look\n", "look\nstory\n")
  arguments = "{table.arguments} --easy --rounds 4 --seed {seed}"
  with_stories = run_game(arguments, input: input).stdout
  expect with_stories.count("\nThe story so far:\n") == input.count("story\n")
  expect check_and_remove_stories(with_stories, is_screen_shared: table.people > 1)
    == run_game(arguments, input: plain).stdout
}
