// The words that many tests expect, and a way to take a transcript apart. The words are written
// out, and not taken from the code that prints them, so that a slip there shows.
import ../help

pub const greeting = "BY THE LAST DOORSTEP\n{help.introduction}\n"
pub const goodbye = "The rumor dies on the doorstep. Goodbye.\n"

// The turn's prompt, which follows the player's name.
pub const which_door = ", which door? (a number, try, hopes, swap, card, board, help or quit)\n"
pub const not_a_command = "That's neither a door nor a command. Type help to see them.\n"

// Showing a card on a shared screen.
pub fn name_prompt(name: Str) -> Text { "{name}, type your name when the others have looked away." }

pub fn name_reminder(name: Str) -> Text { "Type {name} to see the card, or quit to leave." }

pub fn asking(name: Str, wrong_answers: Size = 0) -> Text {
  "\n{name_prompt(name)}\n" + "{name_reminder(name)}\n".repeat(wrong_answers)
}

pub const press_to_hide = "Press Enter to hide it.\n"
pub const hidden = press_to_hide + "\n".repeat(100)

// Swapping a card.
pub const question = "Type a letter to swap, or press Enter to keep your card.\n"
pub const swapped = "{question}You've swapped.\n"
pub const kept = "{question}You keep your card.\n"
pub const once_only = "You've swapped once this round already.\n"
pub const too_late = "It's too late to swap on your last knock.\n"

// The cards are turned over after this line.
pub const last_doorstep = "By the last doorstep, the whole village knows it:"

// A finished round's transcript, in order. Only the line of scores is left out.
pub data PrintedRound {
  dealing: Str,   // all that comes before the round's heading
  knocking: Str,  // from the heading to the last door, and any muttering after it
  revealed: Str,  // the final sentence and each player's card
}

pub fn PrintedRound.before_reveal(self) -> Text { @dealing + @knocking }

pub fn printed_rounds(transcript: Str) -> List<PrintedRound> {
  var rounds = List<PrintedRound>(), rest = transcript
  while rest.cut_text("\nScores: ") is (round, some(scores)) {
    (dealing, some(played)) = round.cut_text("=== Round ") else panic("a round has a heading")
    (knocking, some(revealed)) = played.cut_text(last_doorstep) else panic("a round has a reveal")
    rounds.push(PrintedRound { dealing, knocking, revealed })
    rest = scores.cut('\n').1 else panic("the scores are a whole line")
  }

  rounds
}
