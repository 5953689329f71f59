// The words that many tests expect. They're written out, and not taken from the code that prints
// them, so that a slip there shows.
import ../help

pub const greeting = "BY THE LAST DOORSTEP\n{help.introduction}\n"
pub const goodbye = "The rumor dies on the doorstep. Goodbye.\n"

// The turn's prompt, which follows the player's name.
pub const which_door = ", which door? (a number, try, hopes, swap, card, board, help or quit)\n"
pub const not_a_command = "That's neither a door nor a command. Type help to see them.\n"

// Showing a card on a shared screen.
pub fn name_prompt(name: Str) -> Text { "{name}, type your name when the others have looked away." }

pub fn name_reminder(name: Str) -> Text { "Type {name} to see the card, or quit to leave." }

pub fn asking(name: Str, wrong_answers: Size = 0) -> Text {
  "\n{name_prompt(name)}\n" + "{name_reminder(name)}\n".repeat(wrong_answers)
}

pub const press_to_hide = "Press Enter to hide it.\n"
pub const hidden = press_to_hide + "\n".repeat(100)

// Swapping a card.
pub const question = "Type a letter to swap, or press Enter to keep your card.\n"
pub const swapped = "{question}You've swapped.\n"
pub const kept = "{question}You keep your card.\n"
pub const once_only = "You've swapped once this round already.\n"
pub const too_late = "It's too late to swap on your last knock.\n"
