// Reads what a player types on their turn.
import ./deal { CardIndex }
import ./neighbors { Neighbor }

pub type Command =
  | knock(Neighbor)
  | imagine(List<Neighbor>)
  | hopes
  | swap
  | story
  | look
  | card
  | board
  | help
  | quit

// A door is named by its neighbor, or by its number on the street, from 1.
fn parse_door(word: Str, street: [Neighbor]) -> Neighbor? {
  number = word.parse_digits(10) else return Neighbor.from_name(word)
  if 1 <= number <= street.size { street[number - 1] } else { none }
}

// Returns none if the line isn't a command.
pub fn parse(line: Str, street: [Neighbor]) -> Command? {
  lowered = line.lower_ascii()
  words = lowered.words().list()
  match words {
    [] | ["look"] => :look
    ["hopes"] => :hopes
    ["swap"] => :swap
    ["story"] => :story
    ["card"] => :card
    ["board"] => :board
    ["help"] | ["?"] => :help
    ["quit"] => :quit
    ["try", _, ..] => {
      var route = List<Neighbor>()
      for word in words[1..] { route.push(try parse_door(word, street)) }
      :imagine(route)
    }
    [door] => :knock(try parse_door(door, street))
    else => none
  }
}

// For the prompts at which `quit` is the only command.
pub fn is_quit(line: [u8]) -> Bool {
  lowered = line.lower_ascii()
  lowered.words().list() == ["quit".bytes]
}

pub type SwapAnswer = card(CardIndex) | keep | quit

// Returns none if the line doesn't answer the question that `swap` asks.
pub fn parse_swap_answer(line: Str) -> SwapAnswer? {
  lowered = line.lower_ascii()
  match lowered.words().list() {
    [] => :keep
    ["quit"] => :quit
    [letter] if letter.size == 1 => :card(try CardIndex.of(Int(letter[0]) - 'a'))
    else => none
  }
}
