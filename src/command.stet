// Reads what a player types on their turn.
import ./neighbors { Neighbor }

pub type Command = knock(Neighbor) | look | board | help | quit

// A door is named by its neighbor, or by its number on the street, from 1.
fn parse_door(word: Str, street: [Neighbor]) -> Neighbor? {
  number = word.parse_digits(10) else return Neighbor.from_name(word)
  if 1 <= number <= street.size { street[number - 1] } else { none }
}

// Returns none if the line isn't a command.
pub fn parse(line: Str, street: [Neighbor]) -> Command? {
  lowered = line.lower_ascii()
  match lowered.words().list() {
    [] | ["look"] => :look
    ["board"] => :board
    ["help"] | ["?"] => :help
    ["quit"] => :quit
    [door] => :knock(try parse_door(door, street))
    else => none
  }
}
