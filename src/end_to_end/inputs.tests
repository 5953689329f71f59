// What the people type, in tests that play a whole game whatever is dealt.
import random
import ../game { Game }
import ../gossip { Wits }
import ../referee { Swap }
import ../seating
import ./tables { Table }

// Asks every question before it tries each door in turn, which gets through any game.
pub fn curious_input(round_count: Int) -> Text {
  // If the screen is shared, `card` takes one of the names and the blank line after it.
  names = "Ann\n\nBob\n\nCy\n\n"
  doors = List.filled_by(9, at => "card\n{names}board\ntry {at + 1}\n{at + 1}\n").join("")
  doors.repeat(8 * round_count)
}

// Two ways to type one round, with the same commands and knocks. Asked for a letter, the people in
// `swapping` pick any, and those in `keeping` press Enter.
pub data Script { swapping: Text = "", keeping: Text = "", swaps: List<Swap> = [] }

fn Script.add(edit self, lines: Str) {
  @swapping += lines
  @keeping += lines
}

// A script for each round. The knocks come from a Game in which nobody ever swaps.
pub fn write_scripts(table: Table, wits: Wits, round_count: Int, seed: Int) -> List<Script> {
  players = seating.arrange(table.names_of_people(), table.gossips, wits)
  var game = Game.new(players, round_count, seed), rng = random.new(seed), scripts = List<Script>()
  for rounds_played in 0..round_count {
    var script = Script {}
    if rounds_played > 0 {
      game.start_next_round()
      script.add("\n")
    }

    if table.people > 1 {
      script.add(table.names_of_people().map(name => "{name}\n\n").join(""))
    }

    for knock in 0..6 {
      seat = (rounds_played + knock) % players.size
      if players[seat].mind is not :human {
        game.knock(game.gossip_door(wits))
        continue
      }

      for _ in 0..rng.below(3) {
        script.add("swap\n")
        if knock >= 6 - players.size { continue }
        if table.people > 1 { script.add("{players[seat].name}\n") }

        script.keeping += "\n"
        if not script.swaps.any(made => made.seat == seat) {
          card = rng.below(6)
          script.swapping += "{Char(u8(card + 'a'))}\n"
          if card != game.hand_of(seat) { script.swaps.push(Swap { rounds_played, seat, card }) }
        }

        if table.people > 1 { script.add("\n") }
      }

      door = rng.choice(game.round.open_doors()) else panic("there are more doors than knocks")
      script.add("hopes\ntry {door.name}\nlook\n{door.name}\n")
      game.knock(door)
    }

    scripts.push(script)
  }

  scripts
}

// The whole game's input, if people swap in that many rounds and then keep their cards.
pub fn typed_game(scripts: [Script], swapping_rounds: Size) -> Text {
  scripts[..swapping_rounds].map(script => script.swapping).join("")
    + scripts[swapping_rounds..].map(script => script.keeping).join("")
}
