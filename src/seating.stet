// Decides who sits at the table.
import unicode
import ./game { Player }
import ./gossip { Wits }

pub type GossipCount = Int where 0 <= it <= 3

const gossip_names: List<Text> = ["Mrs. Prattle", "Old Tattle", "Miss Natter"]

pub table Problem | message: LogLine {
  wrong_count     | "the game is for two or three players, counting the gossips"
  bad_name        | "a name can't be blank or have control characters"
  name_taken      | "two players have the same name"
}

// What tells names apart. Case, invisible characters and spaces at either end don't count.
fn name_key(name: Str) -> Text {
  unicode.name_key(unicode.split_where(name, c => unicode.is_default_ignorable(c)).join(""))
}

// Whether the whole of a typed line is the player's name.
pub fn is_name_of(player: Player, line: [u8]) -> Bool {
  line.utf8() is some(typed) and name_key(typed) == name_key(player.name)
}

// Seats the people, and then the gossips. With no count given, gossips fill the table up to two.
pub fn arrange(names: [Text], gossip_count: GossipCount?, wits: Wits) -> List<Player> {
  claim if succeeds { 2 <= result.size <= 3 }
  claim if succeeds {
    names.size <= result.size and every seat, player in result {
      player.mind == if seat < names.size { :human } else { :gossip(wits) }
    }
  }

  // A rival's name never passes for mine.
  claim if succeeds { result.all_distinct(player => name_key(player.name)) }

  gossips = gossip_names[..gossip_count else max(2 - names.size, 0)]
  players = names.map(name => Player { name: unicode.trim(name), mind: :human })
    + gossips.map(name => Player { name, mind: :gossip(wits) })
  if not (2 <= players.size <= 3) { fail Problem.wrong_count }

  var taken = Set<Text>()
  for player in players {
    key = name_key(player.name)
    if key.is_empty() or player.name.chars.any(c => c.is_unsafe_to_print()) {
      fail Problem.bad_name
    }

    if not taken.add(key) { fail Problem.name_taken }
  }

  players
}
