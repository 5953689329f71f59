// Every mix of people and gossips that can sit down to a game.
pub table Table        | arguments: Str        | people: Size | gossips: Size {
  two_gossips          | "--watch"             | 0            | 2
  three_gossips        | "--watch --gossips 3" | 0            | 3
  ann_and_a_gossip     | "Ann"                 | 1            | 1
  ann_and_two_gossips  | "Ann --gossips 2"     | 1            | 2
  ann_and_bob          | "Ann Bob"             | 2            | 0
  ann_bob_and_a_gossip | "Ann Bob --gossips 1" | 2            | 1
  ann_bob_and_cy       | "Ann Bob Cy"          | 3            | 0
}

pub const tables_with_a_person = Table.all.filter(table => table.people > 0)
pub const tables_with_one_person = Table.all.filter(table => table.people == 1)
pub const shared_screens = Table.all.filter(table => table.people > 1)

const person_names: List<Text> = ["Ann", "Bob", "Cy"]
const gossip_names: List<Text> = ["Mrs. Prattle", "Old Tattle", "Miss Natter"]

pub fn Table.size(self) -> Int { @people + @gossips }

pub fn Table.names_of_people(self) -> List<Text> { person_names[..@people] }

// The name in each seat.
pub fn Table.names(self) -> List<Text> { @names_of_people() + gossip_names[..@gossips] }
