// Shows a person what the open doors would do, in the table of doors and for `try`.
import unicode
import ./game { Game, has_two_people, look_alike, same_secrets }
import ./neighbors { Neighbor }
import ./rumor { Rumor }
import ./score { Part }
import ./screen { letter, refusal }
import ./swap_words

fn words(part: Part, rumor: Rumor) -> Text {
  match part {
    :who => rumor.who.text()
    :deed => rumor.deed.name
    :whom => rumor.whom.text()
    :place => rumor.place.text
    :times => rumor.times.text()
  }
}

// The new words in a retelling.
fn changes(heard: Rumor, told: Rumor) -> Text {
  changed = Part.all.filter(part => not part.matches(heard, told))
  if changed.is_empty() { return "(no change)" }
  changed.map(part => words(part, told)).join(" / ")
}

// The card of the player whose turn it is, if it's safe to leave on the screen.
fn open_aim(game: Game) -> Rumor? {
  claim (result is none) == has_two_people(game.players)
  claim if result is some(aim) {
    aim == game.round.deal.cards[game.hand_of(game.round.seat_to_knock())].aim
  }

  if game.is_screen_shared() { none } else { game.card_of(game.round.seat_to_knock()).aim }
}

fn indented_table(rows: [List<Text>]) -> Text {
  unicode.format_table(rows, []).lines().map(line => "  {line}").join("\n")
}

// A line of the table of doors. It has a column of points only if there's a card to score by.
fn table_row(
  number: Str,
  door: Str,
  habit: Str,
  take points: Text?,
  take would_say: Text,
) -> List<Text> {
  match take points {
    some(worth) => [number, door, habit, worth, would_say]
    none => [number, door, habit, would_say]
  }
}

// The choice before the player whose turn it is. A door keeps its number all round.
pub fn doors(game: Game) -> Text {
  claim never uses Game.swap_of except [Game.may_swap]

  rumor = game.round.rumor()
  aim = open_aim(game)
  var rows: List<List<Text>> = [
    table_row("#", "Door", "Habit", aim.map(_ => Text("Pts")), "Would say"),
  ]
  for at, neighbor in game.round.deal.street {
    if game.round.route.has(neighbor) { continue }
    told = neighbor.retell(rumor)
    points = aim.map(card => "{score.points(card, told)}")
    rows.push(table_row("{at + 1}", neighbor.title, neighbor.habit, points, changes(rumor, told)))
  }

  var text = "Rumor:  {rumor.sentence()}\n"
  if aim is some(card) {
    text += "Card {letter(game.hand_of(game.round.seat_to_knock()))}: {card.sentence()}\n"
  }

  text += indented_table(rows)
  if swap_words.hint(game) is some(hint) { text += "\n{hint}" }
  text
}

// What would happen if these were the next doors, whoever knocked at them.
pub fn imagined(game: Game, doors_ahead: [Neighbor]) -> Text {
  var round = copy game.round, text = ""
  for neighbor in doors_ahead {
    round.knock(neighbor) catch reason { return text + refusal(reason, neighbor) }
    text += "{neighbor.title} would say:\n  {round.rumor().sentence()}\n"
  }

  aim = open_aim(game) else return text.trim_end()
  points = score.points(aim, round.rumor())
  "{text}That would be worth {points.with_noun("point", "points")} to you."
}

// On my turn I'm shown the same whatever cards the others hold, and on a shared screen, whatever I
// hold and whether or not I've swapped.
pub proof fn a_turn_shows_no_other_card(a: Game, b: Game, doors_ahead: [Neighbor]) {
  require look_alike(a, b)
  require has_two_people(a.players) or same_secrets(a, b, a.round.seat_to_knock())

  claim doors(a) == doors(b)
  claim imagined(a, doors_ahead) == imagined(b, doors_ahead)

  prove swap_words.hint(a) == swap_words.hint(b)
}
