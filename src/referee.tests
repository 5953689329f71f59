// Follows the transcript of a whole game, and checks it against the rules. It takes each round's
// deal and hands from a Game with the same seed, and works out the turns and the scores by itself.
// It's told of any swaps, and that Game never is.
import ./game { Game, Player }
import ./neighbors { Neighbor }
import ./rumor { Rumor }

// In that round, counted from 0, that seat took another card.
pub data Swap { rounds_played: Int, seat: Int, card: Int }

pub fn expect_fair_game(
  transcript: Str,
  names: [Text],
  round_count: Int,
  seed: Int,
  swaps: [Swap] = [],
) {
  var dealer = Game.new(names.map(name => Player { name, mind: :human }), round_count, seed)
  var totals = List.filled(names.size, 0)
  rounds = transcript.split_text("=== Round ").list()[1..]
  expect rounds.size == round_count
  expect transcript.count(" tells ") == 6 * round_count

  for rounds_played, printed in rounds {
    if rounds_played > 0 { dealer.start_next_round() }
    expect printed.starts_with("{rounds_played + 1} of {round_count} ===\n")
    deal = dealer.round.deal
    for card, pinned in deal.cards {
      expect printed.contains("\n  {letter(card)}  {pinned.aim.sentence()}\n")
    }

    (route, ending) = follow_knocks(printed, names, rounds_played, deal.opening)
    for door in route { dealer.knock(door) }

    for seat, name in names {
      dealt = dealer.hand_of(seat)
      taken = swaps.first_where(made => made.rounds_played == rounds_played and made.seat == seat)
      hand = taken?.card else dealt
      note = if taken is none { "" } else { "  Swapped from card {letter(dealt)}.\n" }
      aim = deal.cards[hand].aim
      (points, reason) = judge(aim, ending)
      expect printed.contains(
        "\n{name} holds card {letter(hand)}:\n  {aim.sentence()}\n{note}  {reason}\n"
      )
      totals[seat] += points
    }

    scores = List.filled_by(names.size, seat => "{names[seat]} {totals[seat]}")
    expect printed.contains("\nScores: {scores.join(", ")}\n")
  }

  expect transcript.ends_with("\n{last_words(names, totals)}\n")
}

fn letter(card: Int) -> Str { ["A", "B", "C", "D", "E", "F"][card] }

// Returns the doors that were knocked at, and the last sentence.
fn follow_knocks(
  printed: Str,
  names: [Text],
  rounds_played: Int,
  opening: Rumor,
) -> (List<Neighbor>, Rumor) {
  expect printed.contains("The rumor begins:\n  {opening.sentence()}\n")
  turns = printed.split_text("--- Knock ").list()[1..]
  expect turns.size == 6

  var route = List<Neighbor>(), rumor = opening
  for knock, turn in turns {
    name = names[(rounds_played + knock) % names.size]
    expect turn.starts_with("{knock + 1} of 6: {name} ---\n")
    expect turn.count(", which door?") == turn.count("\n{name}, which door?")
    expect turn.count(" tells ") == 1

    door = Neighbor.all.first_where(neighbor => turn.contains(" tells {neighbor.title}, "))
      else panic("a neighbor is told")
    expect not route.has(door)
    route.push(door)
    rumor = door.retell(rumor)
    expect turn.contains("\n{name} tells {door.title}, who {door.habit}:\n  {rumor.sentence()}\n")
  }

  expect printed.contains("the whole village knows it:\n  {rumor.sentence()}\n")
  (route, rumor)
}

// Returns a card's points, and the line that explains them.
fn judge(aim: Rumor, ending: Rumor) -> (Int, Text) {
  var matches = List<Text>()
  if aim.who == ending.who { matches.push("culprit") }
  if aim.deed == ending.deed { matches.push("deed") }
  if aim.whom == ending.whom { matches.push("victim") }
  if aim.place == ending.place { matches.push("place") }
  if aim.times == ending.times { matches.push("number") }

  match matches.size {
    0 => (0, "0 points. Matches: none.")
    1 => (1, "1 point. Matches: {matches[0]}.")
    5 => (7, "Word for word! 7 points.")
    count => (count, "{count} points. Matches: {matches.join(", ")}.")
  }
}

fn last_words(names: [Text], totals: [Int]) -> Text {
  var winners = List<Text>()
  for seat, name in names {
    if totals[seat] == totals.max() { winners.push(name) }
  }

  if winners is [winner] { return "{winner} wins, and is the talk of the village." }
  "{winners.join(" and ")} share the win."
}
