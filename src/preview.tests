import ./fixtures { RoundsPlayed, game_in_play }
import ./round { PlayerCount, Round }

fn can_end_as(round: Round, aim: Rumor) -> Bool {
  if round.is_over() { return round.rumor() == aim }
  round.open_doors().any(door => {
    var next = copy round
    next.knock(door)
    can_end_as(next, aim)
  })
}

test "whoever opened the round, the doors and `try` are scored by my own card" (
  seed: Int,
  player_count: PlayerCount,
  rounds_played: RoundsPlayed,
) {
  for knocks in 0..6 {
    if (rounds_played + knocks) % player_count != 0 { continue }
    game = game_in_play(seed, player_count, rounds_played, knocks, rivals: :gossip(:sharp))
    mine = game.round.deal.cards[game.hand_of(0)].aim
    lines = doors(game).lines()
    expect lines[1] == "Card {["A", "B", "C", "D", "E", "F"][game.hand_of(0)]}: {mine.sentence()}"

    is_dead = not can_end_as(game.round, mine)
    hint = "Card {letter(game.hand_of(0))} can't come true now. Type swap to take another."
    expect lines[3 + 9 - knocks..].join("\n")
      == if is_dead and knocks + player_count < 6 { hint } else { "" }

    for row in lines[3..3 + 9 - knocks] {
      cells = row.split_text("  ").map(cell => cell.trim()).filter(cell => not cell.is_empty())
      door = game.round.deal.street[(cells[0].to_int() else panic("a door has a number")) - 1]
      points = score.points(mine, door.retell(game.round.rumor()))
      expect cells[1..4] == [door.title, door.habit, "{points}"]
      expect imagined(game, [door]).contains("\nThat would be worth {points} point")
    }
  }
}

test "a door that would change nothing says so" (rumor: Rumor) {
  expect changes(rumor, rumor) == "(no change)"
}
