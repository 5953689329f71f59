import ./fixtures { game_in_play }
import ./score

type Knocks = Int where 0 <= it <= 5

test "knocking at the doors that `hopes` numbers ends the round with just the points that it says" (
  seed: Int,
  knocks: Knocks,
) {
  game = game_in_play(seed, knocks: knocks)
  lines = hope_list(game.round).lines()
  expect lines.size == 13

  for card, pinned in game.round.deal.cards {
    expect lines[1 + 2 * card] == board(game.round).lines()[1 + card]
    (said, some(numbers)) = lines[2 + 2 * card].cut_text(", by ") else panic("there's a route")
    var round = copy game.round
    for number in numbers.trim_suffix(".").split(' ') {
      round.knock(round.deal.street[(number.to_int() else panic("a door has a number")) - 1])
    }

    points = score.points(pinned.aim, round.rumor())
    expect round.is_over()
    expect said == "     At best {points} {if points == 1 { "point" } else { "points" }}"
  }
}
