import ./fixtures { game_in_play }
import ./round { PlayerCount }

test "a card that comes true in every round wins the game" (seed: Int, player_count: PlayerCount) {
  var game = game_in_play(seed, player_count, round_count: 4), first_seats = List<Int>()
  loop {
    first_seats.push(game.round.first_seat)
    route = game.card_of(1).route
    for door in route { game.knock(door) }
    if game.is_over() { break }
    game.start_next_round()
  }

  expect game.totals[1] == 28
  expect game.leaders() == [1]
  expect first_seats == if player_count == 2 { [0, 1, 0, 1] } else { [0, 1, 2, 0] }
}

test "players with the same total share the lead" {
  game = game_in_play(seed: 0, player_count: 3)
  expect Game { ..game, totals: [5, 2, 5] }.leaders() == [0, 2]
}

// If the deal had a pattern, then a card would be no secret.
test "any seat may be dealt any card, whatever it held before and whatever its rival holds" {
  var first_rounds = Set<(Int, Int)>()
  var successions = Set<(Int, Int)>()
  var second_rounds = Set<(Int, Int)>()
  for seed in 0..300 {
    var game = game_in_play(seed, round_count: 2)
    (mine, theirs) = (game.hand_of(0), game.hand_of(1))
    route = game.card_of(0).route
    for door in route { game.knock(door) }
    game.start_next_round()

    first_rounds.add((mine, theirs))
    successions.add((mine, game.hand_of(0)))
    second_rounds.add((game.hand_of(0), game.hand_of(1)))
  }

  expect first_rounds.size == 30 and successions.size == 36 and second_rounds.size == 30
}

test "each round has a new deal" (seed: Int) {
  var game = game_in_play(seed, round_count: 2)
  first = game.round.deal
  for door in first.street[..6] { game.knock(door) }
  game.start_next_round()
  expect game.round.deal.cards != first.cards
}

test "in any seat, a gossip plays for its own card" (seed: Int, player_count: PlayerCount) {
  var game = game_in_play(seed, player_count, round_count: 3)
  loop {
    last_seat = game.round.seat_at(5)
    card = copy game.card_of(last_seat)
    for door in card.route[..5] { game.knock(door) }
    game.knock(game.gossip_door(:easy))
    expect game.round.rumor() == card.aim
    if game.is_over() { break }
    game.start_next_round()
  }
}

test "two players who hold one card both score it in full" (seed: Int, player_count: PlayerCount) {
  var game = game_in_play(seed, player_count, round_count: 1)
  (mine, theirs) = (game.hand_of(0), game.hand_of(1))
  expect game.swap(theirs)
  expect game.swap_of(0) == Swap { old_card: mine, knocks_before: 0 } and game.swap_of(1) is none

  route = game.card_of(1).route
  for door in route { game.knock(door) }
  expect game.totals[..2] == [7, 7]
}

test "taking my own card is no swap, and I may swap once in each round" (seed: Int) {
  var game = game_in_play(seed, round_count: 3)
  loop {
    seat = game.round.seat_to_knock()
    expect not game.swap(game.hand_of(seat)) and game.may_swap()
    expect game.swap((game.hand_of(seat) + 1) % 6) and not game.may_swap()

    for knock in 0..6 {
      expect game.may_swap() == (knock is 1 | 3)
      game.knock(game.round.deal.street[knock])
    }

    if game.is_over() { break }
    game.start_next_round()
  }
}

test "a swap doesn't change what the next round deals" (seed: Int, card: CardIndex) {
  var swapped = game_in_play(seed, round_count: 2), kept = game_in_play(seed, round_count: 2)
  _ = swapped.swap(card)
  for door in copy kept.round.deal.street[..6] {
    swapped.knock(door)
    kept.knock(door)
  }

  swapped.start_next_round()
  kept.start_next_round()
  expect swapped.round == kept.round and swapped.hands == kept.hands
}

test "a gossip may never swap" {
  players = ["a", "b"].map(name => Player { name, mind: :gossip(:sharp) })
  expect not Game.new(players, 1, 0).may_swap()
}

// The game's last knock, with the totals close enough for it to matter.
fn close_finish(seed: Int, player_count: PlayerCount) -> Game {
  rounds_played = seed.floor_mod(3)
  game = game_in_play(seed, player_count, rounds_played, knocks: 5, round_count: rounds_played + 1)
  var rng = random.new(seed)
  Game { ..game, totals: List.filled_by(player_count, _ => rng.between(8, 11)) }
}

// The doors that win the game outright for whoever knocks, found by playing out every deal.
fn winning_doors(game: Game) -> List<Neighbor> {
  me = game.round.seat_to_knock()
  var deals: List<List<CardIndex>> = [[]]
  for _ in game.players {
    deals = deals.flat_map(hands => List.filled_by(6, card => hands + [CardIndex(card)]))
  }

  deals.retain(hands => Set.of(hands).size == hands.size and hands[me] == game.hand_of(me))
  game.round.open_doors().filter(door => deals.all(hands => {
    var played = Game { ..game, hands: hands.map(card => Hand { card }) }
    played.knock(door)
    played.leaders() == [me]
  }))
}

test "a sharp gossip never passes up a door that wins the game at every deal" {
  set_time_limit(120s)
  player_count = each(2, 3)
  var chances = 0
  for seed in 0..200 {
    game = close_finish(seed, player_count)
    winning = winning_doors(game)
    if winning.is_empty() { continue }
    expect winning.has(game.gossip_door(:sharp))
    chances += 1
  }

  expect chances >= 20
}

test "a rival's swap can foil a sure door, since the gossip doesn't reckon with it" {
  players = [
    Player { name: "Ann", mind: :human },
    Player { name: "Mrs. Prattle", mind: :gossip(:sharp) },
  ]
  var game = Game.new(players, 1, 58)
  expect game.swap(game.hand_of(1))
  for door in [Neighbor.colin, :mabel, :gus, :sid, :dot] { game.knock(door) }

  expect game.gossip_door(:sharp) == :rosie
  game.knock(:rosie)
  expect game.totals == [3, 3]
}
