import ./fixtures { RoundsPlayed, game_in_play }
import ./round { PlayerCount }

// Each way to deal different cards to the rivals of seat 1, and how well it explains their knocks.
fn weighed_deals(game: Game) -> List<(List<Int>, F64)> {
  own = game.hand_of(1)
  firsts = suspicion.card_chances(game.round, 0, own)
  if game.players.size == 2 {
    return List.filled_by(6, first => ([first, own], firsts[first]))
  }

  thirds = suspicion.card_chances(game.round, 2, own)
  var deals = List<(List<Int>, F64)>()
  for first in 0..6 {
    for third in 0..6 {
      if first != third {
        deals.push(([first, own, third], firsts[first] * thirds[third]))
      }
    }
  }

  deals
}

test "a gossip mutters its honest guess at each rival who has knocked" (
  seed: Int,
  player_count: PlayerCount,
  rounds_played: RoundsPlayed,
) {
  set_time_limit(120s)
  for knocks in [0, 1, 2, 6] {
    game = game_in_play(seed, player_count, rounds_played, knocks, rivals: :gossip(:sharp))
    rivals = List
      .filled_by(min(knocks, player_count), knock => (rounds_played + knock) % player_count)
      .filter(seat => seat != 1)
    lines = suspicions(game, 1)
    expect lines.size == rivals.size

    deals = weighed_deals(game)
    (likeliest, _) = deals.max_by(((_, weight)) => weight) else panic("there are deals")
    for at, rival in rivals {
      card = likeliest[rival]
      chance = deals.sum(((cards, weight)) => if cards[rival] == card { weight } else { 0.0 })
        / deals.sum(((_, weight)) => weight)
      sureness = hedge((chance * 100.0).to_int() else panic("a chance is a number"))
      expect card != game.hand_of(1)
      expect lines[at] == "P1 mutters, \"P{rival} has card {letter(card)}, {sureness}.\""
    }
  }
}

test "all that a gossip mutters could be true at once" {
  set_time_limit(120s)
  seed = each(0..12)
  knocks = each(3..=6)
  game =
    game_in_play(seed, player_count: 3, rounds_played: seed % 3, knocks, rivals: :gossip(:sharp))
  for seat in [1, 2] {
    guessed = suspicions(game, seat).map(line => {
      (_, some(wager)) = line.cut_text(" has card ") else panic("a guess names a card")
      wager[..1]
    })

    expect guessed.size == 2 and guessed[0] != guessed[1]
    expect not guessed.has(letter(game.hand_of(seat)))
  }
}

test hedge {
  39 => "at a guess"
  40 => "I'd wager"
  69 => "I'd wager"
  70 => "or I'll eat my hat"
}
