import ./fixtures { round_in_play }

test "knocking along a card's route makes it come true" (seed: Int) {
  for card in round_in_play(seed).deal.cards {
    var round = round_in_play(seed)
    for neighbor in card.route { round.knock(neighbor) }
    expect round.is_over()
    expect round.rumor() == card.aim
  }
}

test "a refused knock says why" {
  var round = round_in_play(seed: 1)
  street = round.deal.street
  stranger =
    Neighbor.all.first_where(neighbor => not street.has(neighbor)) else panic("no stranger")
  expect round.knock(stranger) fails :not_on_street

  round.knock(street[0])
  expect round.knock(street[0]) fails :already_heard
  expect round.open_doors() == street[1..]

  for neighbor in street[1..6] { round.knock(neighbor) }
  expect round.knock(street[6]) fails :round_is_over
}

test "turns go round the table from the first seat" {
  round = round_in_play(seed: 1, player_count: 3, first_seat: 2)
  expect List.filled_by(6, knock => round.seat_at(knock)) == [2, 0, 1, 2, 0, 1]
}

test "a player's last knock is one of the last two, or at a table of three, of the last three" {
  (player_count, first_of_them) = each((2, 4), (3, 3))
  var round = round_in_play(seed: 1, player_count, first_seat: each(0, 1))
  for knock in 0..6 {
    expect round.is_players_last_knock() == (knock >= first_of_them)
    round.knock(round.deal.street[knock])
  }
}
