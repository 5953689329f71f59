import ./fixtures { round_in_play }
import ./neighbors { follow }

// Every route that the round could end with, as positions on the street, in no useful order.
fn all_routes(round: Round) -> List<List<Int>> {
  so_far = round.route.map(door => round.deal.street.find(door) else panic("it's on the street"))
  var routes: List<List<Int>> = [so_far]
  for _ in so_far.size..6 {
    var longer = List<List<Int>>()
    for at in reverse 0..9 {
      for route in routes {
        if not route.has(at) { longer.push(route + [at]) }
      }
    }

    routes = longer
  }

  routes
}

fn expect_best_of_all_routes(round: Round) {
  Deal { opening, street, cards } = round.deal
  endings = all_routes(round).map(route => (route, follow(opening, route.map(at => street[at]))))
  for card in cards {
    (route, ending) = endings.min_by(
      ((doors, rumor)) => (-score.points(card.aim, rumor), doors[..])
    ) else panic("there are more doors than knocks")
    expect best(round, card.aim)
      == Hope { points: score.points(card.aim, ending), route: route.map(at => street[at]) }
  }
}

type LaterKnocks = Int where 2 <= it <= 6

test "a hope is the first of the best routes" (seed: Int, knocks: LaterKnocks) {
  expect_best_of_all_routes(round_in_play(seed, knocks: knocks))
}

test "so it is early in the round, when there are thousands of routes" {
  expect_best_of_all_routes(round_in_play(seed: each(0..3), knocks: each(0, 1)))
}

test "before the first knock, every card can come true" (seed: Int) {
  round = round_in_play(seed)
  for card in round.deal.cards { expect best(round, card.aim).points == 7 }
}
