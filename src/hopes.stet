// The most that a card can still score, found by trying every way to finish the round.
import ./deal { Deal, is_walkable, route_length }
import ./neighbors { Neighbor, passed_along }
import ./round { Round }
import ./rumor { Rumor }
import ./score

// `route` has all six doors of the round, including those that have been knocked at.
pub data Hope { points: Int, route: List<Neighbor> }

// A whole route that begins with those knocks, and keeps to the rules.
pub spec fn finishes(route: [Neighbor], knocks: [Neighbor], deal: Deal) -> Bool {
  route.size == 6 and knocks.is_prefix_of(route) and is_walkable(route, deal.street)
}

spec fn worth(route: [Neighbor], aim: Rumor, deal: Deal) -> Int {
  score.points(aim, passed_along(deal.opening, route))
}

// Where the two routes first differ, if they do, `a` has the door with the lower number.
spec fn is_no_later(a: [Neighbor], b: [Neighbor], street: [Neighbor]) -> Bool {
  every at in 0..min(a.size, b.size) {
    if a[..at] == b[..at] { (street.find(a[at]) else 0) <= (street.find(b[at]) else 0) }
  }
}

// The hope's route scores what it says, and comes before any other that scores the same.
spec fn is_first_to_score(hope: Hope, knocks: [Neighbor], aim: Rumor, deal: Deal) -> Bool {
  finishes(hope.route, knocks, deal)
    and worth(hope.route, aim, deal) == hope.points
    and every other: List<Neighbor> {
      if finishes(other, knocks, deal) and worth(other, aim, deal) == hope.points {
        is_no_later(hope.route, other, deal.street)
      }
    }
}

pub fn best(round: Round, aim: Rumor) -> Hope {
  claim is_first_to_score(result, round.route, aim, round.deal)
  claim every other: List<Neighbor> {
    if finishes(other, round.route, round.deal) { worth(other, aim, round.deal) <= result.points }
  }

  var route = copy round.route, hope = Hope { points: -1, route: [] }
  improve(edit hope, aim, round.deal, edit route, round.rumor())
  hope
}

pub fn can_come_true(round: Round, aim: Rumor) -> Bool {
  claim result == any route: List<Neighbor> {
    finishes(route, round.route, round.deal) and passed_along(round.deal.opening, route) == aim
  }

  best(round, aim).points == score.most_points
}

// Tries each way to finish a route that has led to `rumor`, in the order of the street.
fn improve(edit hope: Hope, aim: Rumor, deal: Deal, edit route: List<Neighbor>, rumor: Rumor) {
  proved require route.size <= 6 and is_walkable(route, deal.street)
  proved require rumor == passed_along(deal.opening, route)
  claim route == old route and hope.points >= 0
  claim hope == old hope
    or (hope.points > old hope.points and is_first_to_score(hope, route, aim, deal))
  claim every other: List<Neighbor> {
    if finishes(other, route, deal) { worth(other, aim, deal) <= hope.points }
  }

  if route.size == route_length {
    points = score.points(aim, rumor)
    if points > hope.points { hope = Hope { points, route } }
    return
  }

  for at, door in deal.street {
    invariant route == old route
    invariant hope == old hope
      or (hope.points > old hope.points and is_first_to_score(hope, route, aim, deal))
    invariant every other: List<Neighbor> {
      if finishes(other, route, deal) and deal.street[..at].has(other[route.size]) {
        worth(other, aim, deal) <= hope.points
      }
    }

    if hope.points == score.most_points { return }
    if route.has(door) { continue }
    route.push(door)
    improve(edit hope, aim, deal, edit route, door.retell(rumor))
    _ = route.pop()
  }

  // Some door was open, since the street has more doors than a route.
  prove not deal.street.all(door => route.has(door)) by {
    if deal.street.all(door => route.has(door)) { pigeonhole(deal.street, door => door, route) }
  }
}
