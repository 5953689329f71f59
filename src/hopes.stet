// The most that a card can still score, found by trying every way to finish the round.
import ./deal { route_length }
import ./neighbors { Neighbor }
import ./round { Round }
import ./rumor { Rumor }
import ./score

// `route` has all six doors of the round, including those that have been knocked at.
pub data Hope { points: Int, route: List<Neighbor> }

// Among equally good routes, this takes the lowest first door, then the lowest second, and so on.
pub fn best(round: Round, aim: Rumor) -> Hope {
  var route = copy round.route, hope = Hope { points: -1, route: [] }
  improve(edit hope, aim, round.deal.street, edit route, round.rumor())
  hope
}

pub fn can_come_true(round: Round, aim: Rumor) -> Bool {
  best(round, aim).points == score.most_points
}

// Tries each way to finish a route that has led to `rumor`, in the order of the street.
fn improve(
  edit hope: Hope,
  aim: Rumor,
  street: [Neighbor],
  edit route: List<Neighbor>,
  rumor: Rumor,
) {
  if route.size == route_length {
    points = score.points(aim, rumor)
    if points > hope.points { hope = Hope { points, route } }
    return
  }

  for door in street {
    if hope.points == score.most_points { return }
    if route.has(door) { continue }
    route.push(door)
    improve(edit hope, aim, street, edit route, door.retell(rumor))
    _ = route.pop()
  }
}
