// What's laid out at the start of a round: the opening rumor, the street and the cards.
import random { Rng }
import ./neighbors { Neighbor, Topic, follow, is_fit_to_open, passed_along }
import ./rumor { Deed, Person, Place, Rumor, Villager }
import ./score

// Claims that state a rule of the game write 6 for this on purpose, or 5 for the knocks before the
// last. They take their number from the rules, so a change here fails their proofs.
pub const route_length = 6

pub const card_count = 6

// How many routes compete to be each card. More of them make the cards less alike.
const candidates_per_card = 6

pub type CardIndex = Int where 0 <= it < card_count

// `route` is one way to make the card come true.
pub data Card { aim: Rumor, route: List<Neighbor> }

pub type Deal {
  pub readonly opening: Rumor,
  pub readonly street: List<Neighbor>,
  pub readonly cards: List<Card>,
}
  claim is_fit_to_open(@opening)
  claim @street.size == 9 and @street.all_distinct(neighbor => neighbor)
  claim @cards.size == card_count and @cards.all_distinct(card => card.aim)
  claim every card in @cards { is_reachable(card, @opening, @street) }

// Every door of the route is on the street, and none comes twice.
pub spec fn is_walkable(route: [Neighbor], street: [Neighbor]) -> Bool {
  route.all_distinct(neighbor => neighbor) and every neighbor in route { street.has(neighbor) }
}

spec fn is_reachable(card: Card, opening: Rumor, street: [Neighbor]) -> Bool {
  card.route.size == route_length
    and is_walkable(card.route, street)
    and passed_along(opening, card.route) == card.aim
}

pub fn Deal.new(edit rng: Rng) -> Deal {
  opening = draw_opening(edit rng)
  street = draw_street(edit rng)
  var cards = List<Card>()
  while cards.size < card_count {
    card = draw_unlike(edit rng, opening, street, cards)
    if cards.all(other => other.aim != card.aim) { cards.push(card) }
  }

  Deal { opening, street, cards }
}

fn draw_opening(edit rng: Rng) -> Rumor {
  claim is_fit_to_open(result)

  cast = rng.sample([Villager.baker, :vicar, :miller, :smith], 2)
  Rumor {
    who: Person { villager: cast[0] },
    deed: Deed.all[rng.below(Deed.all.size)],
    whom: Person { villager: cast[1] },
    place: Place.all[rng.below(Place.all.size)],
    times: :exactly(rng.between(2, 5)),
  }
}

// Every part of the sentence gets at least two neighbors, so that their order matters.
fn draw_street(edit rng: Rng) -> List<Neighbor> {
  claim result.size == 9 and result.all_distinct(neighbor => neighbor)

  draw_neighbors(edit rng, :people, 3)
    + draw_neighbors(edit rng, :deed, 2)
    + draw_neighbors(edit rng, :place, 2)
    + draw_neighbors(edit rng, :times, 2)
}

fn draw_neighbors(edit rng: Rng, topic: Topic, count: Size) -> List<Neighbor> {
  require count <= 3
  claim result.size == count and result.all_distinct(neighbor => neighbor)
  claim every neighbor in result { neighbor.topic == topic }

  rng.sample(Neighbor.all.filter(neighbor => neighbor.topic == topic), count)
}

// Draws a card that has little in common with the opening and the others, so that players have
// something to do and something to fight over.
fn draw_unlike(edit rng: Rng, opening: Rumor, street: [Neighbor], others: [Card]) -> Card {
  proved require street.size == 9 and street.all_distinct(neighbor => neighbor)
  claim is_reachable(result, opening, street)

  var best = draw_card(edit rng, opening, street)
  for _ in 1..candidates_per_card {
    card = draw_card(edit rng, opening, street)
    if likeness(card, opening, others) < likeness(best, opening, others) { best = card }
  }

  best
}

fn likeness(card: Card, opening: Rumor, others: [Card]) -> Int {
  score.points(card.aim, opening).pow(2)
    + others.sum(other => score.points(card.aim, other.aim).pow(2))
}

fn draw_card(edit rng: Rng, opening: Rumor, street: [Neighbor]) -> Card {
  proved require street.size == 9 and street.all_distinct(neighbor => neighbor)
  claim is_reachable(result, opening, street)

  route = rng.sample(street, route_length)
  Card { aim: follow(opening, route), route }
}
