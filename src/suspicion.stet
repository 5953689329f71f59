// Guesses which card a rival holds from the doors that they chose, by Bayes' rule.
import ./deal { CardIndex, card_count, route_length }
import ./lookahead { Position }
import ./neighbors { Neighbor }
import ./round { Round }
import ./rumor { Rumor }

// A door that promises one more point is e to this power times as likely to be chosen.
const keenness = 3.0

// How often a knock is taken for a bluff or a slip, so that one odd door never rules a card out.
const bluff_chance = 0.1

// The chance that the rival in that seat holds each card, as the holder of `own_card` sees it from
// that rival's knocks alone.
pub fn card_chances(round: Round, rival: Size, own_card: CardIndex) -> List<F64> {
  weights = List.filled_by(card_count, card => {
    if card == own_card { 0.0 } else { chance_of_knocks(round, rival, round.deal.cards[card].aim) }
  })

  total = weights.sum()
  weights.map(weight => weight / total)
}

// The chance that a player with this aim would have made all the knocks that the seat did.
fn chance_of_knocks(round: Round, seat: Size, aim: Rumor) -> F64 {
  var position = Position.at_start(round), chance = 1.0
  for door in round.route {
    if round.seat_at(position.knocks) == seat {
      // Some players grab the nearest point, and some plan to the last door.
      hasty = chance_of_door(round, position, door, aim, depth: 0)
      careful = chance_of_door(round, position, door, aim, depth: route_length)
      chance *= (1.0 - bluff_chance) * (hasty + careful) / 2.0
        + bluff_chance / F64(position.open_doors.size)
    }

    position = position.after(door)
  }

  chance
}

// The chance that a player picks this door, if they look `depth` knocks beyond it.
fn chance_of_door(round: Round, position: Position, door: Neighbor, aim: Rumor, depth: Int) -> F64 {
  seat = round.seat_at(position.knocks)
  var chosen = 0.0, total = 0.0
  for option in position.open_doors {
    appeal = (keenness * position.after(option).prospect(round, seat, aim, depth)).exp()
    total += appeal
    if option == door { chosen = appeal }
  }

  chosen / total
}

// One way that the cards might have been dealt, with a card for each seat.
pub data Theory { cards: List<Int>, weight: F64 }

// Every way that the rivals could hold different cards, weighed by how well it explains their
// knocks.
pub fn theories(round: Round, own_seat: Size, own_card: CardIndex) -> List<Theory> {
  var found: List<Theory> = [Theory { cards: [], weight: 1.0 }]
  for seat in 0..round.player_count {
    chances = if seat == own_seat {
      List.filled_by(card_count, card => if card == own_card { 1.0 } else { 0.0 })
    } else {
      card_chances(round, seat, own_card)
    }

    var longer = List<Theory>()
    for theory in found {
      for card, chance in chances {
        if chance > 0.0 and not theory.cards.has(card) {
          longer.push(Theory { cards: theory.cards + [card], weight: theory.weight * chance })
        }
      }
    }

    found = longer
  }

  found
}

pub data Guess { card: CardIndex, chance: F64 }

// A guess for each seat. They all come from the likeliest theory, so no two name the same card.
pub fn best_guesses(round: Round, own_seat: Size, own_card: CardIndex) -> List<Guess> {
  possible = theories(round, own_seat, own_card)
  likeliest = possible.max_by(theory => theory.weight) else panic("there are more cards than seats")
  total = possible.sum(theory => theory.weight)
  List.filled_by(round.player_count, seat => {
    card = likeliest.cards[seat]
    agreeing = possible.filter(theory => theory.cards[seat] == card)
    Guess { card, chance: agreeing.sum(theory => theory.weight) / total }
  })
}
