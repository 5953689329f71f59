// The computer's players. A gossip is given the public round and its own card, and nothing else.
import ./deal { CardIndex, card_count, route_length }
import ./lookahead { Position, lead }
import ./neighbors { Neighbor }
import ./round { Round }
import ./suspicion

// A sharp gossip plans to the last door, and works against the cards that it suspects its rivals
// hold. A dozy one looks two doors ahead, and minds only its own card.
pub type Wits = dozy | sharp

// One way that the cards might have been dealt, with a card for each seat.
type Theory { cards: List<Int>, weight: F64 }

// Every way that the rivals could hold different cards, weighed by how well it explains their
// knocks.
fn theories(round: Round, own_card: CardIndex) -> List<Theory> {
  var found: List<Theory> = [Theory { cards: [], weight: 1.0 }]
  for seat in 0..round.player_count {
    chances = if seat == round.seat_to_knock() {
      List.filled_by(card_count, card => if card == own_card { 1.0 } else { 0.0 })
    } else {
      suspicion.card_chances(round, seat, own_card)
    }

    var longer = List<Theory>()
    for theory in found {
      for card, chance in chances {
        if chance > 0.0 and not theory.cards.has(card) {
          longer.push(Theory { cards: theory.cards + [card], weight: theory.weight * chance })
        }
      }
    }

    found = longer
  }

  found
}

// The lead that a door gives the player whose turn it is, weighed over all the theories.
fn promise(round: Round, door: Neighbor, possible: [Theory]) -> F64 {
  next = Position.now(round).after(door)
  possible.sum(theory => {
    aims = theory.cards.map(card => round.deal.cards[card].aim)
    ending = next.best_play(round, aims, route_length)
    theory.weight * F64(lead(aims, round.seat_to_knock(), ending))
  })
}

pub fn choose_door(round: Round, own_card: CardIndex, wits: Wits) -> Neighbor uses nothing {
  require not round.is_over()
  claim round.deal.street.has(result) and not round.route.has(result)

  best = match wits {
    :dozy => {
      now = Position.now(round)
      aim = round.deal.cards[own_card].aim
      round.open_doors()
        .max_by(door => now.after(door).prospect(round, round.seat_to_knock(), aim, 1))
    }
    :sharp => {
      possible = theories(round, own_card)
      round.open_doors().max_by(door => promise(round, door, possible))
    }
  }

  best else panic("there are more doors than knocks")
}
