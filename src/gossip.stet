// The computer's players. A gossip is given the public round and scores and its own card, and
// nothing else.
import ./deal { CardIndex, route_length }
import ./lookahead { Position, lead }
import ./neighbors { Neighbor }
import ./round { Round }
import ./sure_door { Standings }
import ./suspicion { Theory }

// A sharp gossip plans to the last door, and works against the cards that it suspects its rivals
// hold, but never passes up a sure win. An easy one looks two doors ahead, and minds only its own
// card.
pub type Wits = easy | sharp

// The lead that a door gives the player whose turn it is, weighed over all the theories.
fn promise(round: Round, door: Neighbor, possible: [Theory]) -> F64 {
  next = Position.now(round).after(door)
  possible.sum(theory => {
    aims = theory.cards.map(card => round.deal.cards[card].aim)
    ending = next.best_play(round, aims, route_length)
    theory.weight * F64(lead(aims, round.seat_to_knock(), ending))
  })
}

pub fn choose_door(round: Round, standings: Standings, own_card: CardIndex, wits: Wits) -> Neighbor
    uses nothing {
  require not round.is_over()
  claim round.deal.street.has(result) and not round.route.has(result)

  best = match wits {
    :easy => {
      now = Position.now(round)
      aim = round.deal.cards[own_card].aim
      round.open_doors()
        .max_by(door => now.after(door).prospect(round, round.seat_to_knock(), aim, 1))
    }
    :sharp => {
      possible = suspicion.theories(round, round.seat_to_knock(), own_card)
      sure = sure_door.find_by_search(round, standings, own_card)
      doors = if sure.is_empty() { round.open_doors() } else { sure }
      doors.max_by(door => promise(round, door, possible))
    }
  }

  best else panic("there are more doors than knocks")
}
