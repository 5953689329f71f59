// The computer's players. A gossip is given the public round and scores and its own card, and
// nothing else.
import ./deal { CardIndex, card_count, route_length }
import ./lookahead { Position, lead }
import ./neighbors { Neighbor }
import ./round { Round }
import ./score
import ./suspicion { Theory }

// A sharp gossip plans to the last door, and works against the cards that it suspects its rivals
// hold, but never passes up a sure win. A dozy one looks two doors ahead, and minds only its own
// card.
pub type Wits = dozy | sharp

// How the game stands. `totals` has each seat's points from the earlier rounds.
pub data Standings { totals: List<Int>, is_last_round: Bool }

// The lead that a door gives the player whose turn it is, weighed over all the theories.
fn promise(round: Round, door: Neighbor, possible: [Theory]) -> F64 {
  next = Position.now(round).after(door)
  possible.sum(theory => {
    aims = theory.cards.map(card => round.deal.cards[card].aim)
    ending = next.best_play(round, aims, route_length)
    theory.weight * F64(lead(aims, round.seat_to_knock(), ending))
  })
}

// If the game ends at that door, the player whose turn it is has the highest total alone, however
// the other cards were dealt.
pub spec fn wins_at_every_deal(
  round: Round,
  totals: [Int],
  own_card: CardIndex,
  door: Neighbor,
) -> Bool {
  me = round.seat_to_knock()
  every hands: List<CardIndex> {
    if might_be_dealt(hands, round, own_card) {
      every rival, card in hands {
        rival == me
          or final_total(round, totals, rival, card, door)
            < final_total(round, totals, me, own_card, door)
      }
    }
  }
}

// Each seat has a different card, and the player whose turn it is has their own.
spec fn might_be_dealt(hands: [CardIndex], round: Round, own_card: CardIndex) -> Bool {
  hands.size == round.player_count
    and hands.all_distinct(card => card)
    and hands[round.seat_to_knock()] == own_card
}

spec fn final_total(
  round: Round,
  totals: [Int],
  seat: Int,
  card: CardIndex,
  door: Neighbor,
) -> Int {
  (totals.get(seat) else 0) + score.points(round.deal.cards[card].aim, door.retell(round.rumor()))
}

// Trying each rival with each card comes to the same as trying every deal.
fn is_sure_win(round: Round, totals: [Int], own_card: CardIndex, door: Neighbor) -> Bool {
  require totals.size == round.player_count
  claim result == wins_at_every_deal(round, totals, own_card, door)

  seat = round.seat_to_knock()
  ending = door.retell(round.rumor())
  own_total = totals[seat] + score.points(round.deal.cards[own_card].aim, ending)
  for rival, total in totals {
    for card in 0..card_count {
      if rival == seat or card == own_card { continue }
      proof any_rival_might_hold(round, own_card, rival, card)
      if total + score.points(round.deal.cards[card].aim, ending) >= own_total { return false }
    }
  }

  true
}

proof fn any_rival_might_hold(round: Round, own_card: CardIndex, rival: Size, card: CardIndex) {
  require rival < round.player_count, rival != round.seat_to_knock(), card != own_card

  claim any hands: List<CardIndex> {
    might_be_dealt(hands, round, own_card) and hands[rival] == card
  }

  // A third player gets whichever of the first three cards is free.
  taken = [own_card, card]
  spare: CardIndex = if not taken.has(0) { 0 } else if not taken.has(1) { 1 } else { 2 }
  example: List<CardIndex> = List.filled_by(round.player_count, seat => {
    if seat == round.seat_to_knock() { own_card } else if seat == rival { card } else { spare }
  })

  prove might_be_dealt(example, round, own_card) and example[rival] == card
}

// The open doors that are sure to win the game. Only its last knock can have any.
fn sure_doors(round: Round, standings: Standings, own_card: CardIndex) -> List<Neighbor> {
  claim every door: Neighbor {
    result.has(door)
      == (standings.is_last_round
        and round.route.size == 5
        and round.open_doors().has(door)
        and wins_at_every_deal(round, standings.totals, own_card, door))
  }

  if not standings.is_last_round or round.route.size != route_length - 1 { return [] }
  round.open_doors().filter(door => is_sure_win(round, standings.totals, own_card, door))
}

pub fn choose_door(round: Round, standings: Standings, own_card: CardIndex, wits: Wits) -> Neighbor
    uses nothing {
  require not round.is_over()
  claim round.deal.street.has(result) and not round.route.has(result)

  best = match wits {
    :dozy => {
      now = Position.now(round)
      aim = round.deal.cards[own_card].aim
      round.open_doors()
        .max_by(door => now.after(door).prospect(round, round.seat_to_knock(), aim, 1))
    }
    :sharp => {
      possible = suspicion.theories(round, round.seat_to_knock(), own_card)
      sure = sure_doors(round, standings, own_card)
      doors = if sure.is_empty() { round.open_doors() } else { sure }
      doors.max_by(door => promise(round, door, possible))
    }
  }

  best else panic("there are more doors than knocks")
}
