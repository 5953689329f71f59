// A door is sure if it's certain to win the game for whoever knocks at it. The `_by_rule` functions
// say just what that means, for proofs, and never run. The `_by_search` ones are the code, which is
// proved to agree with them. Keep the two apart, so that a slip in one shows.
import ./deal { CardIndex, card_count, route_length }
import ./neighbors { Neighbor }
import ./round { Round }
import ./score

// How the game stands. `totals` has each seat's points from the earlier rounds.
pub data Standings { totals: List<Int>, is_last_round: Bool }

// It's the game's last knock, the door is open, and it wins at every deal.
pub spec fn is_sure_by_rule(
  round: Round,
  standings: Standings,
  own_card: CardIndex,
  door: Neighbor,
) -> Bool {
  standings.is_last_round
    and round.route.size == 5
    and round.deal.street.has(door)
    and not round.route.has(door)
    and wins_by_rule(round, standings.totals, own_card, door)
}

// If the game ends at that door, the player whose turn it is has the highest total alone, however
// the other cards were dealt.
spec fn wins_by_rule(round: Round, totals: [Int], own_card: CardIndex, door: Neighbor) -> Bool {
  me = round.seat_to_knock()
  totals.size == round.player_count and every hands: List<CardIndex> {
    if might_be_dealt(hands, round, own_card) {
      every rival, card in hands {
        rival == me
          or totals[rival] + points_at(round, card, door)
            < totals[me] + points_at(round, own_card, door)
      }
    }
  }
}

// Each seat has a different card, and the player whose turn it is has their own.
spec fn might_be_dealt(hands: [CardIndex], round: Round, own_card: CardIndex) -> Bool {
  hands.size == round.player_count
    and hands.all_distinct(card => card)
    and hands[round.seat_to_knock()] == own_card
}

spec fn points_at(round: Round, card: CardIndex, door: Neighbor) -> Int {
  score.points(round.deal.cards[card].aim, door.retell(round.rumor()))
}

// The sure doors, in the order of the street.
pub fn find_by_search(round: Round, standings: Standings, own_card: CardIndex) -> List<Neighbor> {
  claim every door: Neighbor {
    result.has(door) == is_sure_by_rule(round, standings, own_card, door)
  }

  if not standings.is_last_round or round.route.size != route_length - 1 { return [] }
  round.open_doors().filter(door => wins_by_search(round, standings.totals, own_card, door))
}

// Trying each rival with each card comes to the same as trying every deal.
fn wins_by_search(round: Round, totals: [Int], own_card: CardIndex, door: Neighbor) -> Bool {
  require totals.size == round.player_count
  claim result == wins_by_rule(round, totals, own_card, door)

  seat = round.seat_to_knock()
  ending = door.retell(round.rumor())
  own_total = totals[seat] + score.points(round.deal.cards[own_card].aim, ending)
  for rival, total in totals {
    for card in 0..card_count {
      if rival == seat or card == own_card { continue }
      proof any_rival_might_hold(round, own_card, rival, card)
      if total + score.points(round.deal.cards[card].aim, ending) >= own_total { return false }
    }
  }

  true
}

proof fn any_rival_might_hold(round: Round, own_card: CardIndex, rival: Size, card: CardIndex) {
  require rival < round.player_count, rival != round.seat_to_knock(), card != own_card

  claim any hands: List<CardIndex> {
    might_be_dealt(hands, round, own_card) and hands[rival] == card
  }

  // A third player gets whichever of the first three cards is free.
  taken = [own_card, card]
  spare: CardIndex = if not taken.has(0) { 0 } else if not taken.has(1) { 1 } else { 2 }
  example: List<CardIndex> = List.filled_by(round.player_count, seat => {
    if seat == round.seat_to_knock() { own_card } else if seat == rival { card } else { spare }
  })

  prove might_be_dealt(example, round, own_card) and example[rival] == card
}
