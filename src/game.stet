// A whole game: the players, their secret cards and their scores, over several rounds.
import random { Rng }
import ./deal { Card, CardIndex, Deal, card_count }
import ./gossip { Wits }
import ./neighbors { Neighbor }
import ./round { Round }
import ./score
import ./sure_door { Standings, is_sure_by_rule }

pub type Mind = human | gossip(Wits)
pub data Player { name: Text, mind: Mind }

// The card that a player gave up, and how many knocks the round had had by then.
pub data Swap { old_card: CardIndex, knocks_before: Size }

// A seat's secrets in this round: the card that it holds now, and its swap, if it has made one.
data Hand { card: CardIndex, swap: Swap? = none }

spec fn Hand.dealt_card(self) -> CardIndex { @swap?.old_card else @card }

pub type Game {
  pub readonly players: List<Player>,
  pub readonly round_count: Int,
  pub readonly round_number: Int,
  pub readonly round: Round,
  pub readonly totals: List<Int>,
  hands: List<Hand>,
  rng: Rng,
}
  claim @players.size == @round.player_count
  claim @hands.size == @players.size and @totals.size == @players.size
  claim @hands.all_distinct(hand => hand.dealt_card())
  claim every seat, player in @players { player.mind is :human or @hands[seat].swap is none }
  claim every hand in @hands {
    if hand.swap is some(swap) {
      swap.old_card != hand.card and swap.knocks_before <= @round.route.size
    }
  }
  claim 1 <= @round_number <= @round_count
  claim @round.first_seat == (@round_number - 1) % @round.player_count

pub fn Game.new(take players: List<Player>, round_count: Int, seed: Int) -> Game {
  require 2 <= players.size <= 3, round_count >= 1
  claim result.totals.all(total => total == 0)
  claim result.players == old players and result.round_count == round_count
  claim result.round_number == 1 and result.round.route.is_empty()
  claim every hand in result.hands { hand.swap is none }

  var rng = random.new(seed)
  round = Round.new(Deal.new(edit rng), players.size, first_seat: 0)
  hands = draw_hands(edit rng, players.size)
  totals = List.filled(players.size, 0)
  Game { players, round_count, round_number: 1, round, totals, hands, rng }
}

fn draw_hands(edit rng: Rng, player_count: Size) -> List<Hand> {
  require player_count <= card_count
  claim result.size == player_count and result.all_distinct(hand => hand.card)
  claim every hand in result { hand.swap is none }

  deck: List<CardIndex> = List.filled_by(card_count, card => card)
  rng.sample(deck, player_count).map(card => Hand { card })
}

pub fn Game.human_count(self) -> Int { @players.count(player => player.mind is :human) }

// With several people at one screen, nothing that's left on it may give a card away.
pub fn Game.is_screen_shared(self) -> Bool {
  claim result == has_two_people(@players)

  @human_count() > 1
}

pub spec fn has_two_people(players: [Player]) -> Bool {
  any seat in 0..players.size {
    players[seat].mind is :human and any other in 0..seat { players[other].mind is :human }
  }
}

pub spec fn Game.is_human_turn(self) -> Bool { @players[@round.seat_to_knock()].mind is :human }

// These two are how other modules learn a seat's secrets. main.stet lists who may.
pub fn Game.hand_of(self, seat: Size) -> CardIndex { @hands[seat].card }

pub fn Game.swap_of(self, seat: Size) -> Swap? { @hands[seat].swap }

pub fn Game.card_of(self, seat: Size) -> read Card {
  claim result == @round.deal.cards[@hands[seat].card]

  @round.deal.cards[@hand_of(seat)]
}

// What the seat's card scores against the rumor as it stands.
pub fn Game.points_of(self, seat: Size) -> Int { score.points(@card_of(seat).aim, @round.rumor()) }

// Knocks for the player whose turn it is, whether that's a human or a gossip.
pub fn Game.knock(edit self, neighbor: Neighbor) {
  claim if fails { identical(self, old self) }
  claim succeeds == (not (old @round).is_over() and (old @round).open_doors().has(neighbor))
  claim if succeeds { @round.route == old @round.route + [neighbor] }
  claim @hands == old @hands and identical(@round.deal, old @round.deal)
  claim @players == old @players
    and @round_number == old @round_number
    and @round_count == old @round_count
  claim if succeeds {
    every seat, total in @totals {
      total - (old @totals)[seat]
        == if @round.is_over() { score.points(@card_of(seat).aim, @round.rumor()) } else { 0 }
    }
  }

  @round.knock(neighbor)
  if @round.is_over() {
    @totals = List.filled_by(@players.size, seat => @totals[seat] + @points_of(seat))
  }
}

// Whether the player whose turn it is may take another card.
pub fn Game.may_swap(self) -> Bool {
  claim result
    == (@is_human_turn()
      and @hands[@round.seat_to_knock()].swap is none
      and not @round.is_players_last_knock())

  seat = @round.seat_to_knock()
  @players[seat].mind is :human and not @round.is_players_last_knock() and @swap_of(seat) is none
}

// Gives that card to the player whose turn it is, even if a rival holds it too. Returns false if
// it's the one that they have, which doesn't use up their swap.
pub fn Game.swap(edit self, card: CardIndex) -> Bool {
  proved require @may_swap()
  claim result == (card != (old @hands)[@round.seat_to_knock()].card)
  claim @may_swap() == not result
  claim @hands
    == if result {
      seat = @round.seat_to_knock()
      swap = Swap { old_card: (old @hands)[seat].card, knocks_before: @round.route.size }
      (old @hands).with_item_at(seat, Hand { card, swap })
    } else {
      old @hands
    }

  // The round, the scores and what later rounds will deal all stay as they were.
  claim identical(self, Game { ..old self, hands: @hands })

  seat = @round.seat_to_knock()
  old_card = @hands[seat].card
  if card == old_card { return false }
  @hands[seat] = Hand { card, swap: Swap { old_card, knocks_before: @round.route.size } }
  true
}

// Where a gossip would knock, if it had the current turn.
pub fn Game.gossip_door(self, wits: Wits) -> Neighbor {
  claim if wits is :sharp and @has_sure_door() { @is_sure_by_rule(result) }

  standings = Standings { totals: @totals, is_last_round: @round_number == @round_count }
  gossip.choose_door(@round, standings, @hands[@round.seat_to_knock()].card, wits)
}

// The rule, for the player whose turn it is. It has its own Standings, to check those above.
spec fn Game.is_sure_by_rule(self, door: Neighbor) -> Bool {
  standings = Standings { totals: @totals, is_last_round: @round_number == @round_count }
  is_sure_by_rule(@round, standings, @hands[@round.seat_to_knock()].card, door)
}

spec fn Game.has_sure_door(self) -> Bool {
  any door in @round.deal.street { @is_sure_by_rule(door) }
}

// Two games that differ only in who holds which card, in who has swapped and when, and in what
// later rounds will deal.
pub spec fn look_alike(a: Game, b: Game) -> Bool {
  identical(a, Game { ..b, hands: a.hands, rng: a.rng })
}

// The seat was dealt the same card in both games, and has made the same swap or none.
pub spec fn same_secrets(a: Game, b: Game, seat: Size) -> Bool {
  a.hands.get(seat) == b.hands.get(seat)
}

// All that differs is the card of the player whose turn it is, and when they took it.
pub spec fn differs_by_own_card(a: Game, b: Game) -> Bool {
  identical(a, Game { ..b, hands: a.hands }) and every seat, hand in b.hands {
    if seat == b.round.seat_to_knock() {
      a.hands[seat].dealt_card() == hand.dealt_card()
    } else {
      same_secrets(a, b, seat)
    }
  }
}

pub proof fn rivals_never_bar_a_swap(a: Game, b: Game) {
  require look_alike(a, b), same_secrets(a, b, a.round.seat_to_knock())

  claim a.may_swap() == b.may_swap()
}

// Give the rivals other cards, or change what later rounds will deal, and a gossip does the same.
pub proof fn gossips_never_peek(a: Game, b: Game, wits: Wits) {
  require look_alike(a, b)
  require a.hands[a.round.seat_to_knock()].card == b.hands[b.round.seat_to_knock()].card

  claim a.gossip_door(wits) == b.gossip_door(wits)
}

// Unless it's sharp and has a sure door, a gossip goes by the round and its own card alone.
pub proof fn only_a_sure_door_changes_a_knock(a: Game, b: Game, wits: Wits) {
  require identical(a.round, b.round)
  require a.hands[a.round.seat_to_knock()].card == b.hands[b.round.seat_to_knock()].card
  require wits is :easy or not (a.has_sure_door() or b.has_sure_door())

  claim if a.gossip_door(wits) returns door {
    if b.gossip_door(wits) returns other { door == other }
  }
}

pub fn Game.is_over(self) -> Bool { @round.is_over() and @round_number == @round_count }

// The last knock is the strongest, so the first knock moves on by a seat each round.
pub fn Game.start_next_round(edit self) {
  require @round.is_over(), not @is_over()
  claim @totals == old @totals and @players == old @players and @round_count == old @round_count
  claim @round_number == old @round_number + 1 and @round.route.is_empty()
  claim every hand in @hands { hand.swap is none }

  first_seat = @round.seat_at(1)
  @round = Round.new(Deal.new(edit @rng), @round.player_count, first_seat)
  @hands = draw_hands(edit @rng, @players.size)
  @round_number += 1
}

// The seats with the highest total.
pub fn Game.leaders(self) -> List<Int> {
  claim every seat, total in @totals { result.has(seat) == (@totals.max() == total) }
  claim result.all_distinct(seat => seat) and every seat in result { 0 <= seat < @players.size }

  seats = List.filled_by(@totals.size, seat => seat)
  seats.filter(seat => @totals.all(total => total <= @totals[seat]))
}
