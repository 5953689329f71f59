// A whole game: the players, their secret cards and their scores, over several rounds.
import random { Rng }
import ./deal { Card, CardIndex, Deal, card_count }
import ./gossip { Standings, Wits }
import ./neighbors { Neighbor }
import ./round { Round }
import ./score

pub type Mind = human | gossip(Wits)
pub data Player { name: Text, mind: Mind }

pub type Game {
  pub readonly players: List<Player>,
  pub readonly round_count: Int,
  pub readonly round_number: Int,
  pub readonly round: Round,
  pub readonly totals: List<Int>,
  dealt: List<CardIndex>,     // the card that each seat began the round with
  hands: List<CardIndex>,     // each seat's secret card, which differs from that after a swap
  swap_moments: List<Size?>,  // for each seat that has swapped, how many knocks came before that
  rng: Rng,
}
  claim @players.size == @round.player_count
  claim @hands.size == @players.size and @totals.size == @players.size
  claim @dealt.size == @players.size and @dealt.all_distinct(card => card)
  claim every seat, player in @players { player.mind is :human or @hands[seat] == @dealt[seat] }
  claim @swap_moments.size == @players.size
  claim every seat, moment in @swap_moments { (moment is none) == (@hands[seat] == @dealt[seat]) }
  claim every moment in @swap_moments {
    if moment is some(knocks) { knocks <= @round.route.size }
  }
  claim 1 <= @round_number <= @round_count
  claim @round.first_seat == (@round_number - 1) % @round.player_count

pub fn Game.new(take players: List<Player>, round_count: Int, seed: Int) -> Game {
  require 2 <= players.size <= 3, round_count >= 1
  claim result.totals.all(total => total == 0)
  claim result.players == old players and result.round_count == round_count
  claim result.round_number == 1 and result.round.route.is_empty()
  claim result.hands == result.dealt

  var rng = random.new(seed)
  round = Round.new(Deal.new(edit rng), players.size, first_seat: 0)
  hands = draw_hands(edit rng, players.size)
  totals = List.filled(players.size, 0)
  swap_moments: List<Size?> = List.filled(players.size, none)
  Game {
    players,
    round_count,
    round_number: 1,
    round,
    dealt: hands,
    hands,
    swap_moments,
    totals,
    rng,
  }
}

fn draw_hands(edit rng: Rng, player_count: Size) -> List<CardIndex> {
  require player_count <= card_count
  claim result.size == player_count and result.all_distinct(card => card)

  deck: List<CardIndex> = List.filled_by(card_count, card => card)
  rng.sample(deck, player_count)
}

pub fn Game.human_count(self) -> Int { @players.count(player => player.mind is :human) }

// With several people at one screen, nothing that's left on it may give a card away.
pub fn Game.is_screen_shared(self) -> Bool {
  claim result == has_two_people(@players)

  @human_count() > 1
}

pub spec fn has_two_people(players: [Player]) -> Bool {
  any seat in 0..players.size {
    players[seat].mind is :human and any other in 0..seat { players[other].mind is :human }
  }
}

pub spec fn Game.is_human_turn(self) -> Bool { @players[@round.seat_to_knock()].mind is :human }

// These three are how other modules learn a seat's secrets. main.stet lists who may.
pub fn Game.hand_of(self, seat: Size) -> CardIndex { @hands[seat] }

pub fn Game.swapped_from(self, seat: Size) -> CardIndex? {
  if @hands[seat] == @dealt[seat] { none } else { @dealt[seat] }
}

pub fn Game.knocks_before_swap(self, seat: Size) -> Size? { @swap_moments[seat] }

pub fn Game.card_of(self, seat: Size) -> read Card {
  claim result == @round.deal.cards[@hands[seat]]

  @round.deal.cards[@hand_of(seat)]
}

// What the seat's card scores against the rumor as it stands.
pub fn Game.points_of(self, seat: Size) -> Int { score.points(@card_of(seat).aim, @round.rumor()) }

// Knocks for the player whose turn it is, whether that's a human or a gossip.
pub fn Game.knock(edit self, neighbor: Neighbor) {
  claim if fails { identical(self, old self) }
  claim succeeds == (not (old @round).is_over() and (old @round).open_doors().has(neighbor))
  claim if succeeds { @round.route == old @round.route + [neighbor] }
  claim @hands == old @hands and @dealt == old @dealt and identical(@round.deal, old @round.deal)
  claim @swap_moments == old @swap_moments
  claim @players == old @players
    and @round_number == old @round_number
    and @round_count == old @round_count
  claim if succeeds {
    every seat, total in @totals {
      total - (old @totals)[seat]
        == if @round.is_over() { score.points(@card_of(seat).aim, @round.rumor()) } else { 0 }
    }
  }

  @round.knock(neighbor)
  if @round.is_over() {
    @totals = List.filled_by(@players.size, seat => @totals[seat] + @points_of(seat))
  }
}

// Whether the player whose turn it is may take another card.
pub fn Game.may_swap(self) -> Bool {
  claim result
    == (@is_human_turn()
      and @hands[@round.seat_to_knock()] == @dealt[@round.seat_to_knock()]
      and not @round.is_players_last_knock())

  seat = @round.seat_to_knock()
  @players[seat].mind is :human
    and not @round.is_players_last_knock()
    and @swapped_from(seat) is none
}

// Gives that card to the player whose turn it is, even if a rival holds it too. Returns false if
// it's the one that they have, which doesn't use up their swap.
pub fn Game.swap(edit self, card: CardIndex) -> Bool {
  proved require @may_swap()
  claim @hands == (old @hands).with_item_at(@round.seat_to_knock(), card)
  claim result == (card != (old @hands)[@round.seat_to_knock()])
  claim @may_swap() == not result
  claim @swap_moments
    == if result {
      (old @swap_moments).with_item_at(@round.seat_to_knock(), @round.route.size)
    } else {
      old @swap_moments
    }

  // The round, the scores and what later rounds will deal all stay as they were.
  claim identical(self, Game { ..old self, hands: @hands, swap_moments: @swap_moments })

  seat = @round.seat_to_knock()
  if card == @hands[seat] { return false }
  @hands[seat] = card
  @swap_moments[seat] = @round.route.size
  true
}

// Where a gossip would knock, if it had the current turn.
pub fn Game.gossip_door(self, wits: Wits) -> Neighbor {
  claim if wits is :sharp and @has_sure_door() { @is_sure_door(result) }

  standings = Standings { totals: @totals, is_last_round: @round_number == @round_count }
  gossip.choose_door(@round, standings, @hands[@round.seat_to_knock()], wits)
}

spec fn Game.has_sure_door(self) -> Bool {
  any door in @round.deal.street { @is_sure_door(door) }
}

// It's the game's last knock, and this open door wins the game for whoever makes it, however the
// other cards were dealt.
spec fn Game.is_sure_door(self, door: Neighbor) -> Bool {
  @round_number == @round_count
    and @round.route.size == 5
    and @round.deal.street.has(door)
    and not @round.route.has(door)
    and gossip.wins_at_every_deal(@round, @totals, @hands[@round.seat_to_knock()], door)
}

// Two games that differ only in who holds which card, in who has swapped and when, and in what
// later rounds will deal.
pub spec fn look_alike(a: Game, b: Game) -> Bool {
  identical(a, Game {
    ..b,
    dealt: a.dealt,
    hands: a.hands,
    swap_moments: a.swap_moments,
    rng: a.rng,
  })
}

// The seat was dealt the same card in both games, and has made the same swap or none.
pub spec fn same_secrets(a: Game, b: Game, seat: Size) -> Bool {
  a.dealt.get(seat) == b.dealt.get(seat)
    and a.hands.get(seat) == b.hands.get(seat)
    and a.swap_moments.get(seat) == b.swap_moments.get(seat)
}

// All that differs is the card of the player whose turn it is, and when they took it.
pub spec fn differs_by_own_card(a: Game, b: Game) -> Bool {
  identical(a, Game { ..b, hands: a.hands, swap_moments: a.swap_moments })
    and every seat in 0..b.players.size {
      seat == b.round.seat_to_knock() or same_secrets(a, b, seat)
    }
}

pub proof fn rivals_never_bar_a_swap(a: Game, b: Game) {
  require look_alike(a, b), same_secrets(a, b, a.round.seat_to_knock())

  claim a.may_swap() == b.may_swap()
}

// Give the rivals other cards, or change what later rounds will deal, and a gossip does the same.
pub proof fn gossips_never_peek(a: Game, b: Game, wits: Wits) {
  require look_alike(a, b)
  require a.hands[a.round.seat_to_knock()] == b.hands[b.round.seat_to_knock()]

  claim a.gossip_door(wits) == b.gossip_door(wits)
}

// Unless it's sharp and has a sure door, a gossip goes by the round and its own card alone.
pub proof fn only_a_sure_door_changes_a_knock(a: Game, b: Game, wits: Wits) {
  require identical(a.round, b.round)
  require a.hands[a.round.seat_to_knock()] == b.hands[b.round.seat_to_knock()]
  require wits is :dozy or not (a.has_sure_door() or b.has_sure_door())

  claim if a.gossip_door(wits) returns door {
    if b.gossip_door(wits) returns other { door == other }
  }
}

pub fn Game.is_over(self) -> Bool { @round.is_over() and @round_number == @round_count }

// The last knock is the strongest, so the first knock moves on by a seat each round.
pub fn Game.start_next_round(edit self) {
  require @round.is_over(), not @is_over()
  claim @totals == old @totals and @players == old @players and @round_count == old @round_count
  claim @round_number == old @round_number + 1 and @round.route.is_empty()
  claim @hands == @dealt

  first_seat = @round.seat_at(1)
  @round = Round.new(Deal.new(edit @rng), @round.player_count, first_seat)
  @dealt = draw_hands(edit @rng, @players.size)
  @hands = @dealt
  @swap_moments = List.filled(@players.size, none)
  @round_number += 1
}

// The seats with the highest total.
pub fn Game.leaders(self) -> List<Int> {
  claim every seat, total in @totals { result.has(seat) == (@totals.max() == total) }
  claim result.all_distinct(seat => seat) and every seat in result { 0 <= seat < @players.size }

  seats = List.filled_by(@totals.size, seat => seat)
  seats.filter(seat => @totals.all(total => total <= @totals[seat]))
}
