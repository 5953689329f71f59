// One rumor's way down the street. A Round holds only what every player can see, so it doesn't know
// who has which card.
import ./deal { Deal, is_walkable, route_length }
import ./neighbors { Neighbor, follow, nobody_is_their_own_victim, passed_along }
import ./rumor { Rumor }

pub type PlayerCount = Int where 2 <= it <= 3
pub type Refusal = round_is_over | not_on_street | already_heard

// A seat is a player's position at the table, from 0.
pub type Round {
  pub readonly deal: Deal,
  pub readonly player_count: PlayerCount,
  pub readonly first_seat: Size,
  pub readonly route: List<Neighbor>,
} where first_seat < player_count
  claim @route.size <= route_length and is_walkable(@route, @deal.street)

pub fn Round.new(take deal: Deal, player_count: PlayerCount, first_seat: Size) -> Round {
  require first_seat < player_count
  claim result.route.is_empty() and result.first_seat == first_seat

  Round { deal, player_count, first_seat, route: [] }
}

pub fn Round.rumor(self) -> Rumor {
  claim result == passed_along(@deal.opening, @route)
  claim result.who.villager != result.whom.villager

  proof nobody_is_their_own_victim(@deal.opening, @route)
  follow(@deal.opening, @route)
}

pub fn Round.is_over(self) -> Bool {
  claim result == (@route.size >= 6)

  @route.size == route_length
}

// Who makes a knock. The round's first knock is number 0.
pub fn Round.seat_at(self, knock: Size) -> Size { (@first_seat + knock) % @player_count }

pub fn Round.seat_to_knock(self) -> Size {
  claim result == (@first_seat + @route.size) % @player_count

  @seat_at(@route.size)
}

// Whether the player who is to knock has no later turn in this round.
pub fn Round.is_players_last_knock(self) -> Bool {
  claim result
    == every knock in 0..6 { knock <= @route.size or @seat_at(knock) != @seat_to_knock() }

  @route.size + @player_count >= route_length
}

pub proof fn knocks_are_shared_evenly(round: Round, seat: Size) {
  require seat < round.player_count

  claim range_list(0, route_length).count(knock => round.seat_at(knock) == seat)
      * round.player_count
    == route_length
}

// The neighbors who haven't heard the rumor, in the order of the street.
pub fn Round.open_doors(self) -> List<Neighbor> {
  claim every door: Neighbor {
    result.has(door) == (@deal.street.has(door) and not @route.has(door))
  }

  @deal.street.filter(neighbor => not @route.has(neighbor))
}

pub fn Round.knock(edit self, neighbor: Neighbor) {
  claim succeeds
    == (old @route.size < 6 and @deal.street.has(neighbor) and not (old @route).has(neighbor))
  claim if fails { identical(self, old self) }
  claim if succeeds { @route == old @route + [neighbor] }
  claim if succeeds { @rumor() == neighbor.retell((old self).rumor()) }
  claim identical(@deal, old @deal)
  claim @player_count == old @player_count and @first_seat == old @first_seat
  claim if succeeds {
    @seat_to_knock() == ((old self).seat_to_knock() + 1) % @player_count
  }

  if @is_over() { fail Refusal.round_is_over }
  if not @deal.street.has(neighbor) { fail Refusal.not_on_street }
  if @route.has(neighbor) { fail Refusal.already_heard }
  @route.push(neighbor)
}
