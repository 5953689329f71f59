// The rumors, rounds, games and players that several modules' tests start from.
import random { Rng }
import ./deal { Deal }
import ./game { Game, Mind, Player }
import ./neighbors { Neighbor }
import ./round { PlayerCount, Round }
import ./rumor { Person, Rumor }
import ./score

pub const baker_hugged_vicar = Rumor {
  who: Person { villager: :baker },
  deed: :hugged,
  whom: Person { villager: :vicar },
  place: :mill,
  times: :exactly(2),
}

// A round after that many knocks at random.
pub fn round_in_play(
  seed: Int,
  player_count: PlayerCount = 2,
  first_seat: Size = 0,
  knocks: Int = 0,
) -> Round {
  var rng = random.new(seed)
  var round = draw_round(edit rng, player_count, first_seat)
  for door in rng.sample(round.deal.street, knocks) { round.knock(door) }
  round
}

// A round with no knocks, for a test that has more to draw.
pub fn draw_round(edit rng: Rng, player_count: PlayerCount, first_seat: Size) -> Round {
  Round.new(Deal.new(edit rng), player_count, first_seat)
}

// Few enough to leave one of the usual three rounds to play.
pub type RoundsPlayed = Int where 0 <= it <= 2

// A game after some whole rounds and then that many knocks, all at random. The players are called
// P0, P1 and P2, and P0 is a person.
pub fn game_in_play(
  seed: Int,
  player_count: PlayerCount = 2,
  rounds_played: Int = 0,
  knocks: Int = 0,
  round_count: Int = 3,
  rivals: Mind = :human,
) -> Game {
  players = List.filled_by(player_count, seat => {
    Player { name: "P{seat}", mind: if seat == 0 { :human } else { rivals } }
  })

  var game = Game.new(players, round_count, seed), rng = random.new(seed)
  for _ in 0..rounds_played {
    for door in rng.sample(game.round.deal.street, 6) { game.knock(door) }
    game.start_next_round()
  }

  for door in rng.sample(game.round.deal.street, knocks) { game.knock(door) }
  game
}

// The door of a player who always grabs the most points at once.
pub fn grabbed_door(round: Round, aim: Rumor) -> Neighbor {
  round.open_doors().max_by(door => score.points(aim, door.retell(round.rumor())))
    else panic("there are more doors than knocks")
}
