// Looks ahead by composing the habits of the neighbors who haven't heard the rumor yet.
import ./deal { route_length }
import ./neighbors { Neighbor }
import ./round { Round }
import ./rumor { Rumor }
import ./score

// A point that a round has reached or could reach, after that many knocks.
pub data Position { rumor: Rumor, open_doors: List<Neighbor>, knocks: Size }

pub fn Position.at_start(round: Round) -> Position {
  Position { rumor: round.deal.opening, open_doors: round.deal.street, knocks: 0 }
}

pub fn Position.now(round: Round) -> Position {
  Position { rumor: round.rumor(), open_doors: round.open_doors(), knocks: round.route.size }
}

pub fn Position.after(self, door: Neighbor) -> Position {
  Position {
    rumor: door.retell(@rumor),
    open_doors: @open_doors.filter(other => other != door),
    knocks: @knocks + 1,
  }
}

fn Position.is_horizon(self, depth: Int) -> Bool { depth <= 0 or @knocks == route_length }

// How far a sentence puts a seat ahead of its rivals, added up. `aims` has each seat's card.
pub fn lead(aims: [Rumor], seat: Size, rumor: Rumor) -> Int {
  own = score.points(aims[seat], rumor)
  aims.sum(aim => own - score.points(aim, rumor))
}

// The sentence after `depth` more knocks, or at the last door, if each player knocks for their own
// greatest lead.
pub fn Position.best_play(self, round: Round, aims: [Rumor], depth: Int) -> Rumor {
  if @is_horizon(depth) { return @rumor }
  seat = round.seat_at(@knocks)
  endings = @open_doors.map(door => @after(door).best_play(round, aims, depth - 1))
  endings.max_by(ending => lead(aims, seat, ending)) else panic("there are more doors than knocks")
}

// The points that a seat can hope for after `depth` more knocks, if it plays for `aim` and has no
// idea where the others will knock.
pub fn Position.prospect(self, round: Round, seat: Size, aim: Rumor, depth: Int) -> F64 {
  if @is_horizon(depth) { return F64(score.points(aim, @rumor)) }
  var best = 0.0, total = 0.0
  for door in @open_doors {
    prospect = @after(door).prospect(round, seat, aim, depth - 1)
    best = max(best, prospect)
    total += prospect
  }

  if round.seat_at(@knocks) == seat { best } else { total / F64(@open_doors.size) }
}
