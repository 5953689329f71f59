fn dealt(seed: Int) -> Deal {
  var rng = random.new(seed)
  Deal.new(edit rng)
}

// Adds every sentence that the rumor can end as, by trying every route.
fn add_endings(rumor: Rumor, doors: [Neighbor], knocks_left: Int, edit endings: Set<Rumor>) {
  if knocks_left == 0 {
    endings.add(rumor)
    return
  }

  for door in doors {
    add_endings(
      door.retell(rumor),
      doors.filter(other => other != door),
      knocks_left - 1,
      edit endings,
    )
  }
}

test "a search of every route finds each card, and nobody is their own victim" {
  deal = dealt(each(0..20))
  var endings = Set<Rumor>()
  add_endings(deal.opening, deal.street, 6, edit endings)
  expect deal.cards.all(card => endings.has(card.aim))
  expect endings.all(ending => ending.who.villager != ending.whom.villager)
}

test "a seed always deals, and always deals the same" (seed: Int) {
  expect dealt(seed) == dealt(seed)
}

test "every neighbor gets onto some street" {
  streets = List.filled_by(30, seed => dealt(seed).street)
  expect Neighbor.all.all(neighbor => streets.any(street => street.has(neighbor)))
}

// Dealing draws until it has six different endings, so a street with fewer would hang the game.
// A route can take in any or all of the three neighbors who change the people, and fill up with the
// other six, so it's enough that those three can make six different sentences.
test "every street has enough endings for six different cards" (seed: Int) {
  var rng = random.new(seed)
  opening = draw_opening(edit rng)
  meddlers = Neighbor.all.filter(neighbor => neighbor.topic == :people)
  for first, a in meddlers {
    for second, b in meddlers[..first] {
      for c in meddlers[..second] {
        var endings = Set<Rumor>()
        for knocks in 0..=3 { add_endings(opening, [a, b, c], knocks, edit endings) }
        expect endings.size >= card_count
      }
    }
  }
}
