fn dealt(seed: Int) -> Deal {
  var rng = random.new(seed)
  Deal.new(edit rng)
}

// Adds every sentence that the rumor can end as, by trying every route.
fn add_endings(rumor: Rumor, doors: [Neighbor], knocks_left: Int, edit endings: Set<Rumor>) {
  if knocks_left == 0 {
    endings.add(rumor)
    return
  }

  for door in doors {
    add_endings(
      door.retell(rumor),
      doors.filter(other => other != door),
      knocks_left - 1,
      edit endings,
    )
  }
}

test "a search of every route finds each card, and nobody is their own victim" {
  deal = dealt(each(0..20))
  var endings = Set<Rumor>()
  add_endings(deal.opening, deal.street, 6, edit endings)
  expect deal.cards.all(card => endings.has(card.aim))
  expect endings.all(ending => ending.who.villager != ending.whom.villager)
}

test "a seed always deals, and always deals the same" (seed: Int) {
  expect dealt(seed) == dealt(seed)
}

test "every neighbor gets onto some street" {
  streets = List.filled_by(30, seed => dealt(seed).street)
  expect Neighbor.all.all(neighbor => streets.any(street => street.has(neighbor)))
}
