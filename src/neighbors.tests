import ./rumor { Kin, Villager }

const opening = Rumor {
  who: Person { villager: :baker },
  deed: :greeted,
  whom: Person { villager: :vicar },
  place: :mill,
  times: :exactly(5),
}

fn told(route: [Neighbor]) -> Text { follow(opening, route).sentence() }

test "each neighbor does what their habit says" {
  expect told([]) == "The baker greeted the vicar at the mill five times."
  expect told([:sid]) == "The vicar greeted the baker at the mill five times."
  expect told([:cuthbert]) == "The baker's cousin greeted the vicar at the mill five times."
  expect told([:mabel]) == "The mayor greeted the vicar at the mill five times."
  expect told([:greta]) == "The baker greeted the vicar's granny at the mill five times."
  expect told([:gus]) == "The baker greeted the goat at the mill five times."
  expect told([:rosie]) == "The baker hugged the vicar at the mill five times."
  expect told([:colin]) == "The baker snubbed the vicar at the mill five times."
  expect told([:opal]) == "The baker snubbed the vicar at the mill five times."
  expect told([:nell]) == "The baker greeted the vicar at the forge five times."
  expect told([:homer]) == "The baker greeted the vicar in the bakery five times."
  expect told([:vera]) == "The baker greeted the vicar in the church five times."
  expect told([:dot]) == "The baker greeted the vicar at the mill ten times."
  expect told([:thea]) == "The baker greeted the vicar at the mill eight times."
  expect told([:hal]) == "The baker greeted the vicar at the mill three times."
}

test "the order of the doors matters" {
  expect told([:gus, :sid, :cuthbert, :homer])
    == "The goat's cousin greeted the baker in the barn five times."
  expect told([:homer, :cuthbert, :sid, :gus])
    == "The vicar greeted the goat in the bakery five times."
  expect told([:cuthbert, :mabel]) == told([:mabel])
}

fn deeds_after(neighbor: Neighbor) -> List<Deed> {
  Deed.all.map(deed => neighbor.retell(Rumor { ..opening, deed }).deed)
}

test "deeds stop at either end, and have opposites" {
  expect deeds_after(:rosie) == [:chased, :snubbed, :greeted, :hugged, :kissed, :kissed]
  expect deeds_after(:colin) == [:bit, :bit, :chased, :snubbed, :greeted, :hugged]
  expect deeds_after(:opal) == [:kissed, :hugged, :greeted, :snubbed, :chased, :bit]
}

test "the places go round the green" {
  expect Place.all.map(place => Neighbor.nell.retell(Rumor { ..opening, place }).place)
    == [:church, :mill, :forge, :manor, :barn, :bakery]
}

test "a number never falls below once, and stays countless after passing a dozen" {
  expect follow(opening, [:hal, :hal, :hal, :hal]).times == :exactly(1)
  expect follow(opening, [:hal, :dot, :dot]).times == :exactly(12)
  expect follow(opening, [:dot, :thea]).times == :countless
  expect follow(opening, [:dot, :thea, :hal]).times == :countless
}

test "relatives share a home" {
  kin = each(Kin.all)
  people = Villager.all.map(villager => Person { villager, kin })
  homes: List<Place> = [:bakery, :church, :mill, :forge, :manor, :barn]
  expect people.map(who => Neighbor.homer.retell(Rumor { ..opening, who }).place) == homes
  expect people.map(whom => Neighbor.vera.retell(Rumor { ..opening, whom }).place) == homes
}

test "a cousin or a granny replaces any relative who was named before" {
  expect told([:cuthbert, :sid, :greta])
    == "The vicar greeted the baker's granny at the mill five times."
  expect told([:greta, :sid, :cuthbert])
    == "The vicar's cousin greeted the baker at the mill five times."
}

// A proof can't read English, so this ties each description to the neighbor that it's proved of.
test "each neighbor is introduced by their own habit" {
  expect Neighbor.all.map(neighbor => "{neighbor.title} {neighbor.habit}") == [
    "Sid swaps the two people",
    "Cuthbert blames the culprit's cousin",
    "Mabel blames the mayor",
    "Greta drags in the victim's granny",
    "Gus makes the goat the victim",
    "Rosie warms the deed by a step",
    "Colin cools the deed by a step",
    "Opal swears to the opposite deed",
    "Nell moves it to the next place",
    "Homer moves it to the culprit's home",
    "Vera moves it to the victim's home",
    "Dot doubles the number",
    "Thea adds three to the number",
    "Hal halves the number, rounding up",
  ]
}
