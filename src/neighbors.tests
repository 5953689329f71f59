const opening = Rumor {
  who: Person { villager: :baker },
  deed: :greeted,
  whom: Person { villager: :vicar },
  place: :mill,
  times: :exactly(5),
}

fn told(route: [Neighbor]) -> Text { follow(opening, route).sentence() }

test "each neighbor does what their habit says" {
  expect told([]) == "The baker greeted the vicar at the mill five times."
  expect told([:sid]) == "The vicar greeted the baker at the mill five times."
  expect told([:cuthbert]) == "The baker's cousin greeted the vicar at the mill five times."
  expect told([:mabel]) == "The mayor greeted the vicar at the mill five times."
  expect told([:greta]) == "The baker greeted the vicar's granny at the mill five times."
  expect told([:gus]) == "The baker greeted the goat at the mill five times."
  expect told([:rosie]) == "The baker hugged the vicar at the mill five times."
  expect told([:colin]) == "The baker snubbed the vicar at the mill five times."
  expect told([:opal]) == "The baker snubbed the vicar at the mill five times."
  expect told([:nell]) == "The baker greeted the vicar at the forge five times."
  expect told([:homer]) == "The baker greeted the vicar in the bakery five times."
  expect told([:vera]) == "The baker greeted the vicar in the church five times."
  expect told([:dot]) == "The baker greeted the vicar at the mill ten times."
  expect told([:thea]) == "The baker greeted the vicar at the mill eight times."
  expect told([:hal]) == "The baker greeted the vicar at the mill three times."
}

test "the order of the doors matters" {
  expect told([:gus, :sid, :cuthbert, :homer])
    == "The goat's cousin greeted the baker in the barn five times."
  expect told([:homer, :cuthbert, :sid, :gus])
    == "The vicar greeted the goat in the bakery five times."
  expect told([:cuthbert, :mabel]) == told([:mabel])
}

fn deeds_after(neighbor: Neighbor) -> List<Deed> {
  Deed.all.map(deed => neighbor.retell(Rumor { ..opening, deed }).deed)
}

test "deeds stop at either end, and have opposites" {
  expect deeds_after(:rosie) == [:chased, :snubbed, :greeted, :hugged, :kissed, :kissed]
  expect deeds_after(:colin) == [:bit, :bit, :chased, :snubbed, :greeted, :hugged]
  expect deeds_after(:opal) == [:kissed, :hugged, :greeted, :snubbed, :chased, :bit]
}

test "the places go round the green" {
  expect Place.all.map(place => Neighbor.nell.retell(Rumor { ..opening, place }).place)
    == [:church, :mill, :forge, :manor, :barn, :bakery]
}

test "a number never falls below once, and stays countless after passing a dozen" {
  expect follow(opening, [:hal, :hal, :hal, :hal]).times == :exactly(1)
  expect follow(opening, [:hal, :dot, :dot]).times == :exactly(12)
  expect follow(opening, [:dot, :thea]).times == :countless
  expect follow(opening, [:dot, :thea, :hal]).times == :countless
}
