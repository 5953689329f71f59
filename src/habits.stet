// What `help` and the list of doors promise of each habit, for proofs. It's written out here on
// purpose: it reads neither the order of rumor.stet's tables nor their columns, so a slip there
// can't change it too.
import ./neighbors { Neighbor }
import ./rumor { Deed, Person, Place, Rumor, Times, Villager }

// Whether `told` is what the neighbor should make of `heard`, in the part that their habit is
// about.
pub spec fn follows_habit(neighbor: Neighbor, heard: Rumor, told: Rumor) -> Bool {
  match neighbor {
    :sid => told.who == heard.whom and told.whom == heard.who
    :cuthbert =>
      told.who == Person { villager: heard.who.villager, kin: :cousin } and told.whom == heard.whom
    :mabel => told.who == Person { villager: :mayor, kin: :in_person } and told.whom == heard.whom
    :greta =>
      told.whom == Person { villager: heard.whom.villager, kin: :granny } and told.who == heard.who
    :gus => told.whom == Person { villager: :goat, kin: :in_person } and told.who == heard.who
    :rosie => warmth(told.deed) == min(warmth(heard.deed) + 1, 6)
    :colin => warmth(told.deed) == max(warmth(heard.deed) - 1, 1)
    :opal => are_opposites(heard.deed, told.deed) or are_opposites(told.deed, heard.deed)
    :nell => told.place == next_place(heard.place)
    :homer => told.place == home_of(heard.who.villager)
    :vera => told.place == home_of(heard.whom.villager)
    :dot => is_recounted(heard.times, told.times, count => count + count)
    :thea => is_recounted(heard.times, told.times, count => count + 3)
    :hal => is_recounted(heard.times, told.times, count => (count + 1) / 2)
  }
}

spec fn warmth(deed: Deed) -> Int {
  match deed {
    :bit => 1
    :chased => 2
    :snubbed => 3
    :greeted => 4
    :hugged => 5
    :kissed => 6
  }
}

spec fn are_opposites(cold: Deed, warm: Deed) -> Bool {
  (cold, warm) is (:bit, :kissed) | (:chased, :hugged) | (:snubbed, :greeted)
}

spec fn next_place(place: Place) -> Place {
  match place {
    :bakery => :church
    :church => :mill
    :mill => :forge
    :forge => :manor
    :manor => :barn
    :barn => :bakery
  }
}

spec fn home_of(villager: Villager) -> Place {
  match villager {
    :baker => :bakery
    :vicar => :church
    :miller => :mill
    :smith => :forge
    :mayor => :manor
    :goat => :barn
  }
}

// A number above a dozen becomes "countless", and stays so.
spec fn is_recounted(heard: Times, told: Times, change: fn(Int) -> Int) -> Bool {
  if heard is :exactly(before) and change(before) <= 12 {
    told is :exactly(after) and after == change(before)
  } else {
    told is :countless
  }
}
