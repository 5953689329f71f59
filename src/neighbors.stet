// The neighbors, and the habit by which each of them distorts a rumor.
import ./habits { follows_habit }
import ./rumor { Deed, Person, Place, Rumor, Times, Villager }

// The part of a rumor that a habit changes.
pub type Topic = people | deed | place | times

pub table Neighbor | title: Str | topic: Topic | habit: Str {
  sid              | "Sid"      | :people      | "swaps the two people"
  cuthbert         | "Cuthbert" | :people      | "blames the culprit's cousin"
  mabel            | "Mabel"    | :people      | "blames the mayor"
  greta            | "Greta"    | :people      | "drags in the victim's granny"
  gus              | "Gus"      | :people      | "makes the goat the victim"
  rosie            | "Rosie"    | :deed        | "warms the deed by a step"
  colin            | "Colin"    | :deed        | "cools the deed by a step"
  opal             | "Opal"     | :deed        | "swears to the opposite deed"
  nell             | "Nell"     | :place       | "moves it to the next place"
  homer            | "Homer"    | :place       | "moves it to the culprit's home"
  vera             | "Vera"     | :place       | "moves it to the victim's home"
  dot              | "Dot"      | :times       | "doubles the number"
  thea             | "Thea"     | :times       | "adds three to the number"
  hal              | "Hal"      | :times       | "halves the number, rounding up"
}

pub fn Neighbor.retell(self, heard: Rumor) -> Rumor uses nothing {
  claim follows_habit(self, heard, result)

  // A neighbor leaves alone the parts that their habit isn't about.
  claim @topic == :people or (result.who == heard.who and result.whom == heard.whom)
  claim @topic == :deed or result.deed == heard.deed
  claim @topic == :place or result.place == heard.place
  claim @topic == :times or result.times == heard.times
  claim never panics

  match self {
    :sid => Rumor { ..heard, who: heard.whom, whom: heard.who }
    :cuthbert => Rumor { ..heard, who: Person { ..heard.who, kin: :cousin } }
    :mabel => Rumor { ..heard, who: Person { villager: :mayor } }
    :greta => Rumor { ..heard, whom: Person { ..heard.whom, kin: :granny } }
    :gus => Rumor { ..heard, whom: Person { villager: :goat } }
    :rosie => Rumor { ..heard, deed: Deed.all.get(Int(heard.deed) + 1) else heard.deed }
    :colin => Rumor { ..heard, deed: Deed.all.get(Int(heard.deed) - 1) else heard.deed }
    :opal => Rumor { ..heard, deed: Deed.all[Deed.all.size - 1 - Int(heard.deed)] }
    :nell => Rumor { ..heard, place: Place.all[(Int(heard.place) + 1) % Place.all.size] }
    :homer => Rumor { ..heard, place: heard.who.villager.home }
    :vera => Rumor { ..heard, place: heard.whom.villager.home }
    :dot => recounted(heard, count => count * 2)
    :thea => recounted(heard, count => count + 3)
    :hal => recounted(heard, count => count.ceil_div(2))
  }
}

// No arithmetic changes "countless times".
fn recounted(heard: Rumor, change: fn(Int) -> Int) -> Rumor {
  :exactly(count) = heard.times else return heard
  Rumor { ..heard, times: Times.counted(change(count)) }
}

// What a rumor becomes when the neighbors on the route retell it, one after another.
pub spec fn passed_along(opening: Rumor, route: [Neighbor]) -> Rumor {
  last = route.last() else return opening
  last.retell(passed_along(opening, route[..route.size - 1]))
}

pub fn follow(opening: Rumor, route: [Neighbor]) -> Rumor {
  claim result == passed_along(opening, route)

  var rumor = opening
  for neighbor in route { rumor = neighbor.retell(rumor) }

  rumor
}

spec fn involves(rumor: Rumor, villager: Villager) -> Bool {
  rumor.who.villager == villager or rumor.whom.villager == villager
}

pub spec fn is_fit_to_open(rumor: Rumor) -> Bool {
  rumor.who.villager != rumor.whom.villager
    and not involves(rumor, :mayor)
    and not involves(rumor, :goat)
}

// Only Mabel brings in the mayor, and only Gus the goat, and neither hears the rumor twice.
pub proof fn nobody_is_their_own_victim(opening: Rumor, route: [Neighbor]) {
  require is_fit_to_open(opening), route.all_distinct(neighbor => neighbor)

  spec ending = passed_along(opening, route)
  claim ending.who.villager != ending.whom.villager
  claim if involves(ending, :mayor) { route.has(:mabel) }
  claim if involves(ending, :goat) { route.has(:gus) }

  if not route.is_empty() { nobody_is_their_own_victim(opening, route[..route.size - 1]) }
}
