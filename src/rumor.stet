// A rumor is a sentence in five parts: who did what to whom, where and how often.

// The places are in the order that they stand around the village green.
pub table Place | text: Str {
  bakery        | "in the bakery"
  church        | "in the church"
  mill          | "at the mill"
  forge         | "at the forge"
  manor         | "at the manor"
  barn          | "in the barn"
}

pub table Villager | home: Place {
  baker            | :bakery
  vicar            | :church
  miller           | :mill
  smith            | :forge
  mayor            | :manor
  goat             | :barn
}

pub table Kin | suffix: Str {
  in_person   | ""
  cousin      | "'s cousin"
  granny      | "'s granny"
}

pub data Person { villager: Villager, kin: Kin = :in_person }

pub fn Person.text(self) -> Text { "the {@villager.name}{@kin.suffix}" }

// The deeds are in order, from the coldest to the warmest.
pub type Deed = bit | chased | snubbed | greeted | hugged | kissed

// Nobody in the village can count past a dozen.
pub type Count = Int where 1 <= it <= 12
pub type Times = exactly(Count) | countless

pub fn Times.counted(number: Int) -> Times {
  require number >= 1

  if Count.of(number) is some(count) { :exactly(count) } else { :countless }
}

pub table Times.text(self) -> Str {
  :exactly(1)  => "once"
  :exactly(2)  => "twice"
  :exactly(3)  => "three times"
  :exactly(4)  => "four times"
  :exactly(5)  => "five times"
  :exactly(6)  => "six times"
  :exactly(7)  => "seven times"
  :exactly(8)  => "eight times"
  :exactly(9)  => "nine times"
  :exactly(10) => "ten times"
  :exactly(11) => "eleven times"
  :exactly(12) => "a dozen times"
  :countless   => "countless times"
}

pub data Rumor { who: Person, deed: Deed, whom: Person, place: Place, times: Times }

pub fn Rumor.sentence(self) -> Text {
  // No part is left out.
  claim result.contains(@who.villager.name) and result.contains(@who.kin.suffix)
  claim result.contains(@whom.villager.name) and result.contains(@whom.kin.suffix)
  claim result.contains(@deed.name)
  claim result.contains(@place.text) and result.contains(@times.text())

  culprit = "The {@who.villager.name}{@who.kin.suffix}"
  "{culprit} {@deed.name} {@whom.text()} {@place.text} {@times.text()}."
}
