// How the final sentence is scored against a card.
import ./rumor { Rumor }

pub table Part | title: Str {
  who          | "culprit"
  deed         | "deed"
  whom         | "victim"
  place        | "place"
  times        | "number"
}

pub const word_for_word_bonus = 2
pub const most_points = Part.all.size + word_for_word_bonus

pub fn Part.matches(self, card: Rumor, rumor: Rumor) -> Bool {
  match self {
    :who => card.who == rumor.who
    :deed => card.deed == rumor.deed
    :whom => card.whom == rumor.whom
    :place => card.place == rumor.place
    :times => card.times == rumor.times
  }
}

spec fn one_if(is_true: Bool) -> Int {
  if is_true { 1 } else { 0 }
}

pub fn points(card: Rumor, rumor: Rumor) -> Int {
  claim result
    == one_if(card.who == rumor.who)
      + one_if(card.deed == rumor.deed)
      + one_if(card.whom == rumor.whom)
      + one_if(card.place == rumor.place)
      + one_if(card.times == rumor.times)
      + 2 * one_if(card == rumor)
  claim 0 <= result <= 7

  if card == rumor { return most_points }
  Part.all.count(part => part.matches(card, rumor))
}

// A player whose card comes true is never beaten or tied by a player whose card doesn't.
pub proof fn true_card_wins(rumor: Rumor, other_card: Rumor) {
  require other_card != rumor

  claim points(rumor, rumor) > points(other_card, rumor)
}
