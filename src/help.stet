// The rules of the game, in the player's words.
import ./game { Player }
import ./rumor { Deed, Place, Villager }

pub const introduction = """
  A rumor is going round. Take turns choosing which neighbor hears it next.
  Each has a habit of getting it wrong, and hears it only once. After six doors,
  you score a point for each part of the sentence that matches your secret card.
  Type help on your turn for the details.
  """

fn advice(players: [Player]) -> Str {
  if players.any(player => player.mind is :gossip(:easy)) {
    return "Easy gossips mind their own cards, and never guess yours."
  }

  """
    Gossips guess your card from your knocks, so bluff.
    A gossip never names its own card when it guesses aloud, so take that as a clue.
    """
}

pub fn rules(players: [Player]) -> Text {
  places = Place.all.map(place => place.name).join(", ")
  homes = Villager.all.map(villager => "{villager.name}/{villager.home.name}").join(", ")
  """
    A rumor has five parts: culprit, deed, victim, place and number. When the sixth
    neighbor has retold it, each part that matches your card is worth 1 point, and
    a word-for-word match is worth 7. The baker's cousin doesn't match the baker.
    Each player is dealt a different card from the notice board, and at first every
    card can come true. {advice(players)}
    Only people swap cards, and gossips aren't told. You may take a card that a rival
    holds, so two players may end up with one card. Then both score it in full.

    Deeds, from cold to warm: {Deed.all.map(deed => deed.name).join(", ")}.
      A step past either end changes nothing.
      Opposites: bit/kissed, chased/hugged, snubbed/greeted.
    Places, in a ring: {places}.
    Homes, which relatives share:
      {homes}.
    A cousin or a granny replaces any relative who was named before.
    A number above a dozen becomes "countless", and stays so.

    On your turn, type:
      4, or Sid     knock at that door
      try 4 1 7     see what those doors would do in that order, without knocking
      hopes         show the most that each card can still score, and by which doors
      swap          secretly take another card: once a round, not on your last knock
      story         tell this round again, with your swap unless the screen is shared
      look          show the rumor and the open doors
      card          show your secret card
      board         show the cards on the notice board
      quit          leave the game
    On a shared screen everyone sees your try, so it may give your card away.
    """
}
