// habits.stet says the same for proofs, so change the two together.
test "help describes the village that the habits are proved for" {
  expect rules(players: []).contains("""
    Deeds, from cold to warm: bit, chased, snubbed, greeted, hugged, kissed.
      A step past either end changes nothing.
      Opposites: bit/kissed, chased/hugged, snubbed/greeted.
    Places, in a ring: bakery, church, mill, forge, manor, barn.
    Homes, which relatives share:
      baker/bakery, vicar/church, miller/mill, smith/forge, mayor/manor, goat/barn.
    A cousin or a granny replaces any relative who was named before.
    A number above a dozen becomes "countless", and stays so.
    """)
}

test "help tells of the clue in a gossip's guesses, and warns that a `try` is seen" {
  expect rules(players: []).contains("A gossip never names its own card when it guesses aloud")
  expect rules(players: []).contains("On a shared screen everyone sees your try")
}

test "help explains `hopes` and `swap`" {
  expect rules(players: []).contains("swap          secretly take another card")
  expect rules(players: []).contains("Only people swap")
  expect rules(players: []).contains("two players may end up with one card")
  expect rules(players: []).contains("hopes         show the most that each card can still score")
}

test "help lists `story`" {
  expect rules(players: []).contains("\n  story         tell this round again")
}
