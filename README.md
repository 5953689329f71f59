# By the Last Doorstep

A game of steering a rumor from door to door, for two or three players at a terminal. Any of them
can be a computer gossip.

A rumor says who did what to whom, where and how often. Nine neighbors live on the street, and each
gets it wrong in one known way. Players take turns choosing who hears it next:

    The rumor begins:
      The miller chased the baker at the forge three times.
    ...
    Mrs. Prattle tells Gus, who makes the goat the victim:
      The miller chased the goat at the forge three times.
    ...
    Old Tattle mutters, "Mrs. Prattle has card D, I'd wager."
    Old Tattle tells Cuthbert, who blames the culprit's cousin:
      The miller's cousin chased the goat at the forge three times.

Six possible endings are pinned to the notice board, and each player secretly holds one. After the
sixth door, you score a point for each of the five parts that matches your card, or 7 if they all
do. The highest total after the last round wins. Gossips plan to the last door, and work out your
card from your knocks, so it can pay to bluff.

## Playing

Build it with `stet build`, and then:

    tmp/main                      # you against one gossip
    tmp/main --easy               # against a gossip who doesn't try to thwart you
    tmp/main Ann --gossips 2      # against two
    tmp/main Ann Bob --rounds 2   # two people at one keyboard
    tmp/main --watch --seed 3     # watch the game above

On your turn, type a door's number or a neighbor's name. `try 4 1 7` shows what those doors would do
without knocking. There are also `look`, `card`, `board`, `help` and `quit`.

## How sure it is

Proved:
- Every card dealt is exactly the ending of some route through six different doors of its street.
  No two cards on the board are the same, and no two players hold the same one.
- No neighbor hears a rumor twice. A knock is accepted just when the round isn't over and the
  neighbor is on the street and hasn't heard. A refused knock changes nothing.
- A retelling depends only on the neighbor and the sentence that they heard. A habit about the
  people, the deed, the place or the number changes nothing else.
- The last knock adds to each total the points for that player's own card, as given above, and no
  other knock scores. A card that comes true outscores every other card.
- A gossip picks an open door, and would pick the same one whatever cards its rivals held.
- The order of turns gives every player as many knocks in a round.

Only tested:
- What each habit does to its part, and that nobody ends up as their own victim.
- That dealing finishes, and that the gossips plan and guess well.
- All that's typed and printed: that every retelling appears in full, that the right player is
  asked, that cards stay hidden on a shared screen, and who is named the winner.
