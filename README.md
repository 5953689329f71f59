# By the Last Doorstep

A game of steering a rumor from door to door, for two or three players at a terminal. Any of them
can be a computer gossip.

A rumor says who did what to whom, where and how often. Nine neighbors live on the street, and each
gets it wrong in one known way. Players take turns choosing who hears it next:

    The rumor begins:
      The miller chased the baker at the forge three times.
    ...
    Mrs. Prattle tells Gus, who makes the goat the victim:
      The miller chased the goat at the forge three times.
    ...
    Old Tattle mutters, "Mrs. Prattle has card D, I'd wager."
    Old Tattle tells Cuthbert, who blames the culprit's cousin:
      The miller's cousin chased the goat at the forge three times.

Six possible endings are pinned to the notice board, and each player secretly holds one. After the
sixth door, you score a point for each of the five parts that matches your card, or 7 if they all
do. The highest total after the last round wins. Gossips plan to the last door, and work out your
card from your knocks, so it can pay to bluff.

## Playing

Build it with `stet build`, and then:

    tmp/main                      # you against one gossip
    tmp/main --easy               # against a gossip who doesn't try to thwart you
    tmp/main Ann --gossips 2      # against two
    tmp/main Ann Bob --rounds 2   # two people at one keyboard
    tmp/main --watch --seed 3     # watch the game above

On your turn, type a door's number or a neighbor's name. `try 4 1 7` shows what those doors would do
without knocking. There are also `look`, `card`, `board`, `help` and `quit`. A game ends by printing
the `--seed` that deals it again, unless you gave one.

`--rounds` takes any number from 1, but only a multiple of the number of players gives everyone the
last knock equally often.

When two or three people share the screen, type your name to see your card, and press Enter to
scroll it away. That stops accidents, but not cheats: anyone can scroll back to a card or type
another person's name. Everyone sees a `try`, too.

## How sure it is

Proved, of the rules:
- Each neighbor changes every sentence just as their habit and `help` say, and changes nothing else.
  The proof is against src/habits.stet, which restates those words. That the screen and `help` use
  the same words is only tested.
- In no sentence of a round is anybody their own victim.
- Every card dealt is exactly the ending of some route through six different doors of its street.
  No two cards on the board are the same, and no two players hold the same one.
- No neighbor hears a rumor twice. A knock is accepted just when the round isn't over and the
  neighbor is on the street and hasn't heard. A refused knock changes nothing.
- A person knocks only at the door that their last command was read as.
- Turns go round the table, one knock each, so every player gets as many in a round. A person's turn
  goes to the keyboard, and a gossip's to a gossip. The first knock moves on by a seat each round.
- A round that's played to its end prints all six retellings, each ending in a sentence that has all
  five parts. Their order, the order of the words, and who's said to tell whom are only tested.
- The last knock adds to each total the points for that player's own card, as given above, and no
  other knock scores. A card that comes true outscores every other card.
- The verdict comes only after the last door of the last round, and the leaders are just those with
  the highest total. Printing the scores and the winners' names is only tested.

Proved, of the secret cards:
- A gossip picks an open door. It would pick the same one, and mutter the same words, whatever cards
  its rivals held.
- The doors and `try` are shown only on a person's turn, and read the same whatever cards the others
  hold. That the card and the points in them are printed rightly is only tested.
- The screen counts as shared just when two or more people play. Then the doors and `try` read the
  same whatever cards anyone holds.
- On a shared screen, until the last door, a card is shown only when its holder has been prompted
  and the latest line typed is their name. No two players' names compare as the same. Which
  spellings count as a name, the prompt's words, and scrolling the card away are only tested.
- A wrong answer to that prompt costs nothing: the name is still accepted, and it's still the same
  player's knock. Only a line that's read as `quit`, or input that ends or can't be read, leaves the
  game there.
- `card` shows the sentence on the card of the player whose turn it is, and reads no other. Its
  letter is only tested. No gossip's card is shown before the last door.
- A seed that the players didn't choose is drawn at random from at least 2^59. That main, which
  holds it, doesn't give it away until the game has ended is only tested.
- Outside src/game.stet, the only code that can read a secret card is the code for the doors, `try`,
  a player's own card, the muttering and the end of a round. Only a turn can knock, and just once,
  even in a copy of the game, and only a gossip's turn can ask which door a card would pick. Inside
  that file there are no such limits.

These proofs are about calls that return, so they don't rule out a panic or a hang. Nor do they hide
what a player can work out: a gossip's knocks and guesses say something about its own card, and
whoever chooses a `--seed` can look up its cards.

Only tested:
- That dealing finishes, and that any seat may get any card.
- That a gossip plays for its own card, plans and guesses well, and mutters its honest guess.
- Reading the command line and what's typed, and the wording of all that's printed. A referee
  (src/referee.tests) checks whole transcripts at all seven mixes of people and gossips.
