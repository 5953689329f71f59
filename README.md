# By the Last Doorstep

A game of steering a rumor from door to door, for two or three players at a terminal. Any of them
can be a computer gossip.

A rumor says who did what to whom, where and how often. Nine neighbors live on the street, and each
gets it wrong in one known way. Players take turns choosing who hears it next:

    The rumor begins:
      The miller chased the baker at the forge three times.
    ...
    Mrs. Prattle tells Gus, who makes the goat the victim:
      The miller chased the goat at the forge three times.
    ...
    Old Tattle mutters, "Mrs. Prattle has card D, I'd wager."
    Old Tattle tells Cuthbert, who blames the culprit's cousin:
      The miller's cousin chased the goat at the forge three times.

Six possible endings are pinned to the notice board, and each player secretly holds one. After the
sixth door, you score a point for each of the five parts that matches your card, or 7 if they all
do. The highest total after the last round wins. Gossips plan to the last door, and work out your
card from your knocks, so it can pay to bluff.

## Playing

Build it with `stet build`, and then:

    tmp/main                      # you against one gossip
    tmp/main --easy               # against a gossip who doesn't try to thwart you
    tmp/main Ann --gossips 2      # against two
    tmp/main Ann Bob --rounds 2   # two people at one keyboard
    tmp/main --watch --seed 3     # watch the game above

On your turn, type a door's number or a neighbor's name. `try 4 1 7` shows what those doors would do
without knocking. There are also `look`, `card`, `board`, `help` and `quit`. A game ends by printing
the `--seed` that deals it again, unless you gave one.

Your rivals' knocks can leave your card with no way to come true. Two commands help, and neither
takes a knock:
- `hopes` lists the most that each card can still score, and the doors that would do it, whoever
  knocks at them.
- `swap` lets you secretly take any other card on the board, once a round and not on your last
  knock. Only people swap, and the gossips aren't told. A rival may hold the card that you take, so
  two players may end up with one card, and then both score it in full. If you're the only person,
  the doors say when your card can't come true and you may still swap.

If you lose track, `story` tells the round again: the opening sentence, and then each knock, with
who made it and what the rumor became. If you're the only person, it shows where you swapped, too.
It takes no knock.

`--rounds` takes any number from 1, but only a multiple of the number of players gives everyone the
last knock equally often.

When two or three people share the screen, type your name to see or swap your card, and press Enter
to scroll it away. That stops accidents, but not cheats: anyone can scroll back to a card or type
another person's name. Everyone sees a `try`, too, and that you typed `swap`, but not whether you
went on to take a card. So there, `story` leaves out everyone's swaps, even your own.

## How sure it is

Proved, of the rules:
- Each neighbor changes every sentence just as their habit and `help` say, and changes nothing else.
  The proof is against src/habits.stet, which restates those words. That the screen and `help` use
  the same words is only tested.
- In no sentence of a round is anybody their own victim.
- Every card dealt is exactly the ending of some route through six different doors of its street.
  No two cards on the board are the same, and no two players are dealt the same one.
- No neighbor hears a rumor twice. A knock is accepted just when the round isn't over and the
  neighbor is on the street and hasn't heard. A refused knock changes nothing.
- A person knocks only at the door that their last command was read as.
- Turns go round the table, one knock each, so every player gets as many in a round. A person's turn
  goes to the keyboard, and a gossip's to a gossip. The first knock moves on by a seat each round.
- A round that's played to its end prints all six retellings, each ending in a sentence that has all
  five parts. Their order, and the order of the words in a sentence, are only tested.
- The story is the opening sentence and then every knock of this round, in order, each in the two
  lines that reported it: who knocked, at whose door, and the sentence that it led to. A lone
  player's swap comes just where they made it, and there's nothing else. That typing `story` prints
  it, and the cards' letters, are only tested.
- Nothing that's typed on a turn changes the game but a knock or a swap. So after `story` it's still
  the same player's knock, and they may swap just as before.
- The last knock adds to each total the points for that player's own card, as given above, and no
  other knock scores. A card that comes true outscores every other card.
- `hopes` finds, for each card, a way to finish the round that scores just what it says. No way
  scores more, and of those that score the same it has the lowest first door, then the lowest
  second, and so on. Printing the points and the doors' numbers under each card is only tested.
- A player may swap just when they're a person, haven't swapped this round and have another knock to
  come. They get the card that their answer was read as, and keeping their own doesn't use up the
  swap. Nothing else changes: not the turn, a rival's card, the scores or the random numbers that
  later rounds are dealt from. That those rounds are dealt the same is only tested.
- The hint to swap is made just when one person plays, they may swap, and no route ends in their
  card. Its words, and that the doors end with it, are only tested.
- The verdict comes only after the last door of the last round, and the leaders are just those with
  the highest total. Printing the scores and the winners' names is only tested.

Proved, of the secret cards:
- A gossip picks an open door. It would pick the same one, and mutter the same words, whatever cards
  its rivals held, and whether or not they had swapped.
- The doors, `try` and the story are shown only on a person's turn, and read the same whatever cards
  the others hold. That the card and the points in them are printed rightly is only tested.
- The screen counts as shared just when two or more people play. Then the doors, `try` and the story
  read the same whatever cards anyone holds, and whoever has swapped.
- Whether a player may swap doesn't depend on their rivals' cards or swaps, and the `hopes` list is
  made without sight of anyone's card.
- On a shared screen, `swap` doesn't look at whether the player has swapped until they've typed
  their name, and unless the game is left there, it ends with 100 blank lines. That all the rest of
  the transcript is the same with or without a swap, until the last door, is only tested.
- On a shared screen, until the last door, a card is shown only when its holder has been prompted
  and the latest line typed is their name. No two players' names compare as the same. Which
  spellings count as a name, the prompt's words, and that each card is scrolled away are only
  tested.
- A wrong answer to that prompt costs nothing: the name is still accepted, and it's still the same
  player's knock. Only a line that's read as `quit`, or input that ends or can't be read, leaves the
  game there.
- `card` shows the sentence on the card of the player whose turn it is, and reads no other. Its
  letter is only tested. No gossip's card is shown before the last door.
- A seed that the players didn't choose is drawn at random from at least 2^59. That main, which
  holds it, doesn't give it away until the game has ended is only tested.
- Outside src/game.stet, the only code that can read a secret card is the code for the doors, `try`,
  a player's own card, the story's swap line, the muttering and the end of a round. Only the doors,
  `swap`, that line and the end of a round can tell who has swapped. Even in a copy of the game,
  only a turn can knock and only `swap` can swap, each just once, and only a gossip's turn can ask
  which door a card would pick. Inside that file there are no such limits.

These proofs are about calls that return, so they don't rule out a panic or a hang. Nor do they hide
what a player can work out: a gossip's knocks and guesses say something about its own card, and
whoever chooses a `--seed` can look up its cards.

Only tested:
- That dealing finishes, and that any seat may get any card.
- That a gossip plays for its own card, plans and guesses well, and mutters its honest guess.
- Reading the command line and what's typed, and the wording of all that's printed. A referee
  (src/referee.tests) checks whole transcripts at all seven mixes of people and gossips, and with
  swaps at the five that have a person. At those five, each story is checked against what its round
  had printed, and the rest of the transcript against the same game with no stories.
