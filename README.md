# By the Last Doorstep

This is a game of steering a rumor from door to door, for two or three players at a terminal. Any of
the players can be a computer gossip.

A rumor says who did what to whom, where and how often. Nine neighbors live on the street, and each
gets it wrong in one known way. The players take turns choosing who hears it next, and no neighbor
hears it twice. Six possible endings are pinned to the notice board, and each player is secretly
dealt a different one. Your aim is to make the rumor end as your card does.

After the sixth door, you score a point for each of the five parts that matches your card, or 7 if
they all do. The highest total after the last round wins, and players who tie for it share the win.

## Playing a round

Build the game with `stet build`, and then run this to play the round below as Ann:

    tmp/main Ann --rounds 1 --seed 3

The round begins with the notice board and the opening sentence. Every card can still come true.

```text
BY THE LAST DOORSTEP
A rumor is going round. Take turns choosing which neighbor hears it next.
Each has a habit of getting it wrong, and hears it only once. After six doors,
you score a point for each part of the sentence that matches your secret card.
Type help on your turn for the details.

=== Round 1 of 1 ===
The cards on the notice board:
  A  The baker hugged the goat at the manor five times.
  B  The baker's cousin kissed the miller at the mill twice.
  C  The miller's cousin bit the goat in the church six times.
  D  The goat's cousin hugged the miller in the barn six times.
  E  The baker hugged the miller's cousin in the church twice.
  F  The baker bit the miller at the forge three times.

The rumor begins:
  The miller chased the baker at the forge three times.
```

On your turn, you see your card and the open doors. `Pts` is what your card would score just after
that door. You knock by typing a door's number or a neighbor's name, so Ann types `Sid`. Then the
gossip guesses aloud at her card, and takes its own turn.

```text
--- Knock 1 of 6: Ann ---
Rumor:  The miller chased the baker at the forge three times.
Card D: The goat's cousin hugged the miller in the barn six times.
  #  Door      Habit                           Pts  Would say
  1  Cuthbert  blames the culprit's cousin     0    the miller's cousin
  2  Sid       swaps the two people            1    the baker / the miller
  3  Gus       makes the goat the victim       0    the goat
  4  Opal      swears to the opposite deed     1    hugged
  5  Colin     cools the deed by a step        0    bit
  6  Vera      moves it to the victim's home   0    in the bakery
  7  Nell      moves it to the next place      0    at the manor
  8  Thea      adds three to the number        1    six times
  9  Hal       halves the number, rounding up  0    twice
Ann, which door? (a number, try, hopes, swap, card, board, help or quit)
Sid
Ann tells Sid, who swaps the two people:
  The baker chased the miller at the forge three times.

--- Knock 2 of 6: Mrs. Prattle ---
Mrs. Prattle mutters, "Ann has card F, I'd wager."
Mrs. Prattle tells Opal, who swears to the opposite deed:
  The baker hugged the miller at the forge three times.
```

Ann's card can no longer come true. She could swap it, but plays on for the parts that can still
match. She types `try 3 8` to see what two doors would do, and then knocks with `3`.

```text
--- Knock 3 of 6: Ann ---
Rumor:  The baker hugged the miller at the forge three times.
Card D: The goat's cousin hugged the miller in the barn six times.
  #  Door      Habit                           Pts  Would say
  1  Cuthbert  blames the culprit's cousin     2    the baker's cousin
  3  Gus       makes the goat the victim       1    the goat
  5  Colin     cools the deed by a step        1    greeted
  6  Vera      moves it to the victim's home   2    at the mill
  7  Nell      moves it to the next place      2    at the manor
  8  Thea      adds three to the number        3    six times
  9  Hal       halves the number, rounding up  2    twice
Card D can't come true now. Type swap to take another.
Ann, which door? (a number, try, hopes, swap, card, board, help or quit)
try 3 8
Gus would say:
  The baker hugged the goat at the forge three times.
Thea would say:
  The baker hugged the goat at the forge six times.
That would be worth 2 points to you.
Ann, which door? (a number, try, hopes, swap, card, board, help or quit)
3
Ann tells Gus, who makes the goat the victim:
  The baker hugged the goat at the forge three times.

--- Knock 4 of 6: Mrs. Prattle ---
Mrs. Prattle mutters, "Ann has card A, I'd wager."
Mrs. Prattle tells Nell, who moves it to the next place:
  The baker hugged the goat at the manor three times.
```

Ann types `8` for her last knock. After the sixth door, the cards are turned over and scored.

```text
--- Knock 5 of 6: Ann ---
Rumor:  The baker hugged the goat at the manor three times.
Card D: The goat's cousin hugged the miller in the barn six times.
  #  Door      Habit                           Pts  Would say
  1  Cuthbert  blames the culprit's cousin     1    the baker's cousin
  5  Colin     cools the deed by a step        0    greeted
  6  Vera      moves it to the victim's home   2    in the barn
  8  Thea      adds three to the number        2    six times
  9  Hal       halves the number, rounding up  1    twice
Ann, which door? (a number, try, hopes, swap, card, board, help or quit)
8
Ann tells Thea, who adds three to the number:
  The baker hugged the goat at the manor six times.

--- Knock 6 of 6: Mrs. Prattle ---
Mrs. Prattle mutters, "Ann has card A, I'd wager."
Mrs. Prattle tells Vera, who moves it to the victim's home:
  The baker hugged the goat in the barn six times.

Mrs. Prattle mutters, "Ann has card A, I'd wager."
By the last doorstep, the whole village knows it:
  The baker hugged the goat in the barn six times.

Ann holds card D:
  The goat's cousin hugged the miller in the barn six times.
  3 points. Matches: deed, place, number.
  It could have come true by Thea, Opal, Gus, Vera, Sid, Cuthbert.
Mrs. Prattle holds card E:
  The baker hugged the miller's cousin in the church twice.
  2 points. Matches: culprit, deed.
  It could have come true by Opal, Cuthbert, Vera, Sid, Hal, Nell.

Scores: Ann 3, Mrs. Prattle 2
Ann wins, and is the talk of the village.
```

## Commands

You can type any of these on your turn, and none of them takes a knock.

- `try 4 1 7` shows what those doors would do, in that order.
- `hopes` lists the most that each card can still score, and the doors that would do it, whoever
  knocks at them.
- `swap` lets you secretly take any other card on the board, once a round and not on your last
  knock. Only people swap, and the gossips aren't told. A rival may hold the card that you take, and
  then you both score it in full. If you're the only person, the doors say when your card can't come
  true and you may still swap.
- `story` tells the round again: the opening sentence, and then each knock, with who made it and
  what the rumor became. If you're the only person, it shows where you swapped, too.
- `look` shows the doors again, `card` shows your card, and `board` shows the notice board.
- `help` gives the details of the neighbors' habits, and `quit` leaves the game.

## Choosing a game

    tmp/main                      # you against one sharp gossip
    tmp/main --easy               # against a gossip who doesn't try to thwart you
    tmp/main Ann --gossips 2      # against two gossips
    tmp/main Ann Bob --rounds 2   # two people at one keyboard
    tmp/main --watch              # the gossips play by themselves

A sharp gossip plans to the last door, and works out your card from your knocks, so it can pay to
bluff. An easy gossip minds its own card, and never guesses yours. On the game's last knock, a sharp
gossip takes a *sure* door if there is one. That's a door that leaves it alone with the highest
total, however the other cards might have been dealt. It doesn't reckon with swaps, so a swap may
still foil it.

A game has two rounds for each player, and the first knock moves on by a seat each round. `--rounds`
takes any number from 1, but only a multiple of the number of players gives everyone the last knock
equally often.

A game ends by printing its `--seed`, unless you gave one. A seed deals the same game again, but
only to the same number of players. Whoever chooses a seed can look up its cards.

## Sharing a screen

When two or three people share the screen, you type your name to see or swap your card, and press
Enter to scroll it away. That stops accidents, but not cheats: anyone can scroll back to a card or
type another person's name. Everyone sees a `try`, too, and that you typed `swap`, but not whether
you went on to take a card. So there, `story` leaves out everyone's swaps, even your own.

Use a window no taller than 100 lines. A card or a swap is hidden only by the 100 blank lines that
scroll it away, so a taller window may still show it on the next person's turn.

Case doesn't matter in a name, with one limit. The game can't know a name's language, so `i` pairs
with `I`, and a Turkish dotted `İ` or dotless `ı` must be typed as the prompt shows it. So İpek can
type `İPEK` but not `ipek`, and `Işık` and `IŞIK` are two different players.

## What is proved

`stet prove` checks that these rules hold in every game.

- **Habits.** Each neighbor changes a sentence just as src/habits.stet says, which restates `help`
  and the list of doors. Nobody is ever their own victim.
- **The deal.** The six cards differ, each can come true at the start, and no two players are dealt
  the same one. A seed that you didn't choose is drawn from at least 2^59.
- **Knocks.** The rules allow a knock just when the round isn't over, and the neighbor is on the
  street and hasn't heard. Turns go round the table, so everyone gets as many, and the first moves
  on by a seat each round. A person's knock goes only to the door that their command was understood
  to name. Nothing but an accepted knock or a swap changes the game on their turn.
- **Retellings.** A finished round has printed all six in full. The story has the opening sentence
  and then each retelling so far, in order, and nothing else but a lone person's swap.
- **Scores.** Each player scores their own card after the sixth knock, and at no other time. A card
  that comes true beats every other. The winners are those with the highest total, and aren't named
  before the end.
- **Hopes.** `hopes` finds the most that a card can still score, and a route that scores it. Of
  equal routes, it takes the one with the lowest first door, then the lowest second, and so on.
- **Swaps.** The rules allow a swap just when you're a person, haven't swapped this round and aren't
  on your last knock. You get the card that your answer was understood to name, and keeping your own
  doesn't use up the swap. The turn, the scores and your rivals' cards stay as they were. The hint
  to swap is made just when the list of commands above says.
- **Gossips.** A gossip picks an open door. It picks the same one, and mutters the same words,
  whatever its rivals hold or have swapped in this round. A sharp gossip takes a sure door whenever
  there is one, and nothing else makes a gossip mind the totals or which round it is.
- **Secret cards.** Until the last door, a gossip's card isn't turned over, and `card` shows only
  that of the player whose turn it is. The doors, `try` and the story are shown only on a person's
  turn, and read the same whatever the others hold. Outside src/game.stet, only the code that
  src/main.stet lists can read a card or a swap, and `hopes` isn't on that list.
- **A shared screen.** The doors, `try` and the story read the same whatever anyone holds or has
  swapped. Until the last door, your card is shown only straight after a line has been accepted as
  your name, and a wrong answer costs nothing. `swap` waits for your name before it looks at whether
  you've swapped, and ends with 100 blank lines unless you leave the game.

No proof hides what a player can work out. A gossip's knocks and guesses say something about its own
card.

## What is only tested

`stet test --scripts` checks the rest, on sample games.

- The game doesn't crash or hang, and dealing finishes.
- The command line and what you type are understood and acted on, so that a knock or a swap that the
  rules allow really happens. Your name is accepted, and other lines aren't.
- The right words, letters and numbers are printed, and the retellings come in order. The story has
  a lone person's swap, in the right place.
- On a shared screen, a card that you've looked at is scrolled away, and nothing left in view shows
  whether you swapped.
- Any seat may get any card, a seed deals the same game again, and a swap doesn't change later
  deals. The seed stays secret until the game has ended.
- A gossip plays for its own card, plans and guesses well, and takes the best of several sure doors.
  It mutters its honest guess, and never names its own card.

The tests that play the whole program are in src/end_to_end/, with a file for each group of rules.
One of them plays the round on this page. A referee (src/referee.tests) checks whole games from what
they print, at all seven mixes of people and gossips, and with swaps at the five that have a person.
