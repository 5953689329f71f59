# By the Last Doorstep

A game of steering a rumor from door to door, for two or three players at a terminal. Any of them
can be a computer gossip.

A rumor says who did what to whom, where and how often. Nine neighbors live on the street, and each
gets it wrong in one known way. Players take turns choosing who hears it next:

    The rumor begins:
      The miller chased the baker at the forge three times.
    ...
    Mrs. Prattle tells Gus, who makes the goat the victim:
      The miller chased the goat at the forge three times.
    ...
    Old Tattle mutters, "Mrs. Prattle has card D, I'd wager."
    Old Tattle tells Cuthbert, who blames the culprit's cousin:
      The miller's cousin chased the goat at the forge three times.

Six possible endings are pinned to the notice board, and each player secretly holds one. After the
sixth door, you score a point for each of the five parts that matches your card, or 7 if they all
do. The highest total after the last round wins. Sharp gossips plan to the last door, and work
out your card from your knocks, so it can pay to bluff. With `--easy`, they mind their own cards
instead, and never guess yours.

On the game's last knock, a sharp gossip takes a *sure* door if there is one. That's a door that
leaves it alone with the highest total, however the other cards might have been dealt. It doesn't
reckon with swaps, so a swap may still foil it.

## Playing

Build it with `stet build`, and then:

    tmp/main                      # you against one sharp gossip
    tmp/main --easy               # against a gossip who doesn't try to thwart you
    tmp/main Ann --gossips 2      # against two
    tmp/main Ann Bob --rounds 2   # two people at one keyboard
    tmp/main --watch --seed 3     # watch the game above

On your turn, type a door's number or a neighbor's name. `try 4 1 7` shows what those doors would do
without knocking. There are also `look`, `card`, `board`, `help` and `quit`. A game ends by printing
its `--seed`, unless you gave one. That deals the same game again, to the same number of players.

Your rivals' knocks can leave your card with no way to come true. Two commands help, and neither
takes a knock:
- `hopes` lists the most that each card can still score, and the doors that would do it, whoever
  knocks at them.
- `swap` lets you secretly take any other card on the board, once a round and not on your last
  knock. Only people swap, and the gossips aren't told. A rival may hold the card that you take, so
  two players may end up with one card, and then both score it in full. If you're the only person,
  the doors say when your card can't come true and you may still swap.

If you lose track, `story` tells the round again: the opening sentence, and then each knock, with
who made it and what the rumor became. If you're the only person, it shows where you swapped, too.
It takes no knock.

A game has two rounds for each player. `--rounds` takes any number from 1, but only a multiple of
the number of players gives everyone the last knock equally often. Players with the same highest
total share the win.

When two or three people share the screen, type your name to see or swap your card, and press Enter
to scroll it away. That stops accidents, but not cheats: anyone can scroll back to a card or type
another person's name. Everyone sees a `try`, too, and that you typed `swap`, but not whether you
went on to take a card. So there, `story` leaves out everyone's swaps, even your own.

If you share a screen, use a window no taller than 100 lines. A card is hidden only by the 100 blank
lines that scroll it away, so a taller window may still show it on the next person's turn.

Case doesn't matter in a name, with one limit. The game can't know a name's language, so `i` pairs
with `I`, and a Turkish dotted `İ` or dotless `ı` must be typed as the prompt shows it. So İpek can
type `İPEK` but not `ipek`, and `Işık` and `IŞIK` are two different players.

## How sure it is

The proofs cover the rules, and who may see a card. The keyboard and the screen are mostly only
tested: that what you type is understood and acted on, and that the right words, letters and numbers
are printed. So where a rule below allows a knock or a swap, it's only tested that typing it works.
The proofs don't rule out a crash or a hang, either.

Proved, of the rules:
- Each neighbor changes every sentence just as their habit says, and changes nothing else. The proof
  is against src/habits.stet, which restates what `help` and the list of doors say.
- Nobody is ever their own victim.
- Every card on the board can come true at the start, by some route through six different doors. No
  two cards are the same, and no two players are dealt the same one.
- No neighbor hears a rumor twice. The rules allow a knock just when the round isn't over, and the
  neighbor is on the street and hasn't heard. A refused knock changes nothing.
- Your knock goes only to the door that your command was understood to name.
- Turns go round the table, one knock each, so every player gets as many in a round. A person's turn
  goes to the keyboard, and a gossip's to a gossip. The first knock moves on by a seat each round.
- A finished round has printed all six retellings, each with all five parts of its sentence. Their
  order is only tested.
- The story has the opening sentence and then every knock of this round, in order, in the two lines
  that reported it. It has nothing else but a line for your swap, if you're the only person. That
  this line is there, and in the right place, is only tested.
- Only a knock or a swap changes the game on your turn. So after `story` it's still your knock, and
  you may swap just as before.
- After the sixth knock, each player scores the points for their own card, as given above. No other
  knock scores. A card that comes true outscores every other card.
- `hopes` finds the most that a card can still score, and a route that scores it. Of equally good
  routes, it takes the one with the lowest first door, then the lowest second, and so on.
- The rules allow a swap just when you're a person, haven't swapped this round and aren't on your
  last knock. You get the card that your answer was understood to name, and keeping your own doesn't
  use up the swap. A swap doesn't change the turn, a rival's card or the scores. That it doesn't
  change later deals is only tested.
- The hint to swap is made just when you're the only person, you may swap, and your card can't come
  true.
- Nobody is named the winner before the last door of the last round, and the winners are just those
  with the highest total.
- On the game's last knock, a sharp gossip takes a sure door whenever there is one. Which of several
  it takes is only tested. Nothing else makes a gossip mind the totals, or which round it is.

Proved, of the secret cards:
- A gossip picks an open door. It would pick the same one, and mutter the same words, whatever cards
  its rivals held this round, and whether or not they had swapped in it.
- A gossip's card isn't turned over before the last door. That a gossip never names it in its
  muttering is only tested.
- The list of doors, `try` and the story are shown only on a person's turn, and read the same
  whatever cards the others hold. The `hopes` list is made without sight of anyone's card.
- `card` shows only the card of the player whose turn it is.
- Whether you may swap doesn't depend on your rivals' cards or swaps.
- Outside src/game.stet, which keeps the cards, a card can be read only for the list of doors,
  `try`, showing you your own card, the story's swap line, the muttering and the end of a round. Who
  has swapped can be read only for the list of doors, `swap`, the swap line and the end of a round.
  Nor can that code peek by playing ahead in a copy of the game.
- A seed that you didn't choose is drawn at random from at least 2^59, too many to try them all.
  That it stays secret until the game has ended is only tested.

Proved, whenever two or more people share the screen:
- The list of doors, `try` and the story read the same whatever cards anyone holds, and whoever has
  swapped.
- Until the last door, your card is shown only straight after you've been asked for your name and a
  line has been accepted as your name. That your name is accepted and other lines aren't, and that
  the card is then scrolled away, are only tested.
- A wrong answer there costs nothing: you may try again, and it's still the same player's knock.
  Only `quit`, or input that ends or can't be read, leaves the game.
- `swap` doesn't look at whether you've swapped until your name has been accepted. Unless you leave
  the game there, it ends with 100 blank lines. That nothing else shows whether you swapped, until
  the last door, is only tested.

No proof hides what a player can work out: a gossip's knocks and guesses say something about its own
card, and whoever chooses a `--seed` can look up its cards.

Also only tested:
- That dealing finishes, that any seat may get any card, and that a seed deals the same game again.
- That a gossip plays for its own card, plans and guesses well, and mutters its honest guess.
- Reading the command line.

A referee (src/referee.tests) checks whole games from what they print, at all seven mixes of people
and gossips, and with swaps at the five that have a person. At those five, each story is checked
against what its round had printed, and the rest of the game against the same one with no stories.
