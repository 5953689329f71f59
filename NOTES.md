# Notes

## Open questions about the spec
- **Does every neighbor hear the rumor?** The spec doesn't say when it stops. Here it stops at the
  sixth of nine doors, so that the last player still has a choice.
- **How many can play?** Two or three, since they share the six knocks evenly.
- **What does a gossip guess among?** Six cards are pinned up for all to see, and each player
  secretly holds one. So people can guess at a gossip's aim just as it guesses at theirs.
- **Is a card reachable against any rivals?** No. Some route reaches it from the opening sentence,
  and the other players may well spoil that route.
- **Should a gossip guess aloud before the last door?** It does, and it never names its own card, so
  each card that it names is one that it can't hold. It could wait for the last door, or bluff.
- **Is scrolling enough to hide a card on a shared screen?** Anyone can scroll back, and a `try`
  stays in view. The game could clear the terminal, though that isn't printing whole lines.
- **Should `--rounds` have to be a multiple of the players?** Any number is accepted, so one player
  may get the last knock, which is the strongest, once more than another.

## Rules that must always hold
1. A neighbor always changes the same sentence in the same way, as their habit says.
2. No neighbor hears the rumor twice, and a knock that's refused costs me nothing.
3. My card can come true: some route ends in exactly its sentence.
4. My score depends only on which parts of the final sentence match my card.
5. The gossips don't cheat: nothing that they do or say comes from seeing my card, and they knock by
   the same rules.
6. I get to read every retelling in full.
7. I get as many knocks in a round as anyone else.
8. Until the last door, I'm shown no player's card but my own, and no other person is shown mine.
9. On a shared screen, until the last door, my card is shown only straight after my name has been
   typed at the prompt that asks me for it.
10. A wrong answer to that prompt costs me nothing: I can still see my card, and it's still the same
    player's knock.

## Other rules
- Each round has a new street, drawn from fourteen neighbors: three who change the people, and two
  each for the deed, the place and the number.
- The first knock moves on by a seat each round. By default there are two rounds for each player,
  so everyone has the last knock as often. People sit before gossips.
- Players with the same highest total share the win.
- A sharp gossip knocks for its lead over its rivals, so it may give up a point to cost them more.
  It says aloud the deal that it thinks likeliest, so it never suspects a rival of holding its own
  card, or two rivals of holding the same one.
- When people share a screen, each is asked for their name at the start of a round, and for `card`.
  The whole line is compared as two players' names are. Any other line gets a one-line reminder,
  except `quit`, which leaves unless it's that person's name.
- On a shared screen, Enter scrolls a card away by blank lines, and doors and `try` show no points.
  A line answers only one prompt.
- The seed gives away every card, so it's printed last, when the game is over or abandoned. It isn't
  printed after Ctrl-C, or if the players gave it themselves.
- Names can't be blank or have control characters, and must differ by more than case. Invisible
  characters count for nothing, but letters that only look alike are different.
- `quit` or the end of input abandons the game with no winner, and exits with 0. A bad command line
  exits with 2, input that can't be read with 1, lost output with 101 and a closed pipe with 141.
