# Notes

## Open questions about the spec
None.

## Rules that must always hold
1. A neighbor always changes the same sentence in the same way, as their habit says.
2. No neighbor hears the rumor twice, and a knock that's refused costs me nothing.
3. My card can come true: some route ends in exactly its sentence.
4. My score depends only on which parts of the final sentence match my card.
5. The gossips don't cheat: nothing that they do or say comes from seeing my card, and they knock by
   the same rules.
6. I get to read every retelling in full.
7. I get as many knocks in a round as anyone else.
8. Until the last door, I'm shown no player's card but my own, and no other person is shown mine.
9. On a shared screen, until the last door, my card is shown only straight after my name has been
   typed at the prompt that asks me for it.
10. A wrong answer to that prompt costs me nothing: I can still see my card, and it's still the same
    player's knock.

## Other rules
- Two or three play, and the rumor stops at the sixth of nine doors.
- The six cards are public, and each player secretly holds one.
- A card is reachable from the opening sentence, and rivals may spoil its route.
- Each round has a new street, drawn from fourteen neighbors: three who change the people, and two
  each for the deed, the place and the number.
- The first knock moves on by a seat each round. By default there are two rounds for each player,
  so everyone has the last knock as often, but any number of rounds is accepted. People sit before
  gossips.
- Players with the same highest total share the win.
- A sharp gossip knocks for its lead over its rivals, so it may give up a point to cost them more.
  It says aloud the deal that it thinks likeliest, so it never suspects a rival of holding its own
  card, or two rivals of holding the same one. That's a fair clue to its own card, and `help` says
  so.
- When people share a screen, each is asked for their name at the start of a round, and for `card`.
  The whole line is compared as two players' names are. Any other line gets a one-line reminder,
  except `quit`, which leaves unless it's that person's name.
- On a shared screen, Enter scrolls a card away by blank lines, and doors and `try` show no points.
  A line answers only one prompt.
- The game keeps to whole lines, and doesn't clear the terminal. So it doesn't stop anyone from
  scrolling back to a card or typing another person's name. Everyone sees a `try`, as `help` warns.
- The seed gives away every card, so it's printed last, when the game is over or abandoned. It isn't
  printed after Ctrl-C, or if the players gave it themselves.
- Names can't be blank or have control characters, and must differ by more than case. Invisible
  characters count for nothing, but letters that only look alike are different.
- `quit` or the end of input abandons the game with no winner, and exits with 0. A bad command line
  exits with 2, input that can't be read with 1, lost output with 101 and a closed pipe with 141.
