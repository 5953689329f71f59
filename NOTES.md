# Notes

## Open questions about the spec
None.

## Rules that must always hold
1. A neighbor always changes the same sentence in the same way, as their habit says.
2. No neighbor hears the rumor twice.
3. My card can come true: some route from the opening sentence ends in exactly its sentence.
4. My score depends only on which parts of the final sentence match my card.
5. I get as many knocks in a round as anyone else.
6. I get to read every retelling in full. The story has each of this round's, in order, with the
   player who knocked.
7. Cards and swaps are secret until the last door. I'm shown no player's card but my own, and my
   swap goes the same whatever my rivals hold. On a shared screen, my card is shown only straight
   after my name has been typed at the prompt that asks me for it, and nothing that's left in view
   shows whether I swapped, or for what.
8. The gossips don't cheat. They knock by the same rules, and nothing that they do or say depends on
   their rivals' cards or swaps in this round. Earlier swaps reach them only through the public
   totals.
9. A refused knock, a wrong answer to the prompt for my name, and asking for the story cost me
   nothing. It's still the same player's knock, and I may see my card and swap just as before.
10. I swap once a round at most, never on my last knock, and it changes nobody else's card.
11. `hopes` is exact: each route scores just what it says, and no route scores more.
12. On the game's last knock, a sharp gossip takes a sure door whenever there is one.

## Other rules
- Each round has a new street, drawn from fourteen neighbors: three who change the people, and two
  each for the deed, the place and the number.
- People sit before gossips.
- `swap` shows my card and the `hopes` list, and asks for a letter. An empty line or my own letter
  keeps my card, and I may still swap later. `quit` leaves, and any other line repeats the question.
  Case and spaces are ignored there just as in a command.
- On my last knock, `swap` only says that it's too late, whether or not I've swapped. Before that,
  it shows my card first, and only then says if I've swapped already.
- The round's end reports a card that I swapped for as if I'd been dealt it, and names the old one.
- The story has no blank lines, headings, mutters, tries or refused knocks, and keeping my card gets
  no line. `story` is a command only at the turn's prompt, and works on my last knock too.
- A sharp gossip knocks for its lead in the round, so it may give up a point to cost its rivals
  more. If any door is sure, it chooses in that way among the sure doors only.
- A sharp gossip says aloud the deal that it thinks likeliest, so it never suspects a rival of
  holding its own card, or two rivals of holding the same one, even though a swap can make that so.
  That's a fair clue to its own card, and `help` says so.
- Just when an easy gossip is at the table, `help` says that easy gossips never guess, in place of
  that clue and the advice to bluff.
- When people share a screen, each is asked for their name at the start of a round, and for `card`
  and `swap`, but not for `hopes` or `story`. The whole line is compared as two players' names are.
  Any other line gets a one-line reminder, except `quit`, which leaves unless it's that person's
  name.
- On a shared screen, the doors and `try` show no points. A line answers only one prompt.
- The seed is printed when a game is abandoned too, but not after Ctrl-C.
- Names can't be blank or have control characters, and must differ by more than case. Invisible
  characters count for nothing, but letters that only look alike are different.
- `quit` or the end of input abandons the game with no winner, and exits with 0. A bad command line
  exits with 2, input that can't be read with 1, lost output with 101 and a closed pipe with 141.
