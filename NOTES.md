# Notes

## Open questions about the spec
None.

## Rules that must always hold
1. A neighbor always changes the same sentence in the same way, as their habit says.
2. No neighbor hears the rumor twice, and a knock that's refused costs me nothing.
3. My card can come true: some route from the opening sentence ends in exactly its sentence.
4. My score depends only on which parts of the final sentence match my card.
5. The gossips don't cheat: nothing that they do or say comes from seeing my card, and they knock by
   the same rules. They choose the same door whatever cards their rivals hold this round, and
   whether or not they've swapped. The totals of earlier rounds are public.
6. I get to read every retelling in full.
7. I get as many knocks in a round as anyone else.
8. Until the last door, I'm shown no player's card but my own, and no other person is shown mine.
9. On a shared screen, until the last door, my card is shown only straight after my name has been
   typed at the prompt that asks me for it.
10. A wrong answer to that prompt costs me nothing: I can still see my card, and it's still the same
    player's knock.
11. `hopes` is exact: each route scores just what it says, and no route scores more.
12. A swap gives nothing away. It goes the same whatever cards my rivals hold, and no gossip learns
    of it. On a shared screen, until the last door, nothing that's left in view shows whether I
    swapped, or for what.
13. I swap once a round at most, never on my last knock, and it changes nobody else's card.
14. The story has every knock of this round, in order, with the player who made it and the sentence
    that it led to.
15. Asking for the story changes nothing: it's still my knock, and I may swap just as before.
16. On the game's last knock, a sharp gossip takes a sure door whenever there is one.

## Other rules
- Two or three play, and the rumor stops at the sixth of nine doors.
- The six cards are public, and each player is secretly dealt a different one.
- A card is reachable from the opening sentence, and rivals may spoil its route.
- Among equally good routes, `hopes` gives the one with the lowest first door, then the lowest
  second, and so on. It's the same for everyone, and needs no name.
- `swap` shows my card and the `hopes` list, and asks for a letter. An empty line or my own letter
  keeps my card, and I may still swap later. `quit` leaves, and any other line repeats the question.
  Case and spaces are ignored there just as in a command.
- On my last knock, `swap` only says that it's too late, whether or not I've swapped. Before that,
  it shows my card first, and only then says if I've swapped already.
- The round's end reports a card that I swapped for as if I'd been dealt it, and names the old one.
- When I'm the only person, the doors tell me if my card can't come true and I may still swap.
- `story` gives this round's opening sentence, and each knock as the two lines that reported it. It
  has no blank lines, headings, mutters, tries or refused knocks. It's a command only at the turn's
  prompt, which doesn't list it, and it works on my last knock too.
- When I'm the only person, the story has a line for my swap, at the point where I made it. Keeping
  my card gets no line. On a shared screen, the story has nobody's swap and asks for no name, since
  `card` already shows what I hold.
- Each round has a new street, drawn from fourteen neighbors: three who change the people, and two
  each for the deed, the place and the number.
- The first knock moves on by a seat each round. By default there are two rounds for each player,
  so everyone has the last knock as often, but any number of rounds is accepted. People sit before
  gossips.
- Players with the same highest total share the win.
- A sharp gossip knocks for its lead in the round, so it may give up a point to cost its rivals
  more. If any door is sure, it chooses in that way among the sure doors only. Nothing else makes a
  gossip mind the totals, and an easy gossip never does.
- A door is sure if, on the sixth knock of the last round, it leaves the gossip alone with the
  highest total, however the other five cards might have been dealt to its rivals. The gossip
  doesn't reckon with swaps, so a swap may still foil it.
- A sharp gossip says aloud the deal that it thinks likeliest, so it never suspects a rival of
  holding its own card, or two rivals of holding the same one, even though a swap can make that so.
  That's a fair clue to its own card, and `help` says so.
- When an easy gossip is at the table, `help` says that easy gossips never guess, in place of that
  clue and the advice to bluff. With no gossips, it's the usual `help`, even with `--easy`.
- When people share a screen, each is asked for their name at the start of a round, and for `card`
  and `swap`. The whole line is compared as two players' names are. Any other line gets a one-line
  reminder, except `quit`, which leaves unless it's that person's name.
- On a shared screen, Enter scrolls a card or a swap away by 100 blank lines, so rules 8 and 12 need
  a window no taller than that. Doors and `try` show no points there. A line answers only one
  prompt.
- The game keeps to whole lines, and doesn't clear the terminal. So it doesn't stop anyone from
  scrolling back to a card or typing another person's name. Everyone sees a `try`, as `help` warns.
- The seed gives away every card, so it's printed last, when the game is over or abandoned. It isn't
  printed after Ctrl-C, or if the players gave it themselves.
- Names can't be blank or have control characters, and must differ by more than case. Invisible
  characters count for nothing, but letters that only look alike are different.
- In every name, `i` pairs with `I`, since the game can't know its language. So a dotted `İ` or a
  dotless `ı` must be typed as the prompt shows it, and `Işık` and `IŞIK` are different names.
- `quit` or the end of input abandons the game with no winner, and exits with 0. A bad command line
  exits with 2, input that can't be read with 1, lost output with 101 and a closed pipe with 141.
