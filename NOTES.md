# Notes

## Open questions about the spec
- **Does every neighbor hear the rumor?** The spec doesn't say when it stops. Here it stops at the
  sixth of nine doors, so that the last player still has a choice.
- **How many can play?** Two or three, since they share the six knocks evenly.
- **What does a gossip guess among?** Six cards are pinned up for all to see, and each player
  secretly holds one. So people can guess at a gossip's aim just as it guesses at theirs.
- **Is a card reachable against any rivals?** No. Some route reaches it from the opening sentence,
  and the other players may well spoil that route.

## Rules that must always hold
1. A neighbor always changes the same sentence in the same way, as their habit says.
2. No neighbor hears the rumor twice, and a knock that's refused costs me nothing.
3. My card can come true: some route ends in exactly its sentence.
4. My score depends only on which parts of the final sentence match my card.
5. The gossips don't cheat: they never see my card, and they knock by the same rules.
6. I get to read every retelling in full.
7. I get as many knocks in a round as anyone else.
