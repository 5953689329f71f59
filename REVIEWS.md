# Reviews

## 2027-01-09, after `story`
**No bug found.**

What I tried, on the built program:
- 1,000 games (2,049 rounds) at all five tables that have a person, with seeds from the whole range.
  A separate model, written from `help` and NOTES.md, typed random commands, wrong answers and
  swaps. It checked every retelling, `story`, `hopes`, `try`, swap hint, score and verdict.
- The 14 examples and the ticket's 6 cases, which match byte for byte.
- Odd case, spaces, tabs and CR LF. Players called `Sid`, `Story`, `card`, `7` and `李`. Blank,
  clashing and invalid names, and the edges of each option.
- At a terminal: Ctrl-C, Ctrl-D, `quit` with a card in view, and what's left in view on a shared
  screen after a swap and after keeping the card, which is the same.
- Closed input, a closed pipe, full output, the game piped into itself, and a `try` of two million
  doors. 200 rounds of three sharp gossips take 28 s, and 100,000 easy rounds take 3 s.

For the owner to decide:
1. **On a shared screen, `story` has no swap line, though the ticket asks for one.** With
   `Ann Bob --seed 3`, Ann swaps D for C and types `story`, and gets only the opening sentence. It
   keeps her swap secret, but she can't see when she made it. This is NOTES.md's open question.
2. **A card on a shared screen is hidden only by 100 blank lines.** Anyone can scroll back to it, or
   see it by typing its holder's name, as README.md says. A window more than about 105 lines tall
   would keep it in view with no scrolling, and nothing warns of that.
3. **Turkish names don't follow the rule on case.** `Işık IŞIK` are seated as two players, though
   NOTES.md says that names differ by more than case. At Işık's prompt, `ışık` and `IŞIK` are wrong
   answers. Nothing is lost, since `Işık` works, and this is Unicode's default comparison.

What's called proved: in a scratch copy I made these five slips together, and all 151 claims were
still proved. The committed program has none of them, but README.md shouldn't count them as ruled
out by proof.
- The story always puts the swap before the first knock (`Game.knocks_before_swap`).
- A gossip mutters its own card in place of its guess (`screen.suspicions`).
- `swap` says that it's too late at every knock but the round's first (`play.human_turn`).
- A person can never knock at Sid's door (`play.human_turn`).
- Any line as long as a player's name shows their card (`seating.is_name_of`).
