# Reviews

## 2027-01-09, after `story`
**No bug found.**

What I tried, on the built program:
- 1,000 games (2,049 rounds) at all five tables that have a person, with seeds from the whole range.
  A separate model, written from `help` and NOTES.md, typed random commands, wrong answers and
  swaps. It checked every retelling, `story`, `hopes`, `try`, swap hint, score and verdict.
- The 14 examples and the ticket's 6 cases, which match byte for byte.
- Odd case, spaces, tabs and CR LF. Players called `Sid`, `Story`, `card`, `7` and `李`. Blank,
  clashing and invalid names, and the edges of each option.
- At a terminal: Ctrl-C, Ctrl-D, `quit` with a card in view, and what's left in view on a shared
  screen after a swap and after keeping the card, which is the same.
- Closed input, a closed pipe, full output, the game piped into itself, and a `try` of two million
  doors. 200 rounds of three sharp gossips take 28 s, and 100,000 easy rounds take 3 s.

For the owner to decide:
1. **On a shared screen, `story` has no swap line, though the ticket asks for one.** With
   `Ann Bob --seed 3`, Ann swaps D for C and types `story`, and gets only the opening sentence. It
   keeps her swap secret, but she can't see when she made it. This is NOTES.md's open question.
2. **A card on a shared screen is hidden only by 100 blank lines.** Anyone can scroll back to it, or
   see it by typing its holder's name, as README.md says. A window more than about 105 lines tall
   would keep it in view with no scrolling, and nothing warns of that.
3. **Turkish names don't follow the rule on case.** `Işık IŞIK` are seated as two players, though
   NOTES.md says that names differ by more than case. At Işık's prompt, `ışık` and `IŞIK` are wrong
   answers. Nothing is lost, since `Işık` works, and this is Unicode's default comparison.

What's called proved: in a scratch copy I made these five slips together, and all 151 claims were
still proved. The committed program has none of them, but README.md shouldn't count them as ruled
out by proof.
- The story always puts the swap before the first knock (`Game.knocks_before_swap`).
- A gossip mutters its own card in place of its guess (`screen.suspicions`).
- `swap` says that it's too late at every knock but the round's first (`play.human_turn`).
- A person can never knock at Sid's door (`play.human_turn`).
- Any line as long as a player's name shows their card (`seating.is_name_of`).

## 2027-01-09, a second look: the gossips, the deal and the terminal
**No bug found.** The three points above still stand, since the program hasn't changed.

What I tried, on the built program unless it says otherwise:
- 2,000 `--watch` games (12,000 rounds), with two and three gossips, sharp and easy, against a
  separate model. Every retelling, `Matches` line, total and winner agreed, and every printed
  "could have come true" route leads to its card. Each seat got each card about equally often.
- How the gossips play in those games. Every easy knock was the best for the gossip's own card, two
  doors ahead. On the last knock, a sharp gossip never gave up more than one point of its own. No
  mutter named the speaker's card, or one card for two rivals. "At a guess" was right 35% of the
  time, "I'd wager" 58% and "or I'll eat my hat" 92%.
- Whether dealing can be stuck, which isn't proved. In a model, each of the 466,560 pairs of an
  opening and a street has at least six different endings, so there are always six cards to find.
- 30 games with no `--seed`, each of which played again byte for byte from the seed that it printed.
- Playing through pipes and a terminal, blocking or not: the prompt arrives before the wait, and a
  slow reader loses nothing. A resize or a suspend in the middle of a line, a hangup, signals while
  gossips think, a byte-order mark, and a last line with no newline.
- About 40 odd names, such as joined emoji, Persian, decomposed accents and `Straße`. Odd ways to
  write options, doors and `try`, and numbers that would wrap at 32 or 64 bits.

For the owner to decide:
1. **A sharp gossip ignores the totals, so it can pass up a sure win.** With
   `--watch --gossips 3 --seed 231`, Old Tattle has the game's last knock, on 9 points to Miss
   Natter's 10 and Mrs. Prattle's 9. Cuthbert would win it the game whatever cards they held. It
   picks Dot, which is as good or better for that round alone, and ties 13 to 13. This happened in
   1 of 1,000 sharp games. NOTES.md says that it "knocks for its lead", but not that this means the
   round's lead.
2. **`help` tells an `--easy` player to bluff, which can only cost them.** It says "Gossips guess
   your card from your knocks, so bluff", and offers their guesses as a clue. Easy gossips never
   guess or mutter.
3. **A seed deals the same game only to the same number of players.** `Ann --seed 3` and
   `Ann --gossips 2 --seed 3` open with the same rumor, but their second rounds differ. The closing
   line says to "add" the seed, which is right, but `--help` says just "deal the same game again".
