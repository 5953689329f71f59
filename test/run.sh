#!/bin/sh
# Plays the built program, $PROGRAM. It runs in an empty folder.
set -eu

expect_count() {
  found=$(grep -c -- "$2" out || true)
  [ "$found" = "$1" ] || { echo "expected $1 lines with '$2', but found $found"; exit 1; }
}

# The heaviest thinking there is: three sharp gossips. A seed gives the same game every time.
"$PROGRAM" --watch --gossips 3 --seed 1 > out
"$PROGRAM" --watch --gossips 3 --seed 1 > again
cmp out again
expect_count 36 ' tells '
expect_count 6 '^Scores: '

# A player who tries every door in turn finishes a game, whatever is dealt.
for _ in $(seq 20); do seq 9; done | "$PROGRAM" Ann --gossips 2 > out
tail -n 1 out  # This has the seed, in case of a failure.
expect_count 12 '^Ann tells '
expect_count 1 'the talk of the village\|share the win'

# A huge line and a line that isn't text are just bad commands.
{ head -c 5000000 /dev/zero | tr '\0' 7; printf '\n\377\376\033[2J\nquit\n'; } | "$PROGRAM" > out
expect_count 2 'neither a door nor a command'
expect_count 1 'Goodbye'

# At the prompt for a name they're just wrong answers, and so are a great many Enters.
{
  head -c 5000000 /dev/zero | tr '\0' A; printf '\nAnn\377\n'
  head -c 100000 /dev/zero | tr '\0' '\n'; echo Ann
} | "$PROGRAM" Ann Bob > out
expect_count 100002 '^Type Ann to see the card'
expect_count 1 ' holds card '

# At the question that `swap` asks, they just repeat it.
{
  echo swap; head -c 5000000 /dev/zero | tr '\0' A; printf '\nA\377\n'
  yes G | head -n 100000; echo A
} | "$PROGRAM" --seed 3 > out
expect_count 100003 '^Type a letter to swap'
expect_count 1 "^You've swapped"

# The longest story there is, with five knocks and a swap, is told as often as it's asked for.
{ printf '1\n6\n7\n\nswap\nF\n1\n2\n'; yes story | head -n 100000; } | "$PROGRAM" Ann --seed 3 > out
expect_count 100000 '^Ann swaps card E for card F'
expect_count 100001 '^Mrs. Prattle tells Rosie'

# Input that can't be read, such as a folder, is an error and not a goodbye.
status=0
"$PROGRAM" < . > out 2>&1 || status=$?
[ "$status" = 1 ] || { echo "expected exit code 1, but got $status"; exit 1; }
expect_count 1 '^doorstep: '
expect_count 1 '^To deal this game again'
