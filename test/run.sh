#!/bin/sh
# Plays the built program, $PROGRAM.
set -eu

expect_text() {
  grep -qF -- "$1" out || { echo "expected '$1', but got: $(cat out)"; exit 1; }
}

# Whole games, in which the player passes and accepts every offer.
for seed in 1 2 3 4 5 6 7 8 9 10; do
  printf 'pass\nyes\n%.0s' 1 2 3 4 5 6 | "$PROGRAM" --seed "$seed" > out
  expect_text 'Round 6 of 6'
  expect_text 'RESULTS'
  if grep '.\{81\}' out; then echo "seed $seed: a line is too wide for a terminal"; exit 1; fi
done

# The longest season, with tips and notes all through it.
for seed in 1 2 3 9223372036854775805; do
  printf 'tip 60\npass\nyes\nnotes a\n%.0s' $(seq 42) | "$PROGRAM" --seed "$seed" --days 7 > out
  expect_text 'You have already tipped today.'
  expect_text 'Day 7 of 7. Round 6 of 6'
  expect_text 'Day 7. The original line was'
  if grep '.\{81\}' out; then echo "seed $seed: a line is too wide for a terminal"; exit 1; fi
done

# A very long line, and bytes that aren't text, are only mistakes.
{ head -c 10000000 /dev/zero | tr '\0' x; printf '\n\377\376\npass\n'; } | "$PROGRAM" --seed 1 > out
expect_text "I don't know that command"

{ printf 'notes'; yes ' a' | head -n 5000000 | tr -d '\n'; } | "$PROGRAM" --seed 1 > out
expect_text 'Name one of the other herders'

{ printf 'tip '; head -c 10000000 /dev/zero | tr '\0' 9; } | "$PROGRAM" --seed 1 > out
expect_text 'Give a whole number of dates that you could pay'

{ printf 'pay a 1'; yes ',000' | head -n 2500000 | tr -d '\n'; } | "$PROGRAM" --seed 1 > out
expect_text 'Give a whole number of dates that the camp could pay'
