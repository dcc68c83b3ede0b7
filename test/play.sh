#!/bin/sh
# Plays the built game, $PROGRAM, from start to finish, and then with awkward input.
set -eu

expect_count() {
  found=$(grep -cF -- "$2" out || true)
  [ "$found" = "$1" ] || { echo "expected $1 of '$2', but found $found"; tail -n 40 out; exit 1; }
}

expect_ending() {
  expect_count 1 'The pagoda is standing.'
  expect_count 1 'Total         500'
}

expect_adjourned_after() {
  verdict="The meeting stands adjourned after $1 of 12 jolts. Nobody wins."
  [ "$(tail -n 1 out)" = "$verdict" ] || { echo "expected '$verdict'"; tail -n 3 out; exit 1; }
}

for _ in 1 2 3 4 5 6; do printf 'left 4\nright\nr1\r\nr\r\n'; done > moves
"$PROGRAM" < moves > out
expect_count 12 'Sway: '
expect_ending

# The meeting's number replays it.
seed=$(sed -n 's/^Extraordinary meeting no\. //p' out)
"$PROGRAM" --seed "$seed" < moves | diff out -

"$PROGRAM" < /dev/null > out
expect_count 0 'Sway: '
expect_ending
expect_adjourned_after 0

# A 20 MB line, bytes that aren't text and 100,000 mistakes don't stop the game.
{
  head -c 20000000 /dev/zero | tr '\0' x
  printf '\n\377\376\n'
  yes up | head -n 100000
  cat moves
} | "$PROGRAM" > out
expect_count 100002 'cannot minute'
expect_count 12 'Sway: '
expect_ending

# A move is still played when it's spread over a 20 MB line.
spaces() { head -c 5000000 /dev/zero | tr '\0' ' '; }
{ for part in LEFT , 5 tiles; do printf '%s' "$part"; spaces; done; printf '!\n'; } | "$PROGRAM" > out
expect_count 1 'You           LEFT, 5 tiles!'
expect_ending

# So is an accusation, and one that runs on for ten million words is shown an example.
{
  for part in ACCUSE fourth floor nervous; do printf '%s' "$part"; spaces; done
  printf '\naccuse'
  yes ' a' | head -n 10000000 | tr -d '\n'
  printf '\n'
  cat moves
} | "$PROGRAM" --habits wary,nervous > out
expect_count 1 'Upheld. The fourth floor is nervous, and pays you 12 tiles.'
expect_count 1 'Accuse the second or the fourth'
expect_count 1 'the second floor was wary, and the fourth nervous.'
expect_ending

# Lines of 50 MB get their usual replies, whether they're marks, numbers or no-break spaces.
repeated() { yes "$1" | tr -d '\n' | head -c 50000000; }
{
  head -c 50000000 /dev/zero
  printf '\n'
  repeated 1,2,
  printf '\n'
  repeated ,
  printf 'nails\nleft'
  repeated "$(printf '\302\240')"
  printf '3\n'
} | "$PROGRAM" > out
expect_count 2 'cannot minute'
expect_count 1 'long silence'
expect_count 1 'You           left, 3 tiles'
expect_ending

# However often an accusation is repeated, it's paid for once at most.
{
  for charge in 'second loud' 'fourth loud' 'second wary'; do yes "accuse $charge" | head -n 100000; done
  head -n 22 moves
  yes 'accuse second wary' | head -n 100000
} | "$PROGRAM" --seed 11 --habits wary,nervous > out
expect_count 2 'Dismissed.'
expect_count 199998 'It is already minuted'
expect_count 100000 'You cannot spare 8 tiles'
expect_count 100000 'You have 84 tiles, and would need 92.'
expect_count 1 'Upheld.'
expect_count 99999 'has been found out'
expect_ending

# A rebuilt meeting's number replays it, habits and all.
"$PROGRAM" --rebuilt < moves > out
expect_count 1 'The carpenter owns up'
seed=$(sed -n 's/^Extraordinary meeting no\. //p' out)
"$PROGRAM" --rebuilt --seed "$seed" < moves | diff out -

# Input that can't be read is reported, and the pagoda still stands.
status=0
"$PROGRAM" < . > out 2> errors || status=$?
[ "$status" = 2 ] || { echo "expected exit code 2, but got $status"; exit 1; }
grep -q 'standard input' errors
expect_ending
expect_adjourned_after 0
