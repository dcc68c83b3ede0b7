#!/bin/sh
# The example in README.md runs as it's shown.
set -eu

readme="$(dirname "$0")/../README.md"
seed=$(sed -n 's/^This is the first jolt of `tmp\/main --seed \([0-9]*\)`.*/\1/p' "$readme")
sed -n '/^```$/,/^```$/p' "$readme" | grep -v '^```$' > example
grep -v '^> ' example > shown
echo >> shown  # A blank line comes before the next jolt.

sed -n 's/^> //p' example | "$PROGRAM" --seed "$seed" > out
sed -n '/^--- Jolt 1 /,/^--- Jolt 2 /p' out | sed '$d' | diff shown -
