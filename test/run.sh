#!/bin/sh
# Plays the built program, $PROGRAM. It runs in an empty folder.
set -e

for _ in $(seq 16); do printf '\nchallenge\n12 lean\nchallenge\n'; done > moves

# A game reaches its end, and a seed repeats it.
"$PROGRAM" --seed 7 < moves > first
"$PROGRAM" --seed 7 < moves > second
"$PROGRAM" --seed 8 < moves > other
grep -q 'A fishing boat appears' first
cmp first second
if cmp -s first other; then exit 1; fi

# A huge line, and one that isn't UTF-8, are just misunderstood.
{ head -c 10000000 /dev/zero | tr '\0' x; printf '\n\377\376\nquit\n'; } | "$PROGRAM" > out
test "$(grep -c '^Press Enter to begin the round' out)" = 2

# A huge `think` gets a short answer.
{ printf '\nthink'; yes ' any botan=1-3 tetsu' | head -n 500000 | tr -d '\n'; echo; } > guess
"$PROGRAM" --seed 3 < guess > long
printf '\nthink any botan=1-3 tetsu\n' | "$PROGRAM" --seed 3 > short
cmp long short

# A round number of ten million digits is just one that there hasn't been.
{ printf 'recall '; head -c 10000000 /dev/zero | tr '\0' 9; echo; } | "$PROGRAM" > out
grep -q "^There's been no such round" out
