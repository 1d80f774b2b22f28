#!/bin/sh
# Plays a whole night in each role, and the longest match, through the built program, $PROGRAM.
set -eu

printf '%s\n' 2 5 8 11 2 5 8 'point 1 2 3' > mother.in
printf '%s\n' '1 4' '7 10' 'swap 4' '4 7' '9 12' '2 5' '8 11' 'swap 11' '11 2' '5 6' \
  '3 6' '9 12' pass '12 3' '6 9' 'swap 9' '1 4' '7 10' > thief.in

for role in mother thief; do
  for memory in 1 7 9223372036854775807; do
    "$PROGRAM" $role --memory $memory --seed 7 < $role.in > first
    "$PROGRAM" $role --memory $memory --seed 7 < $role.in > second
    grep -q ' wins' first
    diff first second
  done
done

for round in 1 2 3 4; do
  cat mother.in; echo next; cat thief.in; echo
done > match.in

for memory in 1 7 9223372036854775807; do
  "$PROGRAM" mother --rounds 4 --memory $memory --seed 9223372036854775807 < match.in > first
  "$PROGRAM" mother --rounds 4 --memory $memory --seed 9223372036854775807 < match.in > second
  tail -n 1 first | grep -q ' match.*(seed 9223372036854775807)$'
  diff first second
done

# Asking a thousand times before each move of that match changes neither its dawns nor its result.
awk '{ for (i = 0; i < 1000; i++) print "mind"; print }' match.in > curious.in
"$PROGRAM" mother --rounds 4 --memory 24 --seed 7 < match.in > plain
"$PROGRAM" mother --rounds 4 --memory 24 --seed 7 < curious.in > curious
test "$(grep -c '^The thief holds 24 memories, of at most 24:$' curious)" -ge 1000
for transcript in plain curious; do
  grep -E '^(  HELD|  forgot|Egg|Score)|seed' $transcript > $transcript.dawns
done
diff plain.dawns curious.dawns

# Input that can't be read, as a folder can't, exits with 1, and with no score or farewell.
for arguments in 'mother' 'mother --seed 2 --rounds 1'; do
  code=0
  "$PROGRAM" $arguments < . > transcript 2> complaint || code=$?
  test $code = 1
  head -n 1 complaint | grep -q '^stones: '
  test "$(grep -cE '^(Score:|You slip away)' transcript)" = 0
done

# Output that can't be written exits with 101.
code=0
echo quit | "$PROGRAM" mother > /dev/full 2> complaint || code=$?
test $code = 101
