#!/bin/sh
# Runs the built program, $PROGRAM, on the examples and on proofs far larger than anyone would type.
set -eu

examples=$(dirname "$0")/../examples
rules=$examples/classical.rules

# Checks a file against $rules, saves the output in `out`, and checks the exit code.
# No run needs more than a second or so, and one that takes $seconds of processor time is killed.
seconds=20
check() {
  expected_code=$1
  shift
  code=0
  (ulimit -t "$seconds"; exec "$PROGRAM" "$rules" "$@") > out 2> err || code=$?
  if [ "$code" != "$expected_code" ]; then
    echo "$*: expected exit code $expected_code, but got $code: $(cat err)"
    exit 1
  fi
}

expect_last_line() {
  [ "$(tail -n 1 out)" = "$1" ] || { echo "expected '$1', but got: $(tail -n 1 out)"; exit 1; }
}

check 0 "$examples/distribute.proof"
expect_last_line '# Proved: P & (Q | R) |- (P & Q) | (P & R)'

check 0 "$examples/lemma.proof"
expect_last_line '# Proved: P -> Q & R, ~(Q & R) |- ~P & (S | ~S)'

check 1 < "$examples/mistakes.proof"
expect_last_line '# Not proved: 2 faulty steps.'

check 2 missing
grep -q 'missing: no such file or folder' err

# A report that can't be written doesn't pass for a verdict.
if [ -w /dev/full ]; then
  code=0
  "$PROGRAM" "$examples/classical.rules" "$examples/distribute.proof" > /dev/full 2> err || code=$?
  [ "$code" = 3 ] || { echo "expected exit code 3 on a full disk, but got $code"; exit 1; }
  grep -q 'output was lost' err
fi

# One branch of 10,000 steps, each typed on its own, whose top assumption is closed at the bottom.
awk 'BEGIN {
  print "P -> P  [P]^1\n------------- ->E\nP @1\n"
  for (i = 1; i < 9999; i++) printf "P -> P  P @%d\n---------- ->E\nP @%d\n\n", i, i + 1
  print "P @9999\n------ ->I^1\nP -> P"
}' > deep
check 0 deep
expect_last_line '# Proved: P -> P |- P -> P'
[ "$(awk 'length > 80' out)" = "" ]

# Its redrawing is the same proof, so it's drawn the same way again.
cp out redrawn
check 0 redrawn
grep -v '^#' redrawn > first
grep -v '^#' out > second
cmp first second

# 2,000 proofs side by side.
awk 'BEGIN {
  split("P & Q     ,----- &E  ,  Q       ", rows, ",")
  for (row = 1; row <= 3; row++) {
    for (i = 0; i < 2000; i++) printf "%s", rows[row]
    print ""
  }
}' > wide
check 0 wide
[ "$(grep -c '^# Proved: P & Q |- Q$' out)" = 2000 ]

# One step with 3,000 branches, which all have to be drawn elsewhere. From left to right they have
# the same height, or get taller, get shorter, or go up and down.
for height in 1 '1 + int(i / 1000)' '3 - int(i / 1000)' '1 + i % 3'; do
  awk "function height(i) { return $height }"'
  function row(level, cell,  i) {
    for (i = 0; i < 3000; i++) printf "%-7s", (height(i) >= level ? cell : "")
    print ""
  }
  BEGIN {
    for (level = 3; level >= 1; level--) { row(level, "P"); row(level, "--- x") }
    row(1, "P")
    for (i = 0; i < 3000; i++) printf "-------"
    print " x\nP"
  }' > fan
  check 1 fan
  steps=$(if [ "$height" = 1 ]; then echo 3,001; else echo 6,001; fi)
  expect_last_line "# Not proved: $steps faulty steps."
done

# Two long rules of 16 placeholders. The first is sound, and the second only fails on its last row.
# Trying them again for each step or proof would take many minutes.
rules=large.rules
awk 'BEGIN {
  for (i = 0; i < 1000; i++) rest = rest "&B&C&D&E&F&G&H&I&J&K&L&M&N&O&P"
  print "[A | ~(A" rest ") | ~A]\n:\nA\n--- keep\nA\n"
  print "[~(A" rest ")]\n:\n_|_\n--- flip\n~A"
}' > "$rules"

# A plain branch of 100,000 steps also fits on the stack.
awk 'BEGIN { print "P"; for (i = 0; i < 100000; i++) print "--- keep\nP" }' > chain
check 0 chain
expect_last_line '# Proved: P |- P'
[ "$(grep -c Warning out)" = 0 ]

awk 'BEGIN { for (i = 0; i < 10000; i++) print "_|_\n--- flip\n~P\n--- keep\n~P\n" }' > many
check 0 many
[ "$(grep -c '^# Warning: flip, at 10:1 .* A = true, .* P = true[.]$' out)" = 10000 ]
[ "$(grep -c ' = false' out)" = 0 ]

# A chain of 2,000 lemmas, each using the one before it twice, has two seconds. The first relies on
# a sound rule, on an unsound one, or on none that exists.
rules=chain.rules
printf 'A\n--- sound\nA\n\nA\n--- unsound\nB\n' > "$rules"
seconds=2
chain_from() {
  awk -v first="$1" 'BEGIN {
    print "Lemma L1: A |- A\nA\n--- " first "\nA"
    for (i = 1; i < 2000; i++) printf "Lemma L%d: A |- A\nA\n--- L%d\nA\n--- L%d\nA\n", i + 1, i, i
  }' > lemmas
}

chain_from sound
check 0 lemmas
[ "$(grep -c '^# Proved: A |- A$' out)" = 2000 ]
[ "$(grep -c Warning out)" = 0 ]

# Its last lemma needs all of the others, and the one in the middle needs half of them.
cp out whole
check 0 --only L2000 lemmas
cmp out whole
check 0 --only L1000 lemmas
[ "$(grep -c '^Lemma ' out)" = 1000 ]
head -n "$(wc -l < out)" whole | cmp - out

chain_from unsound
check 0 lemmas
[ "$(grep -c '^# Warning: unsound, at 6:1 ' out)" = 2000 ]

chain_from missing
check 1 lemmas
[ "$(grep -c '^# Not proved' out)" = 2000 ]
[ "$(grep -c "isn't proved before this proof" out)" = 3998 ]

# Each faulty step brings the lemma before it, back to the one that failed first.
cp out whole
check 1 --only L2000 lemmas
cmp out whole
check 1 --only L1000 lemmas
[ "$(grep -c '^Lemma ' out)" = 1000 ]
head -n "$(wc -l < out)" whole | cmp - out
