# Reviews

## 2027-01-09, at 652d98b: no bug found

### What I tried
- 6,000 generated files (27,000 proofs), against a checker written apart from the program. They had ragged
  layouts, shuffled branches, every spelling, accents and wide letters, reused labels, unsound rules and
  lemmas that share names. Faults, open assumptions, places, warnings, last lines and exit codes all
  agreed, and each redrawing read back as its proof.
- `--only` on every lemma's name in those files, 16,800 runs. Each gave the right sections, byte for byte.
  Every report, full or not, checked again with the same lemmas, warnings and last lines.
- 18,000 damaged copies of those files, and examples/lemma.proof cut short at every byte. None panicked.
- By hand: odd names after `--only` (`--help`, `--`, empty, not UTF-8), text that resembles a heading or a
  connective, the same content twice, a byte order mark, links, pipes, slow input, and full or closed output.
- The sizes under "Large input" in README.md, for depth and for brackets. They're as it says.

### For the owner to decide
README.md or NOTES.md gives each of these, so I don't count them as bugs. The first is the likeliest to be met.

1. **A saved `--only` report can't always be mended.** A faulty step brings no lemma, even the one that it
   names. Run `--only goal` with examples/classical.rules on this:

       Lemma fst: A & B |- A
       A & B
       ----- &E
         A

       Lemma goal: P & Q |- P
       P | Q
       ----- fst
         P

   The report rightly marks the step, and leaves out `fst`. Save it, mend `P | Q` to `P & Q` and check it
   again, and it says "No rule is named fst" and exits with 1. The same mend in the first file gives 0.
   Likewise, if `fst` itself is faulty, `goal` is told that `fst` isn't proved, but isn't shown why.
   Should a faulty step bring the earlier lemmas of its name?
2. **A false lemma can exit with 0.** With an axiom `boom` that gives `_|_`, `Lemma no: |- _|_` is "Proved",
   with a warning. You decided that, but a script that only reads the exit code of `--only no` won't see it.
3. **A comment on a line of its own cuts a tree in two.** Between a step's conclusion and the next bar, it
   gives two proofs, and the right step below is marked with "the step has 0 premises". Nothing names the
   comment as the cause.
4. **Three unlikely inputs cost a lot.**
   - A rule with `[X0, …, X7]` over its premise, closing eight different assumptions, was still running
     after a minute. Seven took half a second.
   - 2,000 unproved lemmas of one name, each with a step of that name, turn 52 KB into a report of 236 MB,
     since each step is told of them all. README.md gives the time, but not the size.
   - 100,000 tagged steps on one branch, or 100,000 nested parentheses, stop with exit code 101 and no
     report. 40,000 steps and 50,000 parentheses work.

## 2027-01-09, second review, at 3cfa0b2: one small bug, and no wrong verdict

### The bug
**A vertical tab at the end of a line is refused, though NOTES.md says that it's ignored.**

    printf 'P & Q\v\n----- &E\n  P\n' | prooftree examples/classical.rules

NOTES.md says "a CR, VT or FF at the end of a line, or just before its `#`, is ignored". So this should end
with `# Proved: P & Q |- P` and exit with 0, as it does with `\f`. Instead there's no report, it exits with
2, and it says "1:6: an invisible character makes the columns unclear". A VT just before `#`, or at the end
of a comment, is refused too. Few will meet this, and the message gives the right place, so the owner may
prefer the program's answer to the note's.

### What I tried
I looked where the first review didn't.
- **Whether a slip in a drawing is refused or misread.** 45,000 generated pairs of rules and proofs, three
  quarters of them with a slip such as a shifted line, a lost space or a broken bar, against a reader
  written apart from the program. Both refused the same 20,244, and found the same trees, faults and open
  assumptions in the rest. These were ASCII, with no headings.
- **Whether a fault's explanation is true.** In those files, each of 83,000 faults named the right label,
  count, premise or assumption, and each clash or wrong form that it gave was real.
- **`--width`,** from 10 to 100, on 110,000 redrawn pieces. None of the 24,000 that went past it was wider
  than its last step would be with every branch tagged.
- **All of Unicode 14's letters, marks, numbers, punctuation and symbols,** as a lemma's name, and the letters
  and marks in formulas. Each that was accepted read back from the report. In formulas, columns agreed with
  the C library's `wcwidth`, except for one Ahom mark, U+1171E.
- **By hand:** options repeated, joined, misplaced or out of range, file names that aren't UTF-8, a terminal,
  non-blocking pipes, a limit on the output's size, a report added to its own input, and a file of 200 MB.
- **Other large shapes:** a branch that zigzags or leans right, a balanced tree of 32,768 assumptions
  (2 seconds), and 50,000 copies of examples/mistakes.proof (under a second).

### For the owner to decide
None of these is a bug, and the first review's four still stand.

1. **`--only` given twice drops the first name without a word.** If `a` isn't proved and `MT` is, then
   `--only a --only MT` shows just `MT` and exits with 0, and the other order exits with 1. Someone who
   meant both could take that 0 for both. Should it be refused?
2. **A `#` in a rule's name starts a comment.** With rules `R#1` from `A & B` to `A`, and `R#2` from `A & B`
   to `B`, both are named `R`. So a step from `P & Q` to `Q` by `R#1` is "Proved". Only the redrawn name
   shows what happened.
3. **`∧E` isn't `&E`, and the message gives no hint.** NOTES.md has the rule. With examples/classical.rules,
   a right step named `∧E` gets just "No rule is named ∧E", although `∧` is `&` in every formula.
4. **Saved reports can't always be put in one file.** The redrawing numbers its tags from 1, so two reports
   can clash, and the file is refused with "the branch @3 already ends on line 7". A thesis that's put
   together from saved reports would need its tags renamed by hand.
5. **Very long lines are slow, and README.md doesn't say so.** 10,000 proofs side by side take 0.3 seconds,
   50,000 take 10, and 200,000 were still running after 100. Nobody would type these.
