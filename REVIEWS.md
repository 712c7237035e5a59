# Reviews

## 2027-01-09, at 652d98b: no bug found

### What I tried
- 6,000 generated files (27,000 proofs), against a checker written apart from the program. They had ragged
  layouts, shuffled branches, every spelling, accents and wide letters, reused labels, unsound rules and
  lemmas that share names. Faults, open assumptions, places, warnings, last lines and exit codes all
  agreed, and each redrawing read back as its proof.
- `--only` on every lemma's name in those files, 16,800 runs. Each gave the right sections, byte for byte.
  Every report, full or not, checked again with the same lemmas, warnings and last lines.
- 18,000 damaged copies of those files, and examples/lemma.proof cut short at every byte. None panicked.
- By hand: odd names after `--only` (`--help`, `--`, empty, not UTF-8), text that resembles a heading or a
  connective, the same content twice, a byte order mark, links, pipes, slow input, and full or closed output.
- The sizes under "Large input" in README.md, for depth and for brackets. They're as it says.

### For the owner to decide
README.md or NOTES.md gives each of these, so I don't count them as bugs. The first is the likeliest to be met.

1. **A saved `--only` report can't always be mended.** A faulty step brings no lemma, even the one that it
   names. Run `--only goal` with examples/classical.rules on this:

       Lemma fst: A & B |- A
       A & B
       ----- &E
         A

       Lemma goal: P & Q |- P
       P | Q
       ----- fst
         P

   The report rightly marks the step, and leaves out `fst`. Save it, mend `P | Q` to `P & Q` and check it
   again, and it says "No rule is named fst" and exits with 1. The same mend in the first file gives 0.
   Likewise, if `fst` itself is faulty, `goal` is told that `fst` isn't proved, but isn't shown why.
   Should a faulty step bring the earlier lemmas of its name?
2. **A false lemma can exit with 0.** With an axiom `boom` that gives `_|_`, `Lemma no: |- _|_` is "Proved",
   with a warning. You decided that, but a script that only reads the exit code of `--only no` won't see it.
3. **A comment on a line of its own cuts a tree in two.** Between a step's conclusion and the next bar, it
   gives two proofs, and the right step below is marked with "the step has 0 premises". Nothing names the
   comment as the cause.
4. **Three unlikely inputs cost a lot.**
   - A rule with `[X0, …, X7]` over its premise, closing eight different assumptions, was still running
     after a minute. Seven took half a second.
   - 2,000 unproved lemmas of one name, each with a step of that name, turn 52 KB into a report of 236 MB,
     since each step is told of them all. README.md gives the time, but not the size.
   - 100,000 tagged steps on one branch, or 100,000 nested parentheses, stop with exit code 101 and no
     report. 40,000 steps and 50,000 parentheses work.
