# Notes

## Rules that must always hold
1. Each premise belongs to exactly one bar. If my drawing leaves that in doubt, I'm told, and nothing
   is guessed or dropped.
2. A placeholder stands for the same formula throughout a step, including the assumptions that the
   step closes.
3. An assumption is closed only by a step below it on its own branch. Every other one is listed as open.
4. A step is marked as faulty exactly when none of my rules of that name allows it, and nor does a
   lemma of that name that's proved earlier in the report.
5. Whatever my rules are, a proof that ends with "Proved" and has no warning has a conclusion that's
   true whenever its open assumptions are, through any chain of lemmas. If my rules are sound, that
   goes for every "Proved".
6. The redrawn proof is the proof that I typed, and checking the report again gives the same lemmas and
   the same last lines.
7. A rule is called unsound only if it does fail on the row that I'm shown.
8. A warning never changes which steps are faulty or which assumptions are open.
9. A lemma lets me prove nothing that my rules alone couldn't, so no result rests on itself or on a
   lemma that failed.
10. `--only` never changes what I'm told about a lemma, even when I save its report and check that again.
    If I mend the premises or conclusion of a faulty step there, that step is judged as it would be in my
    whole file.
11. No part of a name or a tree is lost to a comment that touches it or cuts it, without my being told.

## Other rules that a user would notice
These are the ones that neither SPEC.md nor README.md gives.

### Reading a file
- Lines end with LF or CR LF. Any other line break, such as a lone CR, a vertical tab or U+2028, is
  refused even in a comment, except that a CR or FF is ignored at the end of a line or just before its
  `#`. Outside comments, so also in a heading, a tab is refused, and so is a character that can't be seen,
  such as a zero-width space, a soft hyphen or a variation selector. So is a letter that takes up no
  column, such as a lone Hangul combining vowel. A byte order mark is allowed at the very start of a file.
- In names and letters, spellings that Unicode counts as the same are the same, so `é` can be one
  character or two. An accent makes another letter, so `Ā` has nothing to do with `A`.
- "And" and "or" group to the left.
- `----->I` is a bar named `->I`, so a rule named `>I` needs a space before it. `--->I` is a bar too,
  though only two of its columns are the bar's.
- Trees that stand side by side have to end on the same line, and a formula with no bar at all is
  refused. Otherwise a premise that had missed its bar could pass for another proof.
- Tags are shared by all the proofs in a file. Each names one branch, which is used once, so a result
  that's needed twice has to be a lemma.
- If comments cut a proof, the message gives the place of the first one's `#`. A formula's columns include
  its brackets, label and tag, and a bar's leave out its name, just as for a premise.
- A file that can't be understood gets one message, for the first problem found, and no report. So does
  a file with no rules or no proofs. A malformed heading is found before any problem in a tree.

### Checking a step
- Formulas match by their structure, so `~P` doesn't match `A -> _|_`, and nor is `P & Q` the same as
  `Q & P`. Rules' names match letter for letter, so `&I` isn't `∧I`.
- A label can be used again. An assumption is closed by the nearest correct step below it that has its
  label, and a step is faulty if the rule can't close every open assumption above it with that label.
- The steps below a faulty one are still checked, as if its conclusion were right. It closes nothing, so
  if its label is used again further down, that step can be marked too.
- An open assumption isn't a fault, even one in brackets, since the proof may be unfinished.
- Rules are in the order of their bars, by line and then by column.
- A warning lists all of the rule's placeholders, sorted by code point. In the order of the rows, false
  comes before true and the first placeholder changes slowest.

### Lemmas
- A heading can have any spaces around its parts. Its first word ends at a space or a colon, so
  `Lemma: A |- A` is a heading with no name, and is refused. A lone `:` in it is its colon, and not a bar.
- If proofs end side by side below a heading, it belongs to the leftmost.
- An open assumption's label makes no difference to whether it's among a lemma's premises.
- A step that uses a lemma needs all of its premises, even one that its proof left unused.

### The command line and the report
- The argument after `--only` is always the name, even if it starts with a dash, as `->I` does. If the
  file has no proofs, one message says both that and that it has no lemma of the name.
- If `--width` is given more than once, the last one counts, and each has to be valid.
- The output uses `¬ ∧ ∨ → ⊥ ─ ⊢` if the proofs have any of `¬ ∧ ∨ → ⊃ ⊥ ─` outside comments, or `⊢` in
  a heading, and ASCII otherwise.
- The redrawing drops comments, and numbers its own tags in order through the report. But the next number
  can be longer or shorter than the one that a proof would have had at `--width 1`, or with no earlier proof
  split that way. If that would push it past the width, or change the shape of one that fits, it gets tags
  of the right length in letters, as `@b`.
