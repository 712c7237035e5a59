# Notes

## Open questions about the spec
- Is a tag in letters acceptable, in the rare case below where the next number is too long? With numbers
  alone, a proof can't always both fit in `--width` and keep its shape, as the ticket asks.

The owner has settled the earlier ones, which are under "Decided by the owner" below.

## Rules that must always hold
1. Each premise belongs to exactly one bar. If my drawing leaves that in doubt, I'm told, and nothing
   is guessed or dropped.
2. A placeholder stands for the same formula throughout a step, including the assumptions that the
   step closes.
3. An assumption is closed only by a step below it on its own branch. Every other one is listed as open.
4. A step is marked as faulty exactly when none of my rules of that name allows it, and nor does a
   lemma of that name that's proved earlier in the report.
5. Whatever my rules are, a proof that ends with "Proved" and has no warning has a conclusion that's
   true whenever its open assumptions are, through any chain of lemmas. If my rules are sound, that
   goes for every "Proved".
6. The redrawn proof is the proof that I typed.
7. A rule is called unsound only if it does fail on the row that I'm shown.
8. A warning never changes which steps are faulty or which assumptions are open.
9. A lemma lets me prove nothing that my rules alone couldn't, so no result rests on itself or on a
   lemma that failed.
10. Checking the report again gives the same lemmas and the same last lines, with or without `--only`.
11. `--only` never changes what I'm told about a lemma.
12. No part of a name or a tree is lost to a comment that touches it or cuts it, without my being told.
13. If I mend the premises or conclusion of a faulty step in a saved `--only` report, that step is judged
    as it would be in my whole file.

## Other rules that a user would notice
- The steps below a faulty one are still checked, as if its conclusion were right.
- A step that isn't faulty, and that no sound rule of its name allows, relies on the first rule that
  does allow it, whether that one is unsound or untried. Rules are in the order of their bars, by line
  and then by column, and lemmas come after them all.
- A warning lists all of the rule's placeholders, sorted by code point, and gives the first row that
  fails, where false comes before true and the first placeholder changes slowest.
- A label can be used again. An assumption is closed by the nearest correct step below it that has its
  label, and a step is faulty if the rule can't close every open assumption above it with that label.
- Formulas match by their structure, so `~P` doesn't match `A -> _|_`, and nor is `P & Q` the same as
  `Q & P`. Rules' names match letter for letter, so `&I` isn't `∧I`.
- In names and letters, spellings that Unicode counts as the same are the same, so `é` can be one
  character or two. An accent makes another letter, so `Ā` has nothing to do with `A`.
- "And" and "or" group to the left.
- Trees that stand side by side have to end on the same line, and a formula with no bar at all is
  refused. Otherwise a premise that had missed its bar could pass for another proof.
- A letter that takes up no column, such as a lone Hangul combining vowel, is refused.
- Outside comments, a character that can't be seen is refused, such as a zero-width space, a soft hyphen
  or a variation selector. A byte order mark is allowed at the very start of a file.
- Among the rules, a line with only a comment always counts as blank.
- If comments cut a proof, the message gives the place of the first one's `#`. A formula's columns include
  its brackets, label and tag, and a bar's leave out its name, just as for a premise.
- A heading's first word ends at a space or a colon, so `Lemma: A |- A` is a heading with no name, and is
  refused. A lone `:` in a heading is its colon, and not a bar. The file of rules has no headings.
- A heading can have any spaces around its parts, but no tab or invisible character.
- If proofs end side by side below a heading, it belongs to the leftmost.
- An open assumption's label makes no difference to whether it's among a lemma's premises.
- A step that uses a lemma needs all of its premises, even one that its proof left unused.
- The argument after `--only` is always the name, even if it starts with a dash, as `->I` does.
- If `--width` is given more than once, the last one counts, and each has to be valid.
- With `--only`, a file with no proofs gets one message that says both that it has no proofs and that it
  has no lemma of that name.
- Lines end with LF or CR LF. Any other line break, such as a lone CR or U+2028, is refused inside a
  drawing or a comment. Only a CR or FF at the end of a line, or just before its `#`, is ignored.
- Tags are shared by all the proofs in a file. Each names one branch, which is used once.
- A file that can't be understood gets one message, for the first problem found, and no report. So does
  a file with no rules or no proofs. A malformed heading is found before any problem in a tree.
- The output uses `¬ ∧ ∨ → ⊥ ─ ⊢` if the proofs have any of `¬ ∧ ∨ → ⊃ ⊥ ─` outside comments, or `⊢` in
  a heading, and ASCII otherwise. The redrawing drops comments, and numbers its own tags.
- Tags are numbered in order through the report. But the next number can be longer or shorter than the one
  that a proof would have had at `--width 1`, or with no earlier proof split that way. If that would push it
  past the width, or change the shape of one that fits, it gets tags of the right length in letters, as `@b`.
- A proof that's too wide even at `--width 1` isn't split that way, though that might be narrower.

### Decided by the owner
- A proof that relies on an unsound rule gets a warning, and so does one that relies on a rule with over
  16 placeholders, which isn't tried. The rule isn't refused, since the logic may not be classical.
- `_|_` is built in as the only constant, since the usual rules for "not" need one.
- The order of premises matters. To allow another order, add a second rule with the same name.
- An open assumption isn't a fault, even one in brackets, since the proof may be unfinished. It is
  listed, and it stands to the left of `|-` in what was proved.
- A step may close nothing if it has no label. A label that closes nothing is a fault.
- A branch that's continued elsewhere can't be used twice. A result that's needed twice is stated as a
  lemma.
- A faulty step closes nothing. So if its label is used again further down, that step can be marked too.
- `----->I` is a bar named `->I`, so a rule named `>I` needs a space before it. `--->I` is a bar too,
  though only two of its columns are the bar's.
- There's no limit on size. README.md says what is slow or overflows the stack.
- A pipe that's closed early isn't lost output. The program stops quietly with 141, and not with 3.
- `--only` also shows the lemmas that the named one uses.
- A vertical tab is refused, even at the end of a line.
