# Notes

## Open questions about the spec
The spec is a brief, so these were decided here. README.md gives the notation.

- **Is there a falsum?** The spec names only and, or, not and implies. The usual rules for "not" need
  one, and every letter in a rule is a placeholder, so `_|_` is built in as the only constant.
- **Does the order of premises matter?** Yes. To allow another order, the student adds a second rule
  with the same name.
- **Is an open assumption a fault?** No, even one in brackets, since the proof may be unfinished. It
  is listed, and it stands to the left of `|-` in what was proved.
- **May a step close nothing?** Yes, if it has no label. A label that closes nothing is a fault, since
  it is a typing slip or a reach into another branch. Some textbooks do label such steps.
- **May a branch that's continued elsewhere be used twice, as a lemma?** No. Its conclusion would be a
  premise of two bars.
- **Should a rule that's unsound get a warning?** It gets none, since the rules are the student's. But
  `F`, `T`, `true` and `False` are placeholders, so a rule from `False` to `A` lets anything be "Proved"
  from anything. The alternative is to try each rule against the truth tables.
- **Should a faulty step still close the assumptions that it names?** It doesn't. So if its label is
  used again further down, that step can be marked too, though mending the first would mend both.
- **Is `----->I` a bar named `->I`, or `>I`?** It's `->I`, so a rule named `>I` needs a space before it.
  `--->I` is accepted, though only two of its columns are the bar's. The alternative is to refuse it.
- **Should there be a limit on size?** The spec gives none, so there's none, and README.md says what
  is slow or overflows the stack. With a limit, such input would get a message and exit code 2.
- **Is a pipe that's closed early lost output?** No. The program stops quietly with 141, as other
  commands do, and not with 3.

## Rules that must always hold
1. Each premise belongs to exactly one bar. If my drawing leaves that in doubt, I'm told, and nothing
   is guessed or dropped.
2. A placeholder stands for the same formula throughout a step, including the assumptions that the
   step closes.
3. An assumption is closed only by a step below it on its own branch. Every other one is listed as open.
4. A step is marked as faulty exactly when none of my rules of that name allows it.
5. If my rules are sound, I'm never told that I've proved something that doesn't follow.
6. The redrawn proof is the proof that I typed.

## Other rules that a user would notice
- A faulty step closes nothing. The steps below it are still checked, as if its conclusion were right.
- A label can be used again. An assumption is closed by the nearest correct step below it that has its
  label, and a step is faulty if the rule can't close every open assumption above it with that label.
- Formulas match by their structure, so `~P` doesn't match `A -> _|_`, and nor is `P & Q` the same as
  `Q & P`. Rules' names match letter for letter, so `&I` isn't `∧I`.
- In names and letters, spellings that Unicode counts as the same are the same, so `é` can be one
  character or two. An accent makes another letter, so `Ā` has nothing to do with `A`.
- "And" and "or" group to the left.
- Trees that stand side by side have to end on the same line, and a formula with no bar at all is
  refused. Otherwise a premise that had missed its bar could pass for another proof.
- A letter that takes up no column, such as a lone Hangul combining vowel, is refused.
- Outside comments, a character that can't be seen is refused, such as a zero-width space, a soft hyphen
  or a variation selector. A byte order mark is allowed at the very start of a file.
- A line with only a comment counts as blank.
- Lines end with LF or CR LF. Any other line break, such as a lone CR or U+2028, is refused inside a
  drawing or a comment. Only a CR, VT or FF at the end of a line, or just before its `#`, is ignored.
- Tags are shared by all the proofs in a file. Each names one branch, which is used once.
- A file that can't be understood gets one message, for the first problem found, and no report. So does
  a file with no rules or no proofs.
- The output uses `¬ ∧ ∨ → ⊥ ─ ⊢` if the proofs have any of `¬ ∧ ∨ → ⊃ ⊥ ─` outside comments, and ASCII
  otherwise. The redrawing drops comments, and numbers its own tags.
