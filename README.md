# prooftree

prooftree checks natural deduction proofs that you type as trees, with the premises above a bar, the
conclusion below it and a rule's name at its edge. You supply the rules, so it suits any logic of "and",
"or", "not" and "implies" whose rules can be drawn that way. It marks the faulty steps, lists the
assumptions that are still open, warns you if a proof relies on an unsound rule, and redraws each proof
compactly. You can also state a result as a lemma, prove it once and then use it as a rule.

## Checking a proof

Build the program in this folder, and put it on your PATH:

    $ stet build -o tmp/prooftree
    $ export PATH="$PWD/tmp:$PATH"

Type a proof in a text file. This one, [examples/swap.proof](examples/swap.proof), assumes `P & Q` under the
label 1, and closes that assumption in its last step:

    [P & Q]^1       [P & Q]^1
    --------- &E    --------- &E
        Q               P
        ----------------- &I
              Q & P
          -------------- ->I^1
          P & Q -> Q & P

Give prooftree a file of rules and then your proof. It redraws the proof, and says what has been proved:

    $ prooftree examples/classical.rules examples/swap.proof
    # Proof 1, which ends on line 7

    [P & Q]^1      [P & Q]^1
    --------- &E   --------- &E
        Q              P
        ---------------- &I
             Q & P
         -------------- ->I^1
         P & Q -> Q & P

    # No assumptions are open.
    # Proved: |- P & Q -> Q & P

The proof in [examples/mistakes.proof](examples/mistakes.proof) has two faulty steps:

    # The first step reaches into another branch, and the second affirms the consequent.

            Q
        ---------- ->I^1
          P -> Q               [Q]^1
        ------------------------------ ->E
                      P

The report marks each of them, explains it, and gives its place as line:column in your file:

    $ prooftree examples/classical.rules examples/mistakes.proof
    # Proof 1, which ends on line 7

      Q
    ------ ->I^1 (!1)
    P -> Q              [Q]^1
    ------------------------- ->E (!2)
                P

    # (!1) The step at 4:5 is faulty.
    #   No open assumption above it has the label 1, and it can't close any on another branch.
    #   If it's meant to close nothing, leave the label off.
    # (!2) The step at 6:5 is faulty.
    #   ->E goes from A -> B, A to B, but A is already P, and premise 2 would make it Q.
    #   ->E goes from A, A -> B to B, but premise 2 doesn't have the form A -> B.
    # Open assumptions:
    #   Q at 3:9
    #   [Q]^1 at 5:28, which no step below it closes
    # Not proved: 2 faulty steps.

A report is itself a file of proofs, so you can save it, mend it and check it again.

## Typing a proof

The columns decide which premises belong to which bar, so type in a font of fixed width.

- **A bar** is three or more of `-` or `─`, with the rule's name at its left or right edge, at most one
  space away. Its premises are on the line above and its conclusion on the line below, and each has to
  share at least one column with it.
- **Two or more spaces** separate things on a line. Tabs are refused.
- **`#` starts a comment,** at the start of a line or after a space. One that touches what's before it
  is refused, in either file, so **a name can't have `#`.** Inside a comment, it can go anywhere.
- **A blank line** ends a tree. A file can hold several proofs. A line with only a comment counts as
  blank. But a file of proofs is refused if just comments stand between a formula and a bar below it that
  shares a column with it. Move the comment to the end of a line, or add a blank line if the bar begins a
  new proof.
- **Any formula with no bar over it is an assumption.** To close one, give it a label, as in `[P]^1`,
  and put the label on a step below it, as in `->I^1` or `|E^1,2`. A step that closes nothing has no
  label.
- **To continue a branch elsewhere,** write a premise such as `P & Q @left`, and end another tree in
  the file with `P & Q @left`. See [examples/distribute.proof](examples/distribute.proof).

A formula is made of letters, parentheses and these signs, which you can spell in any of these ways:

| From tightest to loosest | Spellings |
|-|-|
| falsum | `_\|_` `⊥` `false` |
| not | `~` `¬` `!` `not` |
| and | `&` `∧` `/\` `and` |
| or | `\|` `∨` `\/` `or` |
| implies, which groups to the right | `->` `→` `=>` `⊃` `implies` |

Any other word, such as `P`, `φ₁` or `rain`, is a letter. After its first character, a word can also
have accents, digits, subscript digits, `_` and primes. Labels and tags are ASCII letters and digits.

## Typing rules

A rule is drawn as one step, and every letter in it is a placeholder. Dots over a premise lead to the
assumptions that may be closed above it, written `[A]` or `[A, B]`. A bar with no premises is an axiom.

             [A]  [B]
              :    :
    A | B     C    C
    ---------------- |E
           C

Premises have to come in the rule's order. Several rules can share a name, and a step may then follow
any of them. No rules are built in, so start from [examples/classical.rules](examples/classical.rules).

Falsum is the only constant, so `F`, `False`, `T` and `true` are placeholders like any other letter,
and a rule that has one of them will fit any formula there.

## Options and exit codes

    prooftree [--width N] [--only NAME] RULES [PROOFS]

If you leave out PROOFS, the program reads standard input. `--width` sets [the width of the
redrawing](#the-width-of-the-redrawing), and `--only` narrows the report and the exit code to [one
lemma](#working-on-one-lemma).

It exits with 0 if every proof is proved, 1 if a step is faulty or a lemma isn't proved, 2 if a file can't
be read or understood, and 3 if output was lost. If the reader of a pipe closes it early, as `head` does,
it stops quietly with 141.

## Lemmas

A heading among the proofs states a lemma. The next proof has to prove it, and later ones can use it:

    Lemma MT: A -> B, ~B |- ~A

    A -> B   [A]^1
    -------------- ->E
          B          ~B
          ------------- ~E
               _|_
               --- ~I^1
               ~A

    P -> Q & R   ~(Q & R)
    --------------------- MT
             ~P

[examples/lemma.proof](examples/lemma.proof) also proves and uses `Lemma LEM: |- A | ~A`.

**Stating.** A line is a heading if its first word is `Lemma`, and it has a colon and no bar. It has a
name with no space, colon, `^` or `#`, then the colon, any premises, `|-` or `⊢`, and a conclusion. It
counts as a blank line to the trees around it, and belongs to the first proof that ends below it. A branch
with a tag isn't a proof, so it's passed over. A heading is refused if it's malformed, or if no proof ends
before the next heading or the end of the file.

**Proving.** A lemma is proved if its proof has no faulty step, ends with its conclusion, and leaves open
only formulas that are among its premises. They're compared by structure, and letters aren't renamed. A
premise may go unused. So a heading is also a way to state a goal, and have a forgotten label caught. If
no step is faulty but the proof falls short, it ends with the first of these that applies:

    # Not proved: it ends with Q & P, and not with P & Q.
    # Not proved: the lemma doesn't assume A, R.

**Using.** For the proofs that come later in the report, a proved lemma is one more rule. Its letters are
placeholders, its premises come in the stated order, and it closes nothing. It may share its name with
rules and other lemmas, and comes after all of the rules. A branch that's continued elsewhere can use
what its own proof can, wherever it's typed. A faulty step is told of each lemma of its name that it
can't use, whether that one failed, comes later or is the one being proved:

    #   Lemma MT, on line 3, isn't proved before this proof.

## Working on one lemma

In a long file, you can ask for the report on just one lemma:

    $ prooftree --only MT examples/classical.rules examples/lemma.proof

The report then has the section of each lemma named `MT`, proved or not, and ends with the last of them.
It also has the earlier lemmas that those use, directly or through others, so **you can still save it and
check it again.** All other proofs are left out. A step uses the first sound rule or lemma that allows it,
or else the first that allows it at all.

A faulty step brings every lemma of its name that's earlier in the full report, proved or not, and those
bring others in turn. So you see why a lemma failed, and if you mend that step's premises or conclusion in
the saved report, it's judged as it would be in your whole file.

Each section is just as in the full report, with the same number, places, tags, warnings and signs. The
whole file is still read and checked, so it takes as long, and a problem anywhere in it is still refused.

The exit code is 0 if every lemma of that name is proved, and 1 if any isn't, whatever faults other proofs
have. If no heading has the name, even if a rule does, there's no report and it exits with 2. Names match
letter for letter, as a step's does. Quote one that your shell would read, as in `--only '->E'`.
A second `--only` is refused with 2, even if it has the same name.

## Warnings about unsound rules

Each rule is tried against the classical truth tables. A row gives true or false to each of its
placeholders, including those that are only in brackets. The rule fails on a row if its conclusion is
false there, and each premise is true or has a false formula in the brackets over it. A rule that fails
on some row is unsound. **A rule with more than 16 different placeholders isn't tried,** so it may be
sound or not.

Neither kind is refused, since your logic may not be classical. But if a step isn't faulty, and no sound
rule of its name allows it, it relies on the first rule in your file that does. A proof gets one line
for each rule that its steps rely on, in the rules' order, just above "Proved" or "Not proved":

    # Warning: boom, at 1:1 in the rules, is unsound: it always fails.
    # Warning: EFQ, at 5:1 in the rules, is unsound: it fails when A = false, False = true.
    # Warning: all, at 9:1 in the rules, has over 16 placeholders, so it wasn't tried.

The place is that of the rule's bar, and the row is the first that fails. "It always fails" is said of
a rule with no placeholders.

A lemma is never tried or warned of itself. If its proof has no warning, it counts as a sound rule.
Otherwise a step that relies on it gets the warnings of the lemma's proof instead.

A warning changes no mark, open assumption or exit code, so **a run that exits with 0 can still have
one.** An unsound rule that no proof relies on isn't mentioned. And "sound" means classically sound, so
RAA gets no warning even if you meant your logic to be intuitionistic.

## The width of the redrawing

The redrawing joins your branches, and splits them again to stay within `--width`, which is 80 columns by
default. A single step that's wider than that is drawn whole, and keeps any branches that fit in the
columns that it needs anyway. If that leaves a proof too wide, it's split as for `--width 1` instead, but
only if that makes it fit. So whenever `--width 1` draws a proof within N columns, `--width N` does too.

## What's proved, and what's tested

prooftree is written in Stet, whose compiler proves claims about a program for every input. In short, it's
proved that the right steps are found faulty, the right assumptions are left open, and "Proved" is only said
of a proof that follows from your rules. Reading your text, explaining a fault and redrawing are only tested.
`stet prove` checks the claims, and `stet test --scripts` runs the tests.

### What's proved

All of this assumes that the jobs under "What's only tested" are done right, such as finding what's on each
line and reading a formula. It doesn't cover `--help`, a refused command line or a run that doesn't finish.

These hold for any file of proofs that's accepted:

- Each statement and bar is in the trees once. Each premise is on the line above its bar, each
  conclusion is on the line below, and both share a column with it.
- Each branch that's continued elsewhere takes the place of a premise with the same tag and formula. No
  bar or assumption is dropped, and none is used twice.
- Each bar becomes a step that's checked, with the name and labels at its edge and with its own
  premises and conclusion.

Two neighboring lines inside a tree are accepted exactly when each premise is over one bar, and each bar
has one conclusion of its own. Each bar then gets just the premises that are over it, in order.

These hold for any proof and rules once they have been read, where a lemma that it can use counts as a rule:

- A step is found faulty exactly when one of its labels closes nothing, or no rule of its name fits it.
  To fit, each placeholder has to stand for one formula throughout the step's premises, its conclusion
  and the assumptions that it closes.
- The open assumptions are exactly those that no correct step below them on their own branch closes.
- Neither of those depends on whether a rule is sound, so a warning changes neither.
- A rule in your file is left untried exactly when it has over 16 placeholders. A rule that's tried is
  found unsound exactly when it fails on some row, and it does fail on the row that its warning shows.
- Whatever the rules are, a proof with no faults and no warning has a conclusion that's true whenever
  its open assumptions are. So does any proof with no faults, if all the rules in your file agree with
  the classical truth tables. Both hold through any chain of lemmas.

These hold for lemmas:

- In a file that's accepted, each heading is given to the first proof that ends below it.
- A proof can use just your rules and then the lemmas that are proved before it, in order.
- Used as a rule, a lemma has its heading's name, premises and conclusion, and closes nothing. It relies
  on the same unsound or untried rules as its proof does.
- If a proof has no faults, your rules alone derive its conclusion from its open assumptions, whichever
  lemmas it uses. "Derive" is as in the textbooks, and is defined in src/derivation.stet.

These hold for the full report:

- It has a section for each proof, in order.
- A section ends with "Not proved" if a step is faulty. So does a lemma's, if its proof has another
  conclusion or leaves open a formula that isn't a premise, and the line then gives those formulas.
- Any other section ends with "Proved", the formulas of just the open assumptions, and the conclusion.
- Just above the last line is a warning for each unsound or untried rule that the proof relies on,
  directly or through a lemma, in the order that the rules were read. Each gives its rule's name and
  place, and for an unsound rule, the value of every placeholder.
- Without `--only`, an exit code of 0 means that every proof is proved, and 1 that some proof isn't. In
  both cases the whole report was sent to standard output.

These hold with `--only`:

- The report has the section of each lemma of that name, and ends with the last of them. All of its
  sections are the full report's own, unchanged and in order.
- Its other sections are just those of the earlier lemmas that a section which is shown uses, or names on a
  faulty step. For a lemma that's used, only part of this is proved: the right one is found, but matching
  it to its section is only tested.
- An exit code of 0 means that every lemma of that name is proved, and 1 that one isn't. In both cases
  that report was sent to standard output.
- Once the file has been checked, it exits with 2 exactly when no lemma has the name.
- A proof has the same faulty steps and open assumptions without the lemmas that it doesn't use.

### What's only tested

Tests check the following on chosen and generated inputs, but none of it is proved.

- The command line is read, a bad one is refused, and the right files and width are passed on.
- The lines, comments and headings in a file are found, and so are the statements, bars, names and columns
  on each line. A comment that touches something or cuts a proof is refused.
- Formulas and headings are read and printed correctly.
- Checking the report again gives the same lemmas and the same last lines, with or without `--only`.
- A faulty step that's mended in a saved `--only` report is judged as in the whole file.
- Each rule's tree is turned into a rule, with its place and in the order of the bars.
- A warning's placeholders are sorted, its row is the first that fails, and a section has no other warnings
  further up.
- A whole file that's well drawn is accepted, and its premises stay in order from line to line.
- The rest of a section's words are right. They are its title, its lists of faults and open assumptions with
  their places, the lemmas that a step is told it can't use, and the order of the formulas that a lemma
  doesn't assume.
- The redrawing reads back as the same proof, and each mark is on its own step. A piece goes past `--width`
  only as far as its last step would by itself, and a proof fits whenever `--width 1` would make it fit.

## Large input

There's no limit on size, and depth is limited only by the stack. A branch of 10,000 steps takes under a
second, and one of 40,000 can take ten. One of 100,000 steps, or a formula nested 100,000 deep, can stop
the program with "the recursion is too deep" and exit code 101.

If a rule's brackets have many placeholders that are in none of its premises or its conclusion, every
way to match them is tried. Seven can take a second, and eight far longer.

Each rule is tried once, as it's read, whether or not a proof uses it. A thousand short rules of 16
placeholders take about a quarter of a second, and the number of steps makes no difference to that.

A lemma's proof is checked once, however often it's used. A chain of 2,000 lemmas, each using the one
before it twice, takes a few hundredths of a second, and one of 20,000 takes about a second. It's slower
if thousands share one name, since a step is tried against each in turn: 2,000 can take a second. So can
a step that uses a lemma of 10,000 premises. Each of these times grows with the square of the number.

A faulty step is told of every lemma of its name that it can't use. So 2,000 unproved lemmas of one name,
each with a step of that name, give a report of 236 MB.

Very long lines are slow: 50,000 proofs side by side take about 4 seconds.
