import random
import server/scenarios
import ./helpers { lines_in }
import ./lemma_model { any_typed, model, student_rules }
import ./main { expect_report }
import ./report
import ./rules { read_rules }

test "a proved lemma is a rule for the proofs after it" with scenarios {
  expect_report(
    rules: """
       [A]                              [A]
        :                                :
        B           A -> B    A         _|_       A    ~A
      ------ ->I    ----------- ->E     --- ~I    ------- ~E
      A -> B             B              ~A          _|_
      """,
    typed: """
      Lemma MT: A -> B, ~B |- ~A
      A -> B   [A]^1
      -------------- ->E
            B           ~B
            -------------- ~E
                 _|_
                 --- ~I^1
                 ~A

        Lemma  Con :  A => B|-not B => not A   # contraposition

      A -> B   [~B]^1
      --------------- MT
            ~A
         -------- ->I^1
         ~B -> ~A

      P & Q -> A
      -------------- Con
      ~A -> ~(P & Q)
      """,
    exit_code: 0,
    printed: """
      # Proof 1, which ends on line 8

      Lemma MT: A -> B, ~B |- ~A

      A -> B   [A]^1
      -------------- ->E
            B              ~B
            ----------------- ~E
                   _|_
                   --- ~I^1
                   ~A

      # Open assumptions:
      #   A -> B at 2:1
      #   ~B at 4:19
      # Proved: A -> B, ~B |- ~A

      # Proof 2, which ends on line 16

      Lemma Con: A -> B |- ~B -> ~A

      A -> B   [~B]^1
      --------------- MT
            ~A
         -------- ->I^1
         ~B -> ~A

      # Open assumptions:
      #   A -> B at 12:1
      # Proved: A -> B |- ~B -> ~A

      # Proof 3, which ends on line 20

        P & Q -> A
      -------------- Con
      ~A -> ~(P & Q)

      # Open assumptions:
      #   P & Q -> A at 18:1
      # Proved: P & Q -> A |- ~A -> ~(P & Q)
      """,
  )
}

test "a branch can use what its own proof can, wherever it's typed" with scenarios {
  expect_report(
    rules: """
      A    B       A & B       A & B
      ------ &I    ----- &E    ----- &E
      A & B          A           B

       [A]                              [A]
        :                                :
        B           A -> B    A         _|_       A    ~A
      ------ ->I    ----------- ->E     --- ~I    ------- ~E
      A -> B             B              ~A          _|_
      """,
    typed: """
       P
      --- twice
      P & P @early

      Lemma id: ⊢ A -> A

      [A]^1               Q & R
      ------ ->I^1        ----- &E
      A -> A                Q

      Lemma twice: A |- A & A

      ------ id
      Q -> Q @late

      A   A
      ----- &I
      A & A

      P & P @early   Q -> Q @late
      --------------------------- &I
            P & P & (Q -> Q)
      """,
    exit_code: 0,
    printed: """
      # Proof 1, which ends on line 9

      Lemma id: ⊢ A → A

      [A]^1
      ───── ->I^1
      A → A

      # No assumptions are open.
      # Proved: ⊢ A → A

      # Proof 2, which ends on line 9

      Q ∧ R
      ───── &E
        Q

      # Open assumptions:
      #   Q ∧ R at 7:21
      # Proved: Q ∧ R ⊢ Q

      # Proof 3, which ends on line 18

      Lemma twice: A ⊢ A ∧ A

      A   A
      ───── &I
      A ∧ A

      # Open assumptions:
      #   A at 16:1
      #   A at 16:5
      # Proved: A ⊢ A ∧ A

      # Proof 4, which ends on line 22

        P
      ───── twice   ───── id
      P ∧ P         Q → Q
      ─────────────────── &I
        P ∧ P ∧ (Q → Q)

      # Open assumptions:
      #   P at 1:2
      # Proved: P ⊢ P ∧ P ∧ (Q → Q)
      """,
  )
}

test "a lemma can't be used before its proof, within it, or if it failed" with scenarios {
  expect_report(
    rules: """
      A    B       A & B       A & B
      ------ &I    ----- &E    ----- &E
      A & B          A           B
      """,
    typed: """
      Lemma one: A |- B
       A
      --- two
       B

      Lemma two: A |- B
       A
      --- two
       B

      Lemma three: A & B |- B
      A & B
      ----- &E
        A

      P & Q          R
      ----- three   --- one
        Q            S
        -------------- &I
          Q & S
      """,
    exit_code: 1,
    printed: """
      # Proof 1, which ends on line 4

      Lemma one: A |- B

       A
      --- two (!1)
       B

      # (!1) The step at 3:1 is faulty.
      #   Lemma two, on line 6, isn't proved before this proof.
      # Open assumptions:
      #   A at 2:2
      # Not proved: 1 faulty step.

      # Proof 2, which ends on line 9

      Lemma two: A |- B

       A
      --- two (!1)
       B

      # (!1) The step at 8:1 is faulty.
      #   Lemma two, on line 6, isn't proved before this proof.
      # Open assumptions:
      #   A at 7:2
      # Not proved: 1 faulty step.

      # Proof 3, which ends on line 14

      Lemma three: A & B |- B

      A & B
      ----- &E
        A

      # Open assumptions:
      #   A & B at 12:1
      # Not proved: it ends with A, and not with B.

      # Proof 4, which ends on line 20

      P & Q               R
      ----- three (!1)   --- one (!2)
        Q                 S
        ------------------- &I
               Q & S

      # (!1) The step at 17:1 is faulty.
      #   Lemma three, on line 11, isn't proved before this proof.
      # (!2) The step at 17:15 is faulty.
      #   Lemma one, on line 1, isn't proved before this proof.
      # Open assumptions:
      #   P & Q at 16:1
      #   R at 16:16
      # Not proved: 2 faulty steps.
      """,
  )
}

test "a step that doesn't fit a lemma is explained as for a rule" with scenarios {
  expect_report(
    rules: """
      A    B       A & B       A & B
      ------ &I    ----- &E    ----- &E
      A & B          A           B
      """,
    typed: """
      Lemma &E: A & B & C |- A
      A & B & C
      --------- &E
        A & B
        ----- &E
          A

      Lemma pair: A, B |- B & A
      B   A
      ----- &I
      B & A

      P & Q & R
      --------- &E
          P         [S]^1
          --------------- pair^1
               S & P
               ----- &E
                 R

      Lemma &E: A & (B & C) |- C
      A & (B & C)
      ----------- &E
         B & C
         ----- &E
           C
      """,
    exit_code: 1,
    printed: """
      # Proof 1, which ends on line 6

      Lemma &E: A & B & C |- A

      A & B & C
      --------- &E
        A & B
        ----- &E
          A

      # Open assumptions:
      #   A & B & C at 2:1
      # Proved: A & B & C |- A

      # Proof 2, which ends on line 11

      Lemma pair: A, B |- B & A

      B   A
      ----- &I
      B & A

      # Open assumptions:
      #   B at 9:1
      #   A at 9:5
      # Proved: B, A |- B & A

      # Proof 3, which ends on line 19

      P & Q & R
      --------- &E
          P          [S]^1
          ---------------- pair^1 (!1)
               S & P
               ----- &E (!2)
                 R

      # (!1) The step at 16:5 is faulty.
      #   pair goes from A, B to B & A, but it can't close [S]^1 at 15:15, or anything else above premise 2.
      # (!2) The step at 18:10 is faulty.
      #   &E goes from A & B to A, but A is already S, and the conclusion would make it R.
      #   &E goes from A & B to B, but B is already P, and the conclusion would make it R.
      #   &E goes from A & B & C to A, but premise 1 doesn't have the form A & B & C.
      #   Lemma &E, on line 21, isn't proved before this proof.
      # Open assumptions:
      #   P & Q & R at 13:1
      #   [S]^1 at 15:15, which no step below it closes
      # Not proved: 2 faulty steps.

      # Proof 4, which ends on line 26

      Lemma &E: A & (B & C) |- C

      A & (B & C)
      ----------- &E
         B & C
         ----- &E
           C

      # Open assumptions:
      #   A & (B & C) at 22:1
      # Proved: A & (B & C) |- C
      """,
  )
}

test "lemmas are proved, used and warned of as in the model" (seed: u64) {
  var rng = random.new(seed)
  file = List.filled_by(12, _ => any_typed(edit rng))
  checked =
    report.check_all(file.map(typed => typed.text()).join("\n"), read_rules(student_rules), 80)
  lines = lines_in(checked.text(), [:unusable_lemma, :warning, :last_line])
  wanted = model(file).lines
  expect lines.size == wanted.size
  for index, line in lines { expect line.starts_with(wanted[index]) }
  expect checked.has_unproved == wanted.has("# Not proved")
}
