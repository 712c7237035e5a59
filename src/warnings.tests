// Which proofs are warned of an unsound or untried rule, and in what words.
import server/scenarios
import ./helpers { classical }
import ./main { expect_report }
import ./report { check_all }
import ./rules { read_rules }

test "a proof that relies on an unsound rule gets a warning, and still exits with 0"
    with scenarios {
  expect_report(
    rules: """
      False
      ----- EFQ
        A
      """,
    typed: """
       Q
      --- EFQ
       P
      """,
    exit_code: 0,
    printed: """
      # Proof 1, which ends on line 3

       Q
      --- EFQ
       P

      # Open assumptions:
      #   Q at 1:2
      # Warning: EFQ, at 2:1 in the rules, is unsound: it fails when A = false, False = true.
      # Proved: Q |- P
      """,
  )
}

test "a step that a sound rule of its name allows gets no warning" with scenarios {
  expect_report(
    rules: """
      A & B       A & B       A | B
      ----- &E    ----- &E    ----- |E
        C           A           A
      """,
    typed: """
      P & Q
      ----- &E
        P

      P & Q
      ----- &E
        Q
      """,
    exit_code: 0,
    printed: """
      # Proof 1, which ends on line 3

      P & Q
      ----- &E
        P

      # Open assumptions:
      #   P & Q at 1:1
      # Proved: P & Q |- P

      # Proof 2, which ends on line 7

      P & Q
      ----- &E
        Q

      # Open assumptions:
      #   P & Q at 5:1
      # Warning: &E, at 2:1 in the rules, is unsound: it fails when A = true, B = true, C = false.
      # Proved: P & Q |- Q
      """,
  )
}

test "a slip in a rule's brackets is mentioned only where the rule is relied on" with scenarios {
  expect_report(
    rules: """
       [A]          [A]
        :            :
        B           _|_
      ------ ->I    --- RAA
      A -> B         A

      ~A    A
      ------- ~E
        _|_
      """,
    typed: """
      ~P    [P]^1
      ----------- ~E
          _|_
          --- RAA^1
           P

      [P]^1
      ------ ->I^1
      P -> P
      """,
    exit_code: 0,
    printed: """
      # Proof 1, which ends on line 5

      ~P   [P]^1
      ---------- ~E
         _|_
         --- RAA^1
          P

      # Open assumptions:
      #   ~P at 1:1
      # Warning: RAA, at 4:15 in the rules, is unsound: it fails when A = false.
      # Proved: ~P |- P

      # Proof 2, which ends on line 9

      [P]^1
      ------ ->I^1
      P -> P

      # No assumptions are open.
      # Proved: |- P -> P
      """,
  )
}

test "there's one warning for each rule, in the rules' order" with scenarios {
  expect_report(
    rules: """
      A -> B    B
      ----------- MP
           A

      A | B
      ----- |E
        A
      """,
    typed: """
      (P -> Q) | R       Q | S
      ------------ |E    ----- |E
         P -> Q            Q
         ------------------- MP
                  P
      """,
    exit_code: 0,
    printed: """
      # Proof 1, which ends on line 5

      (P -> Q) | R      Q | S
      ------------ |E   ----- |E
         P -> Q           Q
         ------------------ MP
                 P

      # Open assumptions:
      #   (P -> Q) | R at 1:1
      #   Q | S at 1:20
      # Warning: MP, at 2:1 in the rules, is unsound: it fails when A = false, B = true.
      # Warning: |E, at 6:1 in the rules, is unsound: it fails when A = false, B = true.
      # Proved: (P -> Q) | R, Q | S |- P
      """,
  )
}

test "a faulty proof is warned of the rules that its other steps rely on" with scenarios {
  expect_report(
    rules: """
      A | B       A
      ----- |E    --- neg
        A         ~A
      """,
    typed: """
      P | Q
      ----- |E
        P
       --- neg
        Q
      """,
    exit_code: 1,
    printed: """
      # Proof 1, which ends on line 5

      P | Q
      ----- |E
        P
       --- neg (!1)
        Q

      # (!1) The step at 4:2 is faulty.
      #   neg goes from A to ~A, but the conclusion doesn't have the form ~A.
      # Open assumptions:
      #   P | Q at 1:1
      # Warning: |E, at 2:1 in the rules, is unsound: it fails when A = false, B = true.
      # Not proved: 1 faulty step.
      """,
  )
}

test "a rule with no placeholders always fails" with scenarios {
  expect_report(
    rules: """
      --- boom
      _|_

      ------ LEM
      A | ~A
      """,
    typed: """
      ─── boom
       ⊥

      ────── LEM
      P ∨ ¬P
      """,
    exit_code: 0,
    printed: """
      # Proof 1, which ends on line 2

      ─── boom
       ⊥

      # No assumptions are open.
      # Warning: boom, at 1:1 in the rules, is unsound: it always fails.
      # Proved: ⊢ ⊥

      # Proof 2, which ends on line 5

      ────── LEM
      P ∨ ¬P

      # No assumptions are open.
      # Proved: ⊢ P ∨ ¬P
      """,
  )
}

test "a rule with 16 placeholders is tried, and one with 17 isn't" with scenarios {
  expect_report(
    rules: """
      A&B&C&D&E&F&G&H&I&J&K&L&M&N&O&P
      --- most
       A

      A&B&C&D&E&F&G&H&I&J&K&L&M&N&O&P&Q
      --- all
       A
      """,
    typed: """
      P&P&P&P&P&P&P&P&P&P&P&P&P&P&P&P
      --- most
       P

      P&P&P&P&P&P&P&P&P&P&P&P&P&P&P&P&P
      --- all
       P
      """,
    exit_code: 0,
    printed: """
      # Proof 1, which ends on line 3

      P & P & P & P & P & P & P & P & P & P & P & P & P & P & P & P
      ------------------------------------------------------------- most
                                    P

      # Open assumptions:
      #   P & P & P & P & P & P & P & P & P & P & P & P & P & P & P & P at 1:1
      # Proved: P & P & P & P & P & P & P & P & P & P & P & P & P & P & P & P |- P

      # Proof 2, which ends on line 7

      P & P & P & P & P & P & P & P & P & P & P & P & P & P & P & P & P
      ----------------------------------------------------------------- all
                                      P

      # Open assumptions:
      #   P & P & P & P & P & P & P & P & P & P & P & P & P & P & P & P & P at 5:1
      # Warning: all, at 6:1 in the rules, has over 16 placeholders, so it wasn't tried.
      # Proved: P & P & P & P & P & P & P & P & P & P & P & P & P & P & P & P & P |- P
      """,
  )
}

test "a step that relies on a lemma gets the warnings of the lemma's proof" with scenarios {
  expect_report(
    rules: """
      False        A & B       A    B
      ----- EFQ    ----- &E    ------ &I
        A            A         A & B

      A | B
      ----- pick
        A
      """,
    typed: """
      Lemma any: A & B |- A
      A & B
      ----- EFQ
        A

      Lemma first: A & B | C |- A
      A & B | C
      --------- pick
        A & B
        ----- any
          A

      P & Q | R
      --------- first
          P
         --- EFQ
          S

      Lemma any: A & A |- A
      A & A
      ----- &E
        A

      P & P        P & Q
      ----- any    ----- any
        P            P
      """,
    exit_code: 0,
    printed: """
      # Proof 1, which ends on line 4

      Lemma any: A & B |- A

      A & B
      ----- EFQ
        A

      # Open assumptions:
      #   A & B at 2:1
      # Warning: EFQ, at 2:1 in the rules, is unsound: it fails when A = false, False = true.
      # Proved: A & B |- A

      # Proof 2, which ends on line 11

      Lemma first: (A & B) | C |- A

      (A & B) | C
      ----------- pick
         A & B
         ----- any
           A

      # Open assumptions:
      #   (A & B) | C at 7:1
      # Warning: EFQ, at 2:1 in the rules, is unsound: it fails when A = false, False = true.
      # Warning: pick, at 6:1 in the rules, is unsound: it fails when A = false, B = true.
      # Proved: (A & B) | C |- A

      # Proof 3, which ends on line 17

      (P & Q) | R
      ----------- first
           P
          --- EFQ
           S

      # Open assumptions:
      #   (P & Q) | R at 13:1
      # Warning: EFQ, at 2:1 in the rules, is unsound: it fails when A = false, False = true.
      # Warning: pick, at 6:1 in the rules, is unsound: it fails when A = false, B = true.
      # Proved: (P & Q) | R |- S

      # Proof 4, which ends on line 22

      Lemma any: A & A |- A

      A & A
      ----- &E
        A

      # Open assumptions:
      #   A & A at 20:1
      # Proved: A & A |- A

      # Proof 5, which ends on line 26

      P & P
      ----- any
        P

      # Open assumptions:
      #   P & P at 24:1
      # Proved: P & P |- P

      # Proof 6, which ends on line 26

      P & Q
      ----- any
        P

      # Open assumptions:
      #   P & Q at 24:14
      # Warning: EFQ, at 2:1 in the rules, is unsound: it fails when A = false, False = true.
      # Proved: P & Q |- P
      """,
  )
}

fn warnings_of_last(rules: Str, typed: [Str]) -> List<Text> {
  checked = check_all(typed.join("\n\n"), read_rules(rules), 80)
  expect not checked.has_unproved
  last = checked.text().cut_last_text("# Proof").1 else panic("it has a section")
  last.lines()
    .filter_map(line => line.strip_prefix("# Warning: "))
    .map(line => copy line.cut(',').0)
}

test "a lemma isn't tried, however many letters it has" {
  rest = "B&C&D&E&F&G&H&I&J&K&L&M&N&O&P&Q"
  lemma = "Lemma last: {rest}&A |- A\n{rest}&A\n--- &E\nA"
  expect warnings_of_last(classical, [lemma, "{rest}&Z\n--- last\nZ"]).is_empty()
}

test "a lemma with no warning counts as sound, and any other comes after all of the rules" {
  rules = "A      A      A & B\n--- a  --- b  --- c\nB      B      A"
  by = each("a", "c")
  lemma = "Lemma b: A & B |- A\nA & B\n--- {by}\nA"
  wanted: List<Text> = if by == "a" { ["b"] } else { [] }
  expect warnings_of_last(rules, [lemma, "P & Q\n--- b\nP"]) == wanted
}
