import server/scenarios
import ./helpers { classical }
import ./main { expect_report }
import ./report { check_all }
import ./rules { read_rules }

test "a lemma is proved only with its own conclusion, and from its own premises" with scenarios {
  expect_report(
    rules: """
      A    B       A & B       A & B
      ------ &I    ----- &E    ----- &E
      A & B          A           B
      """,
    typed: """
      Lemma turn: P |- P & Q
      Q   P
      ----- &I
      Q & P

      Lemma left: A & B |- A
      P & Q
      ----- &E
        P

      Lemma more: Q |- R & Q & (P & R)
      [R]^1   Q      P   R
      --------- &I   ----- &I
        R & Q        P & R
        ------------------ &I
         R & Q & (P & R)

      Lemma spare: R, P & Q |- Q
      [P & Q]^1
      --------- &E
          Q
      """,
    exit_code: 1,
    printed: """
      # Proof 1, which ends on line 4

      Lemma turn: P |- P & Q

      Q   P
      ----- &I
      Q & P

      # Open assumptions:
      #   Q at 2:1
      #   P at 2:5
      # Not proved: it ends with Q & P, and not with P & Q.

      # Proof 2, which ends on line 9

      Lemma left: A & B |- A

      P & Q
      ----- &E
        P

      # Open assumptions:
      #   P & Q at 7:1
      # Not proved: it ends with P, and not with A.

      # Proof 3, which ends on line 16

      Lemma more: Q |- R & Q & (P & R)

      [R]^1   Q      P   R
      --------- &I   ----- &I
        R & Q        P & R
        ------------------ &I
         R & Q & (P & R)

      # Open assumptions:
      #   [R]^1 at 12:1, which no step below it closes
      #   Q at 12:9
      #   P at 12:16
      #   R at 12:20
      # Not proved: the lemma doesn't assume R, P.

      # Proof 4, which ends on line 21

      Lemma spare: R, P & Q |- Q

      [P & Q]^1
      --------- &E
          Q

      # Open assumptions:
      #   [P & Q]^1 at 19:1, which no step below it closes
      # Proved: P & Q |- Q
      """,
  )
}

fn ending_under(heading: Str, tree: Str) -> Text {
  checked = check_all("Lemma x: {heading}\n{tree}", read_rules(classical), 80)
  last = checked.text().lines().last() else panic("it has a section")
  expect checked.has_unproved == last.starts_with("# Not proved")
  last
}

test "a lemma with a forgotten label isn't proved" {
  expect ending_under("|- P -> P", "[P]^1\n--- ->I^1\nP -> P") == "# Proved: |- P -> P"
  expect ending_under("|- P -> P", "[P]^1\n--- ->I\nP -> P")
    == "# Not proved: the lemma doesn't assume P."
}

test "a lemma's formulas are compared by structure" {
  tree = "(P and Q) & R\n--- &E\n(R)"
  expect ending_under("P & Q & R |- R", tree) == "# Proved: P & Q & R |- R"
  expect ending_under("P & (Q & R) ⊢ R", tree)
    == "# Not proved: the lemma doesn't assume P ∧ Q ∧ R."
}

test "a faulty step is reported before another conclusion, and that before an open assumption" {
  expect ending_under("|- R", "P | Q\n--- &E\nQ") == "# Not proved: 1 faulty step."
  expect ending_under("|- R", "P & Q\n--- &E\nQ") == "# Not proved: it ends with Q, and not with R."
}
