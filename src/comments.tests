// Where a comment can go, and where one is refused because it could hide part of a name or a tree.
import unicode
import server/scenarios
import ./figure { outline, read_figures }
import ./helpers { classical }
import ./main { expect_refused, expect_report }
import ./page { FileKind, Problem, found }
import ./report { check_all }
import ./rules { read_rules }

test "comments and line endings are ignored" {
  expect found("\u{feff}P\t# a\tcomment --- \r\n") == ["1..2 P"]
  expect found("  # only a comment").is_empty()
}

test "a comment that neither touches nor cuts a proof counts as blank" with scenarios {
  expect_report(
    rules: """
      A & B
      ----- &E # rule#1
        A
      # an axiom
      ------ LEM
      A | ~A
      """,
    typed: """
      ## first
      P & Q # see#2
      ----- &E
        P
      # second
      Q & R
      ----- &E
        Q

      # third
      ------ LEM
      P | ~P
      """,
    exit_code: 0,
    printed: """
      # Proof 1, which ends on line 4

      P & Q
      ----- &E
        P

      # Open assumptions:
      #   P & Q at 2:1
      # Proved: P & Q |- P

      # Proof 2, which ends on line 8

      Q & R
      ----- &E
        Q

      # Open assumptions:
      #   Q & R at 6:1
      # Proved: Q & R |- Q

      # Proof 3, which ends on line 12

      ------ LEM
      P | ~P

      # No assumptions are open.
      # Proved: |- P | ~P
      """,
  )
}

test "a # that touches a name or a formula is refused, in either file" with scenarios {
  numbered = "A & B\n----- R#1\n  A\n\nA & B\n----- R#2\n  B\n"
  (rules, typed, place) = each(
    (numbered, "P & Q\n----- R#1\n  Q\n", "my.rules:2:8"),
    (classical, "P & Q#2\n----- &E\n  Q\n", "standard input:1:6"),
  )
  expect_refused(rules, typed, place, "space before")
}

// Between them, these have every kind of thing that can be typed.
const commented_rules = """
  # rules
   [A]
    :
    B           A & B
  ------ ->I    ----- and elim  # or the other
  A -> B          A
  """

const commented_proofs = """
  Lemma fst2: A1 & B |- A1  # the first
  A1 & B
  ------ and elim
    A1

            [雨 ∧ é]^12
        fst2 ──────────
                雨 @ab

  雨 @ab
  ------------>I^12
  雨 & é -> 雨
  """

fn problem_in(rules: Str, typed: Str) -> Problem? {
  _ = check_all(typed, read_rules(rules), 80) catch Problem(problem) { return problem }
  none
}

test "a # is refused at its place wherever it touches something, and only there" {
  expect not check_all(commented_proofs, read_rules(commented_rules), 80).has_unproved
  is_in_rules = each(false, true)
  lines = (if is_in_rules { commented_rules } else { commented_proofs }).lines()
  for index, line in lines {
    for at in unicode.char_indices("{line} ").map(found => found.0) {
      var changed = lines.map(each => copy each)
      changed[index].insert(at, "#")
      problem = if is_in_rules {
        problem_in(changed.join("\n"), commented_proofs)
      } else {
        problem_in(commented_rules, changed.join("\n"))
      }

      before = line[..at]
      touches = not (before.is_empty() or before.ends_with(" ") or before.has('#'))
      expect (problem?.message.contains("space before") == true) == touches
      if touches {
        expect problem?.line == index + 1 and problem?.column == page.width_of(before) + 1
      }
    }
  }
}

test "a comment between a formula and a bar below it is refused" with scenarios {
  comments = each("# now weaken\n", "# now weaken\n# on the right\n")
  typed = "P & Q\n----- &E\n  P\n{comments}----- |I\nP | R\n"
  expect_refused(classical, typed, "standard input:4:1", "blank line")
}

// Returns the outlines of a page's trees, or the problem with it.
fn reading(lines: [Str], kind: FileKind) -> (List<Text>, Problem?) {
  figures = read_figures(lines.join("\n"), kind) catch problem { return ([], problem) }
  (figures.map(drawn => outline(drawn)), none)
}

test "a comment line never changes a proof's tree without a word, wherever it's put" {
  lines = ["", " A", " A     B", "       B", "---x", "---x  ---y", "---------x"]
  var accepted = 0
  for number in 0..lines.size.pow(5) {
    typed = List.filled_by(5, at => lines[number / lines.size.pow(at) % lines.size])
    (trees, none) = reading(typed, :proofs) else continue
    accepted += 1
    for at in 0..=typed.size {
      var commented = copy typed
      commented.insert(at, "# why")
      (found, problem) = reading(commented, :proofs)
      expect found == trees or problem is not none
    }
  }

  expect accepted > 100
}

test "comments are blank, unless nothing else parts a proof's formula from a bar in its columns" {
  kind = each(FileKind.all)
  fillers = ["# why", "   # why", "", "   ", "Lemma x: A |- A # why"]
  for number in 0..fillers.size.pow(3) {
    between = List.filled_by(3, at => fillers[number / fillers.size.pow(at) % fillers.size])
    for count in 1..=3 {
      for indent in 0..=7 {
        // The formula has columns 4 and 5, and the bar's name doesn't count.
        (bar, conclusion) = ("{" ".repeat(indent)}---name", "{" ".repeat(indent)}C")
        above: List<Str> = ["   ---x", "   AB"]
        below: List<Str> = [bar, conclusion]
        gap = copy between[..count]
        (found, problem) = reading(above + gap + below, kind)
        if kind is :proofs and gap.all(line => line.trim().starts_with("#")) and 1 <= indent <= 4 {
          expect problem?.line == 3 and problem?.column == gap[0].size - "why".size - 1
          expect problem?.message.contains("blank line") == true
        } else if kind is :proofs or not gap.has(fillers[4]) {
          expect found == ["x() AB", "name() C"]
        }
      }
    }
  }
}
