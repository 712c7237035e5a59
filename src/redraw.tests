import random
import ./helpers { outline }
import ./notation { parse }
import ./proofs { Assumption, read_proofs }

fn redrawn(lines: [Str]) -> List<Text> {
  [tree] = read_proofs(lines.join("\n")) else panic("it's one proof")
  redraw(tree, Map(), :ascii).lines().map(line => copy line)
}

test "spare spaces, parentheses and dashes are taken out" {
  expect redrawn([
    "          [(P)]^1                 not Q",
    "  &I ----------------------------------------",
    "     (P and not Q)",
    "   -------------------------->I ^1",
    "                P implies (P and not Q)",
  ])
    == [
      "[P]^1   ~Q",
      "---------- &I",
      "  P & ~Q",
      "----------- ->I^1",
      "P -> P & ~Q",
    ]
}

test "a wide branch hangs over a short one, but its bars keep clear of the assumption" {
  expect redrawn([
    "     P & Q & R & S & T",
    "     ----------------- a",
    "             Q",
    "            --- b",
    "P            Q",
    "-------------- c",
    "      R",
  ])
    == [
      "P & Q & R & S & T",
      "----------------- a",
      "        Q",
      "       --- b",
      "   P    Q",
      "   ------ c",
      "     R",
    ]
}

const formulas = ["P", "~Q", "_|_", "P & Q", "雨 -> φ₁", "(P | Q) & (P | R) -> P | (Q & R)"]
const names = ["x", "->I", "∧E", "a long name", ">", "-"]

// Makes a proof of any shape, with no regard for rules. Each step's span has a line of its own.
fn any_step(edit rng: random.Rng, depth: Int, edit steps: Int) -> Step {
  var premises = List<Proof>()
  for _ in 0..rng.below(4) {
    premises.push(
      if depth > 0 and rng.below(3) > 0 {
        :step(any_step(edit rng, depth - 1, edit steps))
      } else {
        :assumption(Assumption {
          formula: parse(formulas[rng.below(formulas.size)]),
          label: if rng.below(2) == 0 { "1" } else { none },
          span: Span { line: 0, start: 0, end: 0 },
        })
      }
    )
  }

  steps += 1
  Step {
    rule: names[rng.below(names.size)],
    labels: List.filled_by(rng.below(3), i => "{i + 1}"),
    premises,
    conclusion: parse(formulas[rng.below(formulas.size)]),
    span: Span { line: steps, start: 0, end: 0 },
  }
}

test "a redrawn proof reads back as the same proof" (seed: u64, style: Style) {
  var rng = random.new(seed), steps = 0, marks = Map<Span, Int>()
  tree: Proof = :step(any_step(edit rng, 5, edit steps))
  for line in 1..=steps by 3 { marks[Span { line, start: 0, end: 0 }] = line }
  text = redraw(tree, marks, style)
  expect read_proofs(text).map(read => outline(read)) == [outline(tree)]
  expect text.count("(!") == marks.size
  expect text.lines().all(line => not line.is_blank() and not line.ends_with(" "))
}
