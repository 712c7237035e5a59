import random
import ./helpers { classical }
import ./rules { read_rules }

test "each faulty step has the mark that its explanation has" {
  source =
    ["P       Q", "---a    ---b", "P       Q", "--------- &I", "P & Q", "---c", "R"].join("\n")
  expect check_all(source, read_rules(classical), 80).text().lines() == [
    "# Proof 1, which ends on line 7",
    "",
    " P            Q",
    "--- a (!1)   --- b (!2)",
    " P            Q",
    " -------------- &I",
    "     P & Q",
    "     ----- c (!3)",
    "       R",
    "",
    "# (!1) The step at 2:1 is faulty.",
    "#   No rule is named a.",
    "# (!2) The step at 2:9 is faulty.",
    "#   No rule is named b.",
    "# (!3) The step at 6:1 is faulty.",
    "#   No rule is named c.",
    "# Open assumptions:",
    "#   P at 1:1",
    "#   Q at 1:9",
    "# Not proved: 3 faulty steps.",
  ]
}

// Under these rules a step's name decides whether it's right, and `shut` can close any P.
const lenient = """
                    [C]
                     :
   A       A  C      A
  --- ok   ---- ok  --- shut
   B        B        B
  """

const lenient_warnings = [
  "# Warning: ok, at 4:1 in the rules, is unsound: it fails when A = true, B = false.",
  "# Warning: ok, at 4:10 in the rules, is unsound: it fails when A = true, B = false, C = true.",
  "# Warning: shut, at 4:19 in the rules, is unsound: it fails when A = false, B = false, C = false.",
]

// Types a file one step at a time, each as a branch of its own, and notes what should be said of
// it.
type Typist {
  rng: random.Rng,
  lines: List<Text> = [],
  faulty_lines: List<Int> = [],
  rules_used: Set<Int> = Set(),
}

data Leaf { letter: Text, has_label: Bool, line: Int = 0, column: Int = 0 }

fn Leaf.text(self) -> Text {
  if @has_label { "[{@letter}]^1" } else { @letter }
}

// Returns the assumptions that the step leaves open.
fn Typist.step(edit self, conclusion: Str, tag: Str, depth: Int) -> List<Leaf> {
  var open = List<Leaf>(), premises = ""
  count = 1 + @rng.below(2)
  for index in 0..count {
    premises.add(" ".repeat(2 + @rng.below(3)))
    if depth > 0 and @rng.below(3) > 0 {
      stand_in = "R @{tag}x{index}"
      open.append(@step(stand_in, "{tag}x{index}", depth - 1))
      premises.add(stand_in)
    } else {
      (letter, has_label) = [("P", true), ("P", false), ("Q", false)][@rng.below(3)]
      leaf = Leaf { letter, has_label, column: premises.size + 1 }
      premises.add(leaf.text())
      open.push(leaf)
    }
  }

  for edit leaf in open {
    if leaf.line == 0 { leaf.line = @lines.size + 1 }
  }

  edge = ["ok", "ok", "ok", "ok", "ok", "shut^1", "shut^1", "guess"][@rng.below(8)]
  if edge == "shut^1" and count == 1 and open.any(leaf => leaf.has_label) {
    open.retain(leaf => not leaf.has_label)
    @rules_used.add(2)
  } else if edge == "ok" {
    @rules_used.add(count - 1)
  } else {
    @faulty_lines.push(@lines.size + 2)
  }

  @lines.append([premises, "{"-".repeat(premises.size)} {edge}", conclusion, ""])
  open
}

// Returns the comments that the proof should get, apart from the reasons for its faults.
fn Typist.whole_proof(edit self, number: Int) -> List<Text> {
  open = @step("C{number}", "{number}", 3)
  faulty = replace(edit @faulty_lines, [])
  var wanted: List<Text> = ["# Proof {number}, which ends on line {@lines.size - 1}"]
  for index, line in faulty {
    wanted.push("# (!{index + 1}) The step at {line}:1 is faulty.")
  }

  wanted.push(if open.is_empty() { "# No assumptions are open." } else { "# Open assumptions:" })
  var given = List<Text>()
  for leaf in open {
    remark: Str = if leaf.has_label { ", which no step below it closes" } else { "" }
    wanted.push("#   {leaf.text()} at {leaf.line}:{leaf.column}{remark}")
    given.push_unique(" {leaf.letter}")
  }

  used = replace(edit @rules_used, Set())
  for index, line in lenient_warnings {
    if used.has(index) { wanted.push(line) }
  }

  wanted.push(match faulty.size {
    0 => "# Proved:{given.join(",")} |- C{number}"
    1 => "# Not proved: 1 faulty step."
    else => "# Not proved: {faulty.size} faulty steps."
  })

  wanted
}

test "each proof's faults and open assumptions are listed where they were typed, and then its warnings" (
  seed: u64,
  width: u8,
) {
  var typist = Typist { rng: random.new(seed) }, wanted = List<Text>()
  for number in 1..=3 { wanted.append(typist.whole_proof(number)) }
  checked = check_all(typist.lines.join("\n"), read_rules(lenient), Int(width) + 1)
  reasons = ["#   No rule", "#   No open", "#   If it's", "#   shut goes"]
  comments = checked.text()
    .lines()
    .filter(line => line.starts_with("#") and not reasons.any(reason => line.starts_with(reason)))
  expect comments.join("\n") == wanted.join("\n")
  expect checked.has_unproved == wanted.any(line => line.starts_with("# Not proved"))

  // Each fault has one mark in a drawing, and one on its explanation.
  expect checked.text().count("(!") == 2 * wanted.count(line => line.ends_with("is faulty."))
}
