import random
import server/scenarios { CommandResult, run_command, write_file }
import ./branches
import ./figure { Figure }
import ./helpers { outline, short_rules }
import ./main { drawings, with_tool }
import ./notation { parse }
import ./page { Span, width_of }
import ./proofs { Assumption, Step, read_proofs }

fn redrawn(lines: [Str], width: Int = 80) -> List<Text> {
  [tree] = read_proofs(lines.join("\n")) else panic("it's one proof")
  var pen = Pen(:ascii, width)
  pen.redraw(tree, Map()).lines().map(line => copy line)
}

test "spare spaces, parentheses and dashes are taken out" {
  expect redrawn([
    "          [(P)]^1                 not Q",
    "  &I ----------------------------------------",
    "     (P and not Q)",
    "   -------------------------->I ^1",
    "                P implies (P and not Q)",
  ])
    == [
      "[P]^1   ~Q",
      "---------- &I",
      "  P & ~Q",
      "----------- ->I^1",
      "P -> P & ~Q",
    ]
}

test "a wide branch hangs over a short one, but its bars keep clear of the assumption" {
  expect redrawn([
    "     P & Q & R & S & T",
    "     ----------------- a",
    "             Q",
    "            --- b",
    "P            Q",
    "-------------- c",
    "      R",
  ])
    == [
      "P & Q & R & S & T",
      "----------------- a",
      "        Q",
      "       --- b",
      "   P    Q",
      "   ------ c",
      "     R",
    ]
}

test "the widest branch is drawn separately, if the proof doesn't fit" {
  lines: List<Str> = [
    " P        Q & Q & Q",
    "--- a     --------- b",
    " P            Q",
    " -------------- c",
    "       R",
  ]
  expect redrawn(lines, 19)
    == [" P      Q & Q & Q", "--- a   --------- b", " P          Q", " ------------ c", "      R"]
  expect redrawn(lines, 18) == [
    "Q & Q & Q",
    "--------- b",
    "    Q @1",
    "",
    " P",
    "--- a",
    " P      Q @1",
    " ----------- c",
    "      R",
  ]
}

test "a branch stays where it is if moving it wouldn't help" {
  lines: List<Str> = ["P & Q & R", "--------- a", "P & Q & R", "--------- b", "P & Q & R"]
  expect redrawn(lines, 1).join("\n") == lines.join("\n")
}

test "a branch is moved if a short tag makes it fit, however many steps the proof has" {
  var lines: List<Str> = [" P", "--- a", " P      Q", " -------- b", " R"]
  for _ in 0..each(1, 8) { lines.append(["--- c", " R"]) }
  expect redrawn(lines, 10).first_items(6) == [" P", "--- a", " P @1", "", "P @1   Q", "-------- b"]
}

const formulas = ["P", "~Q", "_|_", "P & Q", "雨 -> φ₁", "(P | Q) & (P | R) -> P | (Q & R)"]
const names = ["x", "->I", "∧E", "a long name", ">", "-"]

// Makes a proof of any shape, with no regard for rules. Each step's span has a line of its own.
fn any_step(edit rng: random.Rng, depth: Int, edit steps: Int) -> Step {
  var premises = List<Proof>()
  for _ in 0..rng.below(4) {
    premises.push(
      if depth > 0 and rng.below(3) > 0 {
        :step(any_step(edit rng, depth - 1, edit steps))
      } else {
        :assumption(Assumption {
          formula: parse(formulas[rng.below(formulas.size)]),
          label: if rng.below(2) == 0 { "1" } else { none },
          span: Span { line: 0, start: 0, end: 0 },
        })
      }
    )
  }

  steps += 1
  Step {
    rule_name: names[rng.below(names.size)],
    labels: List.filled_by(rng.below(3), i => "{i + 1}"),
    premises,
    conclusion: parse(formulas[rng.below(formulas.size)]),
    span: Span { line: steps, start: 0, end: 0 },
  }
}

test "a redrawn proof reads back as the same proof" (seed: u64, style: Style, width: u8) {
  var rng = random.new(seed), steps = 0, marks = Map<Span, Int>()
  tree: Proof = :step(any_step(edit rng, 5, edit steps))
  for line in 1..=steps by 3 { marks[Span { line, start: 0, end: 0 }] = line }
  var pen = Pen(style, each(Int(width) + 1, 1_000_000))
  text = pen.redraw(tree, marks)
  expect read_proofs(text).map(read => outline(read)) == [outline(tree)]
  expect text.count("(!") == marks.size
  expect text.lines().all(line => not line.ends_with(" "))
  expect text.lines().count(line => line.is_blank()) == pen.last_number

  // No step that `any_step` makes needs more than this by itself.
  expect text.lines().all(line => width_of(line) <= max(pen.width, 150))
}

test "the pieces of several proofs are joined again in any order" (seed: u64, width: u8) {
  var rng = random.new(seed), steps = 0, pen = Pen(:ascii, Int(width) + 1)
  var wanted = List<Text>(), pieces = List<Text>()
  for _ in 0..3 {
    tree: Proof = :step(any_step(edit rng, 4, edit steps))
    wanted.push(outline(tree))
    text = pen.redraw(tree, Marks())
    for piece in text.split_text("\n\n") { pieces.push(piece) }
  }

  rng.shuffle(edit pieces)
  expect read_proofs(pieces.join("\n\n")).map(read => outline(read)).sorted() == wanted.sorted()
}

// The mark that each step should have, or "", from the bottom up.
fn wanted_marks(tree: Proof, marks: Marks) -> List<Text> {
  :step(step) = tree else return []
  own: Text = if marks.get(step.span) is some(number) { "{number})" } else { "" }
  [own] + step.premises.flat_map(premise => wanted_marks(premise, marks))
}

fn drawn_marks(drawn: Figure) -> List<Text> {
  stack = drawn.above else return []
  :solid(edge) = stack.bar.stroke else panic("a proof has no dots")
  own: Text = edge.cut_text(" (?").1 else ""
  [own] + stack.premises.flat_map(premise => drawn_marks(premise))
}

test "each mark is on its own step, wherever that's drawn" (seed: u64, style: Style, width: u8) {
  var rng = random.new(seed), steps = 0, marks = Marks()
  tree: Proof = :step(any_step(edit rng, 5, edit steps))
  for line in 1..=steps {
    if rng.below(2) == 0 { marks[Span { line, start: 0, end: 0 }] = line }
  }

  var pen = Pen(style, Int(width) + 1)

  // The reader drops marks, so they're disguised as part of the name.
  text = pen.redraw(tree, marks).replace("(!", "(?")
  joined = branches.join(figure.read_figures(text, :proofs))
  expect joined.map(drawn => drawn_marks(drawn)) == [wanted_marks(tree, marks)]
}

fn widest_line(text: Str) -> Int { text.lines().map(line => width_of(line)).max() else 0 }

// The columns that a piece's last step would take with all of its branches drawn elsewhere. Those
// that are still in place would get the tags after `last_tag`.
fn width_alone(piece: Figure, last_tag: Int) -> Int {
  stack = piece.above else panic("every piece ends with a bar")
  :solid(edge) = stack.bar.stroke else panic("a proof has no dots")
  var premises = List<Text>(), next_tag = last_tag + 1
  for premise in stack.premises {
    if premise.above is none {
      premises.push(premise.statement.text)
    } else {
      premises.push("{premise.statement.text} @{next_tag}")
      next_tag += 1
    }
  }

  conclusion = width_of(piece.statement.text.cut_text(" @").0)
  bar = max(max(width_of(premises.join("   ")), conclusion), 3)
  max(bar + 1 + width_of(edge), (bar - conclusion) / 2 + width_of(piece.statement.text))
}

// The pieces that go past the width, and further than their last step has to.
fn too_wide(tree: Proof, marks: Marks, style: Style, width: Int) -> List<Text> {
  var pen = Pen(style, width)
  text = pen.redraw(tree, marks).replace("(!", "(?")
  text.split_text("\n\n")
    .filter(
      piece => widest_line(piece)
        > max(width, width_alone(figure.read_figures(piece, :proofs)[0], pen.last_number))
    )
    .map(piece => copy piece)
}

test "only a step that's too wide by itself goes past the width" (seed: u64, style: Style) {
  var rng = random.new(seed), steps = 0, marks = Marks()
  tree: Proof = :step(any_step(edit rng, 3, edit steps))
  for line in 1..=steps by 3 { marks[Span { line, start: 0, end: 0 }] = line }
  for width in 1..=100 { expect too_wide(tree, marks, style, width) == [] }
}

test "a proof isn't split if it fits with a tag to spare" (seed: u64, style: Style) {
  var rng = random.new(seed), steps = 0, unlimited = Pen(style, 1_000_000)
  tree: Proof = :step(any_step(edit rng, 4, edit steps))
  whole = unlimited.redraw(tree, Marks())
  var pen = Pen(style, widest_line(whole) + " @{steps}".size)
  expect pen.redraw(tree, Marks()) == whole
}

// Returns false if the text is refused.
fn expect_same_redrawn(text: Str) -> Bool {
  trees = read_proofs(text) catch page.Problem(_) { return false }
  for tree in trees {
    :step(step) = tree else panic("every proof ends with a bar")
    var pen = Pen(:ascii, 80)
    again = read_proofs(pen.redraw(tree, Map.of_pairs([(step.span, 1)])))
    expect again.map(read => outline(read)) == [outline(tree)]
  }

  true
}

test "any name that's accepted at a bar's edge can be redrawn" {
  parts = ["", " ", "x", "-", "--", "─", ">", "^", "1", ",", "(!1)", "@", "\u{301}"]
  var accepted = 0
  for number in 0..parts.size.pow(4) {
    name = List.filled_by(4, at => parts[number / parts.size.pow(at) % parts.size]).join("")
    for bar in ["---{name}", "{name}---"] {
      if expect_same_redrawn("{bar}\nP & P & P & P & P & P") { accepted += 1 }
    }
  }

  expect accepted > 20_000
}

test "any letter that's accepted can be redrawn" {
  var accepted = 0
  for code in 0..0x1_0000 {
    letter = Char.of(u32(code)) else continue
    if expect_same_redrawn("({letter})\n--- x\n P") { accepted += 1 }
  }

  expect accepted > 40_000
}

// Draws a file's proofs, and checks that they read back together.
fn drawings_of(trees: [Proof], width: Int) -> List<Text> {
  var pen = Pen(:ascii, width), drawings = List<Text>()
  for tree in trees { drawings.push(pen.redraw(tree, Marks())) }
  expect read_proofs(drawings.join("\n")).map(read => outline(read))
    == trees.map(tree => outline(tree))
  drawings
}

// Tries each proof at the very width that it takes with a width of 1, and just above that.
fn expect_none_wider_than_needed(trees: [Proof]) {
  needed = drawings_of(trees, 1).map(text => widest_line(text))
  for width in Set.of(needed.flat_map(least => [least, least + 1])) {
    for index, text in drawings_of(trees, width) {
      if needed[index] <= width { expect widest_line(text) <= width }
    }
  }
}

test "any proof in a file fits in the columns that a width of 1 draws it in" (seed: u64) {
  var rng = random.new(seed), steps = 0
  expect_none_wider_than_needed(
    List.filled_by(6, _ => Proof.step(any_step(edit rng, 2, edit steps)))
  )
}

// Gives a file that has one proof several times, and then another.
fn after_copies(count: Int, first: Str, last: Str) -> List<Proof> {
  read_proofs("{"{first}\n\n".repeat(count)}{last}")
}

test "a proof fits in those columns even if its tags would be shorter than at a width of 1" {
  split_only_at_1 = "P & Q & R\n--- x\nP\n--- x\nP"
  wider_with_short_tags = """
     P         ~P | R      R   P -> Q & R
    --- |E^1   ------ &E   -------------- &E
     P          _|_              P
     -------------- &I         ----- &I
       P -> Q & R              P & Q
       ----------------------------- &E
                    _|_
    """
  expect_none_wider_than_needed(after_copies(each(0..=11), split_only_at_1, wider_with_short_tags))
}

test "a proof fits in those columns even if its tags would be longer than at a width of 1" {
  split_more_at_21 = """
     R      P -> Q & R
    --- x   ---------- x^1
     R          R
    --- &I^1   --- x
    _|_        _|_
    -------------- EFQ^1
          P
    """
  just_21_wide = """
    P & Q & R & S & T
           --- x
            R      P & Q & ~R
            ----------------- x^1
                   ~Q
    """
  expect_none_wider_than_needed(after_copies(each(0..=11), split_more_at_21, just_21_wide))
}

// Changes each character of each tag to `#`, and so keeps only the shape and the columns.
fn with_tags_hidden(text: Str) -> Text {
  var out = "", is_in_tag = false
  for c in text.chars {
    is_in_tag = c == '@' or (is_in_tag and not c.is_space())
    out.push_char(if is_in_tag { '#' } else { c })
  }

  out
}

const narrowed_at_28 = """
  R & (Q & Q)
  ----------- &E
       R                  _|_
     ------ |I            --- EFQ
     ~P | R      [~P]^5   ~P
     ----------------------- |E^5
               ~P
  """

const split_at_28 = """
   P
  --- x
   R      [P & Q]^1   P & Q
   ------------------------ x^1
              ~Q
  """

test "a drawing that fits keeps its shape, however many tags narrower ones have used" {
  whole_at_28 = """
     R          R
    --- &I^1   --- x^1
    _|_        ~Q        [P]^1
    -------------------------- EFQ
              ~P | R
    """
  last = each(split_at_28, whole_at_28)
  drawings = drawings_of(after_copies(each(1..=11), narrowed_at_28, last), 28)
  alone = drawings_of(read_proofs(last), 28)[0]
  expect with_tags_hidden(drawings[drawings.size - 1]) == with_tags_hidden(alone)
}

test "tags run on through narrow drawings, and are letters only if a number would be too long" {
  (count, tag) = each((1, "2"), (8, "9"), (9, "b"))
  typed = "{split_at_28}\n\n{narrowed_at_28}"
  drawings = drawings_of(after_copies(count, narrowed_at_28, typed), 28)
  for index in 0..count { expect drawings[index].count("R @{index + 1}") == 2 }
  expect drawings[count].count("R @{tag}") == 2
  expect drawings[count + 1].count("R @{min(count + 2, 10)}") == 2
}

test "a proof that's too wide either way keeps its usual drawing" {
  expect redrawn([narrowed_at_28], 27).join("\n") == narrowed_at_28
}

// What's printed for `narrowed_at_28`, if it's typed after this many lines.
fn narrowed_section(number: Int, lines_before: Int, tag: Int) -> Text {
  """
    # Proof {number}, which ends on line {lines_before + 7}

    R & (Q & Q)
    ----------- &E
         R @{tag}

    {"R @{tag}".pad_start(5)}                _|_
    ------ |I            --- EFQ
    ~P | R      [~P]^5   ~P
    ----------------------- |E^5
              ~P

    # Open assumptions:
    #   R & (Q & Q) at {lines_before + 1}:1
    #   _|_ at {lines_before + 3}:25
    # Proved: R & (Q & Q), _|_ |- ~P
    """
}

test "a report has a tag in letters where @10 wouldn't fit, and gives @10 to the next proof"
    with scenarios {
  unsound = """
                    [D]
                     :
     A        A      B    C
    --- x     ------------- x
     B              E
    """
  lettered = """
    # Proof 10, which ends on line 77

     P
    --- x
     R @b

    R @b   [P & Q]^1   P & Q
    ------------------------ x^1
               ~Q

    # Open assumptions:
    #   P at 73:2
    #   P & Q at 75:21
    # Warning: x, at 14:1 in the rules, is unsound: it fails when A = true, B = false.
    # Warning: x, at 14:11 in the rules, is unsound: it fails when A = true, B = false, C = true, D = false, E = false.
    # Proved: P, P & Q |- ~Q
    """
  typed = List.filled(9, narrowed_at_28) + [split_at_28, narrowed_at_28]
  sections = List.filled_by(9, index => narrowed_section(index + 1, 8 * index, tag: index + 1))
    + [lettered, narrowed_section(11, 78, tag: 10)]
  with_tool(() => {
    write_file("my.rules", "{short_rules}\n\n{unsound}\n")
    expect run_command("--width 28 my.rules", input: "{typed.join("\n\n")}\n")
      == CommandResult { stdout: "{sections.join("\n\n")}\n" }
  })
}

test "the output can be checked again, and each proof has tags of its own" with scenarios {
  with_tool(() => {
    wide = """
      P & Q & R     P | Q | R
      --------- &E  --------- &E
          R             P
          --------------- &I
               R & P
      """
    first = run_command("rules --width 20", input: "{wide}\n\n{wide}")
    expect first.exit_code == 1 and first.stdout.contains("@2") and first.stdout.contains("&E (!1)")
    second = run_command("rules -w 20", input: first.stdout)
    expect second.exit_code == 1 and drawings(second.stdout) == drawings(first.stdout)
    expect run_command("rules right --width 0").exit_code == 2
  })
}

test "the drawing keeps to --width, which is 80 unless it's given" with scenarios {
  with_tool(() => {
    (option, width) = each(("", 80), (" --width 30", 30), (" -w 100", 100), (" -w 99 -w 30", 30))
    excess = each(0, 1)

    // In one piece, this takes `width + excess` columns.
    long = "P & {"Q".repeat(width + excess - 18)}"
    typed = [
      "P & Q      {long}",
      "----- &E   ----- &E",
      "  P          P",
      "  ------------ &I",
      "     P & P",
    ]
    drawn = drawings(run_command("rules{option}", input: typed.join("\n")).stdout)
    expect drawn.lines().all(line => line.size <= width)
    expect drawn.contains("@1") == (excess > 0)
  })
}

test "a proof that --width 1 draws in 28 columns is drawn in 28, 29 or 30" with scenarios {
  typed = """
    R & (Q & Q)
    ----------- &E
         R                  _|_
       ------ |I            --- EFQ
       ~P | R      [~P]^5   ~P
       ----------------------- |E^5
                 ~P
    """
  printed = """
    # Proof 1, which ends on line 7

    R & (Q & Q)
    ----------- &E
         R @1

     R @1                _|_
    ------ |I            --- EFQ
    ~P | R      [~P]^5   ~P
    ----------------------- |E^5
              ~P

    # Open assumptions:
    #   R & (Q & Q) at 1:1
    #   _|_ at 3:25
    # Proved: R & (Q & Q), _|_ |- ~P
    """
  with_tool(() => {
    expect run_command("rules --width {each(1, 28, 29, 30)}", input: typed)
      == CommandResult { stdout: "{printed}\n" }
    expect drawings(run_command("rules --width 31", input: typed).stdout) == "\n{typed}\n"
  })
}
