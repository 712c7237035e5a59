// Compares the report with a plain model of lemmas, on proofs whose formulas are all letters.
import random
import ./excerpt
import ./helpers { lines_in }
import ./report
import ./rules { read_rules }

// `same` is sound, and the other two let any formula follow from any other.
const student_rules = "A\n--- first\nB\n\nA\n--- second\nB\n\nA\n--- same\nA"

type Name = first | second | same | extra
type Letter = p | q

// A proof goes from `start` through each of its steps. A goal has a name, premises and a
// conclusion.
data Typed { goal: (Name, List<Letter>, Letter)?, start: Letter, steps: [(Name, Letter); 2] }

// A rule or a proved lemma, with the names of the rules that it brings a warning for. `needs` has
// the indexes of a lemma's proof and of all the proofs that --only shows with it.
data Known {
  name: Name,
  premises: List<Letter>,
  conclusion: Letter,
  warnings: List<Name>,
  needs: List<Int> = [],
}

fn Known.allows(self, name: Name, from: Letter, to: Letter) -> Bool {
  @name == name and @premises.size == 1 and (@premises[0] != @conclusion or from == to)
}

// Each proof takes seven lines, of which the first is its heading or is blank.
fn Typed.text(self) -> Text {
  var text = ""
  if @goal is some((name, premises, conclusion)) {
    text = "Lemma {name.name}: {premises.map(each => each.name).join(",")} |- {conclusion.name}"
  }

  text.add("\n{@start.name}\n")
  for (name, letter) in @steps { text.add("--- {name.name}\n{letter.name}\n") }
  text
}

// `lines` has each proof's lines on lemmas that it can't use, its warnings and whether it's proved.
// `needs` has a list for each proof, as in Known.
data Model { lines: List<Text>, proved: List<Int>, needs: List<List<Int>> }

fn model(file: [Typed]) -> Model {
  var lines = List<Text>()
  var proved = List<Int>()
  var all_needs = List<List<Int>>()
  var known: List<Known> = [
    Known { name: :first, premises: [:p], conclusion: :q, warnings: [:first] },
    Known { name: :second, premises: [:p], conclusion: :q, warnings: [:second] },
    Known { name: :same, premises: [:p], conclusion: :p, warnings: [] },
  ]
  for index, typed in file {
    var reached = typed.start, warnings = List<Name>(), is_proved = true
    var needs: List<Int> = [index]
    for (name, letter) in typed.steps {
      allowing = known.filter(rule => rule.allows(name, reached, letter))
      reached = letter
      if not allowing.is_empty() {
        if allowing.all(rule => not rule.warnings.is_empty()) {
          warnings.extend(allowing[0].warnings)
        }

        followed = allowing.first_where(rule => rule.warnings.is_empty()) else allowing[0]
        needs.extend(followed.needs)

        continue
      }

      is_proved = false
      for at, other in file {
        if other.goal?.0 != name { continue }
        if not proved.has(at) { lines.push("#   Lemma {name.name}, on line {7 * at + 1},") }
        if at < index { needs.extend(all_needs[at]) }
      }
    }

    needs = Set.of(needs).keys()
    if typed.goal is some((name, premises, conclusion)) {
      is_proved = is_proved and reached == conclusion and premises.has(typed.start)
      if is_proved {
        proved.push(index)
        known.push(Known { name, premises, conclusion, warnings, needs })
      }
    }

    for name in Name.all {
      if warnings.has(name) { lines.push("# Warning: {name.name},") }
    }

    lines.push(if is_proved { "# Proved" } else { "# Not proved" })
    all_needs.push(needs)
  }

  Model { lines, proved, needs: all_needs }
}

fn any_name(edit rng: random.Rng) -> Name { Name.all[rng.below(4)] }

fn any_letter(edit rng: random.Rng) -> Letter { Letter.all[rng.below(2)] }

// Most goals are those that the proof reaches, so that lemmas get to build on each other.
fn any_typed(edit rng: random.Rng) -> Typed {
  start = any_letter(edit rng)
  steps = [(any_name(edit rng), any_letter(edit rng)), (any_name(edit rng), any_letter(edit rng))]
  name = any_name(edit rng)
  goal: (Name, List<Letter>, Letter)? = match rng.below(5) {
    0 => none
    1 => (name, List.filled_by(rng.below(3), _ => any_letter(edit rng)), any_letter(edit rng))
    else => (name, [start], steps[1].1)
  }

  Typed { goal, start, steps }
}

test "lemmas are proved, used and warned of as in the model" (seed: u64) {
  var rng = random.new(seed)
  file = List.filled_by(12, _ => any_typed(edit rng))
  checked =
    report.check_all(file.map(typed => typed.text()).join("\n"), read_rules(student_rules), 80)
  lines = lines_in(checked.text(), [:unusable_lemma, :warning, :last_line])
  wanted = model(file).lines
  expect lines.size == wanted.size
  for index, line in lines { expect line.starts_with(wanted[index]) }
  expect checked.has_unproved == wanted.has("# Not proved")
}

test "--only gives the model's sections unchanged, and they check the same again" (seed: u64) {
  var rng = random.new(seed)
  file = List.filled_by(20, _ => any_typed(edit rng))
  whole =
    report.check_all(file.map(typed => typed.text()).join("\n"), read_rules(student_rules), 80)
  sections = "\n{whole.text()}".split_text("\n# Proof ").map(rest => "# Proof {rest}")
  wanted = model(file)
  for name in Name.all {
    named = List.filled_by(file.size, index => index).filter(index => file[index].goal?.0 == name)
    shown = excerpt.for_lemma(whole, name.name) else {
      expect named.is_empty()
      continue
    }

    needed = Set.of(named.flat_map(index => wanted.needs[index])).keys().sorted()
    expect not named.is_empty()
    expect shown.text() == needed.map(index => sections[index + 1]).join("\n")
    expect shown.has_unproved == named.any(index => not wanted.proved.has(index))

    again = report.check_all(shown.text(), read_rules(student_rules), 80)
    expect lines_in(again.text(), [:warning, :last_line])
      == lines_in(shown.text(), [:warning, :last_line])
  }
}

// Whether the step whose bar is on the line with this index is faulty, once it's given these
// letters.
fn is_faulty_once_mended(text: Str, bar: Int, premise: Letter, conclusion: Letter) -> Bool {
  var lines = text.lines().map(line => copy line)
  lines[bar - 1] = premise.name
  lines[bar + 1] = conclusion.name
  report.check_all(lines.join("\n"), read_rules(student_rules), 80)
    .text()
    .contains("The step at {bar + 1}:1 is faulty.")
}

test "a step that's mended in a saved --only report is judged as in the whole file" (seed: u64) {
  var rng = random.new(seed)
  typed = List.filled_by(12, _ => any_typed(edit rng).text()).join("\n")
  whole = report.check_all(typed, read_rules(student_rules), 80)
  for name in Name.all {
    saved = excerpt.for_lemma(whole, name.name)?.text() else continue

    // Each mark in a drawing is explained below it, with the step's place in the whole file.
    lines = saved.lines()
    marked = List
      .filled_by(lines.size, at => at)
      .filter(at => lines[at].starts_with("--- "))
      .filter(at => lines[at].contains("(!"))
    places = lines.filter_map(line => line.cut_text(") The step at ").1?.cut(':').0.to_int())
    expect marked.size == places.size
    for index, bar in marked {
      (premise, conclusion) = (any_letter(edit rng), any_letter(edit rng))
      expect is_faulty_once_mended(saved, bar, premise, conclusion)
        == is_faulty_once_mended(typed, places[index] - 1, premise, conclusion)
    }
  }
}
