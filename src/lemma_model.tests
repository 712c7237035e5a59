// A plain model of lemmas and of --only, on proofs whose formulas are all letters. It shares no
// code with the program.
import random

// `same` is sound, and the other two let any formula follow from any other.
pub const student_rules = "A\n--- first\nB\n\nA\n--- second\nB\n\nA\n--- same\nA"

pub type Name = first | second | same | extra
pub type Letter = p | q

// A proof goes from `start` through each of its steps. A goal has a name, premises and a
// conclusion.
pub data Typed { goal: (Name, List<Letter>, Letter)?, start: Letter, steps: [(Name, Letter); 2] }

// A rule or a proved lemma, with the names of the rules that it brings a warning for. `needs` has
// the indexes of a lemma's proof and of all the proofs that --only shows with it.
data Known {
  name: Name,
  premises: List<Letter>,
  conclusion: Letter,
  warnings: List<Name>,
  needs: List<Int> = [],
}

fn Known.allows(self, name: Name, from: Letter, to: Letter) -> Bool {
  @name == name and @premises.size == 1 and (@premises[0] != @conclusion or from == to)
}

// Each proof takes seven lines, of which the first is its heading or is blank.
pub fn Typed.text(self) -> Text {
  var text = ""
  if @goal is some((name, premises, conclusion)) {
    text = "Lemma {name.name}: {premises.map(each => each.name).join(",")} |- {conclusion.name}"
  }

  text.add("\n{@start.name}\n")
  for (name, letter) in @steps { text.add("--- {name.name}\n{letter.name}\n") }
  text
}

// `lines` has each proof's lines on lemmas that it can't use, its warnings and whether it's proved.
// `needs` has a list for each proof, as in Known.
pub data Model { lines: List<Text>, proved: List<Int>, needs: List<List<Int>> }

pub fn model(file: [Typed]) -> Model {
  var lines = List<Text>()
  var proved = List<Int>()
  var all_needs = List<List<Int>>()
  var known: List<Known> = [
    Known { name: :first, premises: [:p], conclusion: :q, warnings: [:first] },
    Known { name: :second, premises: [:p], conclusion: :q, warnings: [:second] },
    Known { name: :same, premises: [:p], conclusion: :p, warnings: [] },
  ]
  for index, typed in file {
    var reached = typed.start, warnings = List<Name>(), is_proved = true
    var needs: List<Int> = [index]
    for (name, letter) in typed.steps {
      allowing = known.filter(rule => rule.allows(name, reached, letter))
      reached = letter
      if not allowing.is_empty() {
        if allowing.all(rule => not rule.warnings.is_empty()) {
          warnings.extend(allowing[0].warnings)
        }

        followed = allowing.first_where(rule => rule.warnings.is_empty()) else allowing[0]
        needs.extend(followed.needs)

        continue
      }

      is_proved = false
      for at, other in file {
        if other.goal?.0 != name { continue }
        if not proved.has(at) { lines.push("#   Lemma {name.name}, on line {7 * at + 1},") }
        if at < index { needs.extend(all_needs[at]) }
      }
    }

    needs = Set.of(needs).keys()
    if typed.goal is some((name, premises, conclusion)) {
      is_proved = is_proved and reached == conclusion and premises.has(typed.start)
      if is_proved {
        proved.push(index)
        known.push(Known { name, premises, conclusion, warnings, needs })
      }
    }

    for name in Name.all {
      if warnings.has(name) { lines.push("# Warning: {name.name},") }
    }

    lines.push(if is_proved { "# Proved" } else { "# Not proved" })
    all_needs.push(needs)
  }

  Model { lines, proved, needs: all_needs }
}

fn any_name(edit rng: random.Rng) -> Name { Name.all[rng.below(4)] }

pub fn any_letter(edit rng: random.Rng) -> Letter { Letter.all[rng.below(2)] }

// Most goals are those that the proof reaches, so that lemmas get to build on each other.
pub fn any_typed(edit rng: random.Rng) -> Typed {
  start = any_letter(edit rng)
  steps = [(any_name(edit rng), any_letter(edit rng)), (any_name(edit rng), any_letter(edit rng))]
  name = any_name(edit rng)
  goal: (Name, List<Letter>, Letter)? = match rng.below(5) {
    0 => none
    1 => (name, List.filled_by(rng.below(3), _ => any_letter(edit rng)), any_letter(edit rng))
    else => (name, [start], steps[1].1)
  }

  Typed { goal, start, steps }
}
