// Takes the proofs of a file in order, so that each can use the lemmas that are proved before it.
import ./goals { is_proved }
import ./headings
import ./judgments
import ./notation
import ./proofs
import ./report_spec { is_report_of, is_section_of }
import ./rules { Rule }
import ./sections { Section, Writer }
import ./theory { Stages, are_stages }

pub data Report { sections: List<Section>, has_unproved: Bool }

pub fn Report.text(self) -> Text {
  claim result == @sections.map(section => section.text).join("\n")

  @sections.map(section => section.text[..]).join("\n")
}

// All but the headings and drawings are comments, so the report is itself a file of the same lemmas
// and proofs.
pub fn check_all(source: Str, rules: [Rule], width: Int) -> Report {
  // Each proof is judged by the rules and the lemmas that are proved before it.
  claim if succeeds {
    proofs.read_proofs(source) returns trees
      and headings.assign(headings.read_headings(source), trees) returns assigned
      and any stages: Stages {
        are_stages(stages, trees, assigned, rules)
          and is_report_of(result, trees, assigned, stages, notation.style_of(source))
      }
  }

  stated = headings.read_headings(source)
  trees = proofs.read_proofs(source)
  assigned = headings.assign(stated, trees)
  style = notation.style_of(source)
  var sections = List<Section>(), has_unproved = false
  var usable = copy rules, writer = Writer(stated, style, width)
  spec var stages: List<List<Rule>> = [usable]
  for index, tree in trees {
    invariant stages.size == index + 1 and stages[0] == rules and stages[index] == usable
    invariant every i in 0..index {
      theory.is_next_stage(stages[i + 1], stages[i], trees[i], assigned[i])
    }

    invariant has_unproved == any i in 0..index { not is_proved(trees[i], assigned[i], stages[i]) }
    invariant sections.size == index and every i, section in sections {
      is_section_of(section, trees[i], assigned[i], stages[i], style)
    }

    judged = judgments.judge(tree, assigned[index], usable)
    sections.push(writer.write(index + 1, judged))
    if not judged.is_proved() { has_unproved = true }
    if judged.lemma() is some(lemma) { usable.push(lemma) }
    spec stages = stages + [usable]
  }

  prove are_stages(Stages { usable: stages }, trees, assigned, rules)
  Report { sections, has_unproved }
}
