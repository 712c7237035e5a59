// Cuts a report down to the lemmas of one name.
//
// The lemmas that they use stay too, so that what's left can still be checked again. So do all that
// a faulty step might use once it's mended.
import unicode
import ./page { Span }
import ./report { Report }
import ./sections { Section }

spec fn states(section: Section, name: Str) -> Bool {
  section.heading is some(heading) and heading.name == name
}

// A section is shown if it states a lemma of the name, or one that a later section that's shown
// uses, or names on a faulty step.
spec fn is_due(index: Int, shown: [Bool], sections: [Section], name: Str) -> Bool {
  heading = sections[index].heading else return false
  heading.name == name or any later in index + 1..sections.size {
    shown[later]
      and (sections[later].lemmas_used.has(heading.span)
        or sections[later].faulty_names.has(heading.name))
  }
}

spec fn are_due(shown: [Bool], sections: [Section], name: Str) -> Bool {
  shown.size == sections.size
    and every i in 0..sections.size { shown[i] == is_due(i, shown, sections, name) }
}

spec fn picked(sections: [Section], shown: [Bool]) -> [Section] {
  last = sections.last() else return []
  earlier = picked(sections[..sections.size - 1], shown)
  if shown.get(sections.size - 1) == true { earlier + [last] } else { earlier }
}

// Returns none if no lemma has the name, however its accents are typed.
pub fn for_lemma(take whole: Report, typed_name: Str) -> Report? {
  spec all = old whole.sections
  spec wanted = unicode.nfc(typed_name)
  claim (result is not none) == any section in all { states(section, wanted) }
  claim if result is some(excerpt) {
    excerpt.has_unproved
        == (any section in all { states(section, wanted) and not section.is_proved })
      and any shown: List<Bool> {
        are_due(shown, all, wanted) and excerpt.sections == picked(all, shown)
      }
  }

  // No section is altered, none of the name is lost, and nothing comes after the last of those.
  claim if result is some(excerpt) {
    (every section in excerpt.sections { all.has(section) })
      and (every section in all {
        if states(section, wanted) { excerpt.sections.has(section) }
      })
      and excerpt.sections.last() is some(last)
      and states(last, wanted)
  }

  name = unicode.nfc(typed_name)
  var sections = take whole.sections
  if not sections.any(section => is_named(section, name)) { return none }
  has_unproved = sections.any(section => is_named(section, name) and not section.is_proved)
  shown = which_to_show(sections, name)
  var kept = List<Section>()
  for index, section in take sections {
    invariant kept == picked(all[..index], shown)
    invariant if kept.last() is some(last) {
      any i in 0..index {
        shown[i] and all[i] == last and every j in i + 1..index { not shown[j] }
      }
    }

    if shown[index] { kept.push(section) }
  }

  Report { sections: kept, has_unproved }
}

fn is_named(section: Section, name: Str) -> Bool {
  section.heading is some(heading) and heading.name == name
}

// A proof can only use earlier lemmas, so one pass from the end finds them all.
fn which_to_show(sections: [Section], name: Str) -> List<Bool> {
  claim are_due(result, sections, name)

  var shown = List.filled(sections.size, false), used = Set<Span>(), faulty_names = Set<Text>()
  for index, section in reverse sections {
    invariant every span: Span {
      used.has(span)
        == any i in index..sections.size { shown[i] and sections[i].lemmas_used.has(span) }
    }

    invariant every cited: Text {
      faulty_names.has(cited)
        == any i in index..sections.size { shown[i] and sections[i].faulty_names.has(cited) }
    }

    heading = section.heading else continue
    if heading.name == name or used.has(heading.span) or faulty_names.has(heading.name) {
      shown[index] = true
      used.extend(section.lemmas_used)
      faulty_names.extend(section.faulty_names)
    }
  }

  shown
}
