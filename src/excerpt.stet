// Cuts a report down to the lemmas of one name.
//
// The lemmas that they use stay too, so that what's left can still be checked again.
import unicode
import ./page { Span }
import ./report { Report, Section }

// Returns none if no lemma has the name, however its accents are typed.
pub fn for_lemma(take whole: Report, typed_name: Str) -> Report? {
  name = unicode.nfc(typed_name)
  var sections = take whole.sections
  if not sections.any(section => is_named(section, name)) { return none }
  has_unproved = sections.any(section => is_named(section, name) and not section.is_proved)
  shown = which_to_show(sections, name)
  var kept = List<Section>()
  for index, section in take sections {
    if shown[index] { kept.push(section) }
  }

  Report { sections: kept, has_unproved }
}

fn is_named(section: Section, name: Str) -> Bool {
  section.heading is some(heading) and heading.name == name
}

// A proof can only use earlier lemmas, so one pass from the end finds them all.
fn which_to_show(sections: [Section], name: Str) -> List<Bool> {
  var shown = List.filled(sections.size, false), used = Set<Span>()
  for index, section in reverse sections {
    heading = section.heading else continue
    if heading.name == name or used.has(heading.span) {
      shown[index] = true
      used.extend(section.lemmas_used)
    }
  }

  shown
}
