// Matches formulas to patterns, with each placeholder standing for one formula throughout.
import ./formula { Formula }

// The formula that each placeholder stands for.
pub type Bindings = Map<Text, Formula>

// Asks that a formula fit at least one of some patterns.
pub data Demand { formula: Formula, patterns: List<Formula> }

pub type Mismatch = shape | clash(placeholder: Text, earlier: Formula, now: Formula)

// The first demand that can't be met along with those before it.
pub data Unmet { index: Size, mismatch: Mismatch }

// Putting the bound formulas in place of the pattern's placeholders gives this formula.
pub spec fn fits(formula: Formula, pattern: Formula, bindings: Bindings) -> Bool {
  match pattern {
    :letter(placeholder) => bindings.get(placeholder) == formula
    :falsum => formula is :falsum
    :negation(inner_pattern) =>
      formula is :negation(inner) and fits(inner.value, inner_pattern.value, bindings)
    :binary(wanted, left_pattern, right_pattern) => formula is :binary(connective, left, right)
      and connective == wanted
      and fits(left.value, left_pattern.value, bindings)
      and fits(right.value, right_pattern.value, bindings)
  }
}

pub spec fn meets(demand: Demand, bindings: Bindings) -> Bool {
  any pattern in demand.patterns { fits(demand.formula, pattern, bindings) }
}

pub spec fn meets_all(demands: [Demand], bindings: Bindings) -> Bool {
  every demand in demands { meets(demand, bindings) }
}

spec fn extends(larger: Bindings, smaller: Bindings) -> Bool {
  every placeholder, formula in smaller { larger.get(placeholder) == formula }
}

spec fn leads_to(candidates: [Bindings], answer: Bindings) -> Bool {
  any candidate in candidates { extends(answer, candidate) }
}

// Returns none if one choice of bindings meets every demand.
pub fn first_unmet(demands: [Demand]) -> Unmet? {
  claim (result is none) == any bindings: Bindings { meets_all(demands, bindings) }
  claim if result is some(unmet) { unmet.index < demands.size }

  // A demand with several patterns can be met in several ways, and only a later demand may show
  // which was right. So all of them are kept.
  var candidates: List<Bindings> = [Bindings()]
  for index, demand in demands {
    invariant candidates.size > 0

    // Each candidate meets the demands so far, and every answer to them grows from a candidate.
    invariant every candidate in candidates { meets_all(demands[..index], candidate) }
    invariant every answer: Bindings {
      if meets_all(demands[..index], answer) { leads_to(candidates, answer) }
    }

    next = ways_to_meet(demand, candidates)
    if next.is_empty() {
      return Unmet { index, mismatch: explain(demand, candidates[0]) }
    }

    candidates = next
  }

  none
}

fn ways_to_meet(demand: Demand, candidates: [Bindings]) -> List<Bindings> {
  claim every way in result { meets(demand, way) and leads_to(candidates, way) }
  claim every answer: Bindings {
    if meets(demand, answer) and leads_to(candidates, answer) { leads_to(result, answer) }
  }

  var ways = List<Bindings>()
  for candidate in candidates {
    for tried, pattern in demand.patterns {
      invariant every answer: Bindings {
        every at in 0..tried {
          if extends(answer, candidate) and fits(demand.formula, demand.patterns[at], answer) {
            leads_to(ways, answer)
          }
        }
      }

      var way = copy candidate

      // Without `push_unique`, two patterns that both fit would double the ways at each demand.
      if bind(demand.formula, pattern, edit way) is none { ways.push_unique(way) }
    }
  }

  ways
}

// Prefers a clash, since that pattern at least had the right shape.
fn explain(demand: Demand, candidate: Bindings) -> Mismatch {
  for pattern in demand.patterns {
    var bindings = copy candidate
    if bind(demand.formula, pattern, edit bindings) is some(mismatch) and mismatch is not :shape {
      return mismatch
    }
  }

  :shape
}

// Adds the bindings that the formula needs to fit the pattern, or returns why it can't fit.
fn bind(formula: Formula, pattern: Formula, edit bindings: Bindings) -> Mismatch? {
  claim extends(bindings, old bindings)
  claim if result is none { fits(formula, pattern, bindings) }
  claim every answer: Bindings {
    if extends(answer, old bindings) and fits(formula, pattern, answer) {
      result is none and extends(answer, bindings)
    }
  }

  match pattern {
    :letter(placeholder) => {
      earlier = bindings.get(placeholder) else {
        bindings[placeholder] = formula
        return none
      }

      if earlier == formula { none } else { :clash(placeholder, earlier, formula) }
    }
    :falsum => if formula is :falsum { none } else { :shape }
    :negation(inner_pattern) => {
      :negation(inner) = formula else return :shape
      bind(inner.value, inner_pattern.value, edit bindings)
    }
    :binary(wanted, left_pattern, right_pattern) => {
      :binary(connective, left, right) = formula else return :shape
      if connective != wanted { return :shape }
      if bind(left.value, left_pattern.value, edit bindings) is some(mismatch) { return mismatch }
      bind(right.value, right_pattern.value, edit bindings)
    }
  }
}

// More bindings never spoil a fit.
proof fn fit_survives(formula: Formula, pattern: Formula, smaller: Bindings, larger: Bindings) {
  about fits(formula, pattern, smaller), extends(larger, smaller)

  require fits(formula, pattern, smaller), extends(larger, smaller)

  claim fits(formula, pattern, larger)
}
