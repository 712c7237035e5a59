import ./helpers { classical, one_step }
import ./notation { parse }
import ./proofs
import ./rules { read_rules }

// Judges a step whose premises are all assumptions.
fn rule_on(premises: Str, edge: Str, conclusion: Str, rules: Str) -> Ruling {
  [:step(step)] =
    proofs.read_proofs(one_step(premises, edge, conclusion)) else panic("it's one step")
  open = step.premises.map(premise => {
    :assumption(assumption) = premise else panic("it's one step")
    List.filled(1, assumption)
  })

  ruling(step, open, read_rules(rules))
}

fn judge(premises: Str, edge: Str, conclusion: Str, rules: Str = classical) -> Objection? {
  if rule_on(premises, edge, conclusion, rules) is :faulty(objection) { objection } else { none }
}

test "a step can follow any rule that has its name, and no other" {
  expect judge("P & Q", "&E", each("P", "Q")) is none
  expect judge("P & Q", "&E", "R") is some(:misfits([_, _]))
  expect judge("P & Q", "|I", "P") is some(:misfits(_))
  expect judge("P & Q", "&e", "P") == :unknown_rule
}

test "premises have to be as many as the rule's, and in its order" {
  expect judge("P  Q", "&I", "P & Q") is none
  expect judge(each("", "P", "P  Q  R"), "&I", "P & Q")
    is some(:misfits([Misfit { reason: :premise_count(_), .. }]))
  expect judge("Q  P", "&I", "P & Q")
    is some(:misfits([Misfit { reason: :unmet(:conclusion, _, _), .. }]))
}

test "a closed assumption has to fit the same placeholders" {
  expect judge("[P]^1", "->I^1", "P -> P") is none
  expect judge("[P]^1", "->I^1", "Q -> P")
      is some(:misfits([Misfit { reason: :unmet(:closed(_), _, mismatch), .. }]))
    and mismatch == :clash("A", parse("Q"), parse("P"))
}

test "an assumption is closed only above a premise where the rule says so" {
  expect judge("P | P  [P]^1  [P]^2", "|E^1,2", "P") is none
  expect judge("P | Q  [P]^1  [P]^1", "|E^1", "P") is some(:misfits(_))
  expect judge("[P | P]^1  P  P", "|E^1", "P") is some(:misfits(_))
  expect judge("[P]^1  Q", "&I^1", "P & Q") is some(:misfits(_))
}

test "a step needn't close anything, but each of its labels has to" {
  expect judge("Q", "->I", "P -> Q") is none
  expect judge("[P]^1", "->I^1,2", "P -> P") == :idle_label("2")
}

test "a placeholder that's only in assumptions still stands for one formula" {
  cases = ["[A]  [~A]", " :    :", " C    C", "-------- cases", " C"].join("\n")
  expect judge("[P]^1  P", "cases^1", "P", cases) is none
  expect judge("[~P]^1  [~P]^1", "cases^1", "~P", cases) is some(:misfits(_))
}

// Each of these allows a step from P & Q to P.
const sound = "A & B\n--- x\nA"
const unsound = "A & B\n--- x\nC"
const untried = "[C, D, E, F, G, H, I, J, K, L, M, N, O, P, Q]\n:\nA & B\n--- x\nA"

fn under(rules: [Str]) -> Ruling { rule_on("P & Q", "x", "P", rules.join("\n\n")) }

test "a step follows the first sound rule that allows it, wherever that rule is" {
  other = each(unsound, untried)
  expect under([sound, other]) == :allowed(0)
  expect under([other, other, sound]) == :allowed(2)
  expect under([other, sound, sound]) == :allowed(1)
}

test "any other step relies on the first rule that allows it, whether unsound or untried" {
  sound_misfit = "A & B\n--- x\nB"
  unsound_misfit = "A | B\n--- x\nA"
  other_name = sound.replace("x", "y")
  first = each(unsound, untried)
  second = each(unsound, untried)
  expect under([sound_misfit, unsound_misfit, other_name, first, second, sound_misfit, other_name])
    == :allowed(3)
}

test "a sound rule has to allow what the step closes, too" {
  rules = "[B]\n:\nA\n--- x\nA\n\nA\n--- x\nA"
  expect rule_on("[P]^1", "x", "P", rules) == :allowed(1)
  expect rule_on("[P]^1", "x^1", "P", rules) == :allowed(0)
  expect rule_on("[P]^1", "x^2", "P", rules) == :faulty(:idle_label("2"))
}
