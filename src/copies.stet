// What it means for a step to have its own copy of a rule. Only claims use this.
import ./fillings { occurs, weight }
import ./terms { hypothesis_number, Rule, Term, Unknown }

// Every unknown in the term that can be set is this step's. Those that a member wrote belong to
// step 0.
pub spec fn belongs_to(term: Term, step: Int) -> Bool {
  match term {
    :unknown(unknown) => unknown.step == step
    :symbol(_, parts) => every part in parts { belongs_to(part, step) }
    :fixed(_) => true
  }
}

pub spec fn rule_belongs_to(rule: Rule, step: Int) -> Bool {
  belongs_to(rule.conclusion, step) and every premise in rule.premises { belongs_to(premise, step) }
}

// It's as a member could write it, so no unknown in it is fixed, or a step's own.
pub spec fn is_written(term: Term) -> Bool {
  claim if result { belongs_to(term, 0) }

  match term {
    :unknown(unknown) => unknown.step == 0
    :symbol(_, parts) => every part in parts { is_written(part) }
    :fixed(_) => false
  }
}

pub spec fn rule_is_written(rule: Rule) -> Bool {
  is_written(rule.conclusion) and every premise in rule.premises { is_written(premise) }
}

pub spec fn renamed(term: Term, step: Int) -> Term {
  claim belongs_to(result, step)

  match term {
    :unknown(unknown) => :unknown(Unknown { step, name: unknown.name })
    :symbol(name, parts) => :symbol(name, Frozen.of(parts.map(part => renamed(part, step))))
    :fixed(_) => term
  }
}

// Part of a theorem, as it is in that theorem's own proof.
pub spec fn fixed(term: Term) -> Term {
  claim belongs_to(result, 0)
  claim weight(result) == weight(term)

  match term {
    :unknown(unknown) | :fixed(unknown) => :fixed(unknown)
    :symbol(name, parts) => :symbol(name, Frozen.of(parts.map(part => fixed(part))))
  }
}

// The axiom that the name stands for in a theorem's proof, if it's the name of a hypothesis.
pub spec fn hypothesis_of(theorem: Rule?, name: Text) -> Rule? {
  if theorem is some(rule)
      and hypothesis_number(name) is some(number)
      and 1 <= number <= rule.premises.size {
    Rule { name, conclusion: fixed(rule.premises[number - 1]), premises: [] }
  } else {
    none
  }
}

pub spec fn is_copy(own: Rule, rule: Rule, step: Int) -> Bool {
  own.name == rule.name
    and own.conclusion == renamed(rule.conclusion, step)
    and own.premises == rule.premises.map(premise => renamed(premise, step))
}

// The original can be had back, so a copy changes no symbol, and never merges two unknowns.
pub proof fn renaming_loses_nothing(term: Term, step: Int) {
  require belongs_to(term, 0)
  claim renamed(renamed(term, step), 0) == term

  if term is :symbol(_, parts) {
    prove every part in parts { renamed(renamed(part, step), 0) == part } by {
      renaming_loses_nothing(part, step)
    }
  }
}

pub proof fn has_only_its_own(term: Term, step: Int, unknown: Unknown) {
  about belongs_to(term, step), occurs(unknown, term)
  claim if belongs_to(term, step) and occurs(unknown, term) { unknown.step == step }
}
