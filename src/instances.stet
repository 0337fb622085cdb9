// What it means for every instance of a lemma to follow from other rules. Only claims use this.
//
// Call some statements true, in any way at all. If whenever that respects the other rules it has to
// respect the lemma too, then the lemma follows from them. For one such way is to call true just
// what those rules can derive, in a finite number of steps, from an instance's premises.
import ./copies { fixed, hypothesis_of, is_copy, is_written, renamed, rule_is_written }
import ./fillings { filled, Filling }
import ./proofs { all_check, follows, Proof, Step }
import ./terms { Rule, Term, Unknown }

// A series of ways to put terms in place of unknowns. `values` can do all that the others can,
// which are here because a proof's steps are made with them.
pub spec type Instance =
  | itself
  | values(SpecMap<Unknown, Term>, rest: Instance)
  | filling(Filling, rest: Instance)
  | own_copy(Step, rest: Instance)

pub spec fn instance(term: Term, way: Instance) -> Term {
  match way {
    :itself => term
    :values(values, rest) => instance(substituted(term, values), rest)
    :filling(filling, rest) => instance(filled(term, filling), rest)
    :own_copy(step, rest) => instance(renamed(term, step.choice.number), rest)
  }
}

// Outside its own proof, a fixed unknown is like any other.
pub spec fn substituted(term: Term, values: SpecMap<Unknown, Term>) -> Term {
  match term {
    :unknown(unknown) | :fixed(unknown) => values.get(unknown) else :unknown(unknown)
    :symbol(name, parts) => :symbol(name, Frozen.of(parts.map(part => substituted(part, values))))
  }
}

// In every instance of the rule whose premises are true, so is the conclusion.
pub spec fn respects(is_true: fn(Term) -> Bool, rule: Rule) -> Bool {
  every way: Instance { respects_instance(is_true, rule, way) }
}

spec fn respects_instance(is_true: fn(Term) -> Bool, rule: Rule, way: Instance) -> Bool {
  if every premise in rule.premises { is_true(instance(premise, way)) } {
    is_true(instance(rule.conclusion, way))
  }
}

// The proof is finished, and the lemma is its theorem, or else an instance of what it ended up
// with.
pub spec fn establishes(proof: Proof, lemma: Rule) -> Bool {
  proof.open.is_empty() and any filling: Filling {
    all_check(filling, proof.steps)
      and if proof.theorem is some(theorem) {
        lemma == theorem
      } else {
        any values: SpecMap<Unknown, Term> {
          lemma.conclusion == substituted(filled(proof.statement, filling), values)
        }
      }
  }
}

// The step applies one of the proof's hypotheses, or a rule that's respected.
pub spec fn is_justified(is_true: fn(Term) -> Bool, proof: Proof, step: Step) -> Bool {
  any rule: Rule {
    is_copy(step.rule, rule, step.choice.number)
      and (hypothesis_of(proof.theorem, step.rule.name) == rule or respects(is_true, rule))
  }
}

// ## Facts for the prover

// Neither a step's copying nor any substitution changes a theorem's conclusion or hypotheses.
pub proof fn fixed_is_never_set(term: Term, filling: Filling, step: Int) {
  claim filled(fixed(term), filling) == fixed(term)
  claim renamed(fixed(term), step) == fixed(term)

  fillings.fills_parts(fixed(term), filling)
  if term is :symbol(_, parts) {
    prove every part in parts {
      filled(fixed(part), filling) == fixed(part) and renamed(fixed(part), step) == fixed(part)
    } by {
      fixed_is_never_set(part, filling, step)
    }
  }
}

proof fn fixing_loses_nothing(term: Term) {
  require is_written(term)
  claim substituted(fixed(term), SpecMap<Unknown, Term>()) == term

  if term is :symbol(_, parts) {
    prove every part in parts { substituted(fixed(part), SpecMap<Unknown, Term>()) == part } by {
      fixing_loses_nothing(part)
    }
  }
}

proof fn what_follows_is_true(
  is_true: fn(Term) -> Bool,
  statement: Term,
  steps: [Step],
  from: Int,
  filling: Filling,
  way: Instance,
) {
  require follows(statement, steps, from, filling)
  require every step in steps {
    respects_instance(is_true, step.rule, :filling(filling, way))
  }

  decreases max(steps.size - from, 0)
  claim is_true(instance(statement, way))

  prove every at in from..steps.size {
    every premise in steps[at].rule.premises {
      if follows(filled(premise, filling), steps, at + 1, filling) {
        is_true(instance(premise, :filling(filling, way)))
      }
    }
  } by {
    what_follows_is_true(is_true, filled(premise, filling), steps, at + 1, filling, way)
  }
}

proof fn copy_is_respected(is_true: fn(Term) -> Bool, step: Step, rule: Rule, way: Instance) {
  require is_copy(step.rule, rule, step.choice.number), respects(is_true, rule)
  claim respects_instance(is_true, step.rule, way)

  prove respects_instance(is_true, rule, :own_copy(step, way))
}

proof fn finished_is_true(
  is_true: fn(Term) -> Bool,
  proof: Proof,
  filling: Filling,
  way: Instance,
) {
  require proof.open.is_empty(), all_check(filling, proof.steps)
  require every step in proof.steps { is_justified(is_true, proof, step) }
  require if proof.theorem is some(theorem) {
    every premise in theorem.premises { is_true(instance(fixed(premise), way)) }
  }

  claim is_true(instance(filled(proof.statement, filling), way))

  prove every step in proof.steps {
    every rule: Rule {
      if is_copy(step.rule, rule, step.choice.number) and respects(is_true, rule) {
        respects_instance(is_true, step.rule, :filling(filling, way))
      }
    }
  } by {
    copy_is_respected(is_true, step, rule, :filling(filling, way))
  }

  if proof.theorem is some(theorem) {
    prove every step in proof.steps {
      every premise in theorem.premises {
        is_true(instance(renamed(fixed(premise), step.choice.number), :filling(filling, way)))
      }
    } by {
      fixed_is_never_set(premise, filling, step.choice.number)
    }
  }

  proofs.follows_when_no_goal_remains(proof, filling)
  what_follows_is_true(is_true, filled(proof.statement, filling), proof.steps, 0, filling, way)
}

// A lemma follows from the rules that its own proof uses.
pub proof fn lemma_follows(is_true: fn(Term) -> Bool, proof: Proof, lemma: Rule) {
  require establishes(proof, lemma), rule_is_written(lemma)
  require every step in proof.steps { is_justified(is_true, proof, step) }
  claim respects(is_true, lemma)

  if proof.theorem is none {
    prove every filling: Filling, values: SpecMap<Unknown, Term>, way: Instance {
      if all_check(filling, proof.steps) {
        is_true(instance(substituted(filled(proof.statement, filling), values), way))
      }
    } by {
      finished_is_true(is_true, proof, filling, :values(values, way))
    }
  } else {
    prove every filling: Filling, way: Instance {
      if all_check(filling, proof.steps)
          and every premise in lemma.premises { is_true(instance(premise, way)) } {
        is_true(instance(lemma.conclusion, way))
      }
    } by {
      spec unfixing = Instance.values(SpecMap<Unknown, Term>(), way)
      prove every premise in lemma.premises { is_true(instance(fixed(premise), unfixing)) } by {
        fixing_loses_nothing(premise)
      }

      finished_is_true(is_true, proof, filling, unfixing)
      fixed_is_never_set(lemma.conclusion, filling, 0)
      fixing_loses_nothing(lemma.conclusion)  // As with the premises.
    }
  }
}
