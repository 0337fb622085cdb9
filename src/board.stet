// What members see of a proof. The only way to get a Board is to check every one of the steps.
import ./fillings { equates, extends, filled, Filling, occurs }
import ./proofs { all_check, Choice, follows, GoalId, Proof, Step }
import ./terms { Term, Unknown }
import ./unify { Conflict, means_the_same, Solution }

// This server's choice, in symbols and unknowns. It covers every goal, open or not, and every
// value.
pub const max_board_size = 200_000

pub data CheckedStep { choice: Choice, rule: Text, statement: Term }

// All of its terms have their unknowns filled in.
pub type Board {
  pub readonly steps: List<CheckedStep>,
  pub readonly open: Map<GoalId, Term>,
  pub readonly values: Map<Unknown, Term>,
  pub readonly filling: ProofOnly<Filling>,
}
  // `values` has every substitution that the board makes, and no others.
  claim every unknown: Unknown {
    filled(:unknown(unknown), @filling) == (@values.get(unknown) else :unknown(unknown))
  }

  // No unknown is set to an expression that contains itself, or any other unknown that's set.
  claim every _, value in @values {
    every unknown, _ in @values { not occurs(unknown, value) }
  }

pub fn Board.of(proof: Proof) -> Board {
  // It's finished exactly when no goal remains, and then its statement follows from the rules.
  claim if succeeds { (result.theorem() is not none) == proof.open.is_empty() }
  claim if succeeds and result.theorem() is some(theorem) {
    theorem == filled(proof.statement, result.filling)
      and follows(theorem, proof.steps, 0, result.filling)
  }

  // The substitutions make every step check, and the steps require each one of them.
  claim if succeeds { all_check(result.filling, proof.steps) }
  claim if succeeds {
    every other: Filling {
      if all_check(other, proof.steps) {
        every unknown, value in result.values { equates(other, :unknown(unknown), value) }
      }
    }
  }

  // Steps that could check together are only refused for their size.
  claim if fails conflict {
    conflict is :too_large or every other: Filling { not all_check(other, proof.steps) }
  }

  // The substitutions reach every open goal.
  claim if succeeds {
    every goal: GoalId { result.open.has(goal) == proof.open.has(goal) }
  }

  claim if succeeds {
    every goal, statement in result.open { statement == filled(proof.open[goal], result.filling) }
  }

  var solution = solve(proof.steps), room = max_board_size
  spec solved = solution
  proof proofs.follows_when_no_goal_remains(proof, solved.filling)

  var steps = List<CheckedStep>()
  for at, step in proof.steps {
    invariant means_the_same(solution, solved) and steps.size == at
    invariant if at > 0 {
      steps[0].statement == filled(proof.statement, solved.filling)
    }

    statement = fill_in(edit solution, step.target, edit room)
    steps.push(CheckedStep { choice: step.choice, rule: step.rule.name, statement })
  }

  var open = Map<GoalId, Term>()
  for goal, statement in proof.open {
    invariant means_the_same(solution, solved)
    invariant every id: GoalId { open.has(id) == (proof.open.has(id) and not _rest.has(id)) }
    invariant every id, shown in open { shown == filled(proof.open[id], solved.filling) }

    open[goal] = fill_in(edit solution, statement, edit room)
  }

  var values = Map<Unknown, Term>()
  unknowns = solution.set_unknowns()
  for at, unknown in unknowns {
    invariant means_the_same(solution, solved)
    invariant every done in 0..at { values.has(unknowns[done]) }
    invariant every set, value in values {
      solved.bindings.has(set) and value == filled(:unknown(set), solved.filling)
    }

    invariant every _, value in values {
      every set, _ in solved.bindings { not occurs(set, value) }
    }

    values[unknown] = fill_in(edit solution, :unknown(unknown), edit room)
  }

  prove every other: Filling {
    if extends(other, solution.filling) {
      every unknown, value in values { equates(other, :unknown(unknown), value) }
    }
  } by {
    prove every unknown, value in values { equates(other, :unknown(unknown), value) } by {
      fillings.absorbs(other, solution.filling, :unknown(unknown))
    }
  }

  Board { steps, open, values, filling: solution.filling }
}

// For a proof that was checked before, or is part of one that was.
pub fn Board.of_checked(proof: Proof) -> Board {
  Board.of(proof) catch _ { panic("steps that checked together still do") }
}

// Returns the statement that has been proved, or none if the proof isn't finished.
pub fn Board.theorem(self) -> Term? {
  if @open.is_empty() { @steps.first()?.statement } else { none }
}

fn solve(steps: [Step]) -> Solution {
  claim if succeeds {
    every other: Filling { extends(other, result.filling) == all_check(other, steps) }
  }

  claim if fails conflict {
    conflict is :too_large or every other: Filling { not all_check(other, steps) }
  }

  var solution = Solution.new()
  for at, step in steps {
    invariant every other: Filling {
      extends(other, solution.filling) == all_check(other, steps[..at])
    }

    solution.unify(step.target, step.rule.conclusion)
  }

  solution
}

fn fill_in(edit solution: Solution, term: Term, edit room: Int) -> Term {
  filled_in = solution.resolve(term)
  room -= filled_in.size()
  if room < 0 { fail Conflict.too_large }
  filled_in
}
