// What members see of a proof. The only way to get a Board is to check every one of the steps.
import ./damage { damaged }
import ./fillings { equates, extends, filled, Filling, occurs }
import ./limits {
  board_fits, checks_within_limits, filled_size, has_board, keeps_older, set_by, term_fits,
  values_size,
}
import ./proofs { all_check, Choice, follows, GoalId, open_size, Proof, Step, targets_size }
import ./terms { Rule, Term, Unknown }
import ./unify { Conflict, means_the_same, Solution }

// This server's choice, in symbols and unknowns. It covers every goal, open or not, and every
// value.
pub const max_board_size = 200_000

pub data CheckedStep { choice: Choice, rule: Text, statement: Term }

// Its steps, goals and values have their unknowns filled in.
pub type Board {
  pub readonly theorem: Rule?,
  pub readonly steps: List<CheckedStep>,
  pub readonly open: Map<GoalId, Term>,
  pub readonly values: Map<Unknown, Term>,
  pub readonly filling: ProofOnly<Filling>,
}
  // `values` has every substitution that the board makes, and no others.
  claim every unknown: Unknown {
    filled(:unknown(unknown), @filling) == (@values.get(unknown) else :unknown(unknown))
  }

  // No unknown is set to an expression that contains itself, or any other unknown that's set.
  claim every _, value in @values {
    every unknown, _ in @values { not occurs(unknown, value) }
  }

spec fn lists_steps(checked: [CheckedStep], steps: [Step], filling: Filling) -> Bool {
  checked.size == steps.size and every at, step in steps {
    checked[at].choice == step.choice
      and checked[at].rule == step.rule.name
      and checked[at].statement == filled(step.target, filling)
  }
}

spec fn lists_goals(shown: Map<GoalId, Term>, open: Map<GoalId, Term>, filling: Filling) -> Bool {
  (every goal: GoalId { shown.has(goal) == open.has(goal) })
    and every goal, statement in shown { statement == filled(open[goal], filling) }
}

// It has the proof's steps and open goals, filled in so that every step checks, and with just the
// choices that the steps require.
pub spec fn Board.is_of(self, proof: Proof) -> Bool {
  @theorem == proof.theorem
    and lists_steps(@steps, proof.steps, @filling)
    and lists_goals(@open, proof.open, @filling)
    and keeps_older(@filling)
    and all_check(@filling, proof.steps)
    and every other: Filling { extends(other, @filling) == all_check(other, proof.steps) }
}

pub fn Board.of(proof: Proof) -> Board {
  // This is the main claim. Each of the others is about something that `is_of` doesn't mention.
  claim if succeeds { result.is_of(proof) }

  // It's finished exactly when no goal remains, and then its statement follows from the rules.
  claim if succeeds { (result.proved() is not none) == proof.open.is_empty() }
  claim if succeeds and result.proved() is some(statement) {
    statement == filled(proof.statement, result.filling)
      and follows(statement, proof.steps, 0, result.filling)
  }

  // The steps require each of the values that members are shown.
  claim if succeeds {
    every other: Filling {
      if all_check(other, proof.steps) {
        every unknown, value in result.values { equates(other, :unknown(unknown), value) }
      }
    }
  }

  // Steps that could check together are only refused for their size.
  claim if fails conflict {
    conflict is :too_large or every other: Filling { not all_check(other, proof.steps) }
  }

  // There's a board exactly when the steps can check together within the limits.
  claim succeeds == has_board(proof.statement, proof.steps)
  claim if succeeds { board_fits(result.filling, proof.statement, proof.steps) }

  var solution = solve(proof.steps), room = max_board_size
  spec filling = solution.filling
  proof solution_is_smallest(solution, proof.statement, proof.steps)
  proof proofs.follows_when_no_goal_remains(proof, filling)
  proof proofs.counts_every_goal(proof, filling)

  steps = fill_in_steps(edit solution, proof.steps, edit room)
  open = fill_in_goals(edit solution, proof.open, edit room)
  values = fill_in_values(edit solution, edit room)

  // The proof and the board each have the other's first open goal, so they finish together.
  prove if proof.open.keys().first() is some(goal) { open.has(goal) }
  prove if open.keys().first() is some(goal) { proof.open.has(goal) }
  prove open.is_empty() == proof.open.is_empty()

  prove every other: Filling {
    if extends(other, solution.filling) {
      every unknown, value in values { equates(other, :unknown(unknown), value) }
    }
  } by {
    prove every unknown, value in values { equates(other, :unknown(unknown), value) } by {
      fillings.absorbs(other, solution.filling, :unknown(unknown))
    }
  }

  Board { theorem: proof.theorem, steps, open, values, filling: solution.filling }
}

// For a proof that was checked before, or is part of one that was.
pub fn Board.of_checked(proof: Proof) -> Board {
  Board.of(proof) catch _ { damaged("a saved proof has no board") }
}

// Returns the statement that has been proved, or none if the proof isn't finished.
pub fn Board.proved(self) -> Term? {
  if @open.is_empty() { @steps.first()?.statement } else { none }
}

fn solve(steps: [Step]) -> Solution {
  claim if succeeds {
    every other: Filling { extends(other, result.filling) == all_check(other, steps) }
  }

  claim if fails conflict {
    conflict is :too_large or every other: Filling { not all_check(other, steps) }
  }

  claim every other: Filling {
    if checks_within_limits(other, steps) { succeeds }
  }

  var solution = Solution.new()
  for at, step in steps {
    invariant every other: Filling {
      extends(other, solution.filling) == all_check(other, steps[..at])
    }

    solution.unify(step.target, step.rule.conclusion)
  }

  solution
}

// ## Filling in
// Each of these takes the size of what it returns out of `room`, and fails if that doesn't fit.

fn fill_in_steps(edit solution: Solution, steps: [Step], edit room: Int) -> List<CheckedStep> {
  proved require room >= 0
  spec filling = (old solution).filling
  claim means_the_same(solution, old solution)
  claim if fails conflict { conflict is :too_large }
  claim succeeds
    == (targets_size(steps, filling) <= old room
      and every step in steps { term_fits(step.target, filling) })
  claim if succeeds {
    room == old room - targets_size(steps, filling) and lists_steps(result, steps, filling)
  }

  var checked = List<CheckedStep>()
  for at, step in steps {
    invariant 0 <= room == old room - targets_size(steps[..at], filling)

    statement = fill_in(edit solution, step.target, edit room)
    checked.push(CheckedStep { choice: step.choice, rule: step.rule.name, statement })
  }

  checked
}

fn fill_in_goals(
  edit solution: Solution,
  open: Map<GoalId, Term>,
  edit room: Int,
) -> Map<GoalId, Term> {
  proved require room >= 0
  spec filling = (old solution).filling
  claim means_the_same(solution, old solution)
  claim if fails conflict { conflict is :too_large }
  claim succeeds
    == (open_size(open, filling) <= old room and every _, term in open { term_fits(term, filling) })
  claim if succeeds {
    room == old room - open_size(open, filling) and lists_goals(result, open, filling)
  }

  var shown = Map<GoalId, Term>()
  goals = open.entry_list()
  for at, goal in goals {
    invariant every id, term in shown { open.has(id) and term == filled(open[id], filling) }
    invariant 0 <= room == old room - goals[..at].sum(done => filled_size(done.value, filling))

    shown[goal.key] = fill_in(edit solution, goal.value, edit room)
  }

  shown
}

fn fill_in_values(edit solution: Solution, edit room: Int) -> Map<Unknown, Term> {
  proved require room >= 0
  spec filling = (old solution).filling
  claim means_the_same(solution, old solution)
  claim if fails conflict { conflict is :too_large }
  claim succeeds
    == (values_size(set_by(filling), filling) <= old room
      and every unknown in set_by(filling) { term_fits(:unknown(unknown), filling) })
  claim if succeeds {
    (every unknown: Unknown { result.has(unknown) == solution.bindings.has(unknown) })
      and (every unknown, value in result { value == filled(:unknown(unknown), filling) })
      and every _, value in result {
        every unknown, _ in result { not occurs(unknown, value) }
      }
  }

  var values = Map<Unknown, Term>()
  unknowns = solution.set_unknowns()
  for at, unknown in unknowns {
    invariant every done in 0..at {
      values.has(unknowns[done]) and term_fits(:unknown(unknowns[done]), filling)
    }

    invariant every set, value in values {
      solution.bindings.has(set) and value == filled(:unknown(set), filling)
    }

    invariant every _, value in values {
      every set, _ in (old solution).bindings { not occurs(set, value) }
    }

    invariant 0 <= room == old room - values_size(unknowns[..at], filling)

    values[unknown] = fill_in(edit solution, :unknown(unknown), edit room)
  }

  values
}

fn fill_in(edit solution: Solution, term: Term, edit room: Int) -> Term {
  filled_in = solution.resolve(term)
  room -= filled_in.size()
  if room < 0 { fail Conflict.too_large }
  filled_in
}

// No way of making the steps check gives a smaller board than the one that they require.
proof fn solution_is_smallest(solution: Solution, statement: Term, steps: [Step]) {
  require every other: Filling { extends(other, solution.filling) == all_check(other, steps) }
  claim if has_board(statement, steps) { board_fits(solution.filling, statement, steps) }

  prove every other: Filling {
    if board_fits(other, statement, steps) { board_fits(solution.filling, statement, steps) }
  } by {
    unify.sets_no_more(solution, other)
    limits.fewer_choices_fit(other, solution.filling, statement, steps)
  }
}

// A board depends only on the statement and the steps, and not on how the proof came to have them.
pub proof fn is_determined(first: Board, first_proof: Proof, second: Board, second_proof: Proof) {
  require first.is_of(first_proof), second.is_of(second_proof)
  require first_proof.statement == second_proof.statement, first_proof.steps == second_proof.steps
  claim first.steps == second.steps and first.values == second.values and first.open == second.open

  proofs.has_the_same_goals(first_proof, second_proof)
  prove every term: Term { filled(term, first.filling) == filled(term, second.filling) } by {
    limits.fill_alike(first.filling, second.filling, term)
  }

  prove every unknown: Unknown { first.values.get(unknown) == second.values.get(unknown) }
  prove every goal: GoalId { first.open.get(goal) == second.open.get(goal) }
}
