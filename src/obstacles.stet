// Finds the earlier choices that keep a step from fitting.
import ./board { Board }
import ./copies { rule_belongs_to }
import ./fillings { extends, Filling }
import ./limits { checks_within_limits, has_board, sets_few, term_fits }
import ./proofs { all_check, checks, Proof, Step }
import ./unify { Conflict, Solution }

pub data Blocker { step: Step, conflict: Conflict }

pub type Obstacle =
  // The step wouldn't fit even with every other branch empty. `source` is the nearest step on
  // its own whose premise or match it contradicts, and the root goal has none.
  | own_branch(conflict: Conflict, source: Step?)
  // Retracting all of these would remove the conflict, and keeping any one of them wouldn't.
  | other_branches(List<Blocker>)

// Whether the step wouldn't fit even if there were no limits.
pub fn Obstacle.holds_at_any_size(self) -> Bool {
  match self {
    :own_branch(conflict, _) => conflict is not :too_large
    :other_branches(blockers) => blockers.any(blocker => blocker.conflict is not :too_large)
  }
}

// The filling makes each of these steps check, apart from the blockers.
spec fn keeps_the_rest(filling: Filling, steps: [Step], blockers: [Blocker]) -> Bool {
  every step in steps {
    checks(filling, step) or any blocker in blockers { blocker.step == step }
  }
}

// The filling makes the step check, without making its goal too large or setting too many unknowns.
spec fn has_room_for(filling: Filling, step: Step) -> Bool {
  checks(filling, step) and sets_few(filling) and term_fits(step.target, filling)
}

spec fn can_check(step: Step, others: [Step]) -> Bool {
  any filling: Filling { checks(filling, step) and all_check(filling, others) }
}

// A binding doesn't say who is responsible for it, since several steps may each require it, or only
// require it together. So this starts from the new step, and sees which of the others it can keep.
pub fn find(proof: Proof, step: Step) -> Obstacle {
  proved require proof.open.has(step.choice.goal)
  spec branch = proof.path_to_root(step.choice.goal)

  // Only steps on other branches are blockers, so the goal is still there once they've gone.
  claim if result is :other_branches(blockers) {
    every blocker in blockers {
      proof.steps.has(blocker.step) and not branch.has(blocker.step)
    }
  }

  // The step fits once the blockers are out of the way.
  claim if result is :other_branches(blockers) {
    any filling: Filling {
      checks(filling, step) and keeps_the_rest(filling, proof.steps, blockers)
    }
  }

  // Nobody is blamed for nothing: with any one blocker left in, the step doesn't fit.
  claim if result is :other_branches(blockers) {
    every blocker in blockers {
      blocker.conflict is :too_large or every other: Filling {
        not (checks(other, step)
          and checks(other, blocker.step)
          and keeps_the_rest(other, proof.steps, blockers))
      }
    }
  }

  // One that's named for size is in the way too: every answer that keeps it is over a limit.
  claim if result is :other_branches(blockers) {
    every blocker in blockers {
      every other: Filling {
        not (checks(other, step)
          and has_room_for(other, blocker.step)
          and keeps_the_rest(other, proof.steps, blockers))
      }
    }
  }

  // If no other branch is blamed, then the step doesn't fit its own.
  claim if result is :own_branch(conflict, _) {
    conflict is :too_large
      or every other: Filling { not (checks(other, step) and all_check(other, branch)) }
  }

  claim if result is :own_branch(_, _) {
    every other: Filling {
      not (has_room_for(other, step) and checks_within_limits(other, branch))
    }
  }

  // The step that's named is the nearest that it doesn't fit with. If it doesn't even fit the goal
  // as written, that's the one that opened the goal.
  claim if result is :own_branch(conflict, source) {
    conflict is :too_large or any count in 0..=branch.size {
      source == branch.get(max(count - 1, 0))
        and not can_check(step, branch[..count])
        and (count == 0 or can_check(step, branch[..count - 1]))
    }
  }

  claim if result.holds_at_any_size() {
    every other: Filling { not all_check(other, proof.steps + [step]) }
  }

  claim if result.holds_at_any_size() and result is :own_branch(_, _) {
    not has_board(proof.statement, proof.branch_of(step.choice.goal) + [step])
  }

  claim if result.holds_at_any_size() and result is :other_branches(blockers) {
    blockers.first() is some(first)
      and proof.steps.has(first.step)
      and not proof.branch_of(step.choice.goal).has(first.step)
  }

  path = proof.path_to_root(step.choice.goal)
  var solution = Solution.new()
  solution.unify(step.target, step.rule.conclusion) catch conflict {
    // It doesn't fit even with none of the steps on its branch.
    prove conflict is :too_large or not can_check(step, path[..0])
    return :own_branch(conflict, path.first())
  }

  for at, earlier in path {
    invariant every other: Filling {
      extends(other, solution.filling) == (checks(other, step) and all_check(other, path[..at]))
    }

    solution.unify(earlier.target, earlier.rule.conclusion) catch conflict {
      // It fitted with the nearer steps, and it's this one that it doesn't fit with.
      prove can_check(step, path[..at])
        and (conflict is :too_large or not can_check(step, path[..at + 1]))
      return :own_branch(conflict, earlier)
    }
  }

  others = proof.steps.filter(other => not path.has(other))
  blockers = blockers_among(others, edit solution)
  prove every other: Filling {
    if keeps_the_rest(other, proof.steps, blockers) {
      all_check(other, path) and keeps_the_rest(other, others, blockers)
    }
  }

  :other_branches(blockers)
}

// Older steps are tried first, so where two only conflict together, the later one is named. The
// steps that stand on a blocker never conflict, since only its match ties their unknowns to the
// rest.
fn blockers_among(steps: [Step], edit solution: Solution) -> List<Blocker> {
  proved require every at, later in steps {
    every before in 0..at { steps[before] != later }
  }

  claim every blocker in result { steps.has(blocker.step) }
  claim extends(solution.filling, old solution.filling)
    and keeps_the_rest(solution.filling, steps, result)
  claim every blocker in result {
    blocker.conflict is :too_large or every other: Filling {
      not (extends(other, old solution.filling)
        and checks(other, blocker.step)
        and keeps_the_rest(other, steps, result))
    }
  }

  claim every blocker in result {
    every other: Filling {
      not (extends(other, old solution.filling)
        and has_room_for(other, blocker.step)
        and keeps_the_rest(other, steps, result))
    }
  }

  var blockers = List<Blocker>()
  for at, step in steps {
    invariant every blocker in blockers {
      any done in 0..at { steps[done] == blocker.step }
    }

    invariant every other: Filling {
      extends(other, solution.filling)
        == (extends(other, old solution.filling) and keeps_the_rest(other, steps[..at], blockers))
    }

    invariant every blocker in blockers {
      blocker.conflict is :too_large or every other: Filling {
        not (extends(other, solution.filling) and checks(other, blocker.step))
      }
    }

    invariant every blocker in blockers {
      every other: Filling {
        not (extends(other, solution.filling) and has_room_for(other, blocker.step))
      }
    }

    var trial = copy solution
    trial.unify(step.target, step.rule.conclusion) catch conflict {
      blockers.push(Blocker { step, conflict })
      continue
    }

    solution = trial
  }

  blockers
}

// ## Size

// For a step that leaves the proof with no board. Returns the step on another branch that takes
// the last of its room, or none if it has none even on its own branch. Each try works out a whole
// board, so this names one step, where `find` names them all.
pub fn find_for_size(proof: Proof, step: Step) -> Step? {
  proved require rule_belongs_to(step.rule, step.choice.number)
  proved require not has_board(proof.statement, proof.steps + [step])
  spec own = proof.branch_of(step.choice.goal)
  claim (result is not none) == has_board(proof.statement, own + [step])

  // There's a board with the steps that came before it, and none once it's there too.
  claim if result is some(blocker) {
    not own.has(blocker) and any count in 0..proof.steps.size {
      blocker == proof.steps[count]
        and has_board(proof.statement, proof.first_steps(count, step.choice.goal) + [step])
        and not has_board(proof.statement, proof.first_steps(count + 1, step.choice.goal) + [step])
    }
  }

  if not fits_after(proof, 0, step) { return none }
  var fits = 0, overflows = proof.steps.size
  while overflows - fits > 1 {
    invariant 0 <= fits < overflows <= proof.steps.size
    invariant has_board(proof.statement, proof.first_steps(fits, step.choice.goal) + [step])
    invariant not has_board(
      proof.statement,
      proof.first_steps(overflows, step.choice.goal) + [step],
    )

    middle = (fits + overflows) / 2
    if fits_after(proof, middle, step) { fits = middle } else { overflows = middle }
  }

  proof.steps[fits]
}

fn fits_after(proof: Proof, count: Int, step: Step) -> Bool {
  proved require rule_belongs_to(step.rule, step.choice.number)
  proved require 0 <= count <= proof.steps.size
  claim result == has_board(proof.statement, proof.first_steps(count, step.choice.goal) + [step])

  var trial = Proof(proof.statement)
  for kept in proof.first_steps(count, step.choice.goal) { trial.add(kept) }
  trial.add(step)
  _ = Board.of(trial) catch _ { return false }
  true
}
