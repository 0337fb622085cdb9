// Finds the earlier choices that keep a step from fitting.
import ./proofs { Proof, Step }
import ./unify { Conflict, Solution }

pub data Blocker { step: Step, conflict: Conflict }

pub type Obstacle =
  // The step wouldn't fit even with every other branch empty. `source` is the nearest step on
  // its own whose premise or match it contradicts, and the root goal has none.
  | own_branch(conflict: Conflict, source: Step?)
  // Retracting all of these would remove the conflict, and keeping any one of them wouldn't.
  | other_branches(List<Blocker>)

// A binding doesn't say who is responsible for it, since several steps may each require it, or only
// require it together. So this starts from the new step, and sees which of the others it can keep.
pub fn find(proof: Proof, step: Step) -> Obstacle {
  path = proof.path_to_root(step.choice.goal)
  var solution = Solution.new()
  solution.unify(step.target, step.rule.conclusion) catch conflict {
    return :own_branch(conflict, path.first())
  }

  for earlier in path {
    solution.unify(earlier.target, earlier.rule.conclusion) catch conflict {
      return :own_branch(conflict, earlier)
    }
  }

  on_path = Set.of(path.map(earlier => earlier.choice.number))
  others = proof.steps.filter(other => not on_path.has(other.choice.number))
  :other_branches(blockers_among(others, solution))
}

// Older steps are tried first, so where two only conflict together, the later one is named. The
// steps that stand on a blocker never conflict, since only its match ties their unknowns to the
// rest.
fn blockers_among(steps: [Step], take solution: Solution) -> List<Blocker> {
  var blockers = List<Blocker>()
  for step in steps {
    var trial = copy solution
    trial.unify(step.target, step.rule.conclusion) catch conflict {
      blockers.push(Blocker { step, conflict })
      continue
    }

    solution = trial
  }

  blockers
}
