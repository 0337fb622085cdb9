// A proof's shape: its steps, and the goals that are still open. It holds no substitutions. Those
// are worked out from the steps in board.stet, so none can outlive the steps that require it.
import bytes { Bytes }
import ./copies { belongs_to, fixed, hypothesis_of, is_copy, rule_belongs_to }
import ./fillings { equates, filled, Filling, occurs }
import ./limits { filled_size, goals_fit, goals_size, has_board, term_fits, total_size }
import ./terms { Rule, Term, Unknown }

// The goal that is a premise of a step's rule. Both numbers count from 1.
pub data GoalId { step: Int, premise: Int }

pub GoalId is Ordered, Bytes

pub const root = GoalId { step: 0, premise: 0 }  // The proof's own statement.

// What a member chose to do. A proof never gives the same number to two steps.
pub data Choice { number: Int, author: Text, goal: GoalId }

// A step checks if the goal's statement, `target`, can be made equal to the rule's conclusion.
pub data Step { choice: Choice, target: Term, rule: Rule }

pub spec fn checks(filling: Filling, step: Step) -> Bool {
  equates(filling, step.target, step.rule.conclusion)
}

pub spec fn all_check(filling: Filling, steps: [Step]) -> Bool {
  every step in steps { checks(filling, step) }
}

pub type Proof {
  pub readonly statement: Term,
  pub readonly theorem: Rule?,     // As it was written. A PROVE has none.
  pub readonly steps: List<Step>,  // In the order that they were made.
  pub readonly open: Map<GoalId, Term>,
}
  claim if @theorem is some(theorem) { @statement == fixed(theorem.conclusion) }

  // No goal is ever lost. It's open, or else a later step has closed it.
  claim if @steps.is_empty() {
    @open.get(root) == @statement and every goal, _ in @open { goal == root }
  } else {
    @steps[0].target == @statement
  }
  claim every at, step in @steps {
    every place, premise in step.rule.premises {
      @open.get(GoalId { step: step.choice.number, premise: place + 1 }) == premise
        or is_closed(premise, @steps, at + 1)
    }
  }

  // The open goals are those that exist and that no step has closed.
  claim every goal: GoalId {
    @open.has(goal) == (exists(goal, @steps) and every step in @steps { step.choice.goal != goal })
  }

  // Each step and each open goal has the statement that its goal was given.
  claim every step in @steps { states(step.choice.goal, step.target, @statement, @steps) }
  claim every goal, term in @open { states(goal, term, @statement, @steps) }

  // No goal is counted twice, or left out, in adding up the closed ones and the open ones.
  claim every filling: Filling {
    targets_size(@steps, filling) + open_size(@open, filling)
      == goals_size(@statement, @steps, filling)
  }

  // The unknowns in a step's rule are its own.
  claim every step in @steps { rule_belongs_to(step.rule, step.choice.number) }

  // Steps are numbered in order, each after the one that it stands on, and no two close one goal.
  claim every step in @steps {
    0 <= step.choice.goal.step < step.choice.number <= last_number(@steps)
  }
  claim every at, later in @steps {
    every before in 0..at {
      @steps[before].choice.number < later.choice.number
        and @steps[before].choice.goal != later.choice.goal
    }
  }

spec fn exists(goal: GoalId, steps: [Step]) -> Bool {
  goal == root or any step in steps { opens(step, goal) }
}

// The goal exists, and says `term`: it's the proof's statement, or a premise of one of the steps.
spec fn states(goal: GoalId, term: Term, statement: Term, steps: [Step]) -> Bool {
  (goal == root and term == statement) or any step in steps {
    opens(step, goal) and term == step.rule.premises[goal.premise - 1]
  }
}

spec fn opens(step: Step, goal: GoalId) -> Bool {
  goal.step == step.choice.number and 1 <= goal.premise <= step.rule.premises.size
}

pub spec fn targets_size(steps: [Step], filling: Filling) -> Int {
  steps.sum(step => filled_size(step.target, filling))
}

pub spec fn open_size(open: Map<GoalId, Term>, filling: Filling) -> Int {
  open.values().sum(term => filled_size(term, filling))
}

spec fn last_number(steps: [Step]) -> Int { steps.last()?.choice.number else 0 }

spec fn is_closed(statement: Term, steps: [Step], from: Int) -> Bool {
  any at in max(from, 0)..steps.size { steps[at].target == statement }
}

pub fn Proof.new(statement: Term, theorem: Rule? = none) -> Proof {
  proved require if theorem is some(rule) { statement == fixed(rule.conclusion) }

  Proof { statement, theorem, steps: [], open: Map.of_pairs([(root, statement)]) }
}

// They set out to prove the same thing.
pub spec fn Proof.has_aim_of(self, other: Proof) -> Bool {
  @statement == other.statement and @theorem == other.theorem
}

// A theorem's premise is an axiom in that theorem's own proof.
pub fn Proof.hypothesis(self, name: Str) -> Rule? {
  claim result == hypothesis_of(@theorem, name)

  number = try terms.hypothesis_number(name)
  premise = try @theorem?.premises.get(number - 1)
  Rule { name, conclusion: premise.with_unknowns_fixed(), premises: [] }
}

// Returns the step that the choice would make, or none if its goal isn't open.
pub fn Proof.step_for(self, choice: Choice, rule: Rule) -> Step? {
  claim (result is not none) == @open.has(choice.goal)
  claim if result is some(step) {
    step.choice == choice
      and step.target == @open[choice.goal]
      and is_copy(step.rule, rule, choice.number)
  }

  Step { choice, target: try @open.get(choice.goal), rule: rule.for_step(choice.number) }
}

pub fn Proof.can_add(self, step: Step) -> Bool {
  @open.get(step.choice.goal) == step.target
    and step.choice.number > (@steps.last()?.choice.number else 0)
}

// Closes the step's goal and opens its premises. It takes a Board to tell whether the step checks.
pub fn Proof.add(edit self, step: Step) {
  require @can_add(step)
  proved require rule_belongs_to(step.rule, step.choice.number)

  claim @steps == old @steps + [step] and @has_aim_of(old self)

  @open.swap_remove(step.choice.goal)
  spec others = @open
  prove every filling: Filling {
    open_size(others, filling) == open_size(old @open, filling) - filled_size(step.target, filling)
  }

  for at, premise in step.rule.premises {
    invariant every goal: GoalId {
      @open.has(goal)
        == (others.has(goal) or (goal.step == step.choice.number and 1 <= goal.premise <= at))
    }

    invariant every goal, statement in others {
      goal.step == step.choice.number or @open.get(goal) == statement
    }

    invariant every done in 0..at {
      @open.get(GoalId { step: step.choice.number, premise: done + 1 }) == step.rule.premises[done]
    }

    invariant every filling: Filling {
      open_size(@open, filling)
        == open_size(others, filling) + total_size(step.rule.premises[..at], filling)
    }

    @open[GoalId { step: step.choice.number, premise: at + 1 }] = premise
  }

  prove every filling: Filling {
    open_size(@open, filling)
      == open_size(others, filling) + total_size(step.rule.premises, filling)
  }

  prove every filling: Filling {
    targets_size(@steps, filling) + open_size(old @open, filling)
      == goals_size(@statement, @steps, filling)
  }

  @steps.push(step)
  prove every filling: Filling {
    targets_size(@steps, filling)
      == targets_size(old @steps, filling) + filled_size(step.target, filling)
  }

  prove every filling: Filling {
    goals_size(@statement, @steps, filling)
      == goals_size(@statement, old @steps, filling) + total_size(step.rule.premises, filling)
  }
}

// Returns the proof without that step, and without those that stand on it, whose goals go with it.
pub fn Proof.without(self, number: Int) -> Proof {
  claim result.has_aim_of(self) and every step in result.steps { @steps.has(step) }
  claim every step in @steps {
    result.steps.has(step)
      == (step.choice.number != number and exists(step.choice.goal, result.steps))
  }

  claim if has_board(@statement, @steps) { has_board(@statement, result.steps) }

  var rest = Proof(@statement, @theorem)
  for at, step in @steps {
    invariant every kept in rest.steps {
      any done in 0..at { @steps[done] == kept }
    }

    invariant every done in 0..at {
      rest.steps.has(@steps[done])
        == (@steps[done].choice.number != number and exists(@steps[done].choice.goal, rest.steps))
    }

    if step.choice.number != number and rest.open.has(step.choice.goal) { rest.add(step) }
  }

  proof limits.fewer_steps_fit(@statement, @steps, rest.steps)
  rest
}

pub fn Proof.step(self, number: Int) -> read Step? {
  @steps.first_where(step => step.choice.number == number)
}

// Each step opened the goal that the one before it closed, and the last one closed the root.
spec fn leads_to(path: [Step], goal: GoalId) -> Bool {
  (every at, step in path { opens(step, next_goal(path[..at], goal)) })
    and next_goal(path, goal) == root
}

// Where a walk from the goal toward the root has got to.
spec fn next_goal(path: [Step], goal: GoalId) -> GoalId { path.last()?.choice.goal else goal }

// Returns the steps that led to a goal, starting with the one that opened it.
pub fn Proof.path_to_root(self, goal: GoalId) -> List<Step> {
  claim every step in result { @steps.has(step) }
  claim if exists(goal, @steps) { leads_to(result, goal) }

  var path = List<Step>(), opener = goal.step
  for at, step in reverse @steps {
    invariant opener == next_goal(path, goal).step
    invariant if exists(goal, @steps) { exists(next_goal(path, goal), @steps[..at]) }
    invariant if exists(goal, @steps) {
      every place, earlier in path { opens(earlier, next_goal(path[..place], goal)) }
    }

    if step.choice.number == opener {
      path.push(step)
      opener = step.choice.goal.step
    }
  }

  path
}

// The steps that would be left if every branch but this goal's were empty.
pub spec fn Proof.branch_of(self, goal: GoalId) -> [Step] {
  @steps.filter(step => @path_to_root(goal).has(step))
}

// Returns the first `count` steps, and then any later ones that lead to the goal.
pub fn Proof.first_steps(self, count: Int, goal: GoalId) -> List<Step> {
  require 0 <= count <= @steps.size

  path = @path_to_root(goal)
  @steps[..count] + @steps[count..].filter(step => path.has(step))
}

// ## What it is to be proved

// One of the steps from `from` on concludes the statement, and its premises follow from the steps
// after that one. So the argument isn't circular, and it ends in axioms.
pub spec fn follows(statement: Term, steps: [Step], from: Int, filling: Filling) -> Bool {
  decreases max(steps.size - from, 0)

  0 <= from and any at in from..steps.size {
    filled(steps[at].rule.conclusion, filling) == statement
      and every premise in steps[at].rule.premises {
        follows(filled(premise, filling), steps, at + 1, filling)
      }
  }
}

proof fn closed_goals_follow(proof: Proof, filling: Filling, statement: Term, from: Int) {
  require proof.open.is_empty(), all_check(filling, proof.steps)
  require from >= 0, is_closed(statement, proof.steps, from)
  decreases max(proof.steps.size - from, 0)
  claim follows(filled(statement, filling), proof.steps, from, filling)

  prove every at in from..proof.steps.size {
    every premise in proof.steps[at].rule.premises {
      follows(filled(premise, filling), proof.steps, at + 1, filling)
    }
  } by {
    closed_goals_follow(proof, filling, premise, at + 1)
  }
}

pub proof fn follows_when_no_goal_remains(proof: Proof, filling: Filling) {
  require all_check(filling, proof.steps)
  claim if proof.open.is_empty() {
    follows(filled(proof.statement, filling), proof.steps, 0, filling)
  }

  if proof.open.is_empty() { closed_goals_follow(proof, filling, proof.statement, 0) }
}

// A proof can be built again from its steps.
pub proof fn next_goal_is_open(start: Proof, whole: Proof) {
  require start.statement == whole.statement
  require start.steps.size < whole.steps.size, start.steps == whole.steps[..start.steps.size]

  spec next = whole.steps[start.steps.size]
  claim start.open.get(next.choice.goal) == next.target
}

pub proof fn has_the_same_goals(first: Proof, second: Proof) {
  require first.statement == second.statement, first.steps == second.steps
  claim every goal: GoalId { first.open.get(goal) == second.open.get(goal) }
}

// The goals that there have been are the closed ones and the open ones.
pub proof fn counts_every_goal(proof: Proof, filling: Filling) {
  claim targets_size(proof.steps, filling) + open_size(proof.open, filling)
    == goals_size(proof.statement, proof.steps, filling)
  claim goals_fit(proof.statement, proof.steps, filling)
    == ((every step in proof.steps { term_fits(step.target, filling) })
      and every _, term in proof.open { term_fits(term, filling) })
}

spec fn is_in_rule(unknown: Unknown, rule: Rule) -> Bool {
  occurs(unknown, rule.conclusion) or any premise in rule.premises { occurs(unknown, premise) }
}

// An unknown in a step's rule is new. It isn't in the statement, or in any other step's rule.
pub proof fn unknowns_are_new(proof: Proof, at: Int, unknown: Unknown) {
  require belongs_to(proof.statement, 0)
  require 0 <= at < proof.steps.size, is_in_rule(unknown, proof.steps[at].rule)
  claim not occurs(unknown, proof.statement)
  claim every other, step in proof.steps { other == at or not is_in_rule(unknown, step.rule) }
}

pub GoalId is Shown {
  fn text(self) -> Text {
    if self == root { "root" } else { "{@step}.{@premise}" }
  }
}
