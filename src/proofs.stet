// A proof's shape: its steps, and the goals that are still open. It holds no substitutions. Those
// are worked out from the steps in board.stet, so none can outlive the steps that require it.
import bytes { Bytes }
import ./fillings { equates, Filling }
import ./terms { Rule, Term }

// The goal that is a premise of a step's rule. Both numbers count from 1.
pub data GoalId { step: Int, premise: Int }

pub GoalId is Ordered, Bytes

pub const root = GoalId { step: 0, premise: 0 }  // The proof's own statement.

// What a member chose to do. A proof never gives the same number to two steps.
pub data Choice { number: Int, author: Text, goal: GoalId }

// A step checks if the goal's statement, `target`, can be made equal to the rule's conclusion.
pub data Step { choice: Choice, target: Term, rule: Rule }

pub spec fn checks(filling: Filling, step: Step) -> Bool {
  equates(filling, step.target, step.rule.conclusion)
}

pub spec fn all_check(filling: Filling, steps: [Step]) -> Bool {
  every step in steps { checks(filling, step) }
}

pub type Proof {
  pub readonly statement: Term,
  pub readonly steps: List<Step>,  // In the order that they were made.
  pub readonly open: Map<GoalId, Term>,
}

pub fn Proof.new(statement: Term) -> Proof {
  Proof { statement, steps: [], open: Map.of_pairs([(root, statement)]) }
}

// Returns the step that the choice would make, or none if its goal isn't open.
pub fn Proof.step_for(self, choice: Choice, rule: Rule) -> Step? {
  Step { choice, target: try @open.get(choice.goal), rule: rule.for_step(choice.number) }
}

// Closes the step's goal and opens its premises. It takes a Board to tell whether the step checks.
pub fn Proof.add(edit self, step: Step) {
  require @open.get(step.choice.goal) == step.target
  require step.choice.number > (@steps.last()?.choice.number else 0)

  @open.swap_remove(step.choice.goal)
  for at, premise in step.rule.premises {
    @open[GoalId { step: step.choice.number, premise: at + 1 }] = premise
  }

  @steps.push(step)
}

// Returns the proof without that step, and without those that stand on it, whose goals go with it.
pub fn Proof.without(self, number: Int) -> Proof {
  var rest = Proof(@statement)
  for step in @steps {
    if step.choice.number != number and rest.open.has(step.choice.goal) { rest.add(step) }
  }

  rest
}

pub fn Proof.step(self, number: Int) -> read Step? {
  @steps.first_where(step => step.choice.number == number)
}

// Returns the steps that led to a goal, starting with the one that opened it.
pub fn Proof.path_to_root(self, goal: GoalId) -> List<Step> {
  var path = List<Step>(), opener = goal.step
  for step in reverse @steps {
    if step.choice.number == opener {
      path.push(step)
      opener = step.choice.goal.step
    }
  }

  path
}

pub GoalId is Shown {
  fn text(self) -> Text {
    if self == root { "root" } else { "{@step}.{@premise}" }
  }
}
