// Why a request was refused. A refused request changes nothing.
import ./obstacles { Obstacle }
import ./proofs { Step }
import ./retractions { Retraction }
import ./syntax { max_line_size }
import ./unify { Conflict }

pub type Refusal =
  | name_in_use(Text)
  | rule_in_use(proof: Text, step: Int)
  | cannot_retract_published(lemma: Text)
  | cannot_drop_published(lemma: Text)
  | unfinished(proof: Text)
  | rule_too_long
  | lemma_too_large
  | full(what: Text, limit: Int)
  | missing(what: Text)
  | not_joined
  | taken(Step)  // This step has already closed the goal.
  | retracted(what: Text, Retraction)
  | too_large(blocker: Step?)
  | conflict(Obstacle)

// The steps that its BLOCKER lines name.
pub spec fn Refusal.blockers(self) -> [Step] {
  match self {
    :taken(step) | :too_large(some(step)) | :conflict(:own_branch(_, some(step))) => [step]
    :conflict(:other_branches(blockers)) => blockers.map(blocker => blocker.step)
    else => []
  }
}

// The reply, whose last line is `REFUSED`, a word for programs, and a sentence for people.
pub fn Refusal.reply(self) -> Text {
  claim result.starts_with("REFUSED ") or result.starts_with("BLOCKER ")

  match self {
    :name_in_use(name) => "REFUSED exists the name {name} is in use\n"
    :rule_in_use(proof, step) => "REFUSED used step {step} of {proof} uses that rule\n"
    :cannot_retract_published(lemma) => "REFUSED used the lemma {lemma} rests on that step\n"
    :cannot_drop_published(lemma) => "REFUSED used the lemma {lemma} rests on that proof\n"
    :unfinished(proof) => "REFUSED unfinished the proof {proof} still has an open goal\n"
    :rule_too_long => "REFUSED large the rule's line in RULES would be over {max_line_size} bytes\n"
    :lemma_too_large => "REFUSED large the lemma would be too long or too deep for a rule\n"
    :full(what, limit) => "REFUSED full there's only room for {limit} {what}\n"
    :missing(what) => "REFUSED missing there's no {what}\n"
    :not_joined => "REFUSED unjoined JOIN a proof first\n"
    :taken(step) => blocker_line(step, "it closed that goal") + "REFUSED taken the goal is closed\n"
    :retracted(what, Retraction { member, step, .. }) =>
      "REFUSED retracted {what} went when {member} retracted step {step}\n"
    :too_large(blocker) => (blocker.map(step => blocker_line(step, describe(:too_large))) else "")
      + "REFUSED large the proof's expressions would grow too large\n"
    :conflict(:own_branch(conflict, none)) => "REFUSED mismatch {describe(conflict)}\n"
    :conflict(:own_branch(conflict, some(source))) => blocker_line(source, describe(conflict))
      + "REFUSED mismatch the rule doesn't fit the goal that its own branch led to\n"
    :conflict(:other_branches(blockers)) => blockers
        .map(blocker => blocker_line(blocker.step, describe(blocker.conflict)))
        .join("")
      + "REFUSED conflict the rule doesn't fit what was chosen on another branch\n"
  }
}

fn blocker_line(step: Step, reason: Str) -> Text {
  proved require reason.size <= 2_100  // A refusal may have a line for every step of a proof.

  "BLOCKER {step.choice.number} {step.choice.author} {step.choice.goal} {step.rule.name} {reason}\n"
}

fn describe(conflict: Conflict) -> Text {
  match conflict {
    :clash(left, right) => "{left} would have to equal {right}"
    :circular(unknown, value) => "{unknown} would have to equal {value}, which contains it"
    :too_large => "the proof would grow too large"
  }
}
