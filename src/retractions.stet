// What a proof remembers of its removed steps, so that a member who asks for one, or for one of its
// goals, can be told who retracted what.
import server/store
import ./proofs { Step }

// For each proof. This is this server's choice.
const max_remembered_steps = 2_000

// A member retracted this step, and so removed it and those that stood on it. `revision` is the one
// that this made.
pub data Retraction { member: Text, step: Int, revision: Int }

// The saved record of one of the steps that a retraction removed. Only a record that an older
// version saved has either default.
pub data RemovedStep {
  member: Text,
  retracted_step: Int,  // This step itself, or one that it stood on.
  revision: Int = 0,
  goal_count: Int? = none,  // How many goals this step had opened.
}

pub RemovedStep is store.Row { retracted_step as "step" }

pub fn RemovedStep.retraction(self) -> Retraction {
  Retraction { member: @member, step: @retracted_step, revision: @revision }
}

// A step whose goals weren't counted may have had any.
pub fn RemovedStep.may_have_had(self, premise: Int) -> Bool {
  count = @goal_count else return true
  1 <= premise <= count
}

pub spec fn counts_goals(row: RemovedStep, number: Int, steps: [Step]) -> Bool {
  any step in steps {
    step.choice.number == number and row.goal_count == step.rule.premises.size
  }
}

// The steps that went first are forgotten first, since a member may yet ask for one that just went.
pub fn remember(
  edit records: store.Table<(Text, Int), RemovedStep>,
  proof: Str,
  removed: [Step],
  retraction: Retraction,
) {
  claim every key: (Text, Int) {
    if records.row(key) is some(row) and (old records).row(key) != row {
      key.0 == proof and counts_goals(row, key.1, removed)
    }
  }

  excess = records.count_under(proof) + removed.size - max_remembered_steps
  if excess > 0 {
    oldest_first = records.all().under(proof).to_list().sorted_by(((_, row)) => row.revision)
    for (key, _) in oldest_first.first_items(excess) { records.remove(key) }
  }

  for step in removed {
    records.insert((proof, step.choice.number), RemovedStep {
      member: retraction.member,
      retracted_step: retraction.step,
      revision: retraction.revision,
      goal_count: step.rule.premises.size,
    })
  }
}
