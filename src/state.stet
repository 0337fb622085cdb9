// The group's saved data. A change edits a draft, which is discarded if the change is refused.
import server/saved_state
import server/store
import ./refusal { Refusal }
import ./terms { Rule }

// These limits are this server's choices.
const max_rules = 2_000

pub type State { rules: store.Table<Text, Rule> = store.Table(max_rows: max_rules) }

pub State is store.Tables

pub State is saved_state.Stored {
  fn rules(_before: State, _after: State, edit _tx: saved_state.Tx) {}
}

pub const database = saved_state.Database<State>.new()

// A rule is never edited, since steps rely on what it said.
pub fn State.add_rule(edit self, rule: Rule) {
  if @rules.has(rule.name) { fail Refusal.name_in_use(rule.name) }
  if @rules.size() >= max_rules { fail Refusal.full("rules", max_rules) }
  @rules.insert(rule.name, rule)
}

pub fn State.all_rules(self) -> List<Rule> { @rules.all().values() }
