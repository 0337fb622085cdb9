// Parses a line into a request. README.md lists the commands.
import scan
import unicode
import ./copies { is_written, rule_is_written }
import ./proofs { GoalId }
import ./syntax { read_goal, read_name, read_number, read_rule, read_rule_name, read_term }
import ./terms { Rule, Term }

pub type Request =
  | add_rule(Rule)
  | withdraw_rule(Text)
  | list_rules
  | add_proof(name: Text, statement: Term)
  | add_theorem(Rule)
  | drop_proof(Text)
  | list_proofs
  | join(proof: Text)
  | show
  | apply(goal: GoalId, rule: Text)
  | retract(step: Int)
  | publish(proof: Text)
  | basis(proof: Text)

// It names none of a step's own unknowns.
pub spec fn Request.is_as_written(self) -> Bool {
  match self {
    :add_rule(rule) | :add_theorem(rule) => rule_is_written(rule)
    :add_proof(_, statement) => is_written(statement)
    else => true
  }
}

// What a RULE, PROVE or THEOREM states. Other requests state nothing.
spec fn Request.statements(self) -> [Term] {
  match self {
    :add_rule(rule) | :add_theorem(rule) => [rule.conclusion] + rule.premises
    :add_proof(_, statement) => [statement]
    else => []
  }
}

pub fn parse(line: Str) -> Request {
  claim if succeeds { result.is_as_written() }
  claim if succeeds {
    every term in result.statements() { syntax.has_plain_unknowns(term) }
  }

  claim if succeeds and not result.statements().is_empty() {
    every c in line.char_list() { not unicode.is_default_ignorable(c) }
  }

  var input = scan.new(line)
  command = read_name(edit input)

  // Only these make new names. The others have to reach any name that older data has.
  if command is "RULE" | "PROVE" | "THEOREM" { syntax.check_visible(line) }

  request: Request = match command {
    "RULE" => :add_rule(read_rule(edit input))
    "WITHDRAW" => :withdraw_rule(read_name(edit input))
    "RULES" => :list_rules
    "PROVE" => :add_proof(read_name(edit input), read_term(edit input))
    "THEOREM" => :add_theorem(read_rule(edit input))
    "DROP" => :drop_proof(read_name(edit input))
    "PROOFS" => :list_proofs
    "JOIN" => :join(read_name(edit input))
    "SHOW" => :show
    "APPLY" => :apply(read_goal(edit input), read_rule_name(edit input))
    "RETRACT" => :retract(read_number(edit input))
    "PUBLISH" => :publish(read_name(edit input))
    "BASIS" => :basis(read_name(edit input))
    else => fail input.error_at(0, "there's no such command")
  }

  input.expect_end()
  request
}
