// Parses a line into a request. README.md lists the commands.
import scan
import ./syntax { read_name, read_rule }
import ./terms { Rule }

pub type Request = add_rule(Rule) | list_rules

pub fn parse(line: Str) -> Request {
  var input = scan.new(line)
  request: Request = match read_name(edit input) {
    "RULE" => :add_rule(read_rule(edit input))
    "RULES" => :list_rules
    else => fail input.error_at(0, "there's no such command")
  }

  input.expect_end()
  request
}
