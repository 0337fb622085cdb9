// Reads names, expressions, rules and goals from a request.
import scan { Scanner }
import unicode
import ./copies { is_written }
import ./proofs { GoalId }
import ./terms { Rule, Term, Unknown }

// These limits are this server's choices. The store can't save an expression that's much deeper.
const max_name_size = 32
pub const max_nesting = 100
pub const max_line_size = 4_096

const digits = ascii_set("0123456789")

// A name runs up to one of these, so `≤` and `+` are symbols like any other. An invisible character
// passes, since older data has names with them. `check_visible` keeps those out of a new name.
fn is_in_name(c: Char) -> Bool {
  not (c is '(' | ')' | ',' | '?' | '.' or c.is_space() or c.is_unsafe_to_print())
}

// An unknown holds no operator, or `?n+1` would look like a sum and match anything.
fn is_in_unknown(c: Char) -> Bool {
  unicode.is_letter(c)
    or unicode.category(c) is :nonspacing_mark | :spacing_mark | :enclosing_mark
    or c is '0'..='9' | '₀'..='₉' | '_' | '\'' | '′'
}

pub spec fn has_plain_unknowns(term: Term) -> Bool {
  match term {
    :unknown(unknown) | :fixed(unknown) => every c in unknown.name.char_list() { is_in_unknown(c) }
    :symbol(_, parts) => every part in parts { has_plain_unknowns(part) }
  }
}

pub fn is_name(text: Str) -> Bool {
  1 <= text.size <= max_name_size and text.chars.all(is_in_name)
}

pub fn read_name(edit input: Scanner) -> Text {
  _ = input.skip_to_token()
  start = input.offset()
  name = input.eat_chars_while(is_in_name)
  check_name_size(input, start)
  name
}

// Reads what follows a question mark.
fn read_unknown(edit input: Scanner) -> Unknown {
  claim if succeeds { has_plain_unknowns(:unknown(result)) }

  _ = input.skip_to_token()
  start = input.offset()
  name = input.eat_chars_while(c => not (c is '(' | ')' | ',' or c.is_space()))
  if first_char_outside(name, is_in_unknown) is some((at, c)) {
    shown = if c.is_unsafe_to_print() { code_of(c) } else { "`{c}`" }
    fail input.error_at(start + at, "an unknown can't hold {shown}")
  }

  check_name_size(input, start)
  Unknown { step: 0, name }
}

fn check_name_size(input: Scanner, start: Size) {
  size = input.offset() - start
  if size == 0 { fail input.error("expected a name") }
  if size > max_name_size {
    fail input.error_at(start, "a name has at most {max_name_size} bytes")
  }
}

// Two names that differed only by an invisible character would look the same.
pub fn check_visible(line: Str) {
  claim fails == any c in line.char_list() { unicode.is_default_ignorable(c) }

  if first_char_outside(line, c => not unicode.is_default_ignorable(c)) is some((at, c)) {
    fail scan.new(line).error_at(at, "a name can't hold the invisible character {code_of(c)}")
  }
}

// Returns the first character that isn't allowed, with its offset.
fn first_char_outside(text: Str, is_allowed: pure fn(Char) -> Bool) -> (Size, Char)? {
  claim (result is none) == every c in text.char_list() { is_allowed(c) }

  var at = 0
  for c in text.char_list() {
    if not is_allowed(c) { return (at, c) }
    at += c.utf8_size()
  }

  none
}

fn code_of(c: Char) -> Text { "U+{Int(c).hex(4).upper_ascii()}" }

// Reads the name of one of the group's rules, or of a hypothesis, as in `given.1`.
pub fn read_rule_name(edit input: Scanner) -> Text {
  name = read_name(edit input)
  if name != "given" or not input.eat(".") { return name }
  number = input.eat_while(digits)
  if number.is_empty() { fail input.error("expected a hypothesis's number") }
  "given.{number}"
}

// allow(may-not-terminate): `depth` is limited here, where the error can give a column.
pub fn read_term(edit input: Scanner, depth: Int = 1) -> Term {
  claim if succeeds { is_written(result) and has_plain_unknowns(result) }

  if depth > max_nesting {
    fail input.error("an expression nests at most {max_nesting} deep")
  }

  if input.eat_token("?") { return :unknown(read_unknown(edit input)) }

  name = read_name(edit input)
  if not input.eat_token("(") { return :symbol(name, Frozen.of([])) }
  arguments = read_terms(edit input, depth + 1)
  input.expect_token(")")
  :symbol(name, Frozen.of(arguments))
}

fn read_terms(edit input: Scanner, depth: Int) -> List<Term> {
  claim if succeeds {
    every term in result { is_written(term) and has_plain_unknowns(term) }
  }

  var terms: List<Term> = [read_term(edit input, depth)]
  while input.eat_token(",") { terms.push(read_term(edit input, depth)) }
  terms
}

// Reads `NAME CONCLUSION` or `NAME CONCLUSION IF PREMISE, PREMISE`.
pub fn read_rule(edit input: Scanner) -> Rule {
  name = read_name(edit input)
  conclusion = read_term(edit input)
  if input.skip_to_token() is none { return Rule { name, conclusion, premises: [] } }

  start = input.offset()
  if input.eat_chars_while(is_in_name) != "IF" { fail input.error_at(start, "expected IF") }
  Rule { name, conclusion, premises: read_terms(edit input, 1) }
}

pub fn read_number(edit input: Scanner) -> Int {
  _ = input.skip_to_token()
  start = input.offset()
  if input.eat_while(digits).to_int() is some(number) and number >= 1 { return number }
  fail input.error_at(start, "expected a number from 1 up")
}

// Reads `root`, or a step and a premise, as in `3.1`.
pub fn read_goal(edit input: Scanner) -> GoalId {
  _ = input.skip_to_token()
  var ahead = copy input
  if ahead.eat_chars_while(is_in_name) == "root" {
    input = ahead
    return proofs.root
  }

  step = read_number(edit input)
  input.expect_token(".")
  GoalId { step, premise: read_number(edit input) }
}
