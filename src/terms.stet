// Expressions, such as `plus(s(?n), zero, ?sum)`, and the inference rules that are made of them.
import bytes { Bytes }
import ./copies { fixed, is_copy, renamed }
import ./fillings { occurs, weight }

// Each step gets its own copies of its rule's unknowns. `step` is 0 for one that's as a member
// wrote it, in a rule or in a proof's statement. Older unknowns sort first.
pub data Unknown { step: Int, name: Text }

pub Unknown is Ordered

pub type Term =
  | unknown(Unknown)
  // A constant is a symbol with no arguments. The arguments are shared, so a copy costs little.
  | symbol(name: Text, arguments: Frozen<List<Term>>)
  // A theorem's unknown, inside that theorem's proof. It means "for all", so it's never set.
  | fixed(Unknown)

// The premises together establish the conclusion. An axiom has none.
pub data Rule { name: Text, conclusion: Term, premises: List<Term> }

pub Unknown is Bytes
pub Term is Bytes
pub Rule is Bytes

pub fn Term.mentions(self, unknown: Unknown) -> Bool {
  claim result == occurs(unknown, self)

  match self {
    :unknown(other) => other == unknown
    :symbol(_, arguments) => arguments.any(argument => argument.mentions(unknown))
    :fixed(_) => false
  }
}

// The number of symbols and unknowns in it.
pub fn Term.size(self) -> Int {
  claim result == weight(self)

  match self {
    :unknown(_) | :fixed(_) => 1
    :symbol(_, arguments) => 1 + arguments.sum(argument => argument.size())
  }
}

fn Term.for_step(self, step: Int) -> Term {
  claim result == renamed(self, step)

  match self {
    :unknown(unknown) => :unknown(Unknown { step, name: unknown.name })
    :symbol(name, arguments) =>
      :symbol(name, Frozen.of(arguments.map(argument => argument.for_step(step))))
    :fixed(_) => self
  }
}

pub fn Term.with_unknowns_fixed(self) -> Term {
  claim result == fixed(self)

  match self {
    :unknown(unknown) | :fixed(unknown) => :fixed(unknown)
    :symbol(name, arguments) =>
      :symbol(name, Frozen.of(arguments.map(argument => argument.with_unknowns_fixed())))
  }
}

// Returns the rule with unknowns that belong to this step alone.
pub fn Rule.for_step(self, step: Int) -> Rule {
  claim is_copy(result, self, step)

  Rule {
    name: @name,
    conclusion: @conclusion.for_step(step),
    premises: @premises.map(premise => premise.for_step(step)),
  }
}

// It's 1 for `given.1`. The dot keeps these names apart from those of the group's rules.
pub fn hypothesis_number(name: Str) -> Int? {
  number = try name.strip_prefix("given.")?.to_int()
  if number >= 1 and name == "given.{number}" { number } else { none }
}

// ## Printing

pub Unknown is Shown {
  fn text(self) -> Text {
    if @step == 0 { "?{@name}" } else { "?{@name}.{@step}" }
  }
}

pub Term is Shown {
  fn text(self) -> Text {
    var text = ""
    @write_to(edit text)
    text
  }
}

fn Term.write_to(self, edit text: Text) {
  match self {
    :unknown(unknown) | :fixed(unknown) => text.add("{unknown}")
    :symbol(name, arguments) => {
      text.add(name)
      for at, argument in arguments {
        text.add(if at == 0 { "(" } else { ", " })
        argument.write_to(edit text)
      }

      if not arguments.is_empty() { text.add(")") }
    }
  }
}

pub Rule is Shown {
  fn text(self) -> Text { "{@name} {with_premises(@conclusion, @premises)}" }
}

pub fn with_premises(conclusion: Term, premises: [Term]) -> Text {
  if premises.is_empty() { return "{conclusion}" }
  "{conclusion} IF {premises.map(premise => "{premise}").join(", ")}"
}

const max_excerpt_size = 1_000

// An expression as a refusal shows it.
pub type Excerpt = Text where it.size <= max_excerpt_size

pub fn excerpt(text: Str) -> Excerpt {
  if text.size <= max_excerpt_size { return text }
  "{text.first_bytes(max_excerpt_size - "…".size)}…"
}

// Only its outermost symbol, with a blank for each argument.
pub fn Term.outline(self) -> Excerpt {
  if self is :symbol(name, arguments) and not arguments.is_empty() {
    return excerpt("{name}({List.filled(arguments.size, "_").join(", ")})")
  }

  excerpt("{self}")
}
