// Expressions, such as `plus(s(?n), zero, ?sum)`, and the inference rules that are made of them.
import bytes { Bytes }

pub data Unknown { name: Text }

pub Unknown is Ordered

// A constant is a symbol with no arguments. The arguments are shared, so a copy costs little.
pub type Term = unknown(Unknown) | symbol(name: Text, arguments: Frozen<List<Term>>)

// The premises together establish the conclusion. An axiom has none.
pub data Rule { name: Text, conclusion: Term, premises: List<Term> }

pub Unknown is Bytes
pub Term is Bytes
pub Rule is Bytes

pub fn Term.mentions(self, unknown: Unknown) -> Bool {
  match self {
    :unknown(other) => other == unknown
    :symbol(_, arguments) => arguments.any(argument => argument.mentions(unknown))
  }
}

// ## Printing

pub Unknown is Shown {
  fn text(self) -> Text { "?{@name}" }
}

pub Term is Shown {
  fn text(self) -> Text {
    var text = ""
    @write_to(edit text)
    text
  }
}

fn Term.write_to(self, edit text: Text) {
  match self {
    :unknown(unknown) => text.add("{unknown}")
    :symbol(name, arguments) => {
      text.add(name)
      for at, argument in arguments {
        text.add(if at == 0 { "(" } else { ", " })
        argument.write_to(edit text)
      }

      if not arguments.is_empty() { text.add(")") }
    }
  }
}

pub Rule is Shown {
  fn text(self) -> Text {
    head = "{@name} {@conclusion}"
    if @premises.is_empty() { return head }
    "{head} IF {@premises.map(premise => "{premise}").join(", ")}"
  }
}
