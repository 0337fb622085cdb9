// The rule that a finished proof becomes, and how it's listed.
import ./board { Board }
import ./copies { is_written, rule_is_written }
import ./instances { establishes, substituted }
import ./proofs { Proof }
import ./syntax { max_line_size, max_nesting }
import ./terms { Rule, Term, Unknown }

// A line of RULES.
pub data Listed { rule: Rule, is_lemma: Bool }

pub Listed is Shown {
  fn text(self) -> Text {
    if @is_lemma { "LEMMA {@rule}" } else { "RULE {@rule}" }
  }
}

pub fn Listed.is_too_long(self) -> Bool { @text().size > max_line_size }

// Returns none if the proof isn't finished.
pub fn lemma_of(name: Str, board: Board) -> Rule? {
  claim every proof: Proof {
    if board.is_of(proof) {
      if result is some(lemma) { establishes(proof, lemma) } else { not proof.open.is_empty() }
    }
  }

  claim if result is some(lemma) {
    if board.theorem is some(theorem) {
      lemma == theorem
    } else {
      lemma.name == name and rule_is_written(lemma)
    }
  }

  statement = try board.proved()
  board.theorem else Rule { name, conclusion: renumbered(statement), premises: [] }
}

// Whether it's within the limits on what a member may write.
pub fn fits_length_and_depth(lemma: Rule) -> Bool {
  not Listed { rule: lemma, is_lemma: true }.is_too_long()
    and ([lemma.conclusion] + lemma.premises).all(term => nesting(term) <= max_nesting)
}

fn nesting(term: Term) -> Int {
  :symbol(_, arguments) = term else return 1
  1 + (arguments.map(argument => nesting(argument)).max() else 0)
}

// Renames its unknowns to ?1, ?2 and so on, in the order that they first appear.
fn renumbered(term: Term) -> Term {
  claim is_written(result)
  claim any values: SpecMap<Unknown, Term> { result == substituted(term, values) }

  var names = Map<Unknown, Term>()
  choose_names(term, edit names)
  with_names(term, names)
}

spec fn are_written(names: Map<Unknown, Term>) -> Bool {
  every _, name in names { is_written(name) }
}

fn choose_names(term: Term, edit names: Map<Unknown, Term>) {
  claim if are_written(old names) { are_written(names) }

  match term {
    :unknown(unknown) | :fixed(unknown) => if not names.has(unknown) {
      names[unknown] = :unknown(Unknown { step: 0, name: "{names.size + 1}" })
    }
    :symbol(_, arguments) => for argument in arguments { choose_names(argument, edit names) }
  }
}

fn with_names(term: Term, names: Map<Unknown, Term>) -> Term {
  claim result == substituted(term, SpecMap.of(names))
  claim if are_written(names) { is_written(result) }

  match term {
    :unknown(unknown) | :fixed(unknown) => names[unknown]
    :symbol(name, arguments) =>
      :symbol(name, Frozen.of(arguments.map(argument => with_names(argument, names))))
  }
}
