// What it means to be within the limits. Only claims use this. It has the numbers that README.md
// gives, and not the code's constants, so that a slip in one of those is noticed.
import ./fillings { equates, extends, filled, Filling, weight }
import ./proofs { all_check, Step }
import ./terms { Term, Unknown }

pub spec fn filled_size(term: Term, filling: Filling) -> Int { weight(filled(term, filling)) }

pub spec fn term_fits(term: Term, filling: Filling) -> Bool { filled_size(term, filling) <= 4_000 }

pub spec fn set_by(filling: Filling) -> [Unknown] {
  match filling {
    :nothing => []
    :then(earlier, unknown, _) => set_by(earlier) + [unknown]
  }
}

// Of two unknowns that it makes equal, the newer is set to the older.
pub spec fn keeps_older(filling: Filling) -> Bool {
  every unknown: Unknown {
    if filled(:unknown(unknown), filling) is :unknown(kept) { kept <= unknown }
  }
}

pub spec fn sets_few(filling: Filling) -> Bool {
  keeps_older(filling) and set_by(filling).size <= 10_000
}

// The filling makes the steps check, with no goal of theirs too large and few enough unknowns set.
pub spec fn checks_within_limits(filling: Filling, steps: [Step]) -> Bool {
  all_check(filling, steps)
    and sets_few(filling)
    and every step in steps { term_fits(step.target, filling) }
}

pub spec fn goals_fit(statement: Term, steps: [Step], filling: Filling) -> Bool {
  term_fits(statement, filling) and every step in steps {
    every premise in step.rule.premises { term_fits(premise, filling) }
  }
}

// The size of all the goals that there have been, open or closed.
pub spec fn goals_size(statement: Term, steps: [Step], filling: Filling) -> Int {
  filled_size(statement, filling) + steps.sum(step => total_size(step.rule.premises, filling))
}

pub spec fn total_size(terms: [Term], filling: Filling) -> Int {
  claim result >= 0

  terms.sum(term => filled_size(term, filling))
}

pub spec fn values_size(unknowns: [Unknown], filling: Filling) -> Int {
  unknowns.sum(unknown => filled_size(:unknown(unknown), filling))
}

// The filling makes the steps check, and keeps the whole board within every limit.
pub spec fn board_fits(filling: Filling, statement: Term, steps: [Step]) -> Bool {
  all_check(filling, steps)
    and sets_few(filling)
    and goals_fit(statement, steps, filling)
    and (every unknown in set_by(filling) { term_fits(:unknown(unknown), filling) })
    and goals_size(statement, steps, filling) + values_size(set_by(filling), filling) <= 200_000
}

pub spec fn has_board(statement: Term, steps: [Step]) -> Bool {
  any filling: Filling { board_fits(filling, statement, steps) }
}

// The unknown can't stay as it is, since it has to equal a symbol or an older unknown.
pub spec fn displaces(value: Term, unknown: Unknown) -> Bool {
  if value is :unknown(other) { other < unknown } else { true }
}

// ## Facts for the prover

pub proof fn leaves_the_unset(filling: Filling, unknown: Unknown) {
  claim set_by(filling).has(unknown) or filled(:unknown(unknown), filling) == :unknown(unknown)
}

pub proof fn sets_the_displaced(filling: Filling, unknown: Unknown, value: Term) {
  require keeps_older(filling), displaces(value, unknown)
  require equates(filling, :unknown(unknown), value)
  claim set_by(filling).has(unknown)

  leaves_the_unset(filling, unknown)
  fillings.fills_parts(value, filling)
}

// Two fillings that agree with each other, and both keep the older unknown, are the same.
pub proof fn fill_alike(first: Filling, second: Filling, term: Term) {
  require extends(first, first), extends(first, second), extends(second, first)
  require keeps_older(first), keeps_older(second)
  claim filled(term, first) == filled(term, second)

  fillings.absorbs(first, first, term)
  leave_alike(first, second, filled(term, first))
}

proof fn leave_alike(first: Filling, second: Filling, term: Term) {
  require extends(first, second), keeps_older(first), keeps_older(second)
  require filled(term, first) == term
  claim filled(term, second) == term

  fillings.fills_parts(term, first)
  fillings.fills_parts(term, second)
  if term is :symbol(_, parts) {
    prove every part in parts { filled(part, second) == part } by {
      leave_alike(first, second, part)
    }
  } else {
    fillings.absorbs(first, second, term)
    fillings.fills_parts(filled(term, second), first)
  }
}

proof fn filling_never_shrinks(term: Term, filling: Filling) {
  claim weight(term) <= filled_size(term, filling)

  fillings.fills_parts(term, filling)
  if term is :symbol(_, parts) {
    prove every part in parts { weight(part) <= filled_size(part, filling) } by {
      filling_never_shrinks(part, filling)
    }
  }
}

pub proof fn adds_up_parts(term: Term, filling: Filling) {
  claim if term is :symbol(_, parts) {
    filled_size(term, filling) == 1 + parts.sum(part => filled_size(part, filling))
  }

  fillings.fills_parts(term, filling)
}

// Making more choices never makes a term smaller.
pub proof fn grows_with_choices(other: Filling, filling: Filling, term: Term) {
  require extends(other, filling)
  claim filled_size(term, filling) <= filled_size(term, other)

  fillings.absorbs(other, filling, term)
  filling_never_shrinks(filled(term, filling), other)
}

pub proof fn part_sums_to_less<T: Exact>(part: [T], whole: [T], size: fn(T) -> Int) {
  require part.all_distinct(item => item), every item in part { whole.has(item) }
  require every item in whole { size(item) >= 0 }
  decreases part.size
  claim part.sum(size) <= whole.sum(size)

  if part.last() is some(last) and whole.find(last) is some(at) {
    part_sums_to_less(part[..part.size - 1], whole.without(at), size)
  }
}

pub proof fn statement_has_board(statement: Term) {
  require weight(statement) <= 4_000
  claim has_board(statement, [])
}

// Leaving steps out never makes a board too large.
pub proof fn fewer_steps_fit(statement: Term, steps: [Step], rest: [Step]) {
  require rest.all_distinct(step => step), every step in rest { steps.has(step) }
  claim if has_board(statement, steps) { has_board(statement, rest) }

  prove every filling: Filling {
    if board_fits(filling, statement, steps) { board_fits(filling, statement, rest) }
  } by {
    part_sums_to_less(rest, steps, step => total_size(step.rule.premises, filling))
  }
}

// Nor does leaving choices out, if the steps still check.
pub proof fn fewer_choices_fit(other: Filling, filling: Filling, statement: Term, steps: [Step]) {
  require board_fits(other, statement, steps), extends(other, filling)
  require all_check(filling, steps), sets_few(filling)
  require set_by(filling).all_distinct(unknown => unknown)
  require every unknown in set_by(filling) { set_by(other).has(unknown) }
  claim board_fits(filling, statement, steps)

  prove every term: Term { filled_size(term, filling) <= filled_size(term, other) } by {
    grows_with_choices(other, filling, term)
  }

  prove goals_size(statement, steps, filling) <= goals_size(statement, steps, other)

  part_sums_to_less(
    set_by(filling),
    set_by(other),
    unknown => filled_size(:unknown(unknown), other),
  )
}
