// What it means to be within the limits. Only claims use this. It has the numbers that README.md
// gives, and not the code's constants, so that a slip in one of those is noticed.
import ./fillings { equates, extends, filled, Filling, weight }
import ./terms { Term, Unknown }

pub spec fn filled_size(term: Term, filling: Filling) -> Int { weight(filled(term, filling)) }

pub spec fn term_fits(term: Term, filling: Filling) -> Bool { filled_size(term, filling) <= 4_000 }

pub spec fn set_by(filling: Filling) -> [Unknown] {
  match filling {
    :nothing => []
    :then(earlier, unknown, _) => set_by(earlier) + [unknown]
  }
}

// Of two unknowns that it makes equal, the newer is set to the older.
pub spec fn keeps_older(filling: Filling) -> Bool {
  every unknown: Unknown {
    if filled(:unknown(unknown), filling) is :unknown(kept) { kept <= unknown }
  }
}

pub spec fn sets_few(filling: Filling) -> Bool {
  keeps_older(filling) and set_by(filling).size <= 10_000
}

// The unknown can't stay as it is, since it has to equal a symbol or an older unknown.
pub spec fn displaces(value: Term, unknown: Unknown) -> Bool {
  if value is :unknown(other) { other < unknown } else { true }
}

// ## Lemmas

pub proof fn leaves_the_unset(filling: Filling, unknown: Unknown) {
  claim set_by(filling).has(unknown) or filled(:unknown(unknown), filling) == :unknown(unknown)
}

pub proof fn sets_the_displaced(filling: Filling, unknown: Unknown, value: Term) {
  require keeps_older(filling), displaces(value, unknown)
  require equates(filling, :unknown(unknown), value)
  claim set_by(filling).has(unknown)

  leaves_the_unset(filling, unknown)
  fillings.fills_parts(value, filling)
}

proof fn filling_never_shrinks(term: Term, filling: Filling) {
  claim weight(term) <= filled_size(term, filling)

  fillings.fills_parts(term, filling)
  if term is :symbol(_, parts) {
    prove every part in parts { weight(part) <= filled_size(part, filling) } by {
      filling_never_shrinks(part, filling)
    }

    adds_up_parts(term, filling)
  }
}

pub proof fn adds_up_parts(term: Term, filling: Filling) {
  claim if term is :symbol(_, parts) {
    filled_size(term, filling) == 1 + parts.sum(part => filled_size(part, filling))
  }

  fillings.fills_parts(term, filling)
}

// Making more choices never makes a term smaller.
pub proof fn grows_with_choices(other: Filling, filling: Filling, term: Term) {
  require extends(other, filling)
  claim filled_size(term, filling) <= filled_size(term, other)

  fillings.absorbs(other, filling, term)
  filling_never_shrinks(filled(term, filling), other)
}
