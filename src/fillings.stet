// What it means to fill in unknowns. Only claims use this, and it shares no code with the unifier.
import ./terms { Term, Unknown }

// A way of filling in unknowns: a series of replacements, each made in the result of the last.
pub spec type Filling = nothing | then(earlier: Filling, unknown: Unknown, value: Term)

pub spec fn replaced(term: Term, unknown: Unknown, value: Term) -> Term {
  match term {
    :unknown(other) => if other == unknown { value } else { term }
    :symbol(name, parts) =>
      :symbol(name, Frozen.of(parts.map(part => replaced(part, unknown, value))))
    :fixed(_) => term
  }
}

pub spec fn filled(term: Term, filling: Filling) -> Term {
  match filling {
    :nothing => term
    :then(earlier, unknown, value) => replaced(filled(term, earlier), unknown, value)
  }
}

pub spec fn equates(filling: Filling, left: Term, right: Term) -> Bool {
  filled(left, filling) == filled(right, filling)
}

// `other` makes all the choices that `filling` does, and perhaps more.
pub spec fn extends(other: Filling, filling: Filling) -> Bool {
  match filling {
    :nothing => true
    :then(earlier, unknown, value) =>
      extends(other, earlier) and equates(other, :unknown(unknown), value)
  }
}

pub spec fn occurs(unknown: Unknown, term: Term) -> Bool {
  match term {
    :unknown(other) => other == unknown
    :symbol(_, parts) => any part in parts { occurs(unknown, part) }
    :fixed(_) => false
  }
}

// ## Facts for the prover

// Filling in a term keeps its symbol, and fills in each of its parts. A fixed unknown stays.
pub proof fn fills_parts(term: Term, filling: Filling) {
  claim if term is :symbol(name, parts) {
    filled(term, filling) is :symbol(new_name, new_parts)
      and new_name == name
      and new_parts.size == parts.size
      and every at in 0..parts.size { new_parts[at] == filled(parts[at], filling) }
  }

  claim if term is :fixed(_) { filled(term, filling) == term }

  if filling is :then(earlier, _, _) { fills_parts(term, earlier) }
}

pub proof fn equates_by_parts(filling: Filling, left: Term, right: Term) {
  claim if left is :symbol(left_name, left_parts) and right is :symbol(right_name, right_parts) {
    equates(filling, left, right)
      == (left_name == right_name
        and left_parts.size == right_parts.size
        and every at in 0..left_parts.size { equates(filling, left_parts[at], right_parts[at]) })
  }

  fills_parts(left, filling)
  fills_parts(right, filling)
}

pub proof fn replacing_the_absent(term: Term, unknown: Unknown, value: Term) {
  require not occurs(unknown, term)
  claim replaced(term, unknown, value) == term

  if term is :symbol(_, parts) {
    prove every part in parts { replaced(part, unknown, value) == part } by {
      replacing_the_absent(part, unknown, value)
    }
  }
}

proof fn replacing_the_equal(filling: Filling, term: Term, unknown: Unknown, value: Term) {
  require equates(filling, :unknown(unknown), value)
  claim equates(filling, replaced(term, unknown, value), term)

  if term is :symbol(_, parts) {
    prove every part in parts { equates(filling, replaced(part, unknown, value), part) } by {
      replacing_the_equal(filling, part, unknown, value)
    }

    equates_by_parts(filling, replaced(term, unknown, value), term)
  }
}

// It makes no difference to fill in part of a term first.
pub proof fn absorbs(other: Filling, filling: Filling, term: Term) {
  require extends(other, filling)
  claim equates(other, filled(term, filling), term)

  if filling is :then(earlier, unknown, value) {
    absorbs(other, earlier, term)
    replacing_the_equal(other, filled(term, earlier), unknown, value)
  }
}

pub proof fn still_extends(other: Filling, filling: Filling, unknown: Unknown, value: Term) {
  require extends(other, filling)
  claim extends(:then(other, unknown, value), filling)

  if filling is :then(earlier, _, _) { still_extends(other, earlier, unknown, value) }
}

// The number of symbols and unknowns in it.
pub spec fn weight(term: Term) -> Int {
  claim result >= 1

  match term {
    :unknown(_) | :fixed(_) => 1
    :symbol(_, parts) => 1 + parts.sum(part => weight(part))
  }
}

proof fn outweighs(filling: Filling, unknown: Unknown, term: Term) {
  require occurs(unknown, term), term != :unknown(unknown)
  claim weight(filled(:unknown(unknown), filling)) < weight(filled(term, filling))

  fills_parts(term, filling)
  if term is :symbol(_, parts) and parts.find_where(part => occurs(unknown, part)) is some(at) {
    if parts[at] != :unknown(unknown) { outweighs(filling, unknown, parts[at]) }
  }
}

// This is why the occurs check refuses nothing that could have worked.
pub proof fn never_equals_its_container(filling: Filling, unknown: Unknown, term: Term) {
  require occurs(unknown, term), term != :unknown(unknown)
  claim not equates(filling, :unknown(unknown), term)

  outweighs(filling, unknown, term)
}
