// Unification: finds the most general values for unknowns that make pairs of expressions equal.
import ./fillings { equates, extends, filled, Filling, occurs }
import ./limits { displaces, filled_size, keeps_older, set_by, sets_few, term_fits }
import ./terms { Excerpt, Term, Unknown }

// A few equations can double an expression's size many times over, so the work needs a limit. These
// are this server's choices. Leaving an equation out never makes anything larger, so part of what
// was within the limits is within them too.
pub const max_term_size = 4_000  // In symbols and unknowns, once its unknowns are filled in.
pub const max_set_unknowns = 10_000

// Why two expressions can't be made equal. A refusal may hold one of these for each step of a
// proof, so it has only as much of an expression as will be shown.
pub type Conflict =
  | clash(left: Excerpt, right: Excerpt)        // These two parts have different symbols.
  | circular(unknown: Excerpt, value: Excerpt)  // The unknown would have to contain itself.
  | too_large

// A binding may mention other unknowns that are set, so read one through `resolve`.
// `filling` is what the bindings amount to.
pub type Solution {
  pub readonly bindings: Map<Unknown, Term> = Map(),
  pub readonly filling: ProofOnly<Filling> = proof_only(:nothing),
}
  claim every unknown, value in @bindings { equates(@filling, :unknown(unknown), value) }
  claim every unknown: Unknown {
    @bindings.has(unknown) or filled(:unknown(unknown), @filling) == :unknown(unknown)
  }
  claim extends(@filling, @filling)
  claim @bindings.keys() == set_by(@filling) and sets_few(@filling)
  claim every unknown, value in @bindings { displaces(value, unknown) }

pub spec fn means_the_same(after: Solution, before: Solution) -> Bool {
  after.filling == before.filling
    and every unknown: Unknown { after.bindings.has(unknown) == before.bindings.has(unknown) }
}

// The fillings that agree with `after` are exactly those that agree with `before` and make the two
// terms equal. So the equation is solved, and nothing was chosen that it doesn't require.
pub spec fn adds_equation(after: Filling, before: Filling, left: Term, right: Term) -> Bool {
  every other: Filling {
    extends(other, after) == (extends(other, before) and equates(other, left, right))
  }
}

pub spec fn rules_out(before: Filling, left: Term, right: Term) -> Bool {
  every other: Filling { not (extends(other, before) and equates(other, left, right)) }
}

// `other` agrees with `before`, and makes the two terms equal without setting too many unknowns.
pub spec fn is_answer(other: Filling, before: Filling, left: Term, right: Term) -> Bool {
  extends(other, before) and equates(other, left, right) and sets_few(other)
}

pub fn Solution.new() -> Solution { Solution {} }

pub fn Solution.set_unknowns(self) -> List<Unknown> { @bindings.keys() }

// Returns the term with every unknown that's set replaced by its value.
pub fn Solution.resolve(edit self, term: Term) -> Term {
  claim means_the_same(self, old self)
  claim if succeeds { result == filled(term, @filling) }
  claim if succeeds {
    every unknown, _ in @bindings { not occurs(unknown, result) }
  }

  claim if fails conflict { conflict is :too_large }
  claim succeeds == term_fits(term, @filling)

  var room = max_term_size
  @expand(term, edit room)
}

// If this fails, discard the Solution, which may have part of the equation in it.
pub fn Solution.unify(edit self, left: Term, right: Term) {
  claim if succeeds { adds_equation(@filling, old @filling, left, right) }
  claim if fails conflict {
    conflict is :too_large or rules_out(old @filling, left, right)
  }

  // It's only too large if every answer is.
  claim every other: Filling {
    if is_answer(other, old @filling, left, right) and term_fits(left, other) { succeeds }
  }

  var room = max_term_size
  @unify_parts(left, right, edit room)
}

// allow(may-not-terminate): each level uses up room.
fn Solution.unify_parts(edit self, left: Term, right: Term, edit room: Int) {
  claim if succeeds { adds_equation(@filling, old @filling, left, right) }
  claim if fails conflict {
    conflict is :too_large or rules_out(old @filling, left, right)
  }

  claim every other: Filling {
    if is_answer(other, old @filling, left, right) and filled_size(left, other) <= old room {
      succeeds and room >= old room - filled_size(left, other)
    }
  }

  left_head = @follow(left)
  right_head = @follow(right)
  spec before = @filling
  prove every other: Filling {
    if extends(other, before) {
      equates(other, left, left_head) and equates(other, right, right_head)
    }
  } by {
    fillings.absorbs(other, before, left)   // A term and its head are filled in alike.
    fillings.absorbs(other, before, right)  // The same goes for the other side.
    fillings.absorbs(other, before, right_head)
  }

  match (left_head, right_head) {
    (:symbol(left_name, left_parts), :symbol(right_name, right_parts)) => {
      prove every other: Filling {
        equates(other, left_head, right_head)
          == (left_name == right_name
            and left_parts.size == right_parts.size
            and every at in 0..left_parts.size { equates(other, left_parts[at], right_parts[at]) })
      } by {
        fillings.equates_by_parts(other, left_head, right_head)
      }

      if left_name != right_name or left_parts.size != right_parts.size {
        fail Conflict.clash(left_head.outline(), right_head.outline())
      }

      prove every other: Filling {
        filled_size(left_head, other) == 1 + left_parts.sum(part => filled_size(part, other))
      } by {
        limits.adds_up_parts(left_head, other)
      }

      use_room(edit room)
      for at in 0..left_parts.size {
        invariant every other: Filling {
          extends(other, @filling)
            == (extends(other, before)
              and every done in 0..at { equates(other, left_parts[done], right_parts[done]) })
        }

        invariant every other: Filling {
          if is_answer(other, before, left, right) and filled_size(left, other) <= old room {
            room >= old room - 1 - left_parts[..at].sum(part => filled_size(part, other))
          }
        }

        @unify_parts(left_parts[at], right_parts[at], edit room)
      }
    }
    // The older unknown stays, so the answer doesn't depend on the order of the equations.
    (:unknown(first), :unknown(second)) => {
      use_room(edit room)
      if first != second { @bind(max(first, second), :unknown(min(first, second))) }
    }
    (:unknown(unknown), _) => @bind_to_symbol(unknown, right_head, edit room)
    (_, :unknown(unknown)) => @bind_to_symbol(unknown, left_head, edit room)
    (:fixed(_), _) | (_, :fixed(_)) => {
      prove every other: Filling {
        equates(other, left_head, right_head) == (left_head == right_head)
          and (left_head != right_head or filled_size(left_head, other) == 1)
      } by {
        fillings.fills_parts(left_head, other)
        fillings.fills_parts(right_head, other)
      }

      if left_head != right_head {
        fail Conflict.clash(left_head.outline(), right_head.outline())
      }

      use_room(edit room)
    }
  }
}

// A fixed unknown counts as a symbol.
fn Solution.bind_to_symbol(edit self, unknown: Unknown, term: Term, edit room: Int) {
  proved require not @bindings.has(unknown) and term is not :unknown(_)
  claim if succeeds {
    adds_equation(@filling, old @filling, :unknown(unknown), term)
  }

  claim if fails conflict {
    conflict is :too_large or rules_out(old @filling, :unknown(unknown), term)
  }

  claim every other: Filling {
    if is_answer(other, old @filling, :unknown(unknown), term)
        and filled_size(term, other) <= old room {
      succeeds and room >= old room - filled_size(term, other)
    }
  }

  prove every other: Filling {
    if extends(other, @filling) { filled_size(term, @filling) <= filled_size(term, other) }
  } by {
    limits.grows_with_choices(other, @filling, term)
  }

  value = @expand(term, edit room)
  proof fillings.fills_parts(term, @filling)
  prove every other: Filling {
    if extends(other, @filling) { equates(other, value, term) }
  } by {
    fillings.absorbs(other, @filling, term)
  }

  @bind(unknown, value)
}

fn Solution.bind(edit self, unknown: Unknown, value: Term) {
  proved require not @bindings.has(unknown) and displaces(value, unknown)
  proved require filled(value, @filling) == value
  claim if succeeds {
    adds_equation(@filling, old @filling, :unknown(unknown), value)
  }

  claim if fails conflict {
    conflict is :too_large or rules_out(old @filling, :unknown(unknown), value)
  }

  claim every other: Filling {
    if is_answer(other, old @filling, :unknown(unknown), value) { succeeds }
  }

  if value.mentions(unknown) {
    prove every other: Filling { not equates(other, :unknown(unknown), value) } by {
      fillings.never_equals_its_container(other, unknown, value)
    }

    fail Conflict.circular(terms.excerpt("{unknown}"), terms.excerpt("{value}"))
  }

  // Any answer sets all the unknowns that are set here, and this one too.
  prove every other: Filling {
    if is_answer(other, @filling, :unknown(unknown), value) { @bindings.size < set_by(other).size }
  } by {
    sets_no_more(self, other)
    limits.sets_the_displaced(other, unknown, value)
    pigeonhole(@bindings.keys() + [unknown], each => each, set_by(other))
  }

  if @bindings.size >= max_set_unknowns { fail Conflict.too_large }
  proof fillings.replacing_the_absent(value, unknown, value)
  proof fillings.still_extends(@filling, @filling, unknown, value)
  @bindings[unknown] = value
  @filling = proof_only(:then(@filling, unknown, value))
}

// Follows bindings to a symbol or to an unknown that isn't set. It shortens the chain that it
// walked, or a long one would be walked again for each mention.
// allow(may-not-terminate): a chain only leads to older unknowns, and only so many are set.
fn Solution.follow(edit self, term: Term) -> Term {
  claim means_the_same(self, old self) and equates(@filling, term, result)
  claim if result is :unknown(unknown) { not @bindings.has(unknown) }
  claim if term is :unknown(unknown) {
    result == term or displaces(result, unknown)
  } else {
    result == term
  }

  :unknown(unknown) = term else return term
  next = @bindings.get(unknown) else return term
  end = @follow(next)
  @bindings[unknown] = end
  end
}

// allow(may-not-terminate): each level uses up room.
fn Solution.expand(edit self, term: Term, edit room: Int) -> Term {
  claim means_the_same(self, old self)
  claim if succeeds { result == filled(term, @filling) }
  claim if succeeds {
    every unknown, _ in @bindings { not occurs(unknown, result) }
  }

  claim if fails conflict { conflict is :too_large }
  claim succeeds == (filled_size(term, @filling) <= old room)
  claim if succeeds { room == old room - filled_size(term, @filling) }

  use_room(edit room)
  head = @follow(term)
  proof fillings.fills_parts(head, @filling)
  :symbol(name, arguments) = head else return head
  proof limits.adds_up_parts(head, @filling)
  if arguments.is_empty() { return head }

  var parts = List<Term>()
  for at, argument in arguments {
    invariant room >= 0
    invariant room == old room - 1 - arguments[..at].sum(part => filled_size(part, old @filling))

    parts.push(@expand(argument, edit room))
  }

  :symbol(name, Frozen.of(parts))
}

fn use_room(edit room: Int) {
  if room <= 0 { fail Conflict.too_large }
  room -= 1
}

// A filling that agrees with a solution sets every unknown that the solution does.
pub proof fn sets_no_more(solution: Solution, other: Filling) {
  require extends(other, solution.filling), keeps_older(other)
  claim every unknown in set_by(solution.filling) { set_by(other).has(unknown) }

  prove every unknown, value in solution.bindings { set_by(other).has(unknown) } by {
    fillings.absorbs(other, solution.filling, :unknown(unknown))
    limits.sets_the_displaced(other, unknown, value)
  }
}
